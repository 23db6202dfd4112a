// On a phone the pictures are drawn narrower, and not just smaller, so that their words stay
// legible.

pub var is_narrow = is_window_narrow()

fn is_window_narrow() -> Bool { Window.size().0 < 620 }

task follow_window {
  loop {
    await Window.wait_for(["resize"])
    @is_narrow = is_window_narrow()
  }
}
