// Which frame of the chosen attempt is on the stage, and whether it's moving.
import ./pace { Pace }
import ./workbench

pub var is_running = false
pub var is_slow = false
var chosen_frame: Int? = none

pub live last_frame = workbench.attempt.size - 1
pub live frame = min(@chosen_frame else @last_frame, @last_frame)

// Another attempt is shown whole, at its last frame.
task show_new_attempt {
  restart on workbench.attempt

  stop()
}

task animate {
  run while @is_running

  var pace = Pace(await Window.next_frame())
  while @frame < @last_frame {
    now = await Window.next_frame()
    due = pace.frames_due(now, workbench.design.frame_rate, @is_slow)
    @chosen_frame = @frame + due
  }

  stop()
}

pub fn toggle() {
  if not @is_running and @frame == @last_frame { @chosen_frame = 0 }
  @is_running = not @is_running
}

pub fn stop() {
  @is_running = false
  @chosen_frame = none
}

pub fn show_frame(chosen: Int) {
  @is_running = false
  @chosen_frame = max(0, chosen)
}

pub fn set_slow(is_on: Bool) { @is_slow = is_on }
