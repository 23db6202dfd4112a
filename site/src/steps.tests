// Steps that the page tests share.
import test_tabs { BrowserTab, css, open_tab, wait }

pub fn enter(tab: BrowserTab, label: Str, text: Str) {
  tab.type(label, text)
  tab.press_in(label, "enter")
}

pub fn text_of(tab: BrowserTab, selector: Str) -> Text { tab.texts(css(selector)).join(" | ") }

pub fn constants_shown(tab: BrowserTab) -> List<Text> { tab.texts(css(".constants dd b")) }

// The sentence under the constants, on what the held jump really does.
pub fn accuracy_shown(tab: BrowserTab) -> Text { tab.texts(css(".accuracy span")).join("") }

pub fn gap_and_ledge(tab: BrowserTab) -> (Text, Text) {
  (tab.value("Gap width"), tab.value("Ledge height"))
}

// Opens a design, and waits for its reach table and its offers.
pub fn open_settled(settings: Str) -> BrowserTab {
  tab = open_tab("/?jump={settings}")
  wait(1s)
  tab
}

// Presses Copy link, and opens what it copied in another tab.
pub fn open_copied_link(tab: BrowserTab) -> BrowserTab {
  tab.click("Copy link")
  copied = tab.copied() else panic("nothing was copied")
  expect copied.starts_with("http")
  (_, query) = copied.cut('?')
  open_tab("/?{query else panic("{copied} has no design")}")
}

// Opens a design that's small enough to work by hand. Launch speed is 20 tiles/s and gravity is
// 100 tiles/s², which at 20 fps is a tile a frame, less a quarter of a tile in each frame.
//
// Held, the heights are 0, 0.75, 1.25, 1.5, 1.5, 1.25, 0.75, 0, -1 and -2.25.
// Tapped, they're 0, 0.75, 1.05, 0.9, 0.5, -0.15, -1.05 and -2.2.
//
// The hero is a tile wide and runs half a tile a frame, so it can jump on frames 0 to 7. The near
// edge is at 3, and its front passes the far edge, at 4.75, between frames 9 and 10.
pub fn open_small_design() -> BrowserTab {
  jump = "frame_rate~20~height~2~duration~0.4~fall~1~tap_time~50~tap_height~75"
  open_tab("/?jump={jump}~run_speed~10~width~1~run_up~3~gap~1.75~ledge~1")
}

// Every number in an attribute, such as a path or a transform.
//
// A path draws a dot as "M x y h0", and a good takeoff's tick as "M x y v9". Those strokes' lengths
// are left out, so that the numbers pair up as points.
pub fn numbers_in(tab: BrowserTab, selector: Str, attribute: Str) -> List<F64> {
  text = tab.attribute(css(selector), attribute) else panic("{selector} has no {attribute}")
  var spaced = ""
  for c in text.replace("h0", "").replace("v9", "").bytes {
    spaced.push(if c is '0'..='9' | '.' | '-' { c } else { ' ' })
  }

  spaced.words().list().filter_map(word => word.utf8()?.to_float())
}

// Reads a drawing on the stage back as points, in tiles from the near ledge's corner.
pub fn stage_points(tab: BrowserTab, selector: Str, attribute: Str) -> List<(F64, F64)> {
  [left, ground, scale] = numbers_in(tab, ".near", "transform") else panic("no near ledge")
  numbers = numbers_in(tab, selector, attribute)
  List.filled_by(
    numbers.size / 2,
    i => (
      ((numbers[2 * i] - left) / scale).round_to(2) + 0.0,
      ((ground - numbers[2 * i + 1]) / scale).round_to(2) + 0.0,
    ),
  )
}

pub fn hero_position(tab: BrowserTab) -> (F64, F64) { stage_points(tab, ".hero", "transform")[0] }
