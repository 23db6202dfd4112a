import test_tabs { BrowserTab, css, open_tab, wait }
import ../steps { gap_and_ledge, numbers_in, open_small_design, stage_points, text_of }

with test_tabs

// Where the grip's middle is on the stage, and the screen's pixels in a tile.
fn find_grip(tab: BrowserTab, drawn_width: F64 = 840.0) -> (F64, F64, F64) {
  (stage, grip) = (tab.bounding_box(css(".picture")), tab.bounding_box(css(".grip")))
  tile = numbers_in(tab, ".near", "transform")[2] * stage.width / drawn_width
  (grip.x - stage.x + grip.width / 2.0, grip.y - stage.y + grip.height / 2.0, tile)
}

// Takes hold of the grip, and returns what find_grip does.
fn hold_grip(tab: BrowserTab) -> (F64, F64, F64) {
  (x, y, tile) = find_grip(tab)
  tab.point_at(css(".picture"), x, y)
  tab.pointer_down()
  (x, y, tile)
}

test "dragging the grip moves the ledge by as many tiles, until it's let go" {
  tab = open_small_design()
  (x, y, tile) = hold_grip(tab)
  tab.point_at(css(".picture"), x + tile, y)
  tab.point_at(css(".picture"), x + 2.25 * tile, y + 1.5 * tile)
  tab.pointer_up()
  tab.hover(css(".grip"))
  expect gap_and_ledge(tab) == ("4", "-0.5")
  expect stage_points(tab, ".far", "transform")[0] == (4.0, -0.5)
}

test "a sideways drag keeps a height that's between two tenths, and coming back restores it" {
  tab = open_tab("/?jump=ledge~2.85~gap~3")
  (x, y, tile) = hold_grip(tab)
  tab.point_at(css(".picture"), x - 0.5 * tile, y)
  expect gap_and_ledge(tab) == ("2.5", "2.85")
  tab.point_at(css(".picture"), x - 0.5 * tile, y - 0.25 * tile)
  expect gap_and_ledge(tab) == ("2.5", "3.1")
  tab.point_at(css(".picture"), x - 0.5 * tile, y)
  tab.pointer_up()
  expect gap_and_ledge(tab) == ("2.5", "2.85")
  expect text_of(tab, ".gap h2") == "Cleared by a held jump on frames 36 to 40"
}

test "a click on the grip that slips a pixel changes nothing" {
  tab = open_tab("/?jump=gap~5.65")
  tab.resize(1280, 900)
  for across in [-1.0, 0.0, 1.0] {
    for down in [-1.0, 0.0, 1.0] {
      (x, y, _) = hold_grip(tab)
      tab.point_at(css(".picture"), x + across, y + down)
      tab.pointer_up()
      expect gap_and_ledge(tab) == ("5.65", "1")
    }
  }
}

test "a drag that the browser cancels puts the ledge back" {
  tab = open_small_design()
  (x, y, tile) = find_grip(tab)
  tab.finger_down(css(".picture"), x, y)
  tab.finger_move(css(".picture"), x + 1.25 * tile, y)
  expect tab.value("Gap width") == "3"
  tab.cancel_touch()
  expect gap_and_ledge(tab) == ("1.75", "1")
}

// On the way up the verdict changes its length, and the too-high sentence appears.
test "dragging the ledge from 1 up to 4 never moves the picture on the page" {
  set_time_limit(240s)
  (width, is_scrolled) = (each(1280, 700, 360), each(false, true))
  tab = open_tab("/?jump=corrected")
  tab.resize(width, 900)

  // Once the page is scrolled, a browser may scroll it further to hold something else still. On a
  // phone, pointing at anything within the page's scroll padding would scroll it too.
  top = if width < 620 { 220.0 } else { -10.0 }
  if is_scrolled {
    tab.scroll_by(css("h1"), 0.0, tab.bounding_box(css(".picture")).y - top)
  }

  wait(1s)
  picture = tab.bounding_box(css(".picture"))
  (x, y, tile) = find_grip(tab, if width < 620 { 400.0 } else { 840.0 })

  // Pointing at the picture would scroll all of it into view, so the pointer goes by the grip.
  grip = css(".grip")
  tab.hover(grip)
  tab.pointer_down()
  for step in 1..=15 {
    box = tab.bounding_box(grip)
    tab.point_at(grip, picture.x + x - box.x, picture.y + y - 0.2 * tile * F64(step) - box.y)
    expect tab.bounding_box(css(".picture")) == picture
    wait(1s)
    expect tab.bounding_box(css(".picture")) == picture
  }

  tab.pointer_up()
  expect tab.value("Ledge height") == "4" and text_of(tab, ".too-high") != ""
  expect tab.bounding_box(css(".picture")) == picture
}
