import test_tabs { BrowserTab, css, open_tab, wait }
import ../steps { numbers_in, open_small_design, stage_points, text_of }

with test_tabs

// Where the grip's middle is on the stage, and the screen's pixels in a tile.
fn find_grip(tab: BrowserTab, drawn_width: F64 = 840.0) -> (F64, F64, F64) {
  (stage, grip) = (tab.bounding_box(css(".picture")), tab.bounding_box(css(".grip")))
  tile = numbers_in(tab, ".near", "transform")[2] * stage.width / drawn_width
  (grip.x - stage.x + grip.width / 2.0, grip.y - stage.y + grip.height / 2.0, tile)
}

test "dragging the grip moves the ledge by as many tiles, until it's let go" {
  tab = open_small_design()
  (x, y, tile) = find_grip(tab)
  tab.point_at(css(".picture"), x, y)
  tab.pointer_down()
  tab.point_at(css(".picture"), x + tile, y)
  tab.point_at(css(".picture"), x + 2.25 * tile, y + 1.5 * tile)
  tab.pointer_up()
  tab.hover(css(".grip"))
  expect tab.value("Gap width") == "4" and tab.value("Ledge height") == "-0.5"
  expect stage_points(tab, ".far", "transform")[0] == (4.0, -0.5)
}

test "a drag that the browser cancels puts the ledge back" {
  tab = open_small_design()
  (x, y, tile) = find_grip(tab)
  tab.finger_down(css(".picture"), x, y)
  tab.finger_move(css(".picture"), x + 1.25 * tile, y)
  expect tab.value("Gap width") == "3"
  tab.cancel_touch()
  expect tab.value("Gap width") == "1.75" and tab.value("Ledge height") == "1"
}

// On the way up the verdict changes its length, and the too-high sentence appears.
test "dragging the ledge from 1 up to 4 never moves the picture on the page" {
  set_time_limit(120s)
  width = each(1280, 700, 360)
  tab = open_tab("/?jump=corrected")
  tab.resize(width, 900)
  wait(1s)
  picture = tab.bounding_box(css(".picture"))
  (x, y, tile) = find_grip(tab, if width < 620 { 400.0 } else { 840.0 })
  tab.point_at(css(".picture"), x, y)
  tab.pointer_down()
  for step in 1..=15 {
    tab.point_at(css(".picture"), x, y - 0.2 * tile * F64(step))
    expect tab.bounding_box(css(".picture")) == picture
    wait(1s)
    expect tab.bounding_box(css(".picture")) == picture
  }

  tab.pointer_up()
  expect tab.value("Ledge height") == "4" and text_of(tab, ".too-high") != ""
  expect tab.bounding_box(css(".picture")) == picture
}
