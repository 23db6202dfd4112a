import test_tabs { BrowserTab, css }
import ../steps { numbers_in, open_small_design, stage_points }

with test_tabs

// Where the grip's middle is on the stage, and the screen's pixels in a tile.
fn find_grip(tab: BrowserTab) -> (F64, F64, F64) {
  (stage, grip) = (tab.bounding_box(css(".picture")), tab.bounding_box(css(".grip")))
  tile = numbers_in(tab, ".near", "transform")[2] * stage.width / 840.0
  (grip.x - stage.x + grip.width / 2.0, grip.y - stage.y + grip.height / 2.0, tile)
}

test "dragging the grip moves the ledge by as many tiles, until it's let go" {
  tab = open_small_design()
  (x, y, tile) = find_grip(tab)
  tab.point_at(css(".picture"), x, y)
  tab.pointer_down()
  tab.point_at(css(".picture"), x + tile, y)
  tab.point_at(css(".picture"), x + 2.25 * tile, y + 1.5 * tile)
  tab.pointer_up()
  tab.hover(css(".grip"))
  expect tab.value("Gap width") == "4" and tab.value("Ledge height") == "-0.5"
  expect stage_points(tab, ".far", "transform")[0] == (4.0, -0.5)
}

test "a drag that the browser cancels puts the ledge back" {
  tab = open_small_design()
  (x, y, tile) = find_grip(tab)
  tab.finger_down(css(".picture"), x, y)
  tab.finger_move(css(".picture"), x + 1.25 * tile, y)
  expect tab.value("Gap width") == "3"
  tab.cancel_touch()
  expect tab.value("Gap width") == "1.75" and tab.value("Ledge height") == "1"
}
