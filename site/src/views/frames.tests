import test_tabs { BrowserTab }
import ../steps { enter, open_small_design, text_of }

with test_tabs

fn column(tab: BrowserTab, number: Int) -> Text {
  text_of(tab, ".frames tbody td:nth-child({number})")
}

test "the table lists the chosen jump as it was worked by hand" {
  tab = open_small_design()
  tab.click("Show the numbers")
  tab.type("Tapped takeoff frame", "5")
  expect column(tab, 1) == "5 | 6 | 7 | 8 | 9 | 10"
  expect column(tab, 2) == "-0.500 | 0.000 | 0.500 | 1.000 | 1.500 | 2.000"
  expect column(tab, 3) == "0.000 | 0.750 | 1.050 | 0.900 | 0.500 | -0.150"
  expect column(tab, 4) == "0.000 | 0.875 | 1.400 | 1.486 | 1.278 | 0.819"
  expect column(tab, 5) == "0.000 | 15.000 | 6.000 | -3.000 | -8.000 | -13.000"
  expect column(tab, 6) == "Pressed | Let go |  |  |  | Hits the side"
}

test "in coyote time, the ideal height starts from below the ledge too" {
  tab = open_small_design()
  tab.click("Show the numbers")
  enter(tab, "Coyote time", "2")
  tab.type("Held takeoff frame", "9")
  expect column(tab, 3) == "-0.250 | 0.500" and column(tab, 4) == "-0.250 | 0.625"
}

test "speeds are in tiles a second at any frame rate" {
  tab = open_small_design()
  tab.click("Show the numbers")
  enter(tab, "Frame rate", "50")
  expect column(tab, 5).starts_with("0.000 | 18.000 | 16.000 | ")
}
