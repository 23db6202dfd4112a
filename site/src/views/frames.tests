import test_tabs { BrowserTab, open_tab }
import ../steps { enter, open_small_design, text_of }

with test_tabs

fn column(tab: BrowserTab, number: Int) -> Text {
  text_of(tab, ".frames tbody td:nth-child({number})")
}

test "the table lists the chosen jump as it was worked by hand" {
  tab = open_small_design()
  tab.click("Show the numbers")
  tab.type("Tapped takeoff frame", "5")
  expect column(tab, 1) == "5 | 6 | 7 | 8 | 9 | 10"
  expect column(tab, 2) == "-0.500 | 0.000 | 0.500 | 1.000 | 1.500 | 2.000"
  expect column(tab, 3) == "0.000 | 0.750 | 1.050 | 0.900 | 0.500 | -0.150"
  expect column(tab, 4) == "0.000 | 0.875 | 1.400 | 1.486 | 1.278 | 0.819"
  expect column(tab, 5) == "0.000 | 15.000 | 6.000 | -3.000 | -8.000 | -13.000"
  expect column(tab, 6) == "Pressed | Let go |  |  |  | Hits the side"
}

test "in coyote time, the ideal height starts from below the ledge too" {
  tab = open_small_design()
  tab.click("Show the numbers")
  enter(tab, "Coyote time", "2")
  tab.type("Held takeoff frame", "9")
  expect column(tab, 3) == "-0.250 | 0.500" and column(tab, 4) == "-0.250 | 0.625"
}

test "speeds are in tiles a second at any frame rate" {
  tab = open_small_design()
  tab.click("Show the numbers")
  enter(tab, "Frame rate", "50")
  expect column(tab, 5).starts_with("0.000 | 18.000 | 16.000 | ")
}

test "each order gets to the top fall speed on the same frame, at its own height, and stays at it" {
  tab = open_tab("/?jump=top_fall_speed~12~ledge~0")
  tab.click("Show the numbers")
  for (order, heights) in [
    ("Velocity first", "1.337 1.137"),
    ("Position first", "1.755 1.555"),
    ("Averaged", "1.546 1.346"),
  ] {
    tab.click(order)
    speeds = column(tab, 5).split_text(" | ").list()
    expect speeds.find("-12.000") == 42 and speeds[42..].all(it => it == "-12.000")
    expect column(tab, 3).split_text(" | ").list()[42..44].join(" ") == heights
  }
}
