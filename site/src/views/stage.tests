import test_tabs { css, open_tab }
import ../steps { enter, hero_position, numbers_in, open_small_design, stage_points, text_of }

with test_tabs

test "the dots are the stepped positions that were worked by hand" {
  tab = open_small_design()
  expect stage_points(tab, ".flight.held .steps", "d")
    == [(0.0, 0.0), (0.5, 0.75), (1.0, 1.25), (1.5, 1.5), (2.0, 1.5), (2.5, 1.25), (3.0, 0.75)]
  expect stage_points(tab, ".flight.tapped .steps", "d")
    == [(0.0, 0.0), (0.5, 0.75), (1.0, 1.05), (1.5, 0.9), (2.0, 0.5)]
}

test "the ideal arcs peak at the heights that were asked for" {
  tab = open_small_design()
  held = stage_points(tab, ".flight.held .ideal", "d")
  expect held.first() == (0.0, 0.0) and held.has((2.0, 2.0)) and held.last() == (3.0, 1.5)
  expect stage_points(tab, ".flight.tapped .ideal", "d").map(point => point.1).max() == 1.5
  expect stage_points(tab, ".stage .target", "d")[0].1 == 2.0
  expect text_of(tab, ".stage text") == "Asked for: 2 tiles | 1.75 tiles"
}

test "the ledge, the good takeoffs and the hero are drawn where the rules have them" {
  tab = open_small_design()
  expect stage_points(tab, ".far", "transform")[0] == (1.75, 1.0)
  expect stage_points(tab, ".window", "d") == [(-0.5, 0.0), (0.0, 0.0), (0.5, 0.0)]
  expect hero_position(tab) == (3.0, 1.0) and tab.count(css(".hurt")) == 0
  expect tab.attribute(css(".hero .body"), "width") == "1"

  tab.type("Held takeoff frame", "2")
  expect stage_points(tab, ".ghost-hero", "transform")[0] == (-2.0, 0.0)
  expect hero_position(tab) == (2.0, -1.0) and tab.count(css(".hurt")) == 1
}

test "choosing the tap shows its own good takeoffs, and leaves the verdict alone" {
  tab = open_small_design()
  enter(tab, "Ledge height", "0.5")
  tab.click("Tapped")
  expect stage_points(tab, ".window", "d") == [(0.0, 0.0), (0.5, 0.0)]
  expect text_of(tab, ".gap h2") == "Cleared by a held jump on frames 4 to 7"
}

test "a jump in coyote time starts both of its arcs from where the hero has fallen to" {
  tab = open_small_design()
  enter(tab, "Coyote time", "2")
  tab.type("Held takeoff frame", "9")
  expect stage_points(tab, ".flight.held .steps", "d") == [(1.5, -0.25), (2.0, 0.5)]
  expect stage_points(tab, ".flight.held .ideal", "d").first() == (1.5, -0.25)
}

test "the hero's box and the ideal arc follow the width and the run speed" {
  tab = open_small_design()
  enter(tab, "Hero width", "0.6")
  enter(tab, "Run speed", "5")
  tab.type("Held takeoff frame", "12")
  expect tab.attribute(css(".hero .body"), "width") == "0.6"
  expect tab.attribute(css(".ghost-hero"), "width") == "0.6"

  // From the edge, the hero runs for eight frames to the side of the far ledge.
  expect stage_points(tab, ".flight.held .steps", "d").last() == (2.0, -1.0)
  expect stage_points(tab, ".flight.held .ideal", "d").last() == (2.0, 0.0)
}

test "a landing is in the picture, though the last takeoff hits the side" {
  tab = open_tab("/?jump=gap~1~ledge~1~run_speed~12~duration~1")
  expect text_of(tab, ".caption").ends_with("with its front 7.4 tiles past the edge.")
  expect numbers_in(tab, ".hero", "transform")[0] < numbers_in(tab, ".stage", "viewBox")[2]
}
