import test_tabs { becomes_true, open_tab, wait }
import ../steps { enter, hero_position, open_small_design, stage_points, text_of }

with test_tabs

test "the frame slider moves the hero, and shows the dots up to that frame" {
  tab = open_small_design()
  tab.type("Frame", "8")
  expect text_of(tab, ".readout") == "Frame 8, height 1.25" and hero_position(tab) == (1.0, 1.25)
  expect stage_points(tab, ".flight.held .steps", "d").size == 3
  tab.type("Frame", "0")
  expect hero_position(tab) == (-3.0, 0.0)
}

test "a replay runs at the game's own rate, and can be paused and slowed" {
  tab = open_small_design()
  tab.click("Replay")
  wait(245ms)
  tab.click("Pause")
  wait(1s)
  expect text_of(tab, ".readout") == "Frame 4, height 0.00"
  tab.click("Slow motion")
  tab.click("Resume")
  wait(700ms)
  expect text_of(tab, ".readout") == "Frame 7, height 0.75"
  wait(2s)
  expect hero_position(tab) == (3.0, 1.0) and tab.is_visible("Replay")
}

test "a replay shows every frame on a screen that's as fast as the game" {
  set_time_limit(120s)
  tab = open_tab("/?jump=run_up~5.1~gap~5.7")
  tab.set_frame_rate(60)
  wait(each(0ms, 5ms, 11ms))
  tab.click("Replay")
  for frame in 0..90 {
    expect becomes_true(1s, () => tab.value("Frame") != "{frame}")
    expect tab.value("Frame") == "{frame + 1}"
  }
}

test "a change to the design ends a replay, and shows the new attempt whole" {
  tab = open_small_design()
  tab.click("Replay")
  wait(100ms)
  enter(tab, "Ledge height", "0")

  // The window is now frames 3 to 7, so the takeoff is on frame 5.
  expect tab.is_visible("Replay") and text_of(tab, ".readout") == "Frame 12, height 0.00"
}
