import test_tabs { BrowserTab, becomes_true, css, open_tab, wait }
import ../steps { enter, hero_position, open_small_design, text_of }

with test_tabs

// Waits through the countdown, and until the game is partway between this frame and the next.
fn wait_for_frame(frame: Int) { wait(835ms + 50ms * frame) }

fn start_game() -> BrowserTab {
  tab = open_small_design()
  tab.click("Try it yourself")
  tab
}

test "a held jump lands on just the frames that the window counts" {
  set_time_limit(120s)
  frame = each(3..=8)
  tab = start_game()
  wait_for_frame(frame)
  tab.key_down("space")
  wait(1s)
  expect text_of(tab, ".caption b") == "You pressed on frame {frame}:"
  expect text_of(tab, ".score b") == if 5 <= frame <= 7 { "Landed 1 of 1" } else { "Landed 0 of 1" }
  expect text_of(tab, ".pad span").starts_with(if 5 <= frame <= 7 { "Made it!" } else { "Missed" })
}

// The frame that's shown, for a hero that runs 7 tiles in 60 frames.
fn frame_shown(tab: BrowserTab, run_up: F64) -> Int {
  ((hero_position(tab).0 + run_up) * 60.0 / 7.0).round().to_int_clamped(0)
}

test "a screen that's as fast as the game shows every frame, so a window of one can be hit" {
  set_time_limit(120s)
  tab = open_tab("/?jump=run_up~5.1~gap~5.7")
  tab.set_frame_rate(60)
  expect text_of(tab, ".gap h2") == "Cleared by a held jump on frame 50"
  wait(each(0ms, 5ms, 11ms))
  tab.click("Try it yourself")
  for frame in 0..50 {
    expect becomes_true(1s, () => frame_shown(tab, 5.1) != frame)
    expect frame_shown(tab, 5.1) == frame + 1
  }

  tab.key_down("space")
  wait(1s)
  expect text_of(tab, ".caption b") == "You pressed on frame 50:"
  expect text_of(tab, ".score b") == "Landed 1 of 1"
}

test "the Up arrow and Enter jump too" {
  tab = open_tab("/")
  tab.set_frame_rate(60)
  tab.click("Try it yourself")
  expect becomes_true(3s, () => frame_shown(tab, 5.0) == 41)
  tab.key_down(each("up", "enter"))
  wait(1s)
  expect text_of(tab, ".caption")
    .starts_with("You pressed on frame 41: the hero lands on frame 85,")
}

test "a toehold is a miss when the whole hero has to land" {
  tab = open_small_design()
  tab.click("The whole hero must land on the ledge")
  tab.click("Try it yourself")
  wait_for_frame(5)
  tab.key_down("space")
  wait(1s)
  expect text_of(tab, ".caption")
    .ends_with("of its width over the gap. That's 1 frame early for a held jump.")
  expect text_of(tab, ".score b") == "Landed 0 of 1"
    and text_of(tab, ".pad span").starts_with("Missed")
}

test "a miss says how far off it was, and the next press starts another turn" {
  tab = start_game()
  wait_for_frame(3)
  tab.key_down("space")
  wait(1s)
  expect text_of(tab, ".caption").ends_with("That's 2 frames early for a held jump.")
  tab.key_repeat("space")
  expect not tab.is_visible("Get ready…")
  tab.key_up("space")

  tab.press("space")
  expect tab.is_visible("Get ready…") and hero_position(tab) == (-3.0, 0.0)
  wait_for_frame(8)
  tab.press("space")
  wait(1s)
  expect text_of(tab, ".caption").ends_with("That's 1 frame late for a held jump.")

  tab.press("space")
  wait(3s)
  expect text_of(tab, ".caption b") == "You didn't jump:"
    and text_of(tab, ".score b") == "Landed 0 of 3"
}

test "a quick click is a tap, and so is a hold that loses the focus" {
  tab = start_game()
  wait_for_frame(6)
  if each(false, true) {
    tab.click("Jump")
  } else {
    tab.key_down("space")
    tab.focus("Slow motion")
  }

  wait(1s)
  expect text_of(tab, ".caption").ends_with("The timing was right, so hold the button for longer.")
}

test "a press during the countdown doesn't jump" {
  tab = start_game()
  tab.key_down("space")
  wait(3s)
  expect text_of(tab, ".caption b") == "You didn't jump:"
}

test "Escape, a change to the level or a choice of takeoff leaves the game" {
  tab = start_game()
  wait_for_frame(2)
  match each(0..3) {
    0 => tab.press("escape")
    1 => enter(tab, "Frame rate", "60")
    else => tab.type("Held takeoff frame", "1")
  }

  wait(3s)
  expect tab.is_visible("Try it yourself") and tab.count(css(".pad")) == 0
  expect text_of(tab, ".caption").starts_with("Held from frame")
}

test "the score outlasts the wanted window and the tile size, but not a picked cell" {
  tab = open_tab("/?jump=corrected~gap~5.2")
  tab.click("Try it yourself")
  wait(3s)
  for (field, text) in [("Wanted window", "90"), ("Tile size", "32")] {
    enter(tab, field, text)
    wait(1s)
    expect text_of(tab, ".score b") == "Landed 0 of 1" and tab.is_visible("Stop playing")
  }

  // This cell is the present gap, so the level doesn't change.
  tab.click("Held, ledge height 1: 5.2")
  expect tab.count(css(".pad")) == 0
  tab.click("Try it yourself")
  expect tab.count(css(".pad")) == 1 and text_of(tab, ".score b") == ""
}

test "slow motion slows the game to a quarter, and Space still jumps" {
  tab = start_game()
  tab.click("Slow motion")
  wait(900ms + 200ms * 6)
  tab.key_down("space")
  wait(2s)
  expect text_of(tab, ".caption b") == "You pressed on frame 6:"
    and hero_position(tab) == (3.0, 1.0)
}

test "a hero runs over a crack in level ground, even when the whole of it has to land" {
  tab = open_small_design()
  enter(tab, "Gap width", "0.5")
  enter(tab, "Ledge height", "0")
  tab.click("The whole hero must land on the ledge")
  tab.click("Try it yourself")
  wait(3s)
  expect text_of(tab, ".caption b") == "You didn't jump:"
  expect text_of(tab, ".score b") == "Landed 1 of 1"
  expect text_of(tab, ".gap .note").contains("without jumping at all")
}

test "the player's hero has the top fall speed too" {
  // At a quarter of a tile a frame, it takes eight frames off the ledge to get down to this one.
  tab = open_small_design()
  enter(tab, "Gap width", "4")
  enter(tab, "Ledge height", "-2")
  for (top, score) in [("off", "Landed 0 of 1"), ("5", "Landed 1 of 1")] {
    enter(tab, "Top fall speed", top)
    tab.click("Try it yourself")
    wait(3s)
    expect text_of(tab, ".score b") == score
  }

  expect hero_position(tab) == (5.0, -2.0)
}
