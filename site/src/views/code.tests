import test_tabs { BrowserTab, open_tab, wait }
import ../steps { enter, open_small_design }

with test_tabs

fn copy_code(tab: BrowserTab) -> Text {
  tab.click("Copy code")
  tab.copied() else ""
}

test "the copied code has the constants in pixels, and the chosen update order" {
  tab = open_small_design()
  expect copy_code(tab) == """
    // Uncorrected textbook constants for a fixed 20 steps a second.
    // Lengths are in pixels, 16 to a tile, and y points down.
    const DT = 1.0 / 20.0;
    const RUN_SPEED = 160.000;
    const LAUNCH_SPEED = 320.000;
    const RISE_GRAVITY = 1600.000;
    const FALL_GRAVITY = 1600.000;
    const RELEASE_GRAVITY = 2880.000;
    const STILL_SPEED = 0.000001; // Any less is just rounding.

    // Call this once a step. `jumps` is true on the step that a jump begins.
    function step(hero, jumps, held) \{
      if (jumps) hero.vy = -LAUNCH_SPEED;
      let gravity = FALL_GRAVITY;
      if (hero.vy < -STILL_SPEED) gravity = held ? RISE_GRAVITY : RELEASE_GRAVITY;
      hero.x += RUN_SPEED * DT;
      hero.vy += gravity * DT;
      hero.y += hero.vy * DT;
      // Resolve collisions here, and set hero.vy to 0 on the ground.
      // To get the same window, look for ground at the x from before this step, so that
      // the hero starts to drop on the step after the one that takes it off a ledge.
      // That first step of the drop is too late for a jump.
    }
    """
}

test "the code follows the language, the units, the axis and the correction" {
  tab = open_small_design()
  tab.click("C#")
  tab.click("y points down")
  tab.click("Use the corrected ones")
  enter(tab, "Tile size", "1")
  code = copy_code(tab)
  expect code.starts_with("// Corrected constants") and code.contains("in tiles, and y points up.")
  expect code.contains("const double LAUNCH_SPEED = 22.505;")
    and code.contains("hero.vy -= gravity * DT;")
}

test "the code says how much coyote time was counted on" {
  tab = open_small_design()
  enter(tab, "Coyote time", "3")
  expect copy_code(tab).contains("// Allow one for 3 frames after the hero runs off a ledge.")
}

test "the code says when to drop off a ledge in every language, with or without coyote time" {
  tab = open_small_design()
  (language, comment) = each(("JavaScript", "//"), ("Python", "#"), ("GDScript", "#"), ("C#", "//"))
  tab.click(language)
  for (coyote, ending) in [("0", "too late for a jump"), ("3", "also the first of coyote time")] {
    enter(tab, "Coyote time", coyote)
    code = copy_code(tab)
    expect code.contains("{comment} To get the same window, look for ground at the x from before")
    expect code.contains("{comment} That first step of the drop is {ending}.")
  }
}

test "the GDScript and the C# say to keep the vertical speed in a 64-bit float" {
  tab = open_small_design()
  for (language, comment) in [("GDScript", "#"), ("C#", "//")] {
    tab.click(language)
    for order in ["Velocity first", "Position first", "Averaged"] {
      tab.click(order)
      expect copy_code(tab).contains("\n{comment} Keep the hero's vertical speed in a 64-bit float")
    }
  }
}

test "the code has the top fall speed in pixels in every language, but only while it's on" {
  tab = open_small_design()
  tab.click(each("JavaScript", "Python", "GDScript", "C#"))
  expect not copy_code(tab).contains("TOP_FALL_SPEED")
  enter(tab, "Top fall speed", "12")
  expect copy_code(tab).contains("TOP_FALL_SPEED = 192.000")
  expect copy_code(tab).contains(" hero.vy = TOP_FALL_SPEED")
  tab.click("y points down")
  expect copy_code(tab).contains(" hero.vy = -TOP_FALL_SPEED")
}

test "a reload keeps the tile size and the rounded frame rate, but not the language or the axis" {
  tab = open_tab("/")
  tab.click("Python")
  tab.click("y points down")
  enter(tab, "Tile size", "32")
  enter(tab, "Frame rate", "59.94")
  expect tab.value("Frame rate") == "60"
  expect copy_code(tab).contains("# Lengths are in pixels, 32 to a tile, and y points up.")
  wait(1s)
  tab.reload()
  expect tab.is_visible("jump.js") and tab.is_checked("y points down")
  expect tab.value("Tile size") == "32" and tab.value("Frame rate") == "60"
  expect copy_code(tab).contains("// Lengths are in pixels, 32 to a tile, and y points down.")
}
