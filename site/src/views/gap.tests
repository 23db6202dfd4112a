import test_tabs { BrowserTab, css, open_tab }
import ../rules/design { Design }
import ../rules/link
import ../rules/motion { Press }
import ../rules/presets { Preset }
import ../rules/run { Level }
import ../rules/takeoffs
import ../rules/tuning
import ../rules/verdict
import ../steps { enter, open_small_design, text_of }

with test_tabs

// The outcome of each cell of a strip, read from the widths of its colored stretches.
fn cells(tab: BrowserTab, kind: Str) -> List<Text> {
  var found = List<Text>()
  for i in 1..=tab.count(css(".strip.{kind} .cells span")) {
    stretch = css(".strip.{kind} .cells span:nth-of-type({i})")
    (_, width) = (tab.attribute(stretch, "style") else "").cut(':')
    for _ in 0..((width else "").replace(";", "").trim().to_int() else panic("no width")) {
      found.push((tab.attribute(stretch, "class") else "").cut(' ').0)
    }
  }

  found
}

test "the strips and the counts match the takeoffs worked by hand" {
  tab = open_small_design()
  expect cells(tab, "held").join(" ")
    == "too_early too_early hit_side hit_side clipped_corner cleared cleared cleared"
  expect cells(tab, "tapped").join(" ")
    == "too_early too_early too_early too_early hit_side hit_side hit_side clipped_corner"
  expect text_of(tab, ".gap h2") == "Cleared by a held jump on frames 5 to 7"
  expect text_of(tab, ".size b") == "3 frames | 0 frames"
  expect text_of(tab, ".size small") == "150 ms, fair"
  expect text_of(tab, ".key li") == "Lands | Too early | Clips the corner | Hits the side"

  expect text_of(tab, ".key > span") == "Takeoff frames 0 to 7. Pick one to see it."

  enter(tab, "Ledge height", "0.5")
  expect text_of(tab, ".size b") == "4 frames | 2 frames"
}

test "a line by the strips says how far to trust the count" {
  expect text_of(open_small_design(), ".timeline .trust")
    == "The count is for this run-up. A real game can gain or lose a few frames at the window's ends."
}

// The small design has a tap of one frame, a hero of one tile and so on, which can hide a slip.
test "the page shows what the proved rules give for each preset, with either set of constants" {
  set_time_limit(120s)
  tab = open_tab("/")
  for preset in Preset.all {
    for is_corrected in [false, true] {
      var design = preset.applied_to(Design())
      design.set_corrected(is_corrected)
      design.set(:gap, design.gap / 2)
      design.set(:ledge, 0)
      tab.visit("/?jump={link.write(design)}")

      physics = tuning.selected(design)
      for (kind, press) in [("held", Press.held), ("tapped", design.tap())] {
        outcomes = takeoffs.outcomes(Level(design, physics), press)
        expect cells(tab, kind).join(" ") == outcomes.map(it => it.name).join(" ")
        expect text_of(tab, ".{kind} .size b") == takeoffs.window(outcomes).size.with_noun("frame")
        if press == :held {
          expect text_of(tab, ".gap h2")
            == "Cleared by a held jump on {verdict.window_frames(outcomes)}"
        }
      }
    }
  }
}

test "picking a takeoff says how it ends" {
  tab = open_small_design()
  expect text_of(tab, ".caption")
    == "Held from frame 6: the hero lands on frame 12, with its front 1.25 tiles past the edge."
  tab.type("Held takeoff frame", "3")
  expect text_of(tab, ".caption")
    == "Held from frame 3: the hero hits the side on frame 10, 1 tile below the top."
  tab.click("Tapped")
  expect text_of(tab, ".caption")
    == "Tapped from frame 3: the hero comes back down on the near ledge, on frame 8."
  tab.type("Held takeoff frame", "4")
  expect text_of(tab, ".caption")
    .starts_with("Held from frame 4: the hero clips the corner on frame 10.")
  expect tab.attribute(css(".held input"), "aria-valuetext") == "Frame 4: Clips the corner"
  expect tab.attribute(css(".tapped input"), "aria-valuetext") == "Frame 4: Hits the side"
}

test "a picked takeoff outlasts the switches and the tile size, but not a change to the run" {
  tab = open_tab("/")
  tab.type("Held takeoff frame", "36")
  for switch in ["Corrected", "Averaged"] {
    tab.click(switch)
    expect text_of(tab, ".caption b") == "Held from frame 36:"
  }

  enter(tab, "Tile size", "32")
  tab.click("Velocity first")
  expect text_of(tab, ".caption b") == "Held from frame 36:"
  enter(tab, "Gap width", "5")
  expect text_of(tab, ".gap h2") == "Cleared by a held jump on frames 42 to 49"
  expect text_of(tab, ".caption b") == "Held from frame 46:"
}

test "a gap that's too wide has no window, and shows the last chance to jump" {
  tab = open_small_design()
  tab.type("Held takeoff frame", "2")
  enter(tab, "Gap width", "6")
  expect text_of(tab, ".gap h2") == "Not cleared on any frame, held or tapped"
  expect text_of(tab, ".caption")
    == "Held from frame 7: the hero falls into the pit, 1 tile short of the far side."
}

test "the hero's width, its footing and coyote time each change the window" {
  tab = open_small_design()
  tab.click("The whole hero must land on the ledge")
  expect text_of(tab, ".gap h2") == "Cleared by a held jump on frames 6 to 7"
  tab.type("Held takeoff frame", "5")
  expect text_of(tab, ".caption")
    == "Held from frame 5: the hero lands with 0.25 tiles of its width over the gap."
  tab.click("The whole hero must land on the ledge")
  enter(tab, "Hero width", "0.5")
  expect text_of(tab, ".gap h2") == "Cleared by a held jump on frames 5 to 6"
  enter(tab, "Coyote time", "1")
  expect text_of(tab, ".gap h2") == "Cleared by a held jump on frames 5 to 7"
}

test "a top fall speed leaves the hero higher for a jump in coyote time" {
  tab = open_tab("/?jump=coyote~12~gap~6.7")
  expect text_of(tab, ".gap h2").starts_with("Not cleared")
  enter(tab, "Top fall speed", "6")
  expect text_of(tab, ".gap h2") == "Cleared by a held jump on frames 52 to 61"
}

test "a hero that lands on both ledges has just the gap's width over the gap" {
  // Its front comes down 0.25 tiles past the far edge, and its back is 1.5 tiles onto the near
  // ledge.
  tab = open_small_design()
  enter(tab, "Hero width", "3")
  enter(tab, "Gap width", "1.25")
  enter(tab, "Ledge height", "0")
  tab.click("The whole hero must land on the ledge")
  tab.type("Held takeoff frame", "2")
  expect text_of(tab, ".caption")
    == "Held from frame 2: the hero lands with 1.25 tiles of its width over the gap."
}

test "the page points out a gap that needs no jump, and a run-up that cuts the window short" {
  tab = open_small_design()
  expect text_of(tab, ".gap .note") == ""
  enter(tab, "Ledge height", "-2")
  expect text_of(tab, ".gap .note").contains("without jumping at all")
  enter(tab, "Ledge height", "1")
  enter(tab, "Run-up", "1")
  expect text_of(tab, ".gap .note") == ""
  enter(tab, "Gap width", "1.25")
  expect text_of(tab, ".gap .note").contains("a longer run-up")
}

test "a ledge that only the corrected jump reaches says so" {
  tab = open_small_design()
  enter(tab, "Ledge height", "1.8")
  expect text_of(tab, ".gap h2") == "Not cleared until you correct the constants"
  tab.click("correct the constants")

  // The corrected jump is above 1.8 tiles on its third, fourth and fifth frames.
  expect text_of(tab, ".gap h2") == "Cleared by a held jump on frames 5 to 6"
}

test "the correction isn't offered if it would only give a toehold" {
  tab = open_small_design()
  enter(tab, "Ledge height", "1.8")
  enter(tab, "Hero width", "1.5")
  expect text_of(tab, ".gap h2") == "Not cleared until you correct the constants"
  tab.click("The whole hero must land on the ledge")
  expect text_of(tab, ".gap h2") == "Not cleared on any frame, held or tapped"
}

fn too_high_with(frames: Str) -> Text {
  "The ledge is too high for this jump at any gap width. Landing takes two frames with the hero's feet at or above its top, and this jump has {frames}."
}

test "a ledge that's too high at any gap width says so, and how many frames the jump has above it" {
  for (settings, frames) in [("duration~0.9~gap~3~ledge~3~corrected", "one"), ("ledge~4", "none")] {
    tab = open_tab("/?jump={settings}")
    expect text_of(tab, ".gap h2") == "Not cleared on any frame, held or tapped"
    expect text_of(tab, ".gap header + .too-high") == too_high_with(frames)
  }
}

test "a ledge with two frames above it isn't too high, and a narrower gap clears it" {
  tab = open_tab("/?jump=ledge~3~corrected")
  expect text_of(tab, ".gap h2") == "Not cleared on any frame, held or tapped"
  expect text_of(tab, ".too-high") == ""
  enter(tab, "Gap width", "3")
  expect text_of(tab, ".gap h2") == "Cleared by a held jump on frame 41"
  expect text_of(tab, ".too-high") == ""
}

test "a frame that's level with the top counts, and the selected constants decide" {
  // The textbook jump has two frames at just 1.5 tiles.
  tab = open_small_design()
  enter(tab, "Gap width", "10")
  enter(tab, "Ledge height", "1.5")
  expect text_of(tab, ".too-high") == ""
  enter(tab, "Ledge height", "1.51")
  expect text_of(tab, ".too-high") == too_high_with("none")
  tab.click("Corrected")
  expect text_of(tab, ".too-high") == ""
}

test "a click anywhere in a cell picks that frame, and the mark moves onto it" {
  tab = open_small_design()
  strip = css(".strip.tapped .cells")
  box = tab.bounding_box(strip)
  cell = box.width / 8.0
  for (frame, share) in [(0, 0.1), (2, 0.9), (3, 0.1), (7, 0.9)] {
    tab.point_at(strip, cell * (F64(frame) + share), 10.0)
    tab.pointer_down()
    tab.pointer_up()
    expect text_of(tab, ".caption b") == "Tapped from frame {frame}:"
    expect tab.bounding_box(css(".cursor")).x.is_near(box.x + cell * F64(frame), 1.0)
  }
}
