import test_tabs { BrowserTab, role }
import ../steps { numbers_in, open_small_design, text_of }

with test_tabs

// Reads a chart's dots back as heights in tiles, by the lines for the ground and the 2-tile target.
fn heights(tab: BrowserTab, series: Str) -> List<F64> {
  (ground, target) =
    (numbers_in(tab, ".whole .ground", "d")[1], numbers_in(tab, ".whole .target", "d")[1])
  numbers = numbers_in(tab, ".whole {series}", "d")
  List.filled_by(
    numbers.size / 2,
    i => (2.0 * (ground - numbers[2 * i + 1]) / (ground - target)).round_to(2) + 0.0,
  )
}

test "the table has the ideal, the textbook and the corrected jump" {
  tab = open_small_design()

  // The ideal tap peaks after 1 + 15/9 frames, and falls 1.5 tiles in √12 more.
  expect text_of(tab, ".comparison tbody tr:nth-of-type(1) td") == "Ideal | 2.00 | 8.0 | 1.50 | 6.1"
  expect text_of(tab, ".comparison tbody tr:nth-of-type(2) td") == "Textbook | 1.50 | 7 | 1.05 | 5"
  expect text_of(tab, ".comparison tbody tr:nth-of-type(3) td") == "Corrected | 2.00 | 8 | 1.50 | 7"
}

test "the charts draw both sets of constants, whichever is chosen" {
  tab = open_small_design()
  tab.click(role(:button, each("Textbook", "Corrected")))
  expect heights(tab, ".held .textbook") == [0.0, 0.75, 1.25, 1.5, 1.5, 1.25, 0.75, 0.0]
  expect heights(tab, ".tapped .textbook") == [0.0, 0.75, 1.05, 0.9, 0.5, -0.15]

  // With half a frame of gravity added to the launch, every frame is on the ideal parabola.
  expect heights(tab, ".held .corrected") == [0.0, 0.88, 1.5, 1.88, 2.0, 1.88, 1.5, 0.88, 0.0]
  expect numbers_in(tab, ".peak .corrected", "d")[9]
    .is_near(numbers_in(tab, ".peak .target", "d")[1], 0.2)
}

test "the ideal curve is on the same time scale as the frames" {
  tab = open_small_design()
  (curve, dots) =
    (numbers_in(tab, ".whole .held .ideal", "d"), numbers_in(tab, ".whole .held .corrected", "d"))
  expect curve[curve.size - 2] == dots[dots.size - 2]
}
