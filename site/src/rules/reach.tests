import ./link
import ./samples { Sample }
import ./takeoffs
import ./tuning

fn row_text(settings: Str, ledge: Int) -> Text {
  design = link.read(settings)
  row(design, tuning.selected(design), ledge).cells.map(cell_text).join(", ")
}

test "the default design's reach, with either set of constants" {
  expect row_text("corrected", 300) == "–, –, –, 3.9"
  expect row_text("corrected", 200) == "–, –, 4.6, 5.2"
  expect row_text("corrected", 100) == "–, 2.2, 5.2, 5.8"
  expect row_text("corrected", 0) == "0.8, 2.9, 5.6, 6.1"
  expect row_text("corrected", -200) == "2.5, 3.8, 6.3, 6.8"
  expect row_text("corrected", -600) == "3.9, 5, 7.3, 7.9"
  expect row_text("", 300) == "–, –, –, –"
  expect row_text("", 100) == "–, 2.1, 5.1, 5.7"
}

test "the wanted window, coyote time and full footing each change the reach" {
  expect row_text("corrected~window~110", 0) == "0.8, 2.8, 5.4, 6.1"
  expect row_text("corrected~coyote~6", 100) == "–, 2.9, 5.9, 6.4"
  expect row_text("corrected~footing", 300) == "–, –, –, –"
  expect row_text("corrected~footing", -200) == "1.9, 3.1, 5.6, 6.2"
  expect row_text("corrected~ledge~2.5", 250) == "–, –, 4.3, 4.9"
}

test "a short run-up makes narrow gaps fail, and a fast hero gets to the page's limit" {
  expect row_text("corrected~run_up~1", 200) == "–, –, 1 to 4.7, 5.2"
  expect row_text("corrected~run_up~1", 300) == "–, –, –, 2.2 to 4"
  expect row_text("corrected~run_speed~20", -600) == "9.9, 12.9, 19.6, 20+"
}

test "a top fall speed brings low ledges within reach" {
  expect row_text("", -600) == "4, 5, 7.3, 7.9"
  expect row_text("top_fall_speed~12", -600) == "5, 6.3, 9.2, 9.8"
  expect row_text("top_fall_speed~12", 100) == "–, 2.1, 5.1, 5.7"
  expect row_text("corrected~top_fall_speed~20", -600) == "4, 5.2, 7.8, 8.4"
}

test "a stretch is only spelled out if a narrower gap fails" {
  for (narrowest, widest, text) in [
    (390, 390, "exactly 3.9"),
    (50, 50, "0.5"),
    (60, 2000, "0.6 to 20+"),
    (2000, 2000, "exactly 20+"),
  ] {
    expect cell_text(Span { narrowest, widest }) == text
  }
}

test "there's a row for each whole height, and one for the present ledge, highest first" {
  below: List<Int> = [0, -100, -200, -300, -400, -500, -600]
  expect ledges(link.read("")) == [300, 200, 100] + below
  expect ledges(link.read("height~2.01~ledge~2.55")) == [300, 255, 200, 100] + below
  expect ledges(link.read("height~0.5~ledge~10")) == [1000, 100] + below
}

// What a column says of a gap, read from the strips, which play every takeoff.
fn strips_agree(design: Design, physics: Physics, column: Column) -> Bool {
  level = Level(design, physics)
  if column == :no_jump { return takeoffs.can_run_across(level) }
  press = if column == :tapped { design.tap() } else { Press.held }
  frames = takeoffs.window(takeoffs.outcomes(level, press)).size
  if column == :limit { frames > 0 } else { frames * 1000 >= design.window * design.frame_rate }
}

test "a row agrees with the strips, at every gap from just short of its stretch" (sample: Sample) {
  set_time_limit(120s)

  // Playing every takeoff at every gap is only quick enough at a low frame rate.
  design = sample.design().changed(:frame_rate, 20 + sample.design().frame_rate % 11)
  physics = tuning.selected(design)
  for i, found in row(design, physics, design.ledge).cells {
    for gap in max(50, (found?.narrowest else 50) - 10)..=2000 by 10 {
      is_within = found is some(span) and span.narrowest <= gap <= span.widest
      expect strips_agree(design.changed(:gap, gap), physics, Column.all[i]) == is_within
    }
  }
}
