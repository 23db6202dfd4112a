import ./design { Setting, thousandths_per_hundredth }
import ./samples { Sample }
import ./tuning

test "the headline gives a range for each stretch of frames that land" {
  expect window_frames([:fell, :cleared, :cleared, :hit_side, :cleared]) == "frames 1 to 2 and 4"
  expect window_frames([:cleared, :fell]) == "frame 0"
}

// The frames that a headline such as "frames 3 to 5 and 9" names.
fn frames_named(headline: Str) -> List<Int> {
  (_, ranges) = headline.cut(' ')
  var frames = List<Int>()
  for range in (ranges else "").split_text(" and ") {
    (first, last) = range.cut_text(" to ")
    from = first.to_int() else panic("no frame in {headline}")
    to = (last else first).to_int() else panic("no frame in {headline}")
    expect last is none or from < to
    for frame in from..=to { frames.push(frame) }
  }

  frames
}

test "the headline names just the frames that land, however the window is broken up" {
  for pattern in 1..1024 {
    landing = List.filled_by(10, frame => frame).filter(frame => ((pattern >> frame) & 1) == 1)
    outcomes = List.filled_by(10, frame => if landing.has(frame) {
      Outcome.cleared
    } else {
      Outcome.all[1 + frame / 2]
    })

    headline = window_frames(outcomes)
    expect frames_named(headline) == landing
    expect headline.starts_with(if landing.size == 1 { "frame " } else { "frames " })
  }
}

test "a ledge that's called too high is landed on at no gap width, held or tapped" (
  sample: Sample,
  is_tap_high: Bool,
) {
  set_time_limit(120s)

  // The close calls are a tap that's nearly a held jump, and the lowest ledge that's too high.
  var design = sample.design()
  if is_tap_high { design.set(:tap_height, 99) }
  design.set(:frame_rate, 20 + design.frame_rate % 41)
  physics = tuning.selected(design)
  second_highest = physics.arc(:held).heights.sorted().reversed()[1]
  ledge = second_highest / physics.ticks(thousandths_per_hundredth) + 1
  if not Setting.ledge.allows(ledge) { return }

  design.set(:ledge, ledge - 1)
  expect too_high(Level(design, physics), []) is none
  design.set(:ledge, ledge)
  for gap in [50, 120, 300, design.gap] {
    design.set(:gap, gap)
    level = Level(design, physics)
    outcomes = takeoffs.outcomes(level, :held) + takeoffs.outcomes(level, design.tap())
    expect too_high(level, outcomes) is some(0 | 1)
  }
}

test "a window is tight under 100 ms, and generous from 200" {
  expect [1, 5, 6, 11, 12].map(size => difficulty(size, 60))
    == ["frame-perfect", "tight", "fair", "fair", "generous"]
}
