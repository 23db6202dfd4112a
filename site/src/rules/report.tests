import ./design { Setting }
import ./samples { Sample, design_with }
import ./takeoffs { Attempt }
import ./tuning

// The frames that a headline such as "frames 3 to 5 and 9" names.
fn frames_named(headline: Str) -> List<Int> {
  (_, ranges) = headline.cut(' ')
  var frames = List<Int>()
  for range in (ranges else "").split_text(" and ") {
    (first, last) = range.cut_text(" to ")
    from = first.to_int() else panic("no frame in {headline}")
    to = (last else first).to_int() else panic("no frame in {headline}")
    expect last is none or from < to
    for frame in from..=to { frames.push(frame) }
  }

  frames
}

test "the headline names just the frames that land, however the window is broken up" {
  for pattern in 1..1024 {
    landing = List.filled_by(10, frame => frame).filter(frame => ((pattern >> frame) & 1) == 1)
    outcomes = List.filled_by(10, frame => if landing.has(frame) {
      Outcome.cleared
    } else {
      Outcome.all[1 + frame / 2]
    })

    headline = window_frames(outcomes)
    expect frames_named(headline) == landing
    expect headline.starts_with(if landing.size == 1 { "frame " } else { "frames " })
  }
}

test "advice is measured to the nearest frame that lands" {
  expect advice(2, [5, 6, 12]) == "That's 3 frames early for a held jump."
  expect advice(8, [5, 6, 12]) == "That's 2 frames late for a held jump."
  expect advice(11, [5, 6, 12]) == "That's 1 frame early for a held jump."
  expect advice(6, []) == "No held jump clears this gap." and advice(none, [5]) == ""
}

test "a corrected jump is always said to be as asked" (sample: Sample) {
  design = sample.design()
  expect is_as_asked(design, tuning.corrected(design))
}

test "the fall is rounded to two decimals, with halves going up" {
  var design = Design()
  design.set_corrected(true)
  var physics = tuning.corrected(design)
  physics.constants.rise_gravity = 10_000
  for (gravity, expected) in [(17_949, some(179)), (17_950, none), (18_049, none), (18_050, 181)] {
    physics.constants.fall_gravity = gravity
    expect changed_fall(design, physics) == expected
  }
}

test "a ledge that's called too high is landed on at no gap width, held or tapped" (
  sample: Sample,
  is_tap_high: Bool,
) {
  set_time_limit(120s)

  // The close calls are a tap that's nearly a held jump, and the lowest ledge that's too high.
  var design = sample.design()
  if is_tap_high { design.set(:tap_height, 99) }
  design.set(:frame_rate, 20 + design.frame_rate % 41)
  physics = tuning.selected(design)
  second_highest = physics.arc(:held).heights.sorted().reversed()[1]
  ledge = second_highest / physics.ticks(10) + 1
  if not Setting.ledge.allows(ledge) { return }

  design.set(:ledge, ledge - 1)
  expect too_high(Level(design, physics), []) is none
  design.set(:ledge, ledge)
  for gap in [50, 120, 300, design.gap] {
    design.set(:gap, gap)
    level = Level(design, physics)
    outcomes = takeoffs.outcomes(level, :held) + takeoffs.outcomes(level, design.tap())
    expect too_high(level, outcomes) is some(0 | 1)
  }
}

// Counts the hundredths of a tile from `from` to `to` whose middles are over the gap.
fn hundredths_over_gap(level: Level, from: Int, to: Int) -> Int {
  hundredth = level.physics.ticks(10)
  middles =
    List.filled_by(1000, i => level.course.near_edge + (i - 300) * hundredth + hundredth / 2)
  middles.count(x => from < x < to and level.course.near_edge < x < level.course.far_edge)
}

test "a caption's length is the one that can be measured in the picture, for any width of hero" {
  var design = design_with([
    (:frame_rate, 20), (:run_speed, 400), (:width, each(10, 95, 300)), (:gap, each(50, 125, 400)),
    (:ledge, each(-100, 0, 100)),
  ])
  design.set_full_footing(true)
  level = Level(design, tuning.textbook(design))
  for takeoff in 0..takeoffs.outcomes(level, :held).size {
    attempt = takeoffs.trace_attempt(level, Attempt { takeoff, press: :held })
    run = attempt[attempt.size - 1]
    (measured, words) = match run.outcome {
      some(:toehold) => (
        hundredths_over_gap(level, run.front - level.course.hero_width, run.front),
        "of its width over the gap",
      )
      some(:fell) => (hundredths_over_gap(level, run.front, level.course.far_edge), "short of")
      else => continue
    }

    length = if measured == 0 {
      "less than 0.01 tiles"
    } else {
      wording.tiles(F64(measured) / 100.0)
    }

    expect ending(level, run).contains(" {length} {words}")
  }
}
