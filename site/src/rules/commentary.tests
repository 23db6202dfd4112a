import ./design { thousandths_per_hundredth }
import ./samples { design_with }
import ./takeoffs { Attempt }
import ./tuning

test "advice is measured to the nearest frame that lands" {
  expect advice(2, [5, 6, 12]) == "That's 3 frames early for a held jump."
  expect advice(8, [5, 6, 12]) == "That's 2 frames late for a held jump."
  expect advice(11, [5, 6, 12]) == "That's 1 frame early for a held jump."
  expect advice(6, []) == "No held jump clears this gap." and advice(none, [5]) == ""
}

// Counts the hundredths of a tile from `from` to `to` whose middles are over the gap.
fn hundredths_over_gap(level: Level, from: Int, to: Int) -> Int {
  hundredth = level.physics.ticks(thousandths_per_hundredth)
  middles =
    List.filled_by(1000, i => level.course.near_edge + (i - 300) * hundredth + hundredth / 2)
  middles.count(x => from < x < to and level.course.near_edge < x < level.course.far_edge)
}

test "a caption's length is the one that can be measured in the picture, for any width of hero" {
  var design = design_with([
    (:frame_rate, 20), (:run_speed, 400), (:width, each(10, 95, 300)), (:gap, each(50, 125, 400)),
    (:ledge, each(-100, 0, 100)),
  ])
  design.set_full_footing(true)
  level = Level(design, tuning.textbook(design))
  for takeoff in 0..takeoffs.outcomes(level, :held).size {
    attempt = takeoffs.trace_attempt(level, Attempt { takeoff, press: :held })
    run = attempt[attempt.size - 1]
    (measured, words) = match run.outcome {
      some(:toehold) => (
        hundredths_over_gap(level, run.front - level.course.hero_width, run.front),
        "of its width over the gap",
      )
      some(:fell) => (hundredths_over_gap(level, run.front, level.course.far_edge), "short of")
      else => continue
    }

    length = if measured == 0 {
      "less than 0.01 tiles"
    } else {
      wording.tiles(F64(measured) / 100.0)
    }

    expect ending(level, run).contains(" {length} {words}")
  }
}
