import ../rules/motion { Press }
import ../rules/samples { Sample }
import ../rules/tuning

// Low frame rates keep this quick, and have the longest steps.
type LowRate = Int where 20 <= it <= 30

test "the whole hero is in the picture on every frame of every attempt" (
  sample: Sample,
  frame_rate: LowRate,
) {
  set_time_limit(120s)
  var design = sample.design()
  design.set(:frame_rate, frame_rate)
  physics = tuning.selected(design)
  level = Level(design, physics)
  outcomes = takeoffs.outcomes(level, :held)
  shown = bounds(design, level, outcomes)
  for press in [Press.held, design.tap()] {
    for takeoff in 0..outcomes.size {
      for run in takeoffs.trace_attempt(level, Attempt { takeoff, press }) {
        (front, feet) = (physics.tiles(run.front), physics.tiles(level.resting_height(run)))
        expect shown.left < front - design.number(:width) and front < shown.right
        expect shown.bottom < feet and feet + scenery.hero_height < shown.top
      }
    }
  }
}
