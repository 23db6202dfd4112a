// The part of the world that the stage shows.
import ../rules/course { Outcome }
import ../rules/design { Design }
import ../rules/run { Level }
import ../rules/takeoffs { Attempt }
import ./camera { Bounds }
import ./scenery

// There's room for the longest jump, so the picture stays still whichever takeoff is shown.
pub fn bounds(design: Design, level: Level, held_outcomes: [Outcome]) -> Bounds {
  (physics, course) = (level.physics, level.course)
  reach = physics.tiles(farthest_front(level, held_outcomes))
  peak = max(design.number(:height), physics.tiles(physics.arc(:held).peak()))
  top = max(peak, physics.tiles(course.ledge_top)) + scenery.hero_height
  bottom = physics.tiles(course.pit_floor)
  margin = 0.07 * (top - bottom)
  Bounds {
    left: -physics.tiles(course.hero_width) - 0.5,
    right: max(physics.tiles(course.far_edge) + 3.0, reach + 1.0),
    bottom: bottom - margin,
    top: top + margin,
  }
}

// Only a jump that lands goes far beyond the far edge. From the ground, the last of those goes
// farthest. One in coyote time starts later but lower, so each of them is tried too.
fn farthest_front(level: Level, held_outcomes: [Outcome]) -> Int {
  var farthest = 0, left_to_try = level.coyote_frames + 1
  for takeoff, outcome in reverse held_outcomes {
    if outcome is not :cleared | :toehold { continue }
    attempt = takeoffs.trace_attempt(level, Attempt { takeoff, press: :held })
    farthest = max(farthest, attempt[attempt.size - 1].front)
    left_to_try -= 1
    if left_to_try == 0 { break }
  }

  farthest
}
