// The part of the world that the stage shows.
import ../rules/design { Design }
import ../rules/run { Level }
import ../rules/takeoffs { Attempt }
import ./camera { Bounds }
import ./scenery

// There's room for the longest jump, so the picture stays still whichever takeoff is shown.
pub fn bounds(design: Design, level: Level, last_takeoff: Int) -> Bounds {
  (physics, course) = (level.physics, level.course)
  longest = takeoffs.trace_attempt(level, Attempt { takeoff: last_takeoff, press: :held })
  peak = max(design.number(:height), physics.tiles(physics.arc(:held).peak()))
  top = max(peak, physics.tiles(course.ledge_top)) + scenery.hero_height
  bottom = physics.tiles(course.pit_floor)
  margin = 0.07 * (top - bottom)
  Bounds {
    left: -physics.tiles(course.hero_width) - 0.5,
    right: max(
      physics.tiles(course.far_edge) + 3.0,
      physics.tiles(longest.last()?.front else 0) + 1.0,
    ),
    bottom: bottom - margin,
    top: top + margin,
  }
}
