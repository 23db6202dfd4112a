// Which attempts clear a gap, as a formula, for proofs alone. takeoffs.stet claims that playing the
// game gives this answer, and tally.stet that its shortcut does, so the two can't disagree.
import ./flight
import ./motion { Physics, Press }
import ./run { Level }

part proofs/falling

// The first frame on which the hero's back is off the near ledge.
pub spec fn off_frame(level: Level) -> Int {
  claim result >= 1 and every frame: Int { level.is_on_run_up(frame) == (frame < result) }

  (level.course.near_edge + level.course.hero_width).ceil_div(level.stride)
}

// The first frame on which its front is past the far edge.
pub spec fn past_frame(level: Level) -> Int {
  claim result >= 1 and every frame: Int {
    (frame * level.stride > level.course.far_edge) == (frame >= result)
  }

  level.course.far_edge / level.stride + 1
}

// The first frame on which all of it is over the far ledge.
pub spec fn over_frame(level: Level) -> Int {
  claim every frame: Int {
    (frame * level.stride - level.course.hero_width >= level.course.far_edge) == (frame >= result)
  }

  (level.course.far_edge + level.course.hero_width).ceil_div(level.stride)
}

// The speed and the height of a hero that has fallen from rest for so many steps.
pub spec fn fall_speed(physics: Physics, steps: Int) -> Int {
  flight.capped(physics, -2 * steps * physics.constants.fall_gravity)
}

pub spec fn fall_height(physics: Physics, steps: Int) -> Int {
  claim result <= 0

  if steps <= 0 { return 0 }
  fall_height(physics, steps - 1)
    + flight.climb(physics, fall_speed(physics, steps - 1), physics.constants.fall_gravity)
}

// The height on this frame of a hero that hasn't jumped.
pub spec fn no_jump_height(level: Level, frame: Int) -> Int {
  claim result <= 0 and (frame > off_frame(level) or result == 0)

  fall_height(level.physics, frame - off_frame(level))
}

// Whether a hero that hasn't jumped is still going on this frame.
pub spec fn is_going(level: Level, frame: Int) -> Bool {
  no_jump_height(level, frame) > level.course.pit_floor
    and (frame < past_frame(level) or no_jump_height(level, frame) > level.course.ledge_top)
}

pub spec fn runs_across(level: Level) -> Bool {
  top = level.course.ledge_top
  no_jump_height(level, past_frame(level)) >= top
    and (not level.course.needs_full_footing
      or (top == 0 and past_frame(level) <= off_frame(level))
      or over_frame(level) <= past_frame(level)
      or no_jump_height(level, over_frame(level) - 1) > top)
}

// The height on a later frame of a hero that jumped on frame `takeoff`.
pub spec fn height(level: Level, press: Press, takeoff: Int, frame: Int) -> Int {
  no_jump_height(level, takeoff) + flight.height(level.physics, press, frame - takeoff)
}

pub spec fn clears(level: Level, press: Press, takeoff: Int) -> Bool {
  (top, passing) = (level.course.ledge_top, max(takeoff + 1, past_frame(level)))
  is_going(level, takeoff)
    and height(level, press, takeoff, passing - 1) >= top
    and height(level, press, takeoff, passing) >= top
    and (top >= 0
      or takeoff >= off_frame(level)
      or height(level, press, takeoff, off_frame(level)) > 0)
    and (not level.course.needs_full_footing
      or over_frame(level) <= passing
      or (height(level, press, takeoff, passing) > top
        and height(level, press, takeoff, over_frame(level) - 1) > top))
}

pub spec fn window_size(level: Level, press: Press) -> Int {
  range_list(0, off_frame(level) + level.coyote_frames)
    .count(takeoff => clears(level, press, takeoff))
}

// The formula is for a press that lifts the hero, as all of the page's do.
pub spec fn lifts(physics: Physics, press: Press) -> Bool {
  flight.leaves_the_ground(physics) and not (press is :tapped(frames) and frames < 1)
}
