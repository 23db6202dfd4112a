// Counts the takeoffs that clear a gap, without playing them.
//
// The reach table asks about thousands of levels, and playing every takeoff of just one can take a
// million steps. But each jump has the same shape, and never comes back up. So it's stepped once,
// and a takeoff is judged by its height on the few frames that matter.
import ./crossing
import ./flight
import ./motion { Body, Physics, Press }
import ./run { Level }

// A jump's height on each frame after its takeoff, for as long as it's above `floor`.
pub type Path {
  pub readonly physics: Physics,
  pub readonly press: Press,
  pub readonly floor: Int,
  heights: List<Int>,
}
  claim every frame, height in @heights { height == flight.height(@physics, @press, frame) }
  claim every frame: Int {
    frame < @heights.size or flight.height(@physics, @press, frame) <= @floor
  }

pub fn Path.new(physics: Physics, press: Press, floor: Int) -> Path {
  proved require floor < 0
  claim result.physics == physics and result.press == press and result.floor == floor
  claim terminates

  var body = physics.launch(Body {})
  var heights = List<Int>()
  while body.height > floor {
    invariant body.height == flight.height(physics, press, heights.size)
    invariant body.speed == flight.speed(physics, press, heights.size)
    invariant every frame, height in heights {
      height == flight.height(physics, press, frame) and height > floor
    }

    decreases (max(0, body.speed + 1), body.height - floor)

    heights.push(body.height)
    body = physics.step(body, press.is_down(heights.size - 1))
  }

  prove every frame: Int {
    frame < heights.size or flight.height(physics, press, frame) <= floor
  } by {
    flight.falls_on(physics, press, heights.size, frame)
  }

  Path { physics, press, floor, heights }
}

// The floor is below every ledge, so it stands for any height that's lower still.
fn Path.height(self, frame: Int) -> Int { @heights.get(frame) else @floor }

// The first frames on which the hero's back is off the near ledge, its front is past the far edge,
// and all of it is over the far ledge.
data Milestones { off_frame: Int, past_frame: Int, over_frame: Int }

spec fn Milestones.are_of(self, level: Level) -> Bool {
  @off_frame == crossing.off_frame(level)
    and @past_frame == crossing.past_frame(level)
    and @over_frame == crossing.over_frame(level)
}

fn milestones(level: Level) -> Milestones {
  claim result.are_of(level)

  course = level.course
  Milestones {
    off_frame: (course.near_edge + course.hero_width).ceil_div(level.stride),
    past_frame: course.far_edge / level.stride + 1,
    over_frame: (course.far_edge + course.hero_width).ceil_div(level.stride),
  }
}

// The height on this frame of a hero that hasn't jumped.
fn no_jump_height(level: Level, at: Milestones, frame: Int) -> Int {
  proved require at.are_of(level)
  claim result == crossing.no_jump_height(level, frame)

  (physics, frames) = (level.physics, frame - at.off_frame)
  if frames <= 0 { return 0 }

  // The hero gains speed freely for some steps, and has its last speed for any others.
  gravity = physics.constants.fall_gravity
  var free = frames, last_speed = 2 * gravity * frames
  if physics.top_fall_speed is some(top) and last_speed > physics.ticks_per_frame(top) {
    last_speed = physics.ticks_per_frame(top)
    free = last_speed / (2 * gravity)
  }

  proof crossing.sums_the_fall(physics, frames, free)
  sum_of_speeds = gravity * free * (free + 1) + (frames - free) * last_speed
  match physics.order {
    :velocity_first => -sum_of_speeds
    :position_first => last_speed - sum_of_speeds
    :averaged => last_speed / 2 - sum_of_speeds
  }
}

// Whether the hero gets across with no jump at all.
pub fn runs_across(level: Level) -> Bool {
  claim result == crossing.runs_across(level)

  (course, at) = (level.course, milestones(level))
  if course.ledge_top > no_jump_height(level, at, at.past_frame) { return false }
  stays_on_ground = course.ledge_top == 0 and at.past_frame <= at.off_frame
  has_footing = at.over_frame <= at.past_frame
    or no_jump_height(level, at, at.over_frame - 1) > course.ledge_top
  not course.needs_full_footing or stays_on_ground or has_footing
}

// How many takeoffs clear the gap, with this jump.
pub fn window_size(level: Level, path: Path) -> Int {
  proved require path.physics == level.physics and path.floor <= level.course.pit_floor
  claim result == crossing.window_size(level, path.press)

  at = milestones(level)

  // Any earlier jump is below the floor before it gets to the far edge.
  earliest = max(0, at.past_frame - path.heights.size)
  var size = 0
  for takeoff in earliest..at.off_frame + level.coyote_frames {
    if clears(level, at, path, takeoff) { size += 1 }
  }

  size
}

fn clears(level: Level, at: Milestones, path: Path, takeoff: Int) -> Bool {
  proved require path.physics == level.physics and path.floor <= level.course.pit_floor
  proved require at.are_of(level)
  claim result == crossing.clears(level, path.press, takeoff)

  course = level.course
  start = no_jump_height(level, at, takeoff)

  // The run mustn't have ended before the press.
  if start <= course.pit_floor { return false }
  if takeoff >= at.past_frame and start <= course.ledge_top { return false }

  // From here on, frames and heights count from the takeoff.
  (passing, top) = (max(1, at.past_frame - takeoff), course.ledge_top - start)
  if min(path.height(passing - 1), path.height(passing)) < top { return false }

  // On the way down to a lower ledge, the near one mustn't catch the hero first.
  if course.ledge_top < 0 and takeoff < at.off_frame and path.height(at.off_frame - takeoff) <= 0 {
    return false
  }

  // For full footing, the hero has to stay in the air until all of it is over the ledge.
  over = at.over_frame - takeoff
  not course.needs_full_footing
    or over <= passing
    or min(path.height(passing), path.height(over - 1)) > top
}
