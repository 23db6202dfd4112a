part of flight

// How a held jump's frames compare with a parabola.

// An update order moves the hero as if its speed were this many half frames out of date.
pub spec fn lag(order: Order) -> Int {
  match order {
    :velocity_first => 1
    :position_first => -1
    :averaged => 0
  }
}

// The launch speed of the parabola that the rising frames lie on.
pub spec fn curve_speed(physics: Physics) -> Int {
  speed(physics, :held, 0) - lag(physics.order) * physics.constants.rise_gravity
}

pub proof fn peaks_near_curve(physics: Physics) {
  require rises_freely(physics)

  spec (launch, pull) = (curve_speed(physics), physics.constants.rise_gravity)
  claim launch * launch - pull * pull <= 4 * pull * peak(physics, :held) <= launch * launch

  rises_near_curve(physics, 0, speed(physics, :held, 0))
}

proof fn rises_near_curve(physics: Physics, frame: Int, upward: Int) {
  require upward > 0, rises_freely(physics)

  spec pull = physics.constants.rise_gravity
  spec launch = upward - lag(physics.order) * pull
  claim launch * launch - pull * pull
    <= 4 * pull * rise_left(physics, :held, frame, upward)
    <= launch * launch

  decreases upward

  rise = rise_left(physics, :held, frame, upward)
  if upward > 2 * pull {
    rises_near_curve(physics, frame + 1, upward - 2 * pull)
  } else {
    prove rise == max(0, launch - pull)
  }
}

// A little more speed adds no more than itself on each frame of the rise.
pub proof fn rises_little_further(
  slow: Physics,
  fast: Physics,
  frame: Int,
  upward: Int,
  extra: Int,
  frames: Int,
) {
  require slow.order == fast.order, slow.constants.rise_gravity == fast.constants.rise_gravity
  require rises_freely(fast)
  require extra >= 0, frames >= 0, upward + extra <= 2 * fast.constants.rise_gravity * frames
  claim rise_left(fast, :held, frame, upward + extra)
    <= rise_left(slow, :held, frame, upward) + extra * frames
  decreases frames

  if upward + extra > 0 {
    rises_little_further(
      slow,
      fast,
      frame + 1,
      upward - 2 * fast.constants.rise_gravity,
      extra,
      frames - 1,
    )
  }
}

// If letting go changes nothing, a tap is a held jump.
pub proof fn rises_as_if_held(physics: Physics, press: Press, frame: Int, upward: Int) {
  require physics.constants.release_gravity == physics.constants.rise_gravity
  claim rise_left(physics, press, frame, upward) == rise_left(physics, :held, frame, upward)
  decreases max(0, upward)

  if upward > 0 {
    rises_as_if_held(physics, press, frame + 1, upward - 2 * physics.constants.rise_gravity)
  }
}

// That holds of every press, and on every frame.
pub proof fn plain_release_gives_one_jump(physics: Physics) {
  claim if physics.constants.release_gravity == physics.constants.rise_gravity {
    has_one_jump(physics)
  }

  if physics.constants.release_gravity == physics.constants.rise_gravity {
    prove every press: Press {
      every frame: Int {
        height(physics, press, frame) == height(physics, :held, frame)
      }
    } by {
      moves_as_if_held(physics, press, frame)
    }
  }
}

proof fn moves_as_if_held(physics: Physics, press: Press, frame: Int) {
  require physics.constants.release_gravity == physics.constants.rise_gravity
  claim speed(physics, press, frame) == speed(physics, :held, frame)
  claim height(physics, press, frame) == height(physics, :held, frame)

  if frame > 0 { moves_as_if_held(physics, press, frame - 1) }
}

// How many frames begin with the hero on its way up.
pub spec fn rise_frames(physics: Physics) -> Int {
  spec step = 2 * physics.constants.rise_gravity
  claim result >= 1 and step * (result - 1) < speed(physics, :held, 0) <= step * result

  speed(physics, :held, 0).ceil_div(2 * physics.constants.rise_gravity)
}

// Each frame is on the parabola, less what the extra gravity has done since the rise ended.
pub proof fn follows_curve(physics: Physics, frame: Int) {
  require frame >= 0, physics.top_fall_speed is none

  spec pull = physics.constants.rise_gravity
  spec extra = physics.constants.fall_gravity - pull
  spec falling = max(0, frame - rise_frames(physics))
  claim speed(physics, :held, frame)
    == speed(physics, :held, 0) - 2 * pull * frame - 2 * extra * falling
  claim height(physics, :held, frame)
    == frame * (curve_speed(physics) - pull * frame)
      - extra * falling * (falling + lag(physics.order))

  if frame > 0 {
    follows_curve(physics, frame - 1)
    prove (speed(physics, :held, frame - 1) > 0) == (frame <= rise_frames(physics))
  }
}

// The rise takes as many frames with a top fall speed as without.
pub proof fn rises_until(physics: Physics, frame: Int) {
  require frame >= 0
  claim if frame < rise_frames(physics) {
    0 < speed(physics, :held, frame)
      and speed(physics, :held, frame)
        == speed(physics, :held, 0) - 2 * physics.constants.rise_gravity * frame
  } else {
    speed(physics, :held, frame) <= 0
  }

  if frame > 0 { rises_until(physics, frame - 1) }
}

// And it ends no lower.
pub proof fn rises_no_lower(free: Physics, physics: Physics, frame: Int) {
  require rises_alike(free, physics), free.top_fall_speed is none, frame <= rise_frames(free)
  claim height(free, :held, frame) <= height(physics, :held, frame)

  if frame > 0 {
    rises_no_lower(free, physics, frame - 1)
    rises_until(physics, frame - 1)
  }
}

// A thousandth less falling gravity gains no more height than it would with no top fall speed.
pub proof fn falls_little_less(heavy: Physics, light: Physics, frame: Int) {
  require rises_alike(heavy, light), heavy.top_fall_speed == light.top_fall_speed, frame >= 0
  require heavy.constants.fall_gravity == light.constants.fall_gravity + 1

  spec falling = max(0, frame - rise_frames(heavy))
  claim speed(light, :held, frame) <= speed(heavy, :held, frame) + 2 * falling
  claim height(light, :held, frame)
    <= height(heavy, :held, frame) + falling * (falling + lag(heavy.order))

  if frame > 0 {
    falls_little_less(heavy, light, frame - 1)
    rises_until(light, frame - 1)
  }
}

// No step of a held jump loses more height than the latest one.
pub proof fn latest_step_is_longest(physics: Physics, from: Int, frame: Int) {
  require 0 <= from < frame
  claim height(physics, :held, from) - height(physics, :held, frame)
    <= (frame - from) * (height(physics, :held, frame - 1) - height(physics, :held, frame))

  if from < frame - 1 {
    latest_step_is_longest(physics, from, frame - 1)
    takes_a_step(physics, frame - 1)
  }
}

// Nor does any lose more than the top fall speed allows.
pub proof fn falls_at_most(physics: Physics, top: Int, from: Int, frame: Int) {
  require physics.top_fall_speed is some(it) and it == top, 0 <= from <= frame
  claim height(physics, :held, from) - height(physics, :held, frame)
    <= (frame - from) * 2 * physics.frame_rate * top

  if from < frame { falls_at_most(physics, top, from, frame - 1) }
}

pub proof fn stays_under_peak(physics: Physics, frame: Int) {
  require frame >= 0
  claim height(physics, :held, frame)
      + rise_left(physics, :held, frame, speed(physics, :held, frame))
    <= peak(physics, :held)

  if frame > 0 { stays_under_peak(physics, frame - 1) }
}

// A jump never comes back up, so one that's in the air has been in the air all along.
pub proof fn was_in_the_air(physics: Physics, frame: Int) {
  require height(physics, :held, frame) > 0
  claim every earlier in 1..=frame { height(physics, :held, earlier) > 0 }

  if frame > 1 {
    stays_down(physics, frame - 1)
    was_in_the_air(physics, frame - 1)
  }
}

proof fn stays_down(physics: Physics, frame: Int) {
  require frame >= 1
  claim height(physics, :held, frame) > 0
    or height(physics, :held, frame + 1) < height(physics, :held, frame)

  if frame > 1 { stays_down(physics, frame - 1) }
}

// The frames up to the landing are the only ones that are off the ground, so it's enough to count
// those.
pub proof fn lacks_two_frames(physics: Physics, heights: [Int], top: Int) {
  require every frame, reached in heights { reached == height(physics, :held, frame) }
  require lands_on(physics, :held, heights.size - 1), heights.count(it => it >= top) < 2
  claim if leaves_the_ground(physics) { is_too_low_for(physics, top) }

  if not leaves_the_ground(physics) { return }
  prove every frame: Int {
    min(height(physics, :held, frame), height(physics, :held, frame + 1)) < top
  } by {
    if height(physics, :held, frame + 1) >= top { was_in_the_air(physics, frame + 1) }
  }
}

// One frame of a held jump, for proofs that follow it beside a run.
pub proof fn takes_a_step(physics: Physics, frame: Int) {
  require frame >= 0

  spec upward = speed(physics, :held, frame)
  spec pull = gravity(physics, :held, frame, upward)
  claim speed(physics, :held, frame + 1) == capped(physics, upward - 2 * pull)
  claim height(physics, :held, frame + 1)
    == height(physics, :held, frame) + climb(physics, upward, pull)
}

// One frame of any jump, for proofs that follow it beside the code that steps it.
pub proof fn steps_on(physics: Physics, press: Press, frame: Int) {
  require frame >= 0

  spec upward = speed(physics, press, frame)
  spec pull = gravity(physics, press, frame, upward)
  claim speed(physics, press, frame + 1) == capped(physics, upward - 2 * pull)
  claim height(physics, press, frame + 1)
    == height(physics, press, frame) + climb(physics, upward, pull)
}

// A jump that has begun to come down is lower on every frame after that.
pub proof fn falls_on(physics: Physics, press: Press, frame: Int, later: Int) {
  claim if 1 <= frame < later
      and height(physics, press, frame) <= height(physics, press, frame - 1) {
    height(physics, press, later) < height(physics, press, later - 1)
      and height(physics, press, later) < height(physics, press, frame)
  }

  if 1 <= frame < later { falls_on(physics, press, frame, later - 1) }
}
