part of flight

// What's true of any jump: it goes up once, and then comes down ever faster, until it's at any top
// fall speed.

// One frame of any jump, for proofs that follow it step by step.
pub proof fn steps_on(physics: Physics, press: Press, frame: Int) {
  require frame >= 0

  spec upward = speed(physics, press, frame)
  spec pull = gravity(physics, press, frame, upward)
  claim speed(physics, press, frame + 1) == capped(physics, upward - 2 * pull)
  claim height(physics, press, frame + 1)
    == height(physics, press, frame) + climb(physics, upward, pull)
}

// A jump that has begun to come down is lower on every frame after that.
pub proof fn falls_on(physics: Physics, press: Press, frame: Int, later: Int) {
  claim if 1 <= frame < later
      and height(physics, press, frame) <= height(physics, press, frame - 1) {
    height(physics, press, later) < height(physics, press, later - 1)
      and height(physics, press, later) < height(physics, press, frame)
  }

  if 1 <= frame < later { falls_on(physics, press, frame, later - 1) }
}

pub proof fn stays_under_peak(physics: Physics, frame: Int) {
  require frame >= 0
  claim height(physics, :held, frame)
      + rise_left(physics, :held, frame, speed(physics, :held, frame))
    <= peak(physics, :held)

  if frame > 0 { stays_under_peak(physics, frame - 1) }
}

// A jump never comes back up, so one that's in the air has been in the air all along.
pub proof fn was_in_the_air(physics: Physics, frame: Int) {
  require height(physics, :held, frame) > 0
  claim every earlier in 1..=frame { height(physics, :held, earlier) > 0 }

  if frame > 1 {
    stays_down(physics, frame - 1)
    was_in_the_air(physics, frame - 1)
  }
}

proof fn stays_down(physics: Physics, frame: Int) {
  require frame >= 1
  claim height(physics, :held, frame) > 0
    or height(physics, :held, frame + 1) < height(physics, :held, frame)

  if frame > 1 { stays_down(physics, frame - 1) }
}

// The frames up to the landing are the only ones that are off the ground, so it's enough to count
// those.
pub proof fn lacks_two_frames(physics: Physics, heights: [Int], top: Int) {
  require every frame, reached in heights { reached == height(physics, :held, frame) }
  require lands_on(physics, :held, heights.size - 1), heights.count(it => it >= top) < 2
  claim if leaves_the_ground(physics) { is_too_low_for(physics, top) }

  if not leaves_the_ground(physics) { return }
  prove every frame: Int {
    min(height(physics, :held, frame), height(physics, :held, frame + 1)) < top
  } by {
    if height(physics, :held, frame + 1) >= top { was_in_the_air(physics, frame + 1) }
  }
}

// No step of a held jump loses more height than the latest one.
pub proof fn latest_step_is_longest(physics: Physics, from: Int, frame: Int) {
  require 0 <= from < frame
  claim height(physics, :held, from) - height(physics, :held, frame)
    <= (frame - from) * (height(physics, :held, frame - 1) - height(physics, :held, frame))

  if from < frame - 1 {
    latest_step_is_longest(physics, from, frame - 1)
    steps_on(physics, :held, frame - 1)
  }
}

// Nor does any lose more than the top fall speed allows.
pub proof fn falls_at_most(physics: Physics, top: Int, from: Int, frame: Int) {
  require physics.top_fall_speed is some(it) and it == top, 0 <= from <= frame
  claim height(physics, :held, from) - height(physics, :held, frame)
    <= (frame - from) * 2 * physics.frame_rate * top

  if from < frame { falls_at_most(physics, top, from, frame - 1) }
}
