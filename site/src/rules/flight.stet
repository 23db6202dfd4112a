// A jump on level ground, for proofs alone. It's written apart from the code that steps it, in
// numbers that can't overflow, so that claims can compare constants that the page never tried.
//
// This file has just the definitions that those claims rest on. The lemmas are in its parts.
import ./motion { Order, Physics, Press }

part proofs/flight/comparing
part proofs/flight/curve
part proofs/flight/shape
part proofs/flight/taps

spec fn gravity(physics: Physics, press: Press, frame: Int, speed: Int) -> Int {
  if speed <= 0 { return physics.constants.fall_gravity }
  if press is :tapped(frames) and frame >= frames { return physics.constants.release_gravity }
  physics.constants.rise_gravity
}

// An upward speed, once any top fall speed has been applied to it.
pub spec fn capped(physics: Physics, speed: Int) -> Int {
  top = physics.top_fall_speed else return speed
  max(speed, -2 * physics.frame_rate * top)
}

pub spec fn climb(physics: Physics, speed: Int, pull: Int) -> Int {
  match physics.order {
    :velocity_first => capped(physics, speed - 2 * pull)
    :position_first => speed
    :averaged => (speed + capped(physics, speed - 2 * pull)) / 2
  }
}

// The hero's speed and height, so many frames after the takeoff.
pub spec fn speed(physics: Physics, press: Press, frame: Int) -> Int {
  claim result % 2 == 0 and not physics.is_too_fast(result)

  if frame <= 0 {
    return 2 * physics.frame_rate * physics.constants.launch_speed
  }

  before = speed(physics, press, frame - 1)
  capped(physics, before - 2 * gravity(physics, press, frame - 1, before))
}

pub spec fn height(physics: Physics, press: Press, frame: Int) -> Int {
  if frame <= 0 { return 0 }
  before = speed(physics, press, frame - 1)
  height(physics, press, frame - 1)
    + climb(physics, before, gravity(physics, press, frame - 1, before))
}

// With too slow a launch, a jump's first step would go down, and through the floor.
pub spec fn leaves_the_ground(physics: Physics) -> Bool { height(physics, :held, 1) > 0 }

// Whether this is the first frame that's back at the ground or below it.
pub spec fn lands_on(physics: Physics, press: Press, frame: Int) -> Bool {
  frame >= 1
    and height(physics, press, frame) <= 0
    and every earlier in 1..frame { height(physics, press, earlier) > 0 }
}

// Whether every press, however short, has the held jump's height on every frame.
pub spec fn has_one_jump(physics: Physics) -> Bool {
  every press: Press {
    every frame: Int {
      height(physics, press, frame) == height(physics, :held, frame)
    }
  }
}

// Whether a ledge is raised, and a held jump is never at or above its top on two frames running.
pub spec fn is_too_low_for(physics: Physics, top: Int) -> Bool {
  top > 0 and every frame: Int {
    min(height(physics, :held, frame), height(physics, :held, frame + 1)) < top
  }
}

// How much higher a hero will go, from a frame on which it has this speed.
pub spec fn rise_left(physics: Physics, press: Press, frame: Int, upward: Int) -> Int {
  claim result >= 0
  decreases max(0, upward)

  if upward <= 0 { return 0 }
  pull = gravity(physics, press, frame, upward)
  max(0, climb(physics, upward, pull)) + rise_left(physics, press, frame + 1, upward - 2 * pull)
}

pub spec fn peak(physics: Physics, press: Press) -> Int {
  rise_left(physics, press, 0, speed(physics, press, 0))
}

// Whether a held jump is down by this frame. If it lands on that very frame, it's `depth` below the
// ground.
pub spec fn is_down_by(physics: Physics, frame: Int, depth: Int) -> Bool {
  height(physics, :held, frame) <= -depth
    or any earlier in 1..frame { height(physics, :held, earlier) <= 0 }
}
