// A jump on level ground, for proofs alone. It's written apart from the code that steps it, in
// numbers that can't overflow, so that claims can compare constants that the page never tried.
import ./motion { Order, Physics, Press }

spec fn gravity(physics: Physics, press: Press, frame: Int, speed: Int) -> Int {
  if speed <= 0 { return physics.constants.fall_gravity }
  if press is :tapped(frames) and frame >= frames { return physics.constants.release_gravity }
  physics.constants.rise_gravity
}

spec fn climb(order: Order, speed: Int, pull: Int) -> Int {
  match order {
    :velocity_first => speed - 2 * pull
    :position_first => speed
    :averaged => speed - pull
  }
}

// The hero's speed and height, so many frames after the takeoff.
pub spec fn speed(physics: Physics, press: Press, frame: Int) -> Int {
  if frame <= 0 {
    return 2 * physics.frame_rate * physics.constants.launch_speed
  }

  before = speed(physics, press, frame - 1)
  before - 2 * gravity(physics, press, frame - 1, before)
}

pub spec fn height(physics: Physics, press: Press, frame: Int) -> Int {
  if frame <= 0 { return 0 }
  before = speed(physics, press, frame - 1)
  height(physics, press, frame - 1)
    + climb(physics.order, before, gravity(physics, press, frame - 1, before))
}

// Whether this is the first frame that's back at the ground or below it.
pub spec fn lands_on(physics: Physics, press: Press, frame: Int) -> Bool {
  frame >= 1
    and height(physics, press, frame) <= 0
    and every earlier in 1..frame { height(physics, press, earlier) > 0 }
}

// How much higher a hero will go, from a frame on which it has this speed.
pub spec fn rise_left(physics: Physics, press: Press, frame: Int, upward: Int) -> Int {
  claim result >= 0
  decreases max(0, upward)

  if upward <= 0 { return 0 }
  pull = gravity(physics, press, frame, upward)
  max(0, climb(physics.order, upward, pull))
    + rise_left(physics, press, frame + 1, upward - 2 * pull)
}

pub spec fn peak(physics: Physics, press: Press) -> Int {
  rise_left(physics, press, 0, speed(physics, press, 0))
}
