// A jump on level ground, for proofs alone. It's written apart from the code that steps it, in
// numbers that can't overflow, so that claims can compare constants that the page never tried.
import ./motion { Order, Physics, Press }

part proofs/flight

spec fn gravity(physics: Physics, press: Press, frame: Int, speed: Int) -> Int {
  if speed <= 0 { return physics.constants.fall_gravity }
  if press is :tapped(frames) and frame >= frames { return physics.constants.release_gravity }
  physics.constants.rise_gravity
}

// An upward speed, once any top fall speed has been applied to it.
pub spec fn capped(physics: Physics, speed: Int) -> Int {
  top = physics.top_fall_speed else return speed
  max(speed, -2 * physics.frame_rate * top)
}

pub spec fn climb(physics: Physics, speed: Int, pull: Int) -> Int {
  match physics.order {
    :velocity_first => capped(physics, speed - 2 * pull)
    :position_first => speed
    :averaged => (speed + capped(physics, speed - 2 * pull)) / 2
  }
}

// The hero's speed and height, so many frames after the takeoff.
pub spec fn speed(physics: Physics, press: Press, frame: Int) -> Int {
  claim result % 2 == 0 and not physics.is_too_fast(result)

  if frame <= 0 {
    return 2 * physics.frame_rate * physics.constants.launch_speed
  }

  before = speed(physics, press, frame - 1)
  capped(physics, before - 2 * gravity(physics, press, frame - 1, before))
}

pub spec fn height(physics: Physics, press: Press, frame: Int) -> Int {
  if frame <= 0 { return 0 }
  before = speed(physics, press, frame - 1)
  height(physics, press, frame - 1)
    + climb(physics, before, gravity(physics, press, frame - 1, before))
}

// With too slow a launch, a jump's first step would go down, and through the floor.
pub spec fn leaves_the_ground(physics: Physics) -> Bool { height(physics, :held, 1) > 0 }

// Whether this is the first frame that's back at the ground or below it.
pub spec fn lands_on(physics: Physics, press: Press, frame: Int) -> Bool {
  frame >= 1
    and height(physics, press, frame) <= 0
    and every earlier in 1..frame { height(physics, press, earlier) > 0 }
}

// Whether every press, however short, has the held jump's height on every frame.
pub spec fn has_one_jump(physics: Physics) -> Bool {
  every press: Press {
    every frame: Int {
      height(physics, press, frame) == height(physics, :held, frame)
    }
  }
}

// Whether a ledge is raised, and a held jump is never at or above its top on two frames running.
pub spec fn is_too_low_for(physics: Physics, top: Int) -> Bool {
  top > 0 and every frame: Int {
    min(height(physics, :held, frame), height(physics, :held, frame + 1)) < top
  }
}

// How much higher a hero will go, from a frame on which it has this speed.
pub spec fn rise_left(physics: Physics, press: Press, frame: Int, upward: Int) -> Int {
  claim result >= 0
  decreases max(0, upward)

  if upward <= 0 { return 0 }
  pull = gravity(physics, press, frame, upward)
  max(0, climb(physics, upward, pull)) + rise_left(physics, press, frame + 1, upward - 2 * pull)
}

pub spec fn peak(physics: Physics, press: Press) -> Int {
  rise_left(physics, press, 0, speed(physics, press, 0))
}

// Whether a held jump is down by this frame. If it lands on that very frame, it's `depth` below the
// ground.
pub spec fn is_down_by(physics: Physics, frame: Int, depth: Int) -> Bool {
  height(physics, :held, frame) <= -depth
    or any earlier in 1..frame { height(physics, :held, earlier) <= 0 }
}

// Whether any top fall speed is too fast to hold back the step that ends a held jump's rise.
pub spec fn rises_freely(physics: Physics) -> Bool {
  not physics.is_too_fast(-2 * physics.constants.rise_gravity)
}

// A slower launch or more gravity on the way up never gives a higher jump. The falling gravity has
// no say in that, and in a held jump nor has the gravity for letting go.
pub proof fn peaks_no_higher(low: Physics, high: Physics, press: Press) {
  require low.order == high.order, low.frame_rate == high.frame_rate
  require low.constants.launch_speed <= high.constants.launch_speed
  require low.constants.rise_gravity >= high.constants.rise_gravity
  require press == :held or low.constants.release_gravity >= high.constants.release_gravity
  require low.top_fall_speed == high.top_fall_speed or (press == :held and rises_freely(low))
  claim peak(low, press) <= peak(high, press)

  rises_no_further(low, high, press, 0, speed(low, press, 0), speed(high, press, 0))
}

proof fn rises_no_further(
  low: Physics,
  high: Physics,
  press: Press,
  frame: Int,
  slower: Int,
  faster: Int,
) {
  require low.order == high.order, low.frame_rate == high.frame_rate, slower <= faster
  require low.constants.rise_gravity >= high.constants.rise_gravity
  require press == :held or low.constants.release_gravity >= high.constants.release_gravity
  require low.top_fall_speed == high.top_fall_speed or (press == :held and rises_freely(low))
  claim rise_left(low, press, frame, slower) <= rise_left(high, press, frame, faster)
  decreases max(0, slower)

  if slower > 0 {
    rises_no_further(
      low,
      high,
      press,
      frame + 1,
      slower - 2 * gravity(low, press, frame, slower),
      faster - 2 * gravity(high, press, frame, faster),
    )
  }
}

// Whether one hero may fall as fast as another, and has as much gravity, or all that it can use.
spec fn is_heavier(heavy: Physics, light: Physics) -> Bool {
  pull = heavy.constants.fall_gravity
  top = heavy.top_fall_speed else return pull >= light.constants.fall_gravity
  light.top_fall_speed is some(slower)
    and slower <= top
    and pull >= min(light.constants.fall_gravity, top * heavy.frame_rate)
}

// A heavier fall never keeps a held jump up for longer.
pub proof fn falls_no_slower(heavy: Physics, light: Physics, frame: Int, depth: Int) {
  require rises_alike(heavy, light), is_heavier(heavy, light)
  claim if is_down_by(light, frame, depth) { is_down_by(heavy, frame, depth) }

  is_no_higher_on(heavy, light, frame)
  prove every earlier in 1..frame {
    height(heavy, :held, earlier) <= height(light, :held, earlier)
  } by {
    is_no_higher_on(heavy, light, earlier)
  }
}

pub spec fn rises_alike(one: Physics, other: Physics) -> Bool {
  one.order == other.order
    and one.frame_rate == other.frame_rate
    and one.constants.launch_speed == other.constants.launch_speed
    and one.constants.rise_gravity == other.constants.rise_gravity
}

pub proof fn is_no_higher_on(heavy: Physics, light: Physics, frame: Int) {
  require rises_alike(heavy, light), is_heavier(heavy, light)
  claim height(heavy, :held, frame) <= height(light, :held, frame)
  claim speed(heavy, :held, frame) <= speed(light, :held, frame)
  claim if speed(light, :held, frame) > 0 {
    speed(heavy, :held, frame) == speed(light, :held, frame)
  }

  if frame > 0 { is_no_higher_on(heavy, light, frame - 1) }
}
