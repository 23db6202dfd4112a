part of flight

// How a jump changes with its constants and its top fall speed, which the correction's searches
// rely on.

// A slower launch or more gravity on the way up never gives a higher jump. The falling gravity has
// no say in that, and in a held jump nor has the gravity for letting go.
pub proof fn peaks_no_higher(low: Physics, high: Physics, press: Press) {
  require low.order == high.order, low.frame_rate == high.frame_rate
  require low.constants.launch_speed <= high.constants.launch_speed
  require low.constants.rise_gravity >= high.constants.rise_gravity
  require press == :held or low.constants.release_gravity >= high.constants.release_gravity
  require low.top_fall_speed == high.top_fall_speed or (press == :held and rises_freely(low))
  claim peak(low, press) <= peak(high, press)

  rises_no_further(low, high, press, 0, speed(low, press, 0), speed(high, press, 0))
}

proof fn rises_no_further(
  low: Physics,
  high: Physics,
  press: Press,
  frame: Int,
  slower: Int,
  faster: Int,
) {
  require low.order == high.order, low.frame_rate == high.frame_rate, slower <= faster
  require low.constants.rise_gravity >= high.constants.rise_gravity
  require press == :held or low.constants.release_gravity >= high.constants.release_gravity
  require low.top_fall_speed == high.top_fall_speed or (press == :held and rises_freely(low))
  claim rise_left(low, press, frame, slower) <= rise_left(high, press, frame, faster)
  decreases max(0, slower)

  if slower > 0 {
    rises_no_further(
      low,
      high,
      press,
      frame + 1,
      slower - 2 * gravity(low, press, frame, slower),
      faster - 2 * gravity(high, press, frame, faster),
    )
  }
}

// A little more speed adds no more than itself on each frame of the rise.
pub proof fn rises_little_further(
  slow: Physics,
  fast: Physics,
  frame: Int,
  upward: Int,
  extra: Int,
  frames: Int,
) {
  require slow.order == fast.order, slow.constants.rise_gravity == fast.constants.rise_gravity
  require rises_freely(fast)
  require extra >= 0, frames >= 0, upward + extra <= 2 * fast.constants.rise_gravity * frames
  claim rise_left(fast, :held, frame, upward + extra)
    <= rise_left(slow, :held, frame, upward) + extra * frames
  decreases frames

  if upward + extra > 0 {
    rises_little_further(
      slow,
      fast,
      frame + 1,
      upward - 2 * fast.constants.rise_gravity,
      extra,
      frames - 1,
    )
  }
}

pub spec fn rises_alike(one: Physics, other: Physics) -> Bool {
  one.order == other.order
    and one.frame_rate == other.frame_rate
    and one.constants.launch_speed == other.constants.launch_speed
    and one.constants.rise_gravity == other.constants.rise_gravity
}

// Whether one hero may fall as fast as another, and has as much gravity, or all that it can use.
spec fn is_heavier(heavy: Physics, light: Physics) -> Bool {
  pull = heavy.constants.fall_gravity
  top = heavy.top_fall_speed else return pull >= light.constants.fall_gravity
  light.top_fall_speed is some(slower)
    and slower <= top
    and pull >= min(light.constants.fall_gravity, top * heavy.frame_rate)
}

// A heavier fall never keeps a held jump up for longer.
pub proof fn falls_no_slower(heavy: Physics, light: Physics, frame: Int, depth: Int) {
  require rises_alike(heavy, light), is_heavier(heavy, light)
  claim if is_down_by(light, frame, depth) { is_down_by(heavy, frame, depth) }

  is_no_higher_on(heavy, light, frame)
  prove every earlier in 1..frame {
    height(heavy, :held, earlier) <= height(light, :held, earlier)
  } by {
    is_no_higher_on(heavy, light, earlier)
  }
}

pub proof fn is_no_higher_on(heavy: Physics, light: Physics, frame: Int) {
  require rises_alike(heavy, light), is_heavier(heavy, light)
  claim height(heavy, :held, frame) <= height(light, :held, frame)
  claim speed(heavy, :held, frame) <= speed(light, :held, frame)
  claim if speed(light, :held, frame) > 0 {
    speed(heavy, :held, frame) == speed(light, :held, frame)
  }

  if frame > 0 { is_no_higher_on(heavy, light, frame - 1) }
}

// The rise ends no lower with a top fall speed than without.
pub proof fn rises_no_lower(free: Physics, physics: Physics, frame: Int) {
  require rises_alike(free, physics), free.top_fall_speed is none, frame <= rise_frames(free)
  claim height(free, :held, frame) <= height(physics, :held, frame)

  if frame > 0 {
    rises_no_lower(free, physics, frame - 1)
    rises_until(physics, frame - 1)
  }
}

// A thousandth less falling gravity gains no more height than it would with no top fall speed.
pub proof fn falls_little_less(heavy: Physics, light: Physics, frame: Int) {
  require rises_alike(heavy, light), heavy.top_fall_speed == light.top_fall_speed, frame >= 0
  require heavy.constants.fall_gravity == light.constants.fall_gravity + 1

  spec falling = max(0, frame - rise_frames(heavy))
  claim speed(light, :held, frame) <= speed(heavy, :held, frame) + 2 * falling
  claim height(light, :held, frame)
    <= height(heavy, :held, frame) + falling * (falling + lag(heavy.order))

  if frame > 0 {
    falls_little_less(heavy, light, frame - 1)
    rises_until(light, frame - 1)
  }
}
