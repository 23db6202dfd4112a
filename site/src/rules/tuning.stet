// Chooses the constants for a design, either from the textbook or corrected for the game's frames.
//
// Heights here are in thousandths of a tile, and speeds in thousandths a second. goals.stet defines
// the words that the claims use.
import ./design { Design, Setting, off }
import ./flight
import ./ideal { Ideal, hardest_release }
import ./motion { Constant, Constants, Physics, Press }

part goals
part proofs/landing
part proofs/top_speed
part proofs/tuning

// The correction passes each goal by this many thousandths of a tile. A jump that met its goal
// exactly could go either way in a real game, whose floats are rounded.
pub const margin = 1

// The constants that a design has selected.
pub fn selected(design: Design) -> Physics {
  if design.is_corrected { corrected(design) } else { textbook(design) }
}

pub fn textbook(design: Design) -> Physics {
  claim result.constants == Ideal(design).constants() and ideal.suits(result.constants, design)
  claim result.order == design.order and result.frame_rate == design.frame_rate
  claim (result.top_fall_speed else 0) == asked_top_speed(design)
  claim flight.leaves_the_ground(result)
  claim if design.tap_height == 100 { has_plain_release(result) and flight.has_one_jump(result) }

  top = design.thousandths(:top_fall_speed)
  physics = Physics {
    constants: Ideal(design).constants(),
    order: design.order,
    frame_rate: design.frame_rate,
    top_fall_speed: if design.top_fall_speed == off { none } else { top },
  }

  proof ideal.suits_its_design(design)
  proof flight.plain_release_gives_one_jump(physics)
  physics
}

// Keeps the textbook's rise gravity, and tunes the rest against the stepped jump, in four searches.
// Each has one goal, which those that come after it can't disturb.
pub fn corrected(design: Design) -> Physics {
  claim is_on_height(result, design) and is_tap_high_enough(result, design)
  claim flight.leaves_the_ground(result) and flight.lands_on(result, :held, design.air_frames())
  claim if design.tap_height == 100 { has_plain_release(result) and flight.has_one_jump(result) }

  // Each search finds the best constant in its range.
  spec start = textbook(design).constants
  claim result.order == design.order and result.frame_rate == design.frame_rate
  claim result.constants.rise_gravity == start.rise_gravity
  claim has_gentlest_launch(result, asked_height(design), 2 * start.launch_speed)
  claim (result.top_fall_speed is none) == (design.top_fall_speed == off)
  claim has_slowest_top(result, asked_top_speed(design), design.air_frames())
  claim has_gentlest_fall(result, design.air_frames(), hardest_fall(result, start.fall_gravity))
  claim if design.tap_height < 100 {
    has_hardest_release(result, design.tap(), asked_tap_height(design))
  }

  height = design.thousandths(:height)
  tap_height = height * design.tap_height / 100  // The setting is a percentage.
  var physics = textbook(design)

  // 1. Launch just fast enough to reach the height.
  physics.constants.launch_speed = launch_speed_for(with_top(physics, none), height)
  spec launched = with_top(physics, none)

  // 2. Raise any top fall speed, but only if no falling gravity could land on time with it.
  if physics.top_fall_speed is some(asked) {
    physics.top_fall_speed = top_fall_speed_for(physics, asked, design)
  }

  // 3. Fall just hard enough to land on time.
  physics.constants.fall_gravity = fall_gravity_for(physics, design.air_frames())
  spec timed = physics

  // 4. Stop a tap at its own height. A jump of fixed height keeps the textbook's release, which
  // leaves gravity as it is.
  if not design.has_fixed_height() {
    physics.constants.release_gravity = release_gravity_for(physics, design.tap(), tap_height)
  }

  proof meets_every_goal(design, start, launched, timed, physics)
  physics
}

// The wanted window changes no constant. Nor does picking a cell or taking an offer, so what they
// promise with the present constants is what the page then shows.
pub proof fn keeps_constants(design: Design, setting: Setting, value: Int) {
  require setting is :window | :gap | :ledge | :coyote | :tile_size
  claim textbook(design.changed(setting, value)) == textbook(design)
  claim corrected(design.changed(setting, value)) == corrected(design)
}

// The gentlest launch that reaches the height.
fn launch_speed_for(physics: Physics, height: Int) -> Constant {
  claim is_launch_found(with_launch(physics, result), height, 2 * physics.constants.launch_speed)

  lowest(1, 2 * physics.constants.launch_speed, speed => {
    with_launch(physics, speed).arc(:held).peak() >= physics.ticks(height + margin)
  })
}

// The lowest top fall speed, from the one that was asked for, at which a fall can be in time.
fn top_fall_speed_for(physics: Physics, asked: Constant, design: Design) -> Constant {
  proved require asked == asked_top_speed(design)
  claim is_top_found(physics, result, asked, design)

  // Four times the jump's height in each frame is enough for any order.
  fastest = asked + 4 * design.thousandths(:height) * design.frame_rate
  lowest(asked, fastest, top => gets_down_in(plunging(physics, top), design.air_frames()))
}

// The quickest fall that a top fall speed allows, which gets to that speed in one step.
fn plunging(physics: Physics, top: Constant) -> Physics {
  with_fall(with_top(physics, top), top * physics.frame_rate)
}

// The gentlest fall that's back on the ground in time.
fn fall_gravity_for(physics: Physics, air_frames: Int) -> Constant {
  proved require air_frames >= 1
  claim is_fall_found(
    with_fall(physics, result),
    air_frames,
    hardest_fall(physics, physics.constants.fall_gravity),
  )

  hardest = hardest_fall(physics, physics.constants.fall_gravity)
  lowest(1, hardest, gravity => gets_down_in(with_fall(physics, gravity), air_frames))
}

// Sixteen times the textbook's gravity falls in a quarter of the time. That's enough for even the
// shortest jump, where whole frames can leave the fall much less time than the textbook gave it.
// proofs/landing.stet proves that, in hardest_fall_is_in_time.
const hardest_fall_factor = 16

// The most falling gravity that's tried. With a top fall speed, any more would change nothing.
fn hardest_fall(physics: Physics, textbook_gravity: Constant) -> Int {
  top = physics.top_fall_speed else return hardest_fall_factor * textbook_gravity
  plunging(physics, top).constants.fall_gravity
}

fn gets_down_in(physics: Physics, air_frames: Int) -> Bool {
  proved require air_frames >= 1
  claim result == is_in_time(physics, air_frames)

  height = physics.arc(:held).heights.get(air_frames) else return true
  height <= -physics.ticks(margin)
}

// The hardest release that still lets a tap reach the height.
fn release_gravity_for(physics: Physics, tap: Press, height: Int) -> Constant {
  claim is_release_found(with_release(physics, result), tap, height)

  gentlest = physics.constants.rise_gravity
  lowest(gentlest, hardest_release * gentlest, gravity => {
    with_release(physics, gravity + 1).arc(tap).peak() < physics.ticks(height + margin)
  })
}

// The lowest constant from `low` that's enough, or else `high`. If one is enough, so must be all
// those above it, which proofs/tuning.stet proves of each search.
fn lowest(low: Constant, high: Int, is_enough: fn(Constant) -> Bool) -> Constant {
  low + (high - low).partition_point(extra => not is_enough(low + extra))
}

fn with_launch(physics: Physics, launch_speed: Constant) -> Physics {
  Physics { ..physics, constants: Constants { ..physics.constants, launch_speed } }
}

fn with_fall(physics: Physics, fall_gravity: Constant) -> Physics {
  Physics { ..physics, constants: Constants { ..physics.constants, fall_gravity } }
}

fn with_release(physics: Physics, release_gravity: Constant) -> Physics {
  Physics { ..physics, constants: Constants { ..physics.constants, release_gravity } }
}

fn with_top(physics: Physics, top_fall_speed: Constant?) -> Physics {
  Physics { ..physics, top_fall_speed }
}
