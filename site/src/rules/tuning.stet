// Chooses the constants for a design, either from the textbook or corrected for the game's frames.
import ./design { Design, Setting, off }
import ./flight
import ./ideal { Ideal, hardest_release }
import ./motion { Constant, Constants, Physics, Press }

part proofs/landing
part proofs/top_speed
part proofs/tuning

// The correction passes each goal by this many thousandths of a tile. A jump that met its goal
// exactly could go either way in a real game, whose floats are rounded.
pub const margin = 1

pub fn textbook(design: Design) -> Physics {
  claim result.constants == Ideal(design).constants() and ideal.suits(result.constants, design)
  claim result.order == design.order and result.frame_rate == design.frame_rate
  claim (result.top_fall_speed else 0) == design.top_fall_speed * 10
  claim flight.leaves_the_ground(result)
  claim if design.tap_height == 100 { has_plain_release(result) and flight.has_one_jump(result) }

  physics = Physics {
    constants: Ideal(design).constants(),
    order: design.order,
    frame_rate: design.frame_rate,
    top_fall_speed: if design.top_fall_speed == off { none } else { design.top_fall_speed * 10 },
  }

  proof ideal.suits_its_design(design)
  proof flight.plain_release_gives_one_jump(physics)
  physics
}

// Keeps the textbook's rise gravity, and tunes the other three constants against the stepped jump.
// Each has one goal, which the constants that are tuned after it can't disturb. A top fall speed is
// only raised if no falling gravity could land on time with it.
pub fn corrected(design: Design) -> Physics {
  claim is_on_height(result, design) and is_tap_high_enough(result, design)
  claim flight.leaves_the_ground(result) and flight.lands_on(result, :held, design.air_frames())
  claim if design.tap_height == 100 { has_plain_release(result) and flight.has_one_jump(result) }

  // Each search finds the best constant in its range.
  spec start = textbook(design).constants
  claim result.order == design.order and result.frame_rate == design.frame_rate
  claim result.constants.rise_gravity == start.rise_gravity
  claim has_gentlest_launch(result, design.height * 10, 2 * start.launch_speed)
  claim has_gentlest_fall(result, design.air_frames(), hardest_fall(result, start.fall_gravity))
  claim if design.tap_height < 100 {
    has_hardest_release(result, design.tap(), design.height * design.tap_height / 10)
  }

  claim (result.top_fall_speed is none) == (design.top_fall_speed == off)
  claim has_slowest_top(result, design.top_fall_speed * 10, design.air_frames())

  var physics = textbook(design)
  physics.constants.launch_speed = launch_speed_for(with_top(physics, none), design.height * 10)
  spec launched = with_top(physics, none)
  if physics.top_fall_speed is some(asked) {
    physics.top_fall_speed = top_fall_speed_for(physics, asked, design)
  }

  physics.constants.fall_gravity = fall_gravity_for(physics, design.air_frames())
  spec timed = physics

  // A jump of fixed height keeps the textbook's release, which leaves gravity as it is.
  if not design.has_fixed_height() {
    physics.constants.release_gravity =
      release_gravity_for(physics, design.tap(), design.height * design.tap_height / 10)
    proof release_is_hardest(physics, design.tap(), design.height * design.tap_height / 10)
  }

  // The launch is right with no top fall speed, and one that's in time leaves the peak alone.
  proof launch_is_gentlest(
    launched,
    with_top(physics, none),
    design.height * 10,
    2 * start.launch_speed,
  )
  proof meets_its_height(design, start, with_top(physics, none))
  proof top_is_slowest(design, start, launched, physics)
  proof launch_is_gentlest(launched, physics, design.height * 10, 2 * start.launch_speed)
  proof fall_is_gentlest(
    timed,
    physics,
    design.air_frames(),
    hardest_fall(physics, start.fall_gravity),
  )
  proof meets_its_height(design, start, physics)
  proof meets_its_tap(design, physics)
  proof lands_on_time(design, start, physics)
  proof flight.plain_release_gives_one_jump(physics)
  physics
}

// The constants that a design has selected.
pub fn selected(design: Design) -> Physics {
  if design.is_corrected { corrected(design) } else { textbook(design) }
}

// The wanted window changes no constant. Nor does picking a cell or taking an offer, so what they
// promise with the present constants is what the page then shows.
pub proof fn keeps_constants(design: Design, setting: Setting, value: Int) {
  require setting is :window | :gap | :ledge | :coyote | :tile_size
  claim textbook(design.changed(setting, value)) == textbook(design)
  claim corrected(design.changed(setting, value)) == corrected(design)
}

// The held jump passes the height that was asked for, by less than 0.003 tiles.
spec fn is_on_height(physics: Physics, design: Design) -> Bool {
  excess = flight.peak(physics, :held) * 1000 - design.height * 10 * physics.tile()
  0 < excess < 3 * physics.tile()
}

// A tap passes its share of that height, and never goes higher than a held jump.
spec fn is_tap_high_enough(physics: Physics, design: Design) -> Bool {
  peak = flight.peak(physics, design.tap())
  peak * 10_000 > design.height * design.tap_height * physics.tile()
    and peak <= flight.peak(physics, :held)
}

// Letting go leaves gravity as it is.
spec fn has_plain_release(physics: Physics) -> Bool {
  physics.constants.release_gravity == physics.constants.rise_gravity
}

// No slower launch passes the height. This one does, unless it's the fastest that may be tried.
spec fn has_gentlest_launch(physics: Physics, height: Int, fastest: Int) -> Bool {
  speed = physics.constants.launch_speed
  speed <= fastest
    and (speed == fastest or passes(physics, :held, height))
    and every slower: Constant {
      slower >= speed or not passes(with_launch(physics, slower), :held, height)
    }
}

// No gentler fall is down in time. This one is, unless it's the hardest that may be tried.
spec fn has_gentlest_fall(physics: Physics, air_frames: Int, hardest: Int) -> Bool {
  gravity = physics.constants.fall_gravity
  gravity <= hardest
    and (gravity == hardest or is_in_time(physics, air_frames))
    and every gentler: Constant {
      gentler >= gravity or not is_in_time(with_fall(physics, gentler), air_frames)
    }
}

// Any top fall speed is the one that was asked for, unless no gravity is down in time with that,
// nor with any between the two.
spec fn has_slowest_top(physics: Physics, asked: Int, air_frames: Int) -> Bool {
  top = physics.top_fall_speed else return true
  asked <= top and every slower: Constant {
    every gravity: Constant {
      not (asked <= slower < top
        and is_in_time(with_fall(with_top(physics, slower), gravity), air_frames))
    }
  }
}

// Letting go multiplies gravity by 1 to 10, and no harder release in that range passes the height.
// This one does, unless it leaves gravity as it is.
spec fn has_hardest_release(physics: Physics, tap: Press, height: Int) -> Bool {
  (rise, gravity) = (physics.constants.rise_gravity, physics.constants.release_gravity)
  rise <= gravity <= 10 * rise
    and (gravity == rise or passes(physics, tap, height))
    and every harder: Constant {
      not (gravity < harder <= 10 * rise and passes(with_release(physics, harder), tap, height))
    }
}

fn with_launch(physics: Physics, launch_speed: Constant) -> Physics {
  Physics { ..physics, constants: Constants { ..physics.constants, launch_speed } }
}

fn with_fall(physics: Physics, fall_gravity: Constant) -> Physics {
  Physics { ..physics, constants: Constants { ..physics.constants, fall_gravity } }
}

fn with_release(physics: Physics, release_gravity: Constant) -> Physics {
  Physics { ..physics, constants: Constants { ..physics.constants, release_gravity } }
}

fn with_top(physics: Physics, top_fall_speed: Constant?) -> Physics {
  Physics { ..physics, top_fall_speed }
}

// The quickest fall that a top fall speed allows, which gets to that speed in one step.
fn plunging(physics: Physics, top: Constant) -> Physics {
  with_fall(with_top(physics, top), top * physics.frame_rate)
}

// The most falling gravity that's tried. With a top fall speed, any more would change nothing.
fn hardest_fall(physics: Physics, textbook_gravity: Constant) -> Int {
  top = physics.top_fall_speed else return 16 * textbook_gravity
  plunging(physics, top).constants.fall_gravity
}

// Whether a jump passes a height, in thousandths of a tile, by the margin.
spec fn passes(physics: Physics, press: Press, height: Int) -> Bool {
  flight.peak(physics, press) * 1000 >= (height + margin) * physics.tile()
}

spec fn margin_ticks(physics: Physics) -> Int { margin * physics.tile() / 1000 }

spec fn is_in_time(physics: Physics, air_frames: Int) -> Bool {
  flight.is_down_by(physics, air_frames, margin_ticks(physics))
}

// The gentlest launch that reaches the height.
fn launch_speed_for(physics: Physics, height: Int) -> Constant {
  claim is_launch_found(with_launch(physics, result), height, 2 * physics.constants.launch_speed)

  lowest(1, 2 * physics.constants.launch_speed, speed => {
    with_launch(physics, speed).arc(:held).peak() >= physics.ticks(height + margin)
  })
}

// The lowest top fall speed, from the one that was asked for, at which a fall can be in time.
fn top_fall_speed_for(physics: Physics, asked: Constant, design: Design) -> Constant {
  proved require asked == design.top_fall_speed * 10
  claim is_top_found(physics, result, asked, design)

  // Four times the jump's height in each frame is enough for any order.
  fastest = asked + 4 * design.height * 10 * design.frame_rate
  lowest(asked, fastest, top => gets_down_in(plunging(physics, top), design.air_frames()))
}

// The gentlest fall that's back on the ground in time.
fn fall_gravity_for(physics: Physics, air_frames: Int) -> Constant {
  proved require air_frames >= 1
  claim is_fall_found(
    with_fall(physics, result),
    air_frames,
    hardest_fall(physics, physics.constants.fall_gravity),
  )

  hardest = hardest_fall(physics, physics.constants.fall_gravity)
  lowest(1, hardest, gravity => gets_down_in(with_fall(physics, gravity), air_frames))
}

fn gets_down_in(physics: Physics, air_frames: Int) -> Bool {
  proved require air_frames >= 1
  claim result == is_in_time(physics, air_frames)

  height = physics.arc(:held).heights.get(air_frames) else return true
  height <= -physics.ticks(margin)
}

// The hardest release that still lets a tap reach the height.
fn release_gravity_for(physics: Physics, tap: Press, height: Int) -> Constant {
  claim is_release_found(with_release(physics, result), tap, height)

  gentlest = physics.constants.rise_gravity
  lowest(gentlest, hardest_release * gentlest, gravity => {
    with_release(physics, gravity + 1).arc(tap).peak() < physics.ticks(height + margin)
  })
}

// The lowest constant from `low` that's enough, or else `high`. If one is enough, so must be all
// those above it, which proofs/tuning.stet proves of each search.
fn lowest(low: Constant, high: Int, is_enough: fn(Constant) -> Bool) -> Constant {
  low + (high - low).partition_point(extra => not is_enough(low + extra))
}
