// Chooses the constants for a design, either from the textbook or corrected for the game's frames.
import ./design { Design }
import ./ideal { Ideal, hardest_release }
import ./motion { Constant, Physics, Press }

// The correction passes each goal by this many thousandths of a tile. A jump that met its goal
// exactly could go either way in a real game, whose floats are rounded.
const margin = 1

pub fn textbook(design: Design) -> Physics {
  Physics {
    constants: Ideal(design).constants(),
    order: design.order,
    frame_rate: design.frame_rate,
  }
}

// Keeps the textbook's rise gravity, and tunes the other three constants against the stepped jump.
// Each has one goal, which the constants that are tuned after it can't disturb.
pub fn corrected(design: Design) -> Physics {
  var physics = textbook(design)
  physics.constants.launch_speed = launch_speed_for(physics, design.height * 10)
  physics.constants.fall_gravity = fall_gravity_for(physics, design.air_frames())
  physics.constants.release_gravity =
    release_gravity_for(physics, design.tap(), design.height * design.tap_height / 10)

  physics
}

// The gentlest launch that reaches the height.
fn launch_speed_for(physics: Physics, height: Int) -> Constant {
  lowest(1, 2 * physics.constants.launch_speed, speed => {
    var trial = physics
    trial.constants.launch_speed = speed
    trial.arc(:held).peak() >= physics.ticks(height + margin)
  })
}

// The gentlest fall that's back on the ground in time.
fn fall_gravity_for(physics: Physics, air_frames: Int) -> Constant {
  lowest(1, 16 * physics.constants.fall_gravity, gravity => {
    var trial = physics
    trial.constants.fall_gravity = gravity
    height = trial.arc(:held).heights.get(air_frames) else return true
    height <= -physics.ticks(margin)
  })
}

// The hardest release that still lets a tap reach the height.
fn release_gravity_for(physics: Physics, tap: Press, height: Int) -> Constant {
  gentlest = physics.constants.rise_gravity
  lowest(gentlest, hardest_release * gentlest, gravity => {
    var trial = physics
    trial.constants.release_gravity = gravity + 1
    trial.arc(tap).peak() < physics.ticks(height + margin)
  })
}

// The lowest constant from `low` that's enough, or else `high`. If one is enough, so must be all
// those above it.
fn lowest(low: Constant, high: Int, is_enough: fn(Constant) -> Bool) -> Constant {
  low + (high - low).partition_point(extra => not is_enough(low + extra))
}
