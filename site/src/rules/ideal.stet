// The jump that was asked for, as a smooth curve in tiles and seconds, and the textbook constants
// that would give it if frames were infinitely short.
import ./design { Design }
import ./motion { Constant, Constants, Press }

part proofs/ideal

// Letting go multiplies gravity by no more than this, however low a tap was asked for.
pub const hardest_release = 10

pub type Ideal {
  launch_speed: F64,
  rise_gravity: F64,
  fall_gravity: F64,
  release_gravity: F64,
  frame_rate: F64,
}

pub fn Ideal.new(design: Design) -> Ideal {
  // The held curve peaks at v²/2g, after v/g seconds, and falls back in the time that's left.
  spec wanted = F64(design.height) / 100.0
  spec fall_time = F64(design.duration) / 100.0 - result.launch_speed / result.rise_gravity
  claim (result.launch_speed * result.launch_speed / (2.0 * result.rise_gravity) - wanted).abs()
    <= 1e-9
  claim fall_time > 0.0
    and (result.fall_gravity * fall_time * fall_time / 2.0 - wanted).abs() <= 1e-9
  claim (result.fall_gravity - result.rise_gravity * F64(design.fall) / 100.0).abs() <= 1e-9
  claim is_in_bounds(
    result.launch_speed,
    result.rise_gravity,
    result.fall_gravity,
    wanted,
    F64(design.duration) / 100.0,
  )

  height = design.number(:height)
  frame_rate = design.number(:frame_rate)

  // Falling the same height with k times the gravity takes 1/√k of the time.
  rise_time = design.number(:duration) / (1.0 + 1.0 / design.number(:fall).sqrt())
  prove 0.149 <= rise_time <= 1.34
  prove 0.5 <= height <= 10.0
  launch_speed = 2.0 * height / rise_time
  rise_gravity = launch_speed / rise_time
  proof formulas_are_in_bounds(height, design.number(:duration), design.number(:fall))

  // After a tap, gravity has to use up the speed that's left within the height that's left.
  speed_left = max(0.0, launch_speed - rise_gravity * F64(design.tap_frames()) / frame_rate)
  coasting = speed_left * speed_left / (2.0 * rise_gravity)
  room = height * design.number(:tap_height) / 100.0 - (height - coasting)
  release = if room > 0.0 { (coasting / room).clamp(1.0, hardest_release) } else { hardest_release }

  Ideal {
    launch_speed,
    rise_gravity,
    fall_gravity: rise_gravity * design.number(:fall),
    release_gravity: if design.has_fixed_height() { rise_gravity } else { rise_gravity * release },
    frame_rate,
  }
}

fn to_constant(number: F64) -> Constant { (number * 1000.0).round().to_int_clamped(1) }

// Whether a constant is the number to the nearest thousandth, for a number of any ordinary size.
spec fn is_rounded(constant: Constant, number: F64) -> Bool {
  if 0.001 <= number <= 1e6 { (F64(constant) - number * 1000.0).abs() <= 0.5001 } else { true }
}

pub fn Ideal.constants(self) -> Constants {
  claim is_rounded(result.launch_speed, @launch_speed)
  claim is_rounded(result.rise_gravity, @rise_gravity)
  claim is_rounded(result.fall_gravity, @fall_gravity)
  claim is_rounded(result.release_gravity, @release_gravity)

  Constants {
    launch_speed: to_constant(@launch_speed),
    rise_gravity: to_constant(@rise_gravity),
    fall_gravity: to_constant(@fall_gravity),
    release_gravity: to_constant(@release_gravity),
  }
}

// The time at which the button is let go or the hero stops rising, whichever comes first.
fn Ideal.release_time(self, press: Press) -> F64 {
  rise_time = @launch_speed / @rise_gravity
  match press {
    :held => rise_time
    :tapped(frames) => min(rise_time, F64(frames) / @frame_rate)
  }
}

pub fn Ideal.peak_time(self, press: Press) -> F64 {
  released = @release_time(press)
  released + (@launch_speed - @rise_gravity * released) / @release_gravity
}

// The curve is up to three parabolas: rising with the button down, rising without it, and falling.
pub fn Ideal.height_at(self, press: Press, time: F64) -> F64 {
  (released, peaked) = (@release_time(press), @peak_time(press))
  pushing = min(time, released)
  braking = min(time, peaked) - pushing
  falling = time - pushing - braking
  travel(@launch_speed, @rise_gravity, pushing)
    + travel(@launch_speed - @rise_gravity * released, @release_gravity, braking)
    + travel(0.0, @fall_gravity, falling)
}

fn travel(speed: F64, gravity: F64, time: F64) -> F64 { (speed - gravity * time / 2.0) * time }

pub fn Ideal.peak(self, press: Press) -> F64 { @height_at(press, @peak_time(press)) }

pub fn Ideal.air_time(self, press: Press) -> F64 {
  @peak_time(press) + (2.0 * @peak(press) / @fall_gravity).sqrt()
}
