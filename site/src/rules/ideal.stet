// The jump that was asked for, as a smooth curve in tiles and seconds, and the textbook constants
// that would give it if frames were infinitely short.
import ./design { Design }
import ./motion { Constant, Constants, Press }

// Letting go multiplies gravity by no more than this, however low a tap was asked for.
pub const hardest_release = 10

pub type Ideal {
  launch_speed: F64,
  rise_gravity: F64,
  fall_gravity: F64,
  release_gravity: F64,
  frame_rate: F64,
}

pub fn Ideal.new(design: Design) -> Ideal {
  height = design.number(:height)
  frame_rate = design.number(:frame_rate)

  // Falling the same height with k times the gravity takes 1/√k of the time.
  rise_time = design.number(:duration) / (1.0 + 1.0 / design.number(:fall).sqrt())
  launch_speed = 2.0 * height / rise_time
  rise_gravity = launch_speed / rise_time

  // After a tap, gravity has to use up the speed that's left within the height that's left.
  speed_left = max(0.0, launch_speed - rise_gravity * F64(design.tap_frames()) / frame_rate)
  coasting = speed_left * speed_left / (2.0 * rise_gravity)
  room = height * design.number(:tap_height) / 100.0 - (height - coasting)
  release = if room > 0.0 { (coasting / room).clamp(1.0, hardest_release) } else { hardest_release }

  Ideal {
    launch_speed,
    rise_gravity,
    fall_gravity: rise_gravity * design.number(:fall),
    release_gravity: rise_gravity * release,
    frame_rate,
  }
}

fn to_constant(number: F64) -> Constant { (number * 1000.0).round().to_int_clamped(1) }

pub fn Ideal.constants(self) -> Constants {
  Constants {
    launch_speed: to_constant(@launch_speed),
    rise_gravity: to_constant(@rise_gravity),
    fall_gravity: to_constant(@fall_gravity),
    release_gravity: to_constant(@release_gravity),
  }
}

// The time at which the button is let go or the hero stops rising, whichever comes first.
fn Ideal.release_time(self, press: Press) -> F64 {
  rise_time = @launch_speed / @rise_gravity
  match press {
    :held => rise_time
    :tapped(frames) => min(rise_time, F64(frames) / @frame_rate)
  }
}

pub fn Ideal.peak_time(self, press: Press) -> F64 {
  released = @release_time(press)
  released + (@launch_speed - @rise_gravity * released) / @release_gravity
}

// The curve is up to three parabolas: rising with the button down, rising without it, and falling.
pub fn Ideal.height_at(self, press: Press, time: F64) -> F64 {
  (released, peaked) = (@release_time(press), @peak_time(press))
  pushing = min(time, released)
  braking = min(time, peaked) - pushing
  falling = time - pushing - braking
  travel(@launch_speed, @rise_gravity, pushing)
    + travel(@launch_speed - @rise_gravity * released, @release_gravity, braking)
    + travel(0.0, @fall_gravity, falling)
}

fn travel(speed: F64, gravity: F64, time: F64) -> F64 { (speed - gravity * time / 2.0) * time }

pub fn Ideal.peak(self, press: Press) -> F64 { @height_at(press, @peak_time(press)) }

pub fn Ideal.air_time(self, press: Press) -> F64 {
  @peak_time(press) + (2.0 * @peak(press) / @fall_gravity).sqrt()
}
