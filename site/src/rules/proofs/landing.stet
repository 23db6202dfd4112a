part of tuning

// Why the corrected jump lands on just the frame that was asked for. The rise leaves time for the
// hardest fall that's tried to get down, and a thousandth more gravity can't bring the landing
// forward by a whole frame.

proof fn lands_on_time(design: Design, start: Constants, tuned: Physics) {
  spec (frames, free) = (design.air_frames(), with_top(tuned, none))

  require is_launched(design, start, free), can_plunge_in_time(tuned, frames)
  require has_gentlest_fall(tuned, frames, hardest_fall(tuned, start.fall_gravity))

  claim flight.lands_on(tuned, :held, frames)

  gravity = tuned.constants.fall_gravity
  rise_is_short_enough(design, start, free)
  rise_is_long_enough(design, start, free)
  if gravity == hardest_fall_factor * start.fall_gravity {
    hardest_fall_is_in_time(design, start, free)
  }

  prove is_in_time(tuned, frames)

  if gravity <= start.rise_gravity {
    gentle_fall_is_not_early(free, frames)
    flight.is_no_higher_on(free, tuned, frames - 1)
  } else {
    flight.rises_no_lower(free, tuned, flight.rise_frames(free))
    gentlest_fall_is_not_early(tuned, frames)
  }

  flight.was_in_the_air(tuned, frames - 1)
}

// What's known once the launch speed has been tuned, which is done with no top fall speed.
spec fn is_launched(design: Design, start: Constants, tuned: Physics) -> Bool {
  ideal.suits(start, design)
    and tuned.constants.rise_gravity == start.rise_gravity
    and tuned.top_fall_speed is none
    and tuned.frame_rate == design.frame_rate
    and passes(tuned, :held, asked_height(design))
    and is_on_height(tuned, design)
}

// How many times its gravity a fall of so many frames takes off the hero's height.
spec fn gravity_multiplier(physics: Physics, falling: Int) -> Int {
  falling * (falling + flight.lag(physics.order))
}

// The rise takes little more than two thirds of the frames.
proof fn rise_is_short_enough(design: Design, start: Constants, tuned: Physics) {
  require is_launched(design, start, tuned)

  spec frames = design.air_frames()
  spec falling = frames - flight.rise_frames(tuned)
  claim falling >= 1
    and (2 * frames + 1) * (2 * frames + 1) <= 252 * gravity_multiplier(tuned, falling)

  (rise, launch, peak) = (start.rise_gravity, flight.curve_speed(tuned), flight.peak(tuned, :held))
  (span, area) = (2 * frames + 1, design.height * design.frame_rate * design.frame_rate)
  in_frames(rise, 449_000, design.height, design.duration, design.frame_rate, span)

  // The peak is within 0.003 tiles of a height that's at least 0.5, which is within 0.6%.
  prove 100 * peak <= 2012 * area
  flight.peaks_near_curve(tuned)
  bounds_the_launch(launch, rise, peak, frames)
  prove 200 * (flight.rise_frames(tuned) - 1) - 100 * flight.lag(tuned.order) < 134 * frames + 75
}

// Turns a bound in hundredths of a second into one in half frames.
proof fn in_frames(gravity: Int, factor: Int, height: Int, time: Int, rate: Int, span: Int) {
  require gravity >= 0, factor * height <= gravity * time * time, 0 <= time * rate <= 50 * span
  claim factor * height * rate * rate <= 2500 * gravity * span * span

  mul_monotonic(time * rate * time * rate, 2500 * span * span, gravity)
}

proof fn bounds_the_launch(launch: Int, rise: Int, peak: Int, frames: Int) {
  require rise >= 1, frames >= 6, launch * launch - rise * rise <= 4 * rise * peak
  require 100_000 * peak <= 11_203 * rise * (2 * frames + 1) * (2 * frames + 1)
  claim 100 * launch < rise * (134 * frames + 75)

  span = 2 * frames + 1
  mul_monotonic(100_000 * peak, 11_203 * rise * span * span, rise)
}

// The rise takes about half of the frames or more, and ends near the peak.
proof fn rise_is_long_enough(design: Design, start: Constants, tuned: Physics) {
  require is_launched(design, start, tuned)

  spec (frames, rate) = (design.air_frames(), design.frame_rate)
  claim flight.curve_speed(tuned) > start.rise_gravity * (frames - 1)
  claim frames - flight.rise_frames(tuned) <= rate
  claim flight.height(tuned, :held, flight.rise_frames(tuned)) >= 750 * rate * rate
  claim 9 * start.rise_gravity <= flight.peak(tuned, :held)
  claim flight.height(tuned, :held, flight.rise_frames(tuned))
    >= 2 * start.rise_gravity * (frames - flight.rise_frames(tuned))

  (rise, launch, peak) = (start.rise_gravity, flight.curve_speed(tuned), flight.peak(tuned, :held))
  length = design.duration * rate
  prove peak >= (20 * design.height + 2) * rate * rate
  prove rise * length * length <= 40_000 * peak
  flight.peaks_near_curve(tuned)
  prove 600 <= length and 100 * frames - 50 <= length and frames <= 2 * rate

  // Gravity is small beside the peak, so little height is lost on the frame that ends the rise.
  prove 9 * rise <= peak
  take_roots(rise * length, 100 * launch)
  prove rise * (2 * frames - 1) <= 2 * launch
  prove 2 * flight.rise_frames(tuned) >= frames - 1
  ends_rise_near_peak(tuned)
  bounds_the_gravity(rise, peak, length, frames, frames - flight.rise_frames(tuned))
}

proof fn bounds_the_gravity(rise: Int, peak: Int, length: Int, frames: Int, falling: Int) {
  require rise >= 1, rise * length * length <= 40_000 * peak
  require 600 <= length, 100 * frames - 50 <= length, 2 * falling <= frames + 1
  claim rise * (9 + 8 * falling) <= 4 * peak
}

proof fn take_roots(small: Int, large: Int) {
  require small * small <= large * large, small + large > 0
  claim small <= large
}

proof fn ends_rise_near_peak(physics: Physics) {
  require physics.top_fall_speed is none

  spec (rise, rising) = (physics.constants.rise_gravity, flight.rise_frames(physics))
  claim 4 * flight.height(physics, :held, rising) >= 4 * flight.peak(physics, :held) - 9 * rise

  flight.follows_curve(physics, rising)
  flight.peaks_near_curve(physics)
  (launch, left) = (flight.curve_speed(physics), flight.curve_speed(physics) - 2 * rise * rising)
  prove -3 * rise <= left <= rise
  prove left * left <= 9 * rise * rise
}

// The fall, from the frame on which the rise ends.
proof fn falls_from_rise(physics: Physics, falling: Int) {
  require falling >= 0, physics.top_fall_speed is none

  spec rising = flight.rise_frames(physics)
  claim flight.speed(physics, :held, rising) <= 0
  claim flight.height(physics, :held, rising + falling)
    == flight.height(physics, :held, rising)
      + falling * flight.speed(physics, :held, rising)
      - physics.constants.fall_gravity * gravity_multiplier(physics, falling)

  flight.follows_curve(physics, rising)
  flight.follows_curve(physics, rising + falling)
}

proof fn hardest_fall_is_in_time(design: Design, start: Constants, tuned: Physics) {
  require is_launched(design, start, tuned),
    tuned.constants.fall_gravity == hardest_fall_factor * start.fall_gravity

  spec (frames, rate) = (design.air_frames(), design.frame_rate)
  claim flight.height(tuned, :held, frames) <= -2 * rate * rate

  (rising, span, area) = (flight.rise_frames(tuned), 2 * frames + 1, design.height * rate * rate)
  rise_is_short_enough(design, start, tuned)
  in_frames(start.fall_gravity, 799_000, design.height, design.duration, rate, span)
  prove 100 * (flight.peak(tuned, :held) + 2 * rate * rate) <= 2016 * area
  flight.stays_under_peak(tuned, rising)
  falls_from_rise(tuned, frames - rising)
}

proof fn gentle_fall_is_not_early(physics: Physics, frames: Int) {
  require physics.top_fall_speed is none
  require physics.constants.fall_gravity <= physics.constants.rise_gravity, frames >= 2
  require flight.curve_speed(physics) > physics.constants.rise_gravity * (frames - 1)
  claim flight.height(physics, :held, frames - 1) > 0

  flight.follows_curve(physics, frames - 1)
}

// If this fall were down a frame early, one that's a thousandth gentler would be in time.
proof fn gentlest_fall_is_not_early(physics: Physics, frames: Int) {
  spec (gravity, rate, rising) =
    (physics.constants.fall_gravity, physics.frame_rate, flight.rise_frames(physics))

  require gravity >= 2, 20 <= rate <= 240, 1 <= frames - rising <= rate
  require flight.height(physics, :held, rising) >= 750 * rate * rate
  require flight.height(with_fall(physics, gravity - 1), :held, frames) > -2 * rate * rate

  claim flight.height(physics, :held, frames - 1) > 0

  (falling, gentler) = (frames - rising, with_fall(physics, gravity - 1))
  flight.falls_little_less(physics, gentler, frames)

  // The last step of a fall is its longest, so it's more than the margin and the difference
  // together.
  flight.latest_step_is_longest(physics, rising, frames)
  if flight.height(physics, :held, frames - 1) <= 0 {
    prove gravity_multiplier(physics, falling) <= rate * (rate + 1)
  }
}
