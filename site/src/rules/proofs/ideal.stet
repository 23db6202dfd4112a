part of ideal

// The rise takes from a half to two thirds of the time in the air, and at least 0.15 s. These
// bounds follow from that, and they're all that the correction's proofs know of the textbook.

spec fn is_in_bounds(launch: F64, rise: F64, fall: F64, height: F64, time: F64) -> Bool {
  0.7 <= launch <= 140.0
    and 0.55 <= rise <= 900.0
    and 0.55 <= fall <= 3600.0
    and launch >= 0.14 * rise
    and launch * launch >= 1.9 * rise * height
    and 4.49999 * height <= rise * time * time <= 8.00001 * height
    and 7.99999 * height <= fall * time * time
}

proof fn formulas_are_in_bounds(height: F64, time: F64, factor: F64) {
  require 0.5 <= height <= 10.0, 0.299 <= time <= 2.0, 1.0 <= factor <= 4.0

  spec rise_time = time / (1.0 + 1.0 / factor.sqrt())
  spec launch = 2.0 * height / rise_time
  claim is_in_bounds(launch, launch / rise_time, launch / rise_time * factor, height, time)
}

// The same bounds in whole numbers, with room for rounding.
pub spec fn suits(constants: Constants, design: Design) -> Bool {
  (launch, rise) = (constants.launch_speed, constants.rise_gravity)
  (height, time) = (design.height, design.duration)
  rise <= 10 * launch
    and launch * launch >= 10 * rise * height
    and 449_000 * height <= rise * time * time <= 800_000 * height + 80_000
    and 799_000 * height <= constants.fall_gravity * time * time
}

pub proof fn suits_its_design(design: Design) {
  claim suits(Ideal(design).constants(), design)

  ideal = Ideal(design)
  constants = ideal.constants()
  rounded_launch(
    constants.launch_speed, ideal.launch_speed, constants.rise_gravity, ideal.rise_gravity,
    design.height,
  )
  rounded_gravity(constants.rise_gravity, ideal.rise_gravity, design.height, design.duration)
  rounded_gravity(constants.fall_gravity, ideal.fall_gravity, design.height, design.duration)
}

proof fn rounded_launch(
  launch: Constant,
  exact_launch: F64,
  rise: Constant,
  exact_rise: F64,
  height: Int,
) {
  require is_rounded(launch, exact_launch), is_rounded(rise, exact_rise)
  require 0.7 <= exact_launch <= 140.0, 0.55 <= exact_rise <= 900.0, 50 <= height <= 1000
  require exact_launch >= 0.14 * exact_rise,
    exact_launch * exact_launch >= 1.9 * exact_rise * (F64(height) / 100.0)
  claim rise <= 10 * launch and launch * launch >= 10 * rise * height

  prove launch <= 200_000 and rise <= 1_000_000
  prove F64(launch * launch) >= F64(10 * rise * height)
}

proof fn rounded_gravity(gravity: Constant, exact: F64, height: Int, time: Int) {
  require is_rounded(gravity, exact),
    0.55 <= exact <= 3600.0,
    50 <= height <= 1000,
    30 <= time <= 200

  spec (tiles, seconds) = (F64(height) / 100.0, F64(time) / 100.0)
  spec reach = exact * seconds * seconds
  claim if 4.49999 * tiles <= reach { 449_000 * height <= gravity * time * time }
  claim if 7.99999 * tiles <= reach { 799_000 * height <= gravity * time * time }
  claim if reach <= 8.00001 * tiles { gravity * time * time <= 800_000 * height + 80_000 }
}
