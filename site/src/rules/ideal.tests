import ./samples { Sample, design_with }

test "the textbook constants, worked by hand" {
  // Four times the gravity halves the fall, so this rises for 0.5 s and falls for 0.25 s. The tap
  // lets go at 1.08 tiles and 9.6 tiles/s, and has 0.42 tiles in which to stop.
  ideal = Ideal(design_with([(:duration, 75), (:fall, 400), (:tap_time, 100)]))
  expect ideal.constants() == Constants {
    launch_speed: 12_000,
    rise_gravity: 24_000,
    fall_gravity: 96_000,
    release_gravity: 109_714,
  }

  expect ideal.height_at(:held, 0.25).is_near(2.25, 1e-9)
  expect ideal.height_at(:held, 0.625).is_near(2.25, 1e-9)
  expect ideal.peak(:tapped(6)).is_near(1.5, 1e-9)
}

test "the ideal held jump has the height and the duration that were asked for" (sample: Sample) {
  design = sample.design()
  ideal = Ideal(design)
  expect ideal.peak(:held).is_near(design.number(:height), 1e-9)
  expect ideal.air_time(:held).is_near(design.number(:duration), 1e-9)
  expect ideal.height_at(:held, design.number(:duration)).is_near(0.0, 1e-9)
}

test "a tap that outlasts the rise is a held jump" {
  design = design_with([(:duration, 30), (:tap_time, 300)])
  expect Ideal(design).peak(:tapped(design.tap_frames())).is_near(3.0, 1e-9)
}

test "the ideal tap has the height that was asked for, unless the hardest release can't stop it" (
  sample: Sample,
) {
  design = sample.design()
  ideal = Ideal(design)
  excess = ideal.peak(design.tap()) - design.number(:height) * design.number(:tap_height) / 100.0
  factor = ideal.release_gravity / ideal.rise_gravity
  expect 1.0 - 1e-9 <= factor <= 10.0 + 1e-9
  expect excess > -1e-9 and (excess < 1e-9 or factor.is_near(10.0, 1e-9))
}

test "letting go multiplies gravity by 10 at most, even where more would stop the tap in time" {
  // This tap lets go at 1.08 tiles, with 1.92 to coast. Stopping at 1.2 would take 16 times the
  // gravity.
  design = design_with([(:duration, 75), (:fall, 400), (:tap_time, 100), (:tap_height, 40)])
  expect Ideal(design).constants().release_gravity == 240_000
}
