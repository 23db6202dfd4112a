import ./samples { Sample }

test "a corrected jump is always said to be as asked" (sample: Sample) {
  design = sample.design()
  expect is_as_asked(design, tuning.corrected(design))
}

test "the fall is rounded to two decimals, with halves going up" {
  var design = Design()
  design.set_corrected(true)
  var physics = tuning.corrected(design)
  physics.constants.rise_gravity = 10_000
  for (gravity, expected) in [(17_949, some(179)), (17_950, none), (18_049, none), (18_050, 181)] {
    physics.constants.fall_gravity = gravity
    expect changed_fall(design, physics) == expected
  }
}
