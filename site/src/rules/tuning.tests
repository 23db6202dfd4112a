import ./motion { Order }
import ./samples { Sample, design_with }

fn peak(physics: Physics, press: Press) -> F64 { physics.tiles(physics.arc(press).peak()) }

test "the textbook's constants miss the height by half a frame of launch speed" {
  // The launch is at 12 tiles/s, which is 0.1 tiles in half a frame.
  var design = design_with([(:duration, 75), (:fall, 400)])
  expect peak(textbook(design), :held) == 2.9
  design.set_order(:position_first)
  expect peak(textbook(design), :held) == 3.1
  design.set_order(:averaged)
  expect peak(textbook(design), :held) == 3.0
}

fn expect_on_target(design: Design) {
  physics = corrected(design)
  expect 0.0 < peak(physics, :held) - design.number(:height) < 0.003
  expect physics.arc(:held).air_frames() == design.air_frames()
}

test "a corrected jump reaches its height, and lands on its frame" (sample: Sample) {
  expect_on_target(sample.design())
}

test "the correction holds for the shortest jumps, which have very few frames to work with" {
  set_time_limit(120s)
  var design = design_with([(:height, each(50, 1000)), (:fall, each(100, 250, 400))])
  design.set(:top_fall_speed, each(off, 500, 6000))
  design.set_order(each(Order.all))
  for frame_rate in 20..=30 {
    for duration in 30..=45 {
      design.set(:frame_rate, frame_rate)
      design.set(:duration, duration)
      expect_on_target(design)
    }
  }
}

test "the correction holds for the longest jumps, whose constants have the fewest digits" {
  var design = design_with([(:height, each(50, 1000)), (:duration, 200), (:frame_rate, 240)])
  design.set(:top_fall_speed, each(off, 500, 6000))
  design.set_order(each(Order.all))
  expect_on_target(design)
}

test "a corrected tap reaches its height, unless the hardest release can't stop it" (
  sample: Sample,
) {
  design = sample.design()
  physics = corrected(design)
  excess = peak(physics, design.tap()) - design.number(:height) * design.number(:tap_height) / 100.0
  is_hardest = physics.constants.release_gravity == 10 * physics.constants.rise_gravity
  expect excess >= 0.0 and (excess < 0.003 or is_hardest)
}

test "the default tap is corrected to half the height" {
  design = Design()
  expect peak(corrected(design), design.tap()).is_near(1.5, 0.002)
}

test "at a tap height of 100%, a press that's quicker than the tap rises as high as a held one" {
  design = design_with([(:duration, 50), (:fall, 100), (:tap_height, 100), (:tap_time, 300)])
  expect peak(corrected(design), :tapped(5)) == peak(corrected(design), :held)
}

test "a top fall speed changes none of the textbook's four constants" (sample: Sample) {
  design = sample.design()
  expect textbook(design).constants == textbook(design.changed(:top_fall_speed, off)).constants
}

test "a top fall speed that a level jump never gets to changes no corrected constant" {
  expect corrected(design_with([(:top_fall_speed, 2000)])) == with_top(corrected(Design()), 20_000)
}

test "the correction keeps a top fall speed that can land on time, and raises one that can't" {
  // The rise ends on frame 29, at 2.993404 tiles. Getting 0.001 below the ground in the 19 frames
  // that are left takes 9.45601 tiles/s.
  for (asked, given) in [(1200, 12_000), (946, 9460), (945, 9457), (500, 9457)] {
    design = design_with([(:top_fall_speed, asked)])
    expect corrected(design).top_fall_speed == given
    expect_on_target(design)
  }
}
