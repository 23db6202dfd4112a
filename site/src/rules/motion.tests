// At 10 frames a second, this hero leaves the ground at 3 tiles a frame, and loses 1 of those in
// each frame on the way up, 2 on the way down, and 4 once the button is let go.
fn simple(order: Order) -> Physics {
  constants = Constants {
    launch_speed: 30_000,
    rise_gravity: 100_000,
    fall_gravity: 200_000,
    release_gravity: 400_000,
  }

  Physics { constants, order, frame_rate: 10 }
}

fn heights(order: Order, press: Press, top_fall_speed: Constant? = none) -> List<F64> {
  physics = Physics { ..simple(order), top_fall_speed }
  physics.arc(press).heights.map(height => physics.tiles(height))
}

test "each update order gives its own positions for the same constants" {
  expect heights(:velocity_first, :held) == [0.0, 2.0, 3.0, 3.0, 1.0, -3.0]
  expect heights(:position_first, :held) == [0.0, 3.0, 5.0, 6.0, 6.0, 4.0, 0.0]
  expect heights(:averaged, :held) == [0.0, 2.5, 4.0, 4.5, 3.5, 0.5, -4.5]
}

test "letting go brings in the release gravity, but only while the hero is rising" {
  expect heights(:position_first, :tapped(1)) == [0.0, 3.0, 5.0, 3.0, -1.0]
  expect heights(:position_first, :tapped(3)) == heights(:position_first, :held)
}

test "an arc ends on the first frame that reaches the ground, even exactly" {
  physics = simple(:position_first)
  arc = physics.arc(:held)
  expect arc.air_frames() == 6 and arc.peak() == physics.ticks(6000)
}

test "a top fall speed of 2.5 tiles a frame holds back the fall in each order, but not the rise" {
  expect heights(:velocity_first, :held, top_fall_speed: 25_000) == [0.0, 2.0, 3.0, 3.0, 1.0, -1.5]
  expect heights(:position_first, :held, top_fall_speed: 25_000)
    == [0.0, 3.0, 5.0, 6.0, 6.0, 4.0, 1.5, -1.0]
  expect heights(:averaged, :held, top_fall_speed: 25_000) == [0.0, 2.5, 4.0, 4.5, 3.5, 1.25, -1.25]
}

test "the top fall speed also holds on the step that turns a rise into a fall" {
  // Letting go would take the speed from 2 to -2. It stops at -1, so their average is still upward.
  expect heights(:averaged, :tapped(1), top_fall_speed: 10_000) == [0.0, 2.5, 3.0, 2.0, 1.0, 0.0]
}
