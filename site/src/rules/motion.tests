// At 10 frames a second, this hero leaves the ground at 3 tiles a frame, and loses 1 of those in
// each frame on the way up, 2 on the way down, and 4 once the button is let go.
fn simple(order: Order) -> Physics {
  constants = Constants {
    launch_speed: 30_000,
    rise_gravity: 100_000,
    fall_gravity: 200_000,
    release_gravity: 400_000,
  }

  Physics { constants, order, frame_rate: 10 }
}

fn heights(order: Order, press: Press) -> List<F64> {
  physics = simple(order)
  physics.arc(press).heights.map(height => physics.tiles(height))
}

test "each update order gives its own positions for the same constants" {
  expect heights(:velocity_first, :held) == [0.0, 2.0, 3.0, 3.0, 1.0, -3.0]
  expect heights(:position_first, :held) == [0.0, 3.0, 5.0, 6.0, 6.0, 4.0, 0.0]
  expect heights(:averaged, :held) == [0.0, 2.5, 4.0, 4.5, 3.5, 0.5, -4.5]
}

test "letting go brings in the release gravity, but only while the hero is rising" {
  expect heights(:position_first, :tapped(1)) == [0.0, 3.0, 5.0, 3.0, -1.0]
  expect heights(:position_first, :tapped(3)) == heights(:position_first, :held)
}

test "an arc ends on the first frame that reaches the ground, even exactly" {
  physics = simple(:position_first)
  arc = physics.arc(:held)
  expect arc.air_frames() == 6 and arc.peak() == physics.ticks(6000)
}
