import ./design { Design }
import ./motion { Constants, Order, Physics }
import ./samples { Sample, design_with }
import ./tuning

// This hero is a tile wide and runs a tile in each frame, so it can jump on frames 0 to 7 of a
// run-up of seven tiles. Its held jump is 0, 3, 5, 6, 6, 4, 0 and -6 tiles high, and its tap 0, 3,
// 5, 3 and -1.
fn simple_level(gap: Int, ledge: Int) -> Level {
  constants = Constants {
    launch_speed: 30_000,
    rise_gravity: 100_000,
    fall_gravity: 200_000,
    release_gravity: 400_000,
  }

  design =
    design_with([(:run_speed, 1000), (:width, 100), (:run_up, 700), (:gap, gap), (:ledge, ledge)])
  Level(design, Physics { constants, order: :position_first, frame_rate: 10 })
}

test "every takeoff for a raised ledge, worked by hand" {
  // The front passes the far edge between frames 9 and 10, and needs to be 4 tiles up on both.
  found = outcomes(simple_level(200, 400), :held)
  expect found == [
    :too_early, :too_early, :too_early, :hit_side, :clipped_corner, :cleared, :cleared, :cleared,
  ]
  expect window(found) == [5, 6, 7]
  expect window(outcomes(simple_level(200, 400), :tapped(1))) == []
}

test "a ledge that's close and high can be jumped at too late" {
  found = outcomes(simple_level(50, 500), :held)
  expect window(found) == [4, 5]
  expect found[6..] == [:clipped_corner, :hit_side]
}

test "a hero runs across a crack that's narrower than it is, but not a real gap" {
  expect can_run_across(simple_level(50, 0))
  expect not can_run_across(simple_level(300, 0))
}

test "coyote time adds frames to try, until a hero that doesn't jump has ended its run" {
  // This hero runs half a tile in each frame, and its back leaves the near ledge on frame 8.
  var design = design_with([(:frame_rate, 20), (:run_speed, 1000), (:width, 100), (:run_up, 300)])
  for (coyote, gap, frames) in [(0, 400, 8), (3, 400, 11), (12, 175, 10), (12, 50, 8), (0, 50, 8)] {
    design.set(:coyote, coyote)
    design.set(:gap, gap)
    expect outcomes(Level(design, tuning.textbook(design)), :held).size == frames
  }

  // A hero that's wider than the gap meets the raised ledge while it's still on the near one.
  design.set(:width, 300)
  expect outcomes(Level(design, tuning.textbook(design)), :held).size == 8
}

// A plain model of the window, which shares no stepping or collision code with the page. It plays
// each attempt from frame 0.
fn model_clears(level: Level, takeoff: Int, press: Press) -> Bool {
  (course, constants) = (level.course, level.physics.constants)
  var height = 0, speed = 0, frame = 0
  loop {
    (front, before) = (frame * level.stride, height)
    is_over_near = front - course.hero_width < course.near_edge
    if frame == takeoff {
      speed = constants.launch_speed * 2 * level.physics.frame_rate
    }

    if frame >= takeoff or not is_over_near {
      is_held = match press {
        :held => true
        :tapped(frames) => frame < takeoff + frames
      }

      rising = if is_held { constants.rise_gravity } else { constants.release_gravity }
      pull = if speed > 0 { rising } else { constants.fall_gravity }
      old_speed = speed
      speed -= 2 * pull
      if level.physics.top_fall_speed is some(top) and -speed > top * 2 * level.physics.frame_rate {
        speed = -top * 2 * level.physics.frame_rate
      }

      height += match level.physics.order {
        :velocity_first => speed
        :position_first => old_speed
        :averaged => (old_speed + speed) / 2
      }
    }

    frame += 1
    is_past = front + level.stride > course.far_edge
    is_caught = is_over_near and before > 0 and height <= 0
    if is_past and front <= course.far_edge and min(before, height) < course.ledge_top {
      return false
    }

    if is_past and height <= course.ledge_top and not (is_caught and course.ledge_top < 0) {
      has_footing = front + level.stride - course.hero_width >= course.far_edge
      return frame > takeoff and (has_footing or not course.needs_full_footing)
    }

    if is_caught or height <= course.pit_floor { return false }
  }
}

fn expect_model_agrees(design: Design) {
  level = Level(design, tuning.selected(design))
  frames_on_ledge = (level.course.near_edge + level.course.hero_width).ceil_div(level.stride)
  for press in [Press.held, design.tap()] {
    var expected = List<Int>()
    for takeoff in 0..frames_on_ledge + design.coyote {
      if model_clears(level, takeoff, press) { expected.push(takeoff) }
    }

    expect window(outcomes(level, press)) == expected
  }
}

test "the window matches a plain model, for any design" (sample: Sample) {
  set_time_limit(120s)
  expect_model_agrees(sample.design())
}

test "the window matches a plain model, for gaps around the limit of a jump" {
  set_time_limit(120s)
  var design = design_with([(:frame_rate, 30), (:coyote, each(0, 4)), (:ledge, each(-200, 0, 290))])
  design.set_order(each(Order.all))
  design.set_full_footing(each(false, true))
  for gap in 50..=900 by 25 {
    design.set(:gap, gap)
    expect_model_agrees(design)
  }
}

test "at a tap height of 100%, a press of any length has the held jump's arc and outcomes" (
  sample: Sample,
  length: u8,
) {
  set_time_limit(120s)
  var design = sample.design()
  design.set(:tap_height, 100)
  physics = tuning.selected(design)
  (level, press) = (Level(design, physics), Press.tapped(1 + Int(length) % design.air_frames()))
  expect physics.arc(press) == physics.arc(:held)
  expect outcomes(level, press) == outcomes(level, :held)
}
