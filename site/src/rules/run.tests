import ./samples { design_with }
import ./tuning

// At 20 frames a second and 5 tiles a second, this hero runs a quarter of a tile in each frame. Its
// front reaches the edge on frame 4, and its back leaves it on frame 6.
fn short_level(coyote: Int = 0, gap: Int = 400, ledge: Int = 0) -> Level {
  design = design_with([
    (:frame_rate, 20), (:run_speed, 500), (:run_up, 100), (:width, 50),
    (:coyote, coyote), (:gap, gap), (:ledge, ledge),
  ])
  Level(design, tuning.textbook(design))
}

fn run_until(level: Level, frame: Int) -> Run {
  var run = Run {}
  for _ in 0..frame { run = level.advance(run, false) }
  run
}

test "the hero can jump until its back leaves the ledge" {
  level = short_level()
  expect level.advance(run_until(level, 5), true).takeoff == 5
  expect level.advance(run_until(level, 6), true).takeoff is none
  expect run_until(level, 6).body.height == 0 and run_until(level, 7).body.height < 0
}

test "coyote time adds that many frames, and the jump starts from where the hero has fallen to" {
  level = short_level(coyote: 2)
  late = run_until(level, 7)
  first_climb = level.advance(Run {}, true).body.height
  expect level.advance(late, true).body.height == late.body.height + first_climb
  expect not level.can_jump(run_until(level, 8))
}

test "a second press in the air isn't a second jump" {
  level = short_level()
  released = level.advance(level.advance(Run {}, true), false)
  pressed_again = level.advance(released, true)
  expect pressed_again.takeoff == 0 and pressed_again.body.speed < released.body.speed
}

test "without a jump, the hero falls in, runs into a step, or drops onto a low ledge" {
  expect run_until(short_level(), 99).outcome == :fell
  expect run_until(short_level(gap: 50, ledge: 100), 99).outcome == :hit_side
  expect run_until(short_level(gap: 100, ledge: -200), 99).outcome == :cleared
}

test "a hero that runs off the ledge falls no faster than its top fall speed" {
  design = design_with([(:coyote, 12), (:gap, 670), (:top_fall_speed, 600)])
  level = Level(design, tuning.textbook(design))

  // Its back leaves the ledge on frame 50, and 6 tiles/s is 0.1 tiles a step.
  drops = [0, 7, 12].map(steps => level.physics.tiles(-run_until(level, 50 + steps).body.height))
  expect drops.map(it => it.to_fixed(3)) == ["0.000", "0.400", "0.900"]
}
