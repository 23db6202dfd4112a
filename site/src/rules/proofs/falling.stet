part of crossing

// How a hero that runs off the ledge falls.

pub proof fn drops_further(level: Level, frame: Int, later: Int) {
  claim if frame <= later { no_jump_height(level, later) <= no_jump_height(level, frame) }
  decreases max(0, later - frame)

  if frame < later { drops_further(level, frame, later - 1) }
}

// A fall adds up the speeds of its `free` steps, and the last speed for each of the others.
pub proof fn sums_the_fall(physics: Physics, steps: Int, free: Int) {
  spec (gravity, last_speed) = (physics.constants.fall_gravity, -fall_speed(physics, steps))

  require 0 <= free <= steps, 2 * gravity * free <= last_speed < 2 * gravity * (free + 1)

  claim 2 * fall_height(physics, steps)
    == (1 - flight.lag(physics.order)) * last_speed
      - 2 * (gravity * free * (free + 1) + (steps - free) * last_speed)

  if steps > 0 { sums_the_fall(physics, steps - 1, min(free, steps - 1)) }
}
