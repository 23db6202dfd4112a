part of tuning

// Why the corrected top fall speed is the slowest that can land on time, and why it leaves the peak
// alone, though the launch was tuned without it.

// No design's search goes this far, so the gravity that plunges at its top fall speed fits an Int.
const any_top = 10_000_000

spec fn is_top_found(physics: Physics, top: Constant, asked: Int, design: Design) -> Bool {
  asked <= top <= any_top
    and (top >= 40 * design.height * design.frame_rate
      or is_in_time(plunging(physics, top), design.air_frames()))
    and (top == asked
      or (top > 1 and not is_in_time(plunging(physics, top - 1), design.air_frames())))
}

spec fn can_plunge_in_time(physics: Physics, air_frames: Int) -> Bool {
  top = physics.top_fall_speed else return true
  is_in_time(plunging(physics, top), air_frames)
}

proof fn top_is_slowest(design: Design, start: Constants, found: Physics, tuned: Physics) {
  spec (asked, frames) = (asked_top_speed(design), design.air_frames())

  require is_launched(design, start, with_top(tuned, none)), flight.rises_alike(found, tuned)
  require if tuned.top_fall_speed is some(it) { is_top_found(found, it, asked, design) }

  claim has_slowest_top(tuned, asked, frames)
  claim can_plunge_in_time(tuned, frames) and flight.rises_freely(tuned)

  top = tuned.top_fall_speed else return
  if top >= 40 * design.height * design.frame_rate {
    fastest_top_is_in_time(design, start, with_top(tuned, none), top)
  } else {
    flight.falls_no_slower(plunging(tuned, top), plunging(found, top), frames, margin_ticks(tuned))
  }

  if not flight.rises_freely(tuned) { slow_top_is_late(design, start, with_top(tuned, none), top) }
  prove every slower: Constant {
    every gravity: Constant {
      if asked <= slower < top {
        not is_in_time(with_fall(with_top(tuned, slower), gravity), frames)
      }
    }
  } by {
    if asked <= slower < top {
      tried = with_fall(with_top(tuned, slower), gravity)
      flight.falls_no_slower(plunging(found, top - 1), tried, frames, margin_ticks(tuned))
    }
  }
}

// One step at this speed, or at half of it, takes the hero from its peak to below the ground.
proof fn fastest_top_is_in_time(design: Design, start: Constants, free: Physics, top: Constant) {
  require is_launched(design, start, free), 40 * design.height * design.frame_rate <= top <= any_top
  claim is_in_time(plunging(free, top), design.air_frames())

  (capped, rising, rate) = (plunging(free, top), flight.rise_frames(free), design.frame_rate)
  rise_is_short_enough(design, start, free)
  rise_is_long_enough(design, start, free)
  mul_monotonic(40 * design.height * rate, top, rate)
  prove flight.peak(free, :held) + 2 * rate * rate <= top * rate
  flight.peaks_no_higher(capped, free, :held)
  flight.stays_under_peak(capped, rising)
  flight.rises_until(capped, rising)
  flight.steps_on(capped, :held, rising)
  down = rising + if free.order == :position_first { 2 } else { 1 }
  prove down <= design.air_frames() and flight.height(capped, :held, down) <= -2 * rate * rate
}

// A speed that one step of rising gravity could pass is too slow to get down in time.
proof fn slow_top_is_late(design: Design, start: Constants, free: Physics, top: Constant) {
  require is_launched(design, start, free), top * design.frame_rate < start.rise_gravity
  claim not is_in_time(plunging(free, top), design.air_frames())

  (capped, rising, frames) = (plunging(free, top), flight.rise_frames(free), design.air_frames())
  rise_is_short_enough(design, start, free)
  rise_is_long_enough(design, start, free)
  flight.rises_no_lower(free, capped, rising)
  flight.falls_at_most(capped, top, rising, frames)
  flight.was_in_the_air(capped, frames)
}
