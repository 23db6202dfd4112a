part of tuning

// A binary search only shows that the constant it found is enough, and that its neighbor isn't.
// These lemmas carry that to every other constant, and past the searches that come after it.

// `launched` is the physics after the first search, `timed` after the third, and `tuned` at the
// end.
proof fn meets_every_goal(
  design: Design,
  start: Constants,
  launched: Physics,
  timed: Physics,
  tuned: Physics,
) {
  spec (height, fastest) = (asked_height(design), 2 * start.launch_speed)
  spec (frames, hardest) = (design.air_frames(), hardest_fall(tuned, start.fall_gravity))
  spec (top_speed, tap_height) = (asked_top_speed(design), asked_tap_height(design))

  // What each search found, and what the later ones left alone.
  require ideal.suits(start, design), tuned.frame_rate == design.frame_rate
  require tuned.constants.rise_gravity == start.rise_gravity
  require is_launch_found(launched, height, fastest), launched.top_fall_speed is none
  require flight.rises_alike(launched, tuned)
  require if tuned.top_fall_speed is some(top) { is_top_found(launched, top, top_speed, design) }
  require is_fall_found(timed, frames, hardest)
  require tuned == with_release(timed, tuned.constants.release_gravity)
  require if design.tap_height < 100 {
    is_release_found(tuned, design.tap(), tap_height)
  } else {
    has_plain_release(tuned)
  }

  claim has_gentlest_launch(tuned, height, fastest) and is_on_height(tuned, design)
  claim has_slowest_top(tuned, top_speed, frames)
  claim has_gentlest_fall(tuned, frames, hardest) and flight.lands_on(tuned, :held, frames)
  claim is_tap_high_enough(tuned, design)
  claim if design.tap_height < 100 {
    has_hardest_release(tuned, design.tap(), tap_height)
  } else {
    flight.has_one_jump(tuned)
  }

  // The launch is right with no top fall speed, and one that's in time leaves the peak alone.
  launch_is_gentlest(launched, with_top(tuned, none), height, fastest)
  meets_its_height(design, start, with_top(tuned, none))
  top_is_slowest(design, start, launched, tuned)
  launch_is_gentlest(launched, tuned, height, fastest)

  fall_is_gentlest(timed, tuned, frames, hardest)
  lands_on_time(design, start, tuned)

  if design.tap_height < 100 { release_is_hardest(tuned, design.tap(), tap_height) }
  meets_its_tap(design, tuned)
  flight.plain_release_gives_one_jump(tuned)
}

spec fn is_launch_found(physics: Physics, height: Int, fastest: Int) -> Bool {
  speed = physics.constants.launch_speed
  speed <= fastest
    and (speed == fastest or passes(physics, :held, height))
    and (speed == 1 or not passes(with_launch(physics, speed - 1), :held, height))
}

proof fn launch_is_gentlest(found: Physics, tuned: Physics, height: Int, fastest: Int) {
  require is_launch_found(found, height, fastest), flight.rises_alike(found, tuned)
  require flight.rises_freely(found), flight.rises_freely(tuned)
  claim has_gentlest_launch(tuned, height, fastest)

  speed = found.constants.launch_speed
  flight.peaks_no_higher(found, tuned, :held)
  prove every slower: Constant {
    if slower < speed { not passes(with_launch(tuned, slower), :held, height) }
  } by {
    flight.peaks_no_higher(with_launch(tuned, slower), with_launch(found, speed - 1), :held)
  }
}

spec fn is_fall_found(physics: Physics, air_frames: Int, hardest: Int) -> Bool {
  gravity = physics.constants.fall_gravity
  gravity <= hardest
    and (gravity == hardest or is_in_time(physics, air_frames))
    and (gravity == 1 or not is_in_time(with_fall(physics, gravity - 1), air_frames))
}

proof fn fall_is_gentlest(found: Physics, tuned: Physics, air_frames: Int, hardest: Int) {
  require is_fall_found(found, air_frames, hardest), flight.rises_alike(found, tuned)
  require found.constants.fall_gravity == tuned.constants.fall_gravity
  require found.top_fall_speed == tuned.top_fall_speed
  claim has_gentlest_fall(tuned, air_frames, hardest)

  gravity = found.constants.fall_gravity
  depth = margin_ticks(found)
  prove every gentler: Constant {
    if gentler < gravity { not is_in_time(with_fall(tuned, gentler), air_frames) }
  } by {
    flight.falls_no_slower(
      with_fall(found, gravity - 1),
      with_fall(tuned, gentler),
      air_frames,
      depth,
    )
  }
}

spec fn is_release_found(physics: Physics, tap: Press, height: Int) -> Bool {
  (rise, gravity) = (physics.constants.rise_gravity, physics.constants.release_gravity)
  rise <= gravity <= 10 * rise
    and (gravity == rise or passes(physics, tap, height))
    and (gravity == 10 * rise
      or (gravity < Int.max_value()
        and not passes(with_release(physics, gravity + 1), tap, height)))
}

proof fn release_is_hardest(tuned: Physics, tap: Press, height: Int) {
  require is_release_found(tuned, tap, height)
  claim has_hardest_release(tuned, tap, height)

  (rise, gravity) = (tuned.constants.rise_gravity, tuned.constants.release_gravity)
  prove every harder: Constant {
    if gravity < harder <= 10 * rise { not passes(with_release(tuned, harder), tap, height) }
  } by {
    flight.peaks_no_higher(with_release(tuned, harder), with_release(tuned, gravity + 1), tap)
  }
}

// The fastest launch that's tried is fast enough, and a thousandth more speed adds little height.
proof fn meets_its_height(design: Design, start: Constants, tuned: Physics) {
  require ideal.suits(start, design), tuned.constants.rise_gravity == start.rise_gravity
  require tuned.frame_rate == design.frame_rate, flight.rises_freely(tuned)
  require has_gentlest_launch(tuned, asked_height(design), 2 * start.launch_speed)
  claim passes(tuned, :held, asked_height(design)) and is_on_height(tuned, design)

  (height, rate) = (asked_height(design), design.frame_rate)
  (launch, rise) = (tuned.constants.launch_speed, start.rise_gravity)
  if launch == 2 * start.launch_speed { is_fast_enough(tuned, height) }

  if launch > 2 * rise { is_fast_enough(with_launch(tuned, 2 * rise), height) }

  // So the rise lasts two seconds at most, and the last thousandth of speed adds 0.002 tiles at
  // most.
  prove launch <= 2 * rise

  slower = with_launch(tuned, max(1, launch - 1))
  flight.rises_little_further(slower, tuned, 0, 2 * rate * (launch - 1), 2 * rate, 2 * rate)
}

proof fn is_fast_enough(physics: Physics, height: Int) {
  spec (launch, rise) = (physics.constants.launch_speed, physics.constants.rise_gravity)

  require physics.frame_rate >= 20, height >= 500, flight.rises_freely(physics)
  require launch * launch >= 4 * rise * height, 5 * launch >= rise

  claim passes(physics, :held, height)

  rate = physics.frame_rate
  flight.peaks_near_curve(physics)
  prove flight.peak(physics, :held) >= 3 * rate * rate * height
}

proof fn meets_its_tap(design: Design, tuned: Physics) {
  spec goal = asked_tap_height(design)

  require passes(tuned, :held, asked_height(design))
  require has_plain_release(tuned) or has_hardest_release(tuned, design.tap(), goal)

  claim is_tap_high_enough(tuned, design)

  plain = with_release(tuned, tuned.constants.rise_gravity)
  flight.peaks_no_higher(tuned, plain, design.tap())
  flight.rises_as_if_held(plain, design.tap(), 0, flight.speed(plain, :held, 0))
  flight.peaks_no_higher(plain, tuned, :held)
}
