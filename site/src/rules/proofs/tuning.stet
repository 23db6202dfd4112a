part of tuning

// A binary search only shows that the constant it found is enough, and that its neighbor isn't.
// These lemmas carry that to every other constant, and past the searches that come after it.

spec fn is_launch_found(physics: Physics, height: Int, fastest: Int) -> Bool {
  speed = physics.constants.launch_speed
  speed <= fastest
    and (speed == fastest or passes(physics, :held, height))
    and (speed == 1 or not passes(with_launch(physics, speed - 1), :held, height))
}

proof fn launch_is_gentlest(found: Physics, tuned: Physics, height: Int, fastest: Int) {
  require is_launch_found(found, height, fastest), flight.rises_alike(found, tuned)
  claim has_gentlest_launch(tuned, height, fastest)

  speed = found.constants.launch_speed
  flight.peaks_no_higher(found, tuned, :held)
  prove every slower: Constant {
    if slower < speed { not passes(with_launch(tuned, slower), :held, height) }
  } by {
    flight.peaks_no_higher(with_launch(tuned, slower), with_launch(found, speed - 1), :held)
  }
}

spec fn is_fall_found(physics: Physics, air_frames: Int, hardest: Int) -> Bool {
  gravity = physics.constants.fall_gravity
  gravity <= hardest
    and (gravity == hardest or is_in_time(physics, air_frames))
    and (gravity == 1 or not is_in_time(with_fall(physics, gravity - 1), air_frames))
}

proof fn fall_is_gentlest(found: Physics, tuned: Physics, air_frames: Int, hardest: Int) {
  require is_fall_found(found, air_frames, hardest), flight.rises_alike(found, tuned)
  require found.constants.fall_gravity == tuned.constants.fall_gravity
  claim has_gentlest_fall(tuned, air_frames, hardest)

  gravity = found.constants.fall_gravity
  depth = margin_ticks(found)
  flight.falls_no_slower(tuned, found, air_frames, depth)
  prove every gentler: Constant {
    if gentler < gravity { not is_in_time(with_fall(tuned, gentler), air_frames) }
  } by {
    flight.falls_no_slower(
      with_fall(found, gravity - 1),
      with_fall(tuned, gentler),
      air_frames,
      depth,
    )
  }
}

spec fn is_release_found(physics: Physics, tap: Press, height: Int) -> Bool {
  (rise, gravity) = (physics.constants.rise_gravity, physics.constants.release_gravity)
  rise <= gravity <= 10 * rise
    and (gravity == rise or passes(physics, tap, height))
    and (gravity == 10 * rise
      or (gravity < Int.max_value()
        and not passes(with_release(physics, gravity + 1), tap, height)))
}

proof fn release_is_hardest(tuned: Physics, tap: Press, height: Int) {
  require is_release_found(tuned, tap, height)
  claim has_hardest_release(tuned, tap, height)

  (rise, gravity) = (tuned.constants.rise_gravity, tuned.constants.release_gravity)
  prove every harder: Constant {
    if gravity < harder <= 10 * rise { not passes(with_release(tuned, harder), tap, height) }
  } by {
    flight.peaks_no_higher(with_release(tuned, harder), with_release(tuned, gravity + 1), tap)
  }
}
