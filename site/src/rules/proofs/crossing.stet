part of takeoffs

// Why playing the game gives the answers of crossing.stet. A run is followed frame by frame,
// keeping what the formula needs to know of the frames so far.

spec fn forecast(level: Level, attempt: Attempt) -> Bool {
  if attempt == no_jump { return crossing.runs_across(level) }
  crossing.clears(level, attempt.press, attempt.takeoff)
}

spec fn is_as_forecast(level: Level, attempt: Attempt, run: Run) -> Bool {
  if attempt == no_jump { return is_approaching(level, run) }
  crossing.lifts(level.physics, attempt.press)
    and (is_about_to_jump(level, attempt, run) or is_on_course(level, attempt, run))
}

proof fn stays_as_forecast(level: Level, attempt: Attempt, run: Run, next: Run) {
  require run.outcome is none
  require level.advance(run, attempt.is_down(run.frame)) returns _
  require next == level.advance(run, attempt.is_down(run.frame))
  claim if is_as_forecast(level, attempt, run) { is_as_forecast(level, attempt, next) }

  if not is_as_forecast(level, attempt, run) { return }
  if attempt == no_jump {
    keeps_approaching(level, run, next)
  } else {
    keeps_course(level, attempt, run, next)
  }
}

// A run with no jump so far.
spec fn is_approaching(level: Level, run: Run) -> Bool {
  falling = max(0, run.frame - crossing.off_frame(level))
  run.takeoff is none
    and run.frame >= 0
    and run.front == run.frame * level.stride
    and run.frames_off_ledge == max(0, run.frame - crossing.off_frame(level) + 1)
    and run.body.height == crossing.no_jump_height(level, run.frame)
    and run.body.speed == crossing.fall_speed(level.physics, falling)
    and (run.outcome is none) == crossing.is_going(level, run.frame)
    and (run.outcome is none or (run.outcome == :cleared) == crossing.runs_across(level))
}

proof fn keeps_approaching(level: Level, run: Run, next: Run) {
  require is_approaching(level, run), run.outcome is none
  require level.advance(run, false) returns _
  require next == level.advance(run, false)
  claim is_approaching(level, next)

  prove (run.front > level.course.far_edge) == (run.frame >= crossing.past_frame(level))
  prove (next.front > level.course.far_edge) == (next.frame >= crossing.past_frame(level))
  prove (next.front - level.course.hero_width >= level.course.far_edge)
    == (next.frame >= crossing.over_frame(level))
  prove next.body.height == crossing.no_jump_height(level, next.frame)

  // The hero only ever drops, so these two frames bound its height on those that the formula names.
  crossing.drops_further(level, next.frame, crossing.past_frame(level))
  crossing.drops_further(level, crossing.past_frame(level), run.frame)
  crossing.drops_further(level, next.frame, crossing.over_frame(level) - 1)
  crossing.drops_further(level, crossing.over_frame(level) - 1, run.frame)
}

// A run that's in the air after its takeoff, and has got by all that it has come to.
spec fn is_flying(level: Level, attempt: Attempt, run: Run) -> Bool {
  (takeoff, press, top) = (attempt.takeoff, attempt.press, level.course.ledge_top)
  (off_frame, passing) = (crossing.off_frame(level), max(takeoff + 1, crossing.past_frame(level)))
  run.takeoff == takeoff
    and 0 <= takeoff < run.frame
    and crossing.is_going(level, takeoff)
    and run.front == run.frame * level.stride
    and run.body.height == crossing.height(level, press, takeoff, run.frame)
    and run.body.speed == flight.speed(level.physics, press, run.frame - takeoff)
    and run.body.height > level.course.pit_floor
    and (takeoff >= off_frame
      or crossing.height(level, press, takeoff, min(run.frame, off_frame)) > 0)
    and (run.frame < passing
      or (crossing.height(level, press, takeoff, passing - 1) >= top
        and every frame in passing..=run.frame {
          crossing.height(level, press, takeoff, frame) > top
        }))
}

spec fn is_on_course(level: Level, attempt: Attempt, run: Run) -> Bool {
  outcome = run.outcome else return is_flying(level, attempt, run)
  (outcome == :cleared) == crossing.clears(level, attempt.press, attempt.takeoff)
}

spec fn is_about_to_jump(level: Level, attempt: Attempt, run: Run) -> Bool {
  is_approaching(level, run) and level.can_jump(run) and run.frame == attempt.takeoff
}

proof fn keeps_course(level: Level, attempt: Attempt, run: Run, next: Run) {
  require crossing.lifts(level.physics, attempt.press), run.outcome is none
  require is_about_to_jump(level, attempt, run) or is_flying(level, attempt, run)
  require level.advance(run, attempt.is_down(run.frame)) returns _
  require next == level.advance(run, attempt.is_down(run.frame))
  claim is_on_course(level, attempt, next)

  (physics, takeoff, press) = (level.physics, attempt.takeoff, attempt.press)
  flight.steps_on(physics, press, run.frame - takeoff)
  prove flight.height(physics, press, 1) > 0
  prove next.front == next.frame * level.stride
  prove level.is_on_run_up(run.frame) == (run.frame < crossing.off_frame(level))
  prove (run.front > level.course.far_edge) == (run.frame >= crossing.past_frame(level))
  prove (next.front > level.course.far_edge) == (next.frame >= crossing.past_frame(level))
  prove (next.front - level.course.hero_width >= level.course.far_edge)
    == (next.frame >= crossing.over_frame(level))
  prove run.body.height == crossing.height(level, press, takeoff, run.frame)
  prove next.body.height == crossing.height(level, press, takeoff, next.frame)
  prove next.body.speed == flight.speed(physics, press, next.frame - takeoff)

  // A run that ends on its way down would have been lower still on the frames that it never got to.
  flight.falls_on(physics, press, next.frame - takeoff, crossing.off_frame(level) - takeoff)
  flight.falls_on(physics, press, next.frame - takeoff, crossing.past_frame(level) - takeoff)
  flight.falls_on(physics, press, next.frame - takeoff, crossing.over_frame(level) - 1 - takeoff)
}

// The takeoffs stop when coyote time runs out, or else when the run has ended, and then no later
// press clears the gap.
proof fn counts_as_forecast(level: Level, press: Press, found: [Outcome], last: Run) {
  require is_approaching(level, last), not level.can_jump(last), last.frame == found.size
  require level.is_on_run_up(found.size - 1 - level.coyote_frames)

  spec is_each_right = every takeoff, outcome in found {
    (outcome == :cleared) == crossing.clears(level, press, takeoff)
  }

  claim if is_each_right { window_size(found) == crossing.window_size(level, press) }

  end = crossing.off_frame(level) + level.coyote_frames
  prove every takeoff in found.size..end { not crossing.clears(level, press, takeoff) } by {
    crossing.drops_further(level, found.size, takeoff)
  }

  range_list_join(0, found.size, end)
}
