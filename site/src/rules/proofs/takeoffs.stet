part of takeoffs

// Why a landing takes two frames. The hero has to be at or above the far ledge's top on both sides
// of the step that passes its edge, and no jump is higher than a held one from the ground.

// The hero hasn't landed, and hasn't got past the far edge with its run still going.
spec fn is_kept_off(level: Level, attempt: Attempt, run: Run) -> Bool {
  is_under_held_jump(level.physics, attempt, run)
    and run.outcome is not some(:cleared | :toehold)
    and (run.outcome is not none or run.front <= level.course.far_edge)
}

spec fn is_under_held_jump(physics: Physics, attempt: Attempt, run: Run) -> Bool {
  takeoff = run.takeoff else return run.body.height <= 0 and run.body.speed <= 0
  held_speed = flight.speed(physics, :held, run.frame - takeoff)
  max(0, attempt.takeoff) <= takeoff < run.frame
    and run.body.height <= flight.height(physics, :held, run.frame - takeoff)
    and run.body.speed <= held_speed
    and (attempt.press != :held or run.body.speed == held_speed)
}

proof fn stays_kept_off(level: Level, attempt: Attempt, run: Run, next: Run) {
  require run.outcome is none, run.frame >= 0
  require level.advance(run, attempt.is_down(run.frame)) returns _
  require next == level.advance(run, attempt.is_down(run.frame))
  claim if is_out_of_reach(level, attempt.press) and is_kept_off(level, attempt, run) {
    is_kept_off(level, attempt, next)
  }

  if not is_out_of_reach(level, attempt.press) or not is_kept_off(level, attempt, run) { return }
  if next.takeoff is some(takeoff) { flight.steps_on(level.physics, :held, run.frame - takeoff) }
  prove is_under_held_jump(level.physics, attempt, next)

  // So one end of the step is below the top, and passing the edge in it would end the run.
  prove min(run.body.height, next.body.height) < level.course.ledge_top
}
