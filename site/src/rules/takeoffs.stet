// Tries a jump from every frame on which there can be one, and finds those that clear the gap.
import ./course { Course, Outcome, Spot }
import ./crossing
import ./flight
import ./motion { Physics, Press }
import ./run { Level, Run }

part proofs/crossing
part proofs/takeoffs

// A scripted player, who presses the button on frame `takeoff`.
pub data Attempt { takeoff: Int, press: Press }

const no_jump = Attempt { takeoff: 0, press: :tapped(0) }

fn Attempt.is_down(self, frame: Int) -> Bool {
  claim result == match @press {
    :held => @takeoff <= frame
    :tapped(frames) => @takeoff <= frame < @takeoff + frames
  }

  frame >= @takeoff and @press.is_down(frame - @takeoff)
}

// What an attempt means: the game is played from frame 0, with no shortcuts.
spec fn played(level: Level, attempt: Attempt, frames: Int) -> Run {
  if frames <= 0 { return Run {} }
  level.advance(played(level, attempt, frames - 1), attempt.is_down(frames - 1))
}

spec fn ends_in(level: Level, attempt: Attempt, outcome: Outcome) -> Bool {
  any frames: Int { played(level, attempt, frames).outcome == outcome }
}

spec fn is_in_the_open(course: Course, spot: Spot) -> Bool {
  spot.height > if spot.front > course.far_edge { course.ledge_top } else { course.pit_floor }
}

// Whether the far ledge is too high for a held jump, and this press goes no higher. A tap starts to
// fall sooner, so it could catch up if the fall were gentler than the rise.
spec fn is_out_of_reach(level: Level, press: Press) -> Bool {
  constants = level.physics.constants
  flight.is_too_low_for(level.physics, level.course.ledge_top)
    and (press == :held
      or min(constants.release_gravity, constants.fall_gravity) >= constants.rise_gravity)
}

// Every frame of an attempt, from the start to its outcome.
pub fn trace_attempt(level: Level, attempt: Attempt) -> List<Run> {
  claim every frame, run in result { run == played(level, attempt, frame) }
  claim result.last()?.outcome is some(outcome) and ends_in(level, attempt, outcome)

  // The hero keeps its speed, and only the last frame can have it inside the far ledge or the pit.
  claim every frame, run in result { run.frame == frame and run.front == frame * level.stride }
  claim every run in result[..result.size - 1] { is_in_the_open(level.course, run.spot()) }

  // Nor does it sink through the near ledge, with any constants that the page can give.
  claim if flight.leaves_the_ground(level.physics) {
    every run in result[..result.size - 1] {
      not level.is_on_run_up(run.frame) or run.body.height >= 0
    }
  }

  // It never falls faster than its top fall speed, going by its speed or by its positions.
  claim every run in result { not level.physics.is_too_fast(run.body.speed) }
  claim every frame in 1..result.size {
    not level.physics.is_too_fast(result[frame].body.height - result[frame - 1].body.height)
  }

  // However it got there, a hero that clears the gap ends with its feet on the far ledge, and came
  // from above it.
  claim if result.last() is some(last) and last.outcome == :cleared {
    before = result[result.size - 2]
    last.front > level.course.far_edge
      and before.body.height >= level.course.ledge_top >= last.body.height
  }

  claim terminates

  var run = Run {}
  var runs: List<Run> = [run]
  while run.outcome is none {
    invariant runs.size == run.frame + 1 and runs.last() == run and level.is_in_step(run)
    decreases (level.chance_left(run), run.speed_left(), level.height_left(run))
    invariant if flight.leaves_the_ground(level.physics)
        and run.outcome is none
        and run.frames_off_ledge == 0 {
      if run.takeoff is none { run.body.height == 0 } else { run.body.height > 0 }
    }

    run = level.advance(run, attempt.is_down(run.frame))
    runs.push(run)
  }

  runs
}

// How a press on each frame ends, for all the frames on which the hero can jump. The attempts share
// one run-up, so that a long one isn't played again for each of them.
pub fn outcomes(level: Level, press: Press) -> List<Outcome> {
  claim every takeoff, outcome in result { ends_in(level, Attempt { takeoff, press }, outcome) }

  // The list stops just where the chance to jump does. Level.advance never gives that chance back.
  claim every takeoff in 0..result.size { level.can_jump(played(level, no_jump, takeoff)) }
  claim not level.can_jump(played(level, no_jump, result.size))

  // That's when the coyote time runs out, unless a hero that doesn't jump has ended its run by
  // then.
  claim every takeoff in 0..result.size { level.is_on_run_up(takeoff - level.coyote_frames) }
  claim not level.is_on_run_up(result.size - level.coyote_frames)
    or played(level, no_jump, result.size).outcome is not none

  // No frame is left out on which the hero stands on the near ledge, short of the far one.
  claim not level.is_on_run_up(result.size) or result.size * level.stride > level.course.far_edge

  // A hero that's still on the ground only loses its chance by getting across, or at a wall.
  claim if level.is_on_run_up(result.size) {
    played(level, no_jump, result.size).outcome
      == if level.course.ledge_top > 0 { Outcome.hit_side } else { Outcome.cleared }
  }

  // A ledge that's too high gives no landing, whatever the gap, the hero and its run-up.
  claim if is_out_of_reach(level, press) {
    every outcome in result { outcome is not :cleared | :toehold }
  }

  // The window has as many frames as the reach table and the offers count.
  claim if crossing.lifts(level.physics, press) {
    window_size(result) == crossing.window_size(level, press)
  }

  claim terminates

  var found = List<Outcome>()
  var approach = Run {}
  while level.can_jump(approach) {
    invariant approach.frame == found.size and approach == played(level, no_jump, found.size)

    // The hero hasn't jumped, and is where crossing.stet's formula has it.
    invariant is_approaching(level, approach)

    // The outcomes so far are the formula's too.
    invariant if crossing.lifts(level.physics, press) {
      every takeoff, outcome in found {
        (outcome == :cleared) == crossing.clears(level, press, takeoff)
      }
    }

    decreases level.chance_left(approach)

    attempt = Attempt { takeoff: approach.frame, press }
    proof shares_run_up(level, attempt, approach.frame)
    found.push(finish(level, approach, attempt))
    spec before = approach
    approach = level.advance(approach, false)
    proof keeps_approaching(level, before, approach)
  }

  proof counts_as_forecast(level, press, found, approach)
  found
}

fn finish(level: Level, start: Run, attempt: Attempt) -> Outcome {
  proved require start.frame >= 0 and start == played(level, attempt, start.frame)
  proved require level.is_in_step(start)
  claim ends_in(level, attempt, result)
  spec is_hopeless = is_out_of_reach(level, attempt.press) and is_kept_off(level, attempt, start)
  claim if is_hopeless { result is not :cleared | :toehold }
  spec is_foreseen = is_as_forecast(level, attempt, start)
  claim if is_foreseen { (result == :cleared) == forecast(level, attempt) }
  claim terminates

  var run = start
  loop {
    invariant run.frame >= 0 and run == played(level, attempt, run.frame)
    invariant level.is_in_step(run)
    invariant if is_hopeless { is_kept_off(level, attempt, run) }
    invariant if is_foreseen { is_as_forecast(level, attempt, run) }
    decreases (level.chance_left(run), run.speed_left(), level.height_left(run))

    if run.outcome is some(outcome) { return outcome }
    spec before = run
    run = level.advance(run, attempt.is_down(run.frame))
    proof stays_kept_off(level, attempt, before, run)
    proof stays_as_forecast(level, attempt, before, run)
  }
}

// Until the button is pressed, every attempt is the same run.
proof fn shares_run_up(level: Level, attempt: Attempt, frames: Int) {
  require frames <= attempt.takeoff
  claim played(level, attempt, frames) == played(level, no_jump, frames)

  if frames > 0 { shares_run_up(level, attempt, frames - 1) }
}

// An attempt has just one outcome, so a cell, the replay and the caption can't disagree about it.
pub proof fn ends_one_way(level: Level, attempt: Attempt, one: Outcome, other: Outcome) {
  require ends_in(level, attempt, one), ends_in(level, attempt, other)
  claim one == other

  prove every first: Int {
    every second: Int {
      if played(level, attempt, first).outcome == one
          and played(level, attempt, second).outcome == other {
        one == other
      }
    }
  } by {
    stays_ended(level, attempt, min(first, second), max(first, second))
  }
}

proof fn stays_ended(level: Level, attempt: Attempt, earlier: Int, later: Int) {
  require earlier <= later, played(level, attempt, earlier).outcome is not none
  claim played(level, attempt, later) == played(level, attempt, earlier)

  if earlier < later { stays_ended(level, attempt, earlier, later - 1) }
}

spec fn window_size(outcomes: [Outcome]) -> Int {
  range_list(0, outcomes.size).count(frame => outcomes[frame] == :cleared)
}

// The takeoff frames that succeed, in order.
pub fn window(outcomes: [Outcome]) -> List<Int> {
  claim result == range_list(0, outcomes.size).filter(frame => outcomes[frame] == :cleared)
  claim result.size == window_size(outcomes)

  var frames = List<Int>()
  for frame, outcome in outcomes {
    if outcome == :cleared { frames.push(frame) }
  }

  frames
}

// Whether the hero gets across with no jump at all.
pub fn can_run_across(level: Level) -> Bool {
  claim result == ends_in(level, no_jump, :cleared)
  claim result == crossing.runs_across(level)

  outcome = finish(level, Run {}, no_jump)
  prove if ends_in(level, no_jump, :cleared) { outcome == :cleared } by {
    ends_one_way(level, no_jump, outcome, :cleared)
  }

  outcome == :cleared
}
