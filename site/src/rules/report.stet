// What the page says about a jump, about a takeoff window, and about one attempt.
import ./course { Outcome }
import ./design { Design }
import ./flight
import ./motion { Physics }
import ./run { Level, Run }
import ./takeoffs
import ./wording

// Whether the held jump has the height and the time that were asked for.
pub fn is_as_asked(design: Design, physics: Physics) -> Bool {
  // A hero that's said to jump so many tiles does get its feet that high, however near a miss is.
  claim if result {
    flight.peak(physics, :held) * 100 >= design.height * physics.tile()
  }

  claim if result { flight.lands_on(physics, :held, design.air_frames()) }

  reaches_height(design, physics)
    and held_height(design, physics) == wording.tiles(design.number(:height))
    and physics.arc(:held).air_frames() == design.air_frames()
}

fn reaches_height(design: Design, physics: Physics) -> Bool {
  physics.arc(:held).peak() >= physics.ticks(design.height * 10)
}

// How high the held jump goes. A near miss isn't rounded up to the height that was asked for.
pub fn held_height(design: Design, physics: Physics) -> Text {
  peak = wording.tiles(physics.tiles(physics.arc(:held).peak()))
  if reaches_height(design, physics) or peak != wording.tiles(design.number(:height)) {
    return peak
  }

  "just under {peak}"
}

// The falling gravity over the rising, in hundredths, if the correction has moved that from the
// faster fall that was asked for.
pub fn changed_fall(design: Design, physics: Physics) -> Int? {
  spec fall = physics.constants.fall_gravity
  spec rise = physics.constants.rise_gravity
  claim (result is not none)
    == (design.is_corrected and not rounds_to(100 * fall, rise, design.fall))
  claim if result is some(hundredths) { rounds_to(100 * fall, rise, hundredths) }

  constants = physics.constants
  ratio = (200 * constants.fall_gravity + constants.rise_gravity) / (2 * constants.rise_gravity)
  if design.is_corrected and ratio != design.fall { ratio } else { none }
}

// Whether a quotient's nearest whole number is this one, with halves going up.
spec fn rounds_to(dividend: Int, divisor: Int, whole: Int) -> Bool {
  (2 * whole - 1) * divisor <= 2 * dividend < (2 * whole + 1) * divisor
}

// Neighboring takeoff frames that all end the same way.
pub data Stretch { first: Int, last: Int, outcome: Outcome }

spec fn Stretch.frames(self) -> [Int] { range_list(@first, @last + 1) }

// How many cells of a strip it covers.
pub fn Stretch.size(self) -> Int {
  claim if @first <= @last { result == @frames().size }

  @last - @first + 1
}

spec fn Stretch.is_true_to(self, outcomes: [Outcome]) -> Bool {
  0 <= @first <= @last < outcomes.size
    and every frame in @first..=@last { outcomes[frame] == @outcome }
}

// Whether the stretches lie end to end over the frames before `end`, each with its frames' outcome.
spec fn cover(found: [Stretch], outcomes: [Outcome], end: Int) -> Bool {
  last = found.last() else return end == 0
  last.last == end - 1
    and last.is_true_to(outcomes)
    and cover(found[..found.size - 1], outcomes, last.first)
}

pub fn stretches(outcomes: [Outcome]) -> List<Stretch> {
  claim cover(result, outcomes, outcomes.size)

  // None is split in two.
  claim every i in 1..result.size { result[i - 1].outcome != result[i].outcome }

  var found = List<Stretch>()
  for frame, outcome in outcomes {
    if frame > 0 and outcomes[frame - 1] == outcome {
      found[found.size - 1].last = frame
    } else {
      found.push(Stretch { first: frame, last: frame, outcome })
    }
  }

  found
}

// The takeoff window, as the headline gives it.
fn window_stretches(outcomes: [Outcome]) -> List<Stretch> {
  claim result.flat_map(it => it.frames()) == takeoffs.window(outcomes)
  claim every stretch in result { stretch.first <= stretch.last }

  found = stretches(outcomes)
  proof cover_the_window(found, outcomes, outcomes.size)
  found.filter(it => it.outcome == :cleared)
}

proof fn cover_the_window(found: [Stretch], outcomes: [Outcome], end: Int) {
  require cover(found, outcomes, end)
  claim every stretch in found { stretch.first <= stretch.last }
  claim found.filter(it => it.outcome == :cleared).flat_map(it => it.frames())
    == range_list(0, end).filter(frame => outcomes[frame] == :cleared)

  if found.last() is some(last) {
    cover_the_window(found[..found.size - 1], outcomes, last.first)
    range_list_join(0, last.first, end)
    prove last.frames().filter(frame => outcomes[frame] == :cleared)
      == if last.outcome == :cleared { last.frames() } else { [] }
  }
}

// The frames that succeed, such as "frames 3 to 5 and 9".
pub fn window_frames(outcomes: [Outcome]) -> Text {
  ranges = window_stretches(outcomes).map(it => {
    if it.first == it.last { "{it.first}" } else { "{it.first} to {it.last}" }
  })

  noun = if takeoffs.window(outcomes).size == 1 { "frame" } else { "frames" }
  "{noun} {ranges.join(" and ")}"
}

// If the far ledge is too high to land on, how many frames a held jump has at or above its top.
// `outcomes` are those of every takeoff, held and tapped.
pub fn too_high(level: Level, outcomes: [Outcome]) -> Int? {
  spec above = level.physics.arc(:held).heights.filter(it => it >= level.course.ledge_top).size
  spec has_landing = outcomes.has(:cleared) or outcomes.has(:toehold)
  claim (result is not none) == (above < 2 and not has_landing)
  claim if result is some(frames) { frames == above }

  // No gap width would help, as takeoffs.outcomes claims of any such ledge.
  claim if result is not none and flight.leaves_the_ground(level.physics) {
    flight.is_too_low_for(level.physics, level.course.ledge_top)
  }

  if outcomes.any(it => it is :cleared | :toehold) { return none }
  arc = level.physics.arc(:held)
  frames = arc.frames_at_or_above(level.course.ledge_top)
  if frames >= 2 { return none }
  proof flight.lacks_two_frames(level.physics, arc.heights, level.course.ledge_top)
  frames
}

// A rule of thumb for how hard a window is to hit.
pub fn difficulty(window_size: Int, frame_rate: Int) -> Str {
  if window_size == 1 { return "frame-perfect" }
  match window_size * 1000 / frame_rate {
    0..=99 => "tight"
    100..=199 => "fair"
    else => "generous"
  }
}

pub table outcome_label(outcome: Outcome) -> Str {
  :cleared        => "Lands"
  :toehold        => "Partly on"
  :too_early      => "Too early"
  :clipped_corner => "Clips the corner"
  :hit_side       => "Hits the side"
  :fell           => "Falls in"
}

// How a run ended, to follow a subject such as "The hero".
pub fn ending(level: Level, run: Run) -> Text {
  course = level.course
  past_edge = run.front - course.far_edge
  outcome = run.outcome else return "is still going."
  match outcome {
    :cleared =>
      "lands on frame {run.frame}, with its front {length(level, past_edge)} past the edge."
    :toehold => {
      // A wide hero's back can still be over the near ledge.
      over_gap = course.far_edge - max(course.near_edge, run.front - course.hero_width)
      "lands with {length(level, over_gap)} of its width over the gap."
    }
    :too_early => "comes back down on the near ledge, on frame {run.frame}."
    :clipped_corner =>
      "clips the corner on frame {run.frame}. Some engines stop it there, so it doesn't count."
    :hit_side => "hits the side on frame {run.frame}, {length(level, course.ledge_top - run.body.height)} below the top."
    :fell => "falls into the pit, {length(level, -past_edge)} short of the far side."
  }
}

fn length(level: Level, ticks: Int) -> Text {
  tiles = level.physics.tiles(ticks)
  if tiles < 0.01 { "less than 0.01 tiles" } else { wording.tiles(tiles) }
}

expect window_frames([:fell, :cleared, :cleared, :hit_side, :cleared]) == "frames 1 to 2 and 4"
expect window_frames([:cleared, :fell]) == "frame 0"

expect [1, 5, 6, 11, 12].map(size => difficulty(size, 60))
  == ["frame-perfect", "tight", "fair", "fair", "generous"]

// What a player who missed should do differently, given the window for a held jump.
pub fn advice(pressed_on: Int?, held_window: [Int]) -> Text {
  pressed = pressed_on else return ""
  nearest =
    held_window.min_by(frame => (frame - pressed).abs()) else return "No held jump clears this gap."

  if nearest == pressed {
    return "The timing was right, so hold the button for longer."
  }

  direction = if pressed < nearest { "early" } else { "late" }
  "That's {wording.frames((nearest - pressed).abs())} {direction} for a held jump."
}
