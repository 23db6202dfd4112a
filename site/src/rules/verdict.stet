// What the page says about the gap: which takeoffs clear it, how hard that is, or why none does.
import ./course { Outcome }
import ./design { Design }
import ./flight
import ./motion { Physics }
import ./run { Level }
import ./takeoffs

// Neighboring takeoff frames that all end the same way.
pub data Stretch { first: Int, last: Int, outcome: Outcome }

spec fn Stretch.frames(self) -> [Int] { range_list(@first, @last + 1) }

// How many cells of a strip it covers.
pub fn Stretch.size(self) -> Int {
  claim if @first <= @last { result == @frames().size }

  @last - @first + 1
}

spec fn Stretch.is_true_to(self, outcomes: [Outcome]) -> Bool {
  0 <= @first <= @last < outcomes.size
    and every frame in @first..=@last { outcomes[frame] == @outcome }
}

// Whether the stretches lie end to end over the frames before `end`, each with its frames' outcome.
spec fn cover(found: [Stretch], outcomes: [Outcome], end: Int) -> Bool {
  last = found.last() else return end == 0
  last.last == end - 1
    and last.is_true_to(outcomes)
    and cover(found[..found.size - 1], outcomes, last.first)
}

pub fn stretches(outcomes: [Outcome]) -> List<Stretch> {
  claim cover(result, outcomes, outcomes.size)

  // None is split in two.
  claim every i in 1..result.size { result[i - 1].outcome != result[i].outcome }

  var found = List<Stretch>()
  for frame, outcome in outcomes {
    if frame > 0 and outcomes[frame - 1] == outcome {
      found[found.size - 1].last = frame
    } else {
      found.push(Stretch { first: frame, last: frame, outcome })
    }
  }

  found
}

// The takeoff window, as the headline gives it.
fn window_stretches(outcomes: [Outcome]) -> List<Stretch> {
  claim result.flat_map(it => it.frames()) == takeoffs.window(outcomes)
  claim every stretch in result { stretch.first <= stretch.last }

  found = stretches(outcomes)
  proof cover_the_window(found, outcomes, outcomes.size)
  found.filter(it => it.outcome == :cleared)
}

proof fn cover_the_window(found: [Stretch], outcomes: [Outcome], end: Int) {
  require cover(found, outcomes, end)
  claim every stretch in found { stretch.first <= stretch.last }
  claim found.filter(it => it.outcome == :cleared).flat_map(it => it.frames())
    == range_list(0, end).filter(frame => outcomes[frame] == :cleared)

  if found.last() is some(last) {
    cover_the_window(found[..found.size - 1], outcomes, last.first)
    range_list_join(0, last.first, end)
    prove last.frames().filter(frame => outcomes[frame] == :cleared)
      == if last.outcome == :cleared { last.frames() } else { [] }
  }
}

// The frames that succeed, such as "frames 3 to 5 and 9".
pub fn window_frames(outcomes: [Outcome]) -> Text {
  ranges = window_stretches(outcomes).map(it => {
    if it.first == it.last { "{it.first}" } else { "{it.first} to {it.last}" }
  })

  noun = if takeoffs.window(outcomes).size == 1 { "frame" } else { "frames" }
  "{noun} {ranges.join(" and ")}"
}

// Whether the design has the textbook's constants, and a held jump would clear with these instead.
pub fn does_correction_clear(design: Design, corrected: Physics) -> Bool {
  not design.is_corrected and takeoffs.outcomes(Level(design, corrected), :held).has(:cleared)
}

// If the far ledge is too high to land on, how many frames a held jump has at or above its top.
// `outcomes` are those of every takeoff, held and tapped.
pub fn too_high(level: Level, outcomes: [Outcome]) -> Int? {
  spec above = level.physics.arc(:held).heights.filter(it => it >= level.course.ledge_top).size
  spec has_landing = outcomes.has(:cleared) or outcomes.has(:toehold)
  claim (result is not none) == (above < 2 and not has_landing)
  claim if result is some(frames) { frames == above }

  // No gap width would help, as takeoffs.outcomes claims of any such ledge.
  claim if result is not none and flight.leaves_the_ground(level.physics) {
    flight.is_too_low_for(level.physics, level.course.ledge_top)
  }

  if outcomes.any(it => it is :cleared | :toehold) { return none }
  arc = level.physics.arc(:held)
  frames = arc.frames_at_or_above(level.course.ledge_top)
  if frames >= 2 { return none }
  proof flight.lacks_two_frames(level.physics, arc.heights, level.course.ledge_top)
  frames
}

// A rule of thumb for how hard a window is to hit.
pub fn difficulty(window_size: Int, frame_rate: Int) -> Str {
  if window_size == 1 { return "frame-perfect" }
  match window_size * 1000 / frame_rate {
    0..=99 => "tight"
    100..=199 => "fair"
    else => "generous"
  }
}
