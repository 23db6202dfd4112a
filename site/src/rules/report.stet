// What the page says about a takeoff window, and about one attempt.
import ./course { Outcome }
import ./run { Level, Run }
import ./wording

// Neighboring takeoff frames that all end the same way.
pub data Stretch { first: Int, last: Int, outcome: Outcome }

pub fn stretches(outcomes: [Outcome]) -> List<Stretch> {
  var found = List<Stretch>()
  for frame, outcome in outcomes {
    if frame > 0 and outcomes[frame - 1] == outcome {
      found[found.size - 1].last = frame
    } else {
      found.push(Stretch { first: frame, last: frame, outcome })
    }
  }

  found
}

// The frames that succeed, such as "frames 3 to 5 and 9".
pub fn window_frames(outcomes: [Outcome]) -> Text {
  ranges = stretches(outcomes).filter(it => it.outcome == :cleared).map(it => {
    if it.first == it.last { "{it.first}" } else { "{it.first} to {it.last}" }
  })

  noun = if outcomes.count(it => it == :cleared) == 1 { "frame" } else { "frames" }
  "{noun} {ranges.join(" and ")}"
}

// A rule of thumb for how hard a window is to hit.
pub fn difficulty(window_size: Int, frame_rate: Int) -> Str {
  if window_size == 1 { return "frame-perfect" }
  match window_size * 1000 / frame_rate {
    0..=99 => "tight"
    100..=199 => "fair"
    else => "generous"
  }
}

pub table outcome_label(outcome: Outcome) -> Str {
  :cleared        => "Lands"
  :toehold        => "Partly on"
  :too_early      => "Too early"
  :clipped_corner => "Clips the corner"
  :hit_side       => "Hits the side"
  :fell           => "Falls in"
}

// How a run ended, to follow a subject such as "The hero".
pub fn ending(level: Level, run: Run) -> Text {
  course = level.course
  past_edge = run.front - course.far_edge
  outcome = run.outcome else return "is still going."
  match outcome {
    :cleared =>
      "lands on frame {run.frame}, with its front {length(level, past_edge)} past the edge."
    :toehold =>
      "lands with {length(level, course.hero_width - past_edge)} of its width over the gap."
    :too_early => "comes back down on the near ledge, on frame {run.frame}."
    :clipped_corner =>
      "clips the corner on frame {run.frame}. Some engines stop it there, so it doesn't count."
    :hit_side => "hits the side on frame {run.frame}, {length(level, course.ledge_top - run.body.height)} below the top."
    :fell => "falls into the pit, {length(level, -past_edge)} short of the far side."
  }
}

fn length(level: Level, ticks: Int) -> Text {
  tiles = level.physics.tiles(ticks)
  if tiles < 0.01 { "less than 0.01 tiles" } else { wording.tiles(tiles) }
}

expect window_frames([:fell, :cleared, :cleared, :hit_side, :cleared]) == "frames 1 to 2 and 4"
expect window_frames([:cleared, :fell]) == "frame 0"

expect [1, 5, 6, 11, 12].map(size => difficulty(size, 60))
  == ["frame-perfect", "tight", "fair", "fair", "generous"]

// What a player who missed should do differently, given the window for a held jump.
pub fn advice(pressed_on: Int?, held_window: [Int]) -> Text {
  pressed = pressed_on else return ""
  nearest =
    held_window.min_by(frame => (frame - pressed).abs()) else return "No held jump clears this gap."

  if nearest == pressed {
    return "The timing was right, so hold the button for longer."
  }

  direction = if pressed < nearest { "early" } else { "late" }
  "That's {wording.frames((nearest - pressed).abs())} {direction} for a held jump."
}
