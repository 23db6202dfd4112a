// What the page says about one attempt: how it ended, and what a player should do differently.
import ./course { Outcome }
import ./run { Level, Run }
import ./wording

pub table outcome_label(outcome: Outcome) -> Str {
  :cleared        => "Lands"
  :toehold        => "Partly on"
  :too_early      => "Too early"
  :clipped_corner => "Clips the corner"
  :hit_side       => "Hits the side"
  :fell           => "Falls in"
}

// How a run ended, to follow a subject such as "The hero".
pub fn ending(level: Level, run: Run) -> Text {
  course = level.course
  past_edge = run.front - course.far_edge
  outcome = run.outcome else return "is still going."
  match outcome {
    :cleared =>
      "lands on frame {run.frame}, with its front {length(level, past_edge)} past the edge."
    :toehold => {
      // A wide hero's back can still be over the near ledge.
      over_gap = course.far_edge - max(course.near_edge, run.front - course.hero_width)
      "lands with {length(level, over_gap)} of its width over the gap."
    }
    :too_early => "comes back down on the near ledge, on frame {run.frame}."
    :clipped_corner =>
      "clips the corner on frame {run.frame}. Some engines stop it there, so it doesn't count."
    :hit_side => "hits the side on frame {run.frame}, {length(level, course.ledge_top - run.body.height)} below the top."
    :fell => "falls into the pit, {length(level, -past_edge)} short of the far side."
  }
}

fn length(level: Level, ticks: Int) -> Text {
  tiles = level.physics.tiles(ticks)
  if tiles < 0.01 { "less than 0.01 tiles" } else { wording.tiles(tiles) }
}

// What a player who missed should do differently, given the window for a held jump.
pub fn advice(pressed_on: Int?, held_window: [Int]) -> Text {
  pressed = pressed_on else return ""
  nearest =
    held_window.min_by(frame => (frame - pressed).abs()) else return "No held jump clears this gap."

  if nearest == pressed {
    return "The timing was right, so hold the button for longer."
  }

  direction = if pressed < nearest { "early" } else { "late" }
  "That's {wording.frames((nearest - pressed).abs())} {direction} for a held jump."
}
