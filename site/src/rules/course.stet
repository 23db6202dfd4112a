// Two ledges with a gap between them, and what a hero's step from one frame to the next runs into.

pub type Distance = Int where it >= 0

// Lengths are in ticks. They run from where the hero's front starts, and up from the near ledge.
pub data Course {
  near_edge: Distance,
  far_edge: Distance,
  ledge_top: Int,
  pit_floor: Int,
  hero_width: Distance,
  needs_full_footing: Bool,
}

// Where the hero is on one frame: its front, and its feet. Its back is a whole width behind.
pub data Spot { front: Distance, height: Int }

pub type Outcome =
  | cleared
  | toehold    // It landed with its back over the gap, and full footing was asked for.
  | too_early  // It came back down on the near ledge.
  | clipped_corner
  | hit_side
  | fell

pub fn Course.is_over_near_ledge(self, spot: Spot) -> Bool { spot.front - @hero_width < @near_edge }

// How the run ends in the step between two frames, or none if it goes on.
//
// If the hero passes the far edge in a step that also passes the ledge's top, an engine may land it
// or stop it, by which axis it moves first. That clips the corner, and isn't counted as a landing.
pub fn Course.contact(self, from: Spot, to: Spot) -> Outcome? {
  spec has_landed = result == :cleared or result == :toehold
  spec comes_down_on_top = from.front > @far_edge and from.height >= @ledge_top >= to.height
  spec stops_exactly_on_top = from.height >= @ledge_top == to.height
  spec comes_down_on_near = from.front - @hero_width < @near_edge and from.height > 0 >= to.height
  spec is_caught_first = @ledge_top < 0 and comes_down_on_near
  spec is_past_far_edge = to.front > @far_edge
  spec meets_far_ledge = is_past_far_edge and (from.height < @ledge_top or to.height <= @ledge_top)

  claim has_landed
    == (is_past_far_edge and (comes_down_on_top or stops_exactly_on_top) and not is_caught_first)
  spec stays_on_ground = from.front - @hero_width < @near_edge and from.height == 0 == to.height
  claim if has_landed {
    (result == :toehold)
      == (@needs_full_footing and to.front - @hero_width < @far_edge and not stays_on_ground)
  }

  // Just when each of the other outcomes comes, and when none does.
  claim (result == :too_early) == (is_caught_first or (comes_down_on_near and not meets_far_ledge))
  claim (result == :hit_side)
    == (is_past_far_edge and max(from.height, to.height) < @ledge_top and not is_caught_first)
  spec rises_past_corner = from.height < @ledge_top <= to.height
  spec falls_past_corner = from.front <= @far_edge and from.height >= @ledge_top > to.height
  claim (result == :clipped_corner)
    == (is_past_far_edge and (rises_past_corner or falls_past_corner) and not is_caught_first)
  claim (result == :fell)
    == (to.height <= @pit_floor and not comes_down_on_near and not meets_far_ledge)
  claim (result is none) == not (comes_down_on_near or meets_far_ledge or to.height <= @pit_floor)

  // Hitting the side is never a landing: whichever axis moves first, the hero meets the top.
  claim if has_landed and from.front <= @far_edge {
    from.height >= @ledge_top and to.height >= @ledge_top
  }

  // Nothing passes into the far ledge, or up through it, however fast it goes.
  claim if to.front > @far_edge and min(from.height, to.height) < @ledge_top { result is not none }

  // A run is never ended in the open, whether that's above everything or between the ledges.
  claim if min(from.height, to.height) > max(0, max(@ledge_top, @pit_floor)) { result is none }
  claim if from.front - @hero_width >= @near_edge and to.front <= @far_edge {
    (result is none) == (to.height > @pit_floor)
  }

  is_back_on_near_ledge = @is_over_near_ledge(from) and from.height > 0 and to.height <= 0
  if is_back_on_near_ledge and @ledge_top < 0 { return :too_early }
  if to.front > @far_edge and @meet_far_ledge(from, to) is some(outcome) { return outcome }
  if is_back_on_near_ledge { return :too_early }
  if to.height <= @pit_floor { return :fell }
  none
}

fn Course.meet_far_ledge(self, from: Spot, to: Spot) -> Outcome? {
  if from.height < @ledge_top {
    return if to.height < @ledge_top { :hit_side } else { :clipped_corner }
  }

  if to.height > @ledge_top { return none }
  if to.height < @ledge_top and from.front <= @far_edge { return :clipped_corner }

  // A hero that runs straight from one ledge onto the other has no landing to get wrong.
  if @is_over_near_ledge(from) and from.height == 0 and to.height == 0 { return :cleared }
  if @needs_full_footing and to.front - @hero_width < @far_edge { :toehold } else { :cleared }
}
