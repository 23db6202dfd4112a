part of flight

// How a held jump's frames compare with a parabola.

// An update order moves the hero as if its speed were this many half frames out of date.
pub spec fn lag(order: Order) -> Int {
  match order {
    :velocity_first => 1
    :position_first => -1
    :averaged => 0
  }
}

// The launch speed of the parabola that the rising frames lie on.
pub spec fn curve_speed(physics: Physics) -> Int {
  speed(physics, :held, 0) - lag(physics.order) * physics.constants.rise_gravity
}

// Whether any top fall speed is too fast to hold back the step that ends a held jump's rise.
pub spec fn rises_freely(physics: Physics) -> Bool {
  not physics.is_too_fast(-2 * physics.constants.rise_gravity)
}

pub proof fn peaks_near_curve(physics: Physics) {
  require rises_freely(physics)

  spec (launch, pull) = (curve_speed(physics), physics.constants.rise_gravity)
  claim launch * launch - pull * pull <= 4 * pull * peak(physics, :held) <= launch * launch

  rises_near_curve(physics, 0, speed(physics, :held, 0))
}

proof fn rises_near_curve(physics: Physics, frame: Int, upward: Int) {
  require upward > 0, rises_freely(physics)

  spec pull = physics.constants.rise_gravity
  spec launch = upward - lag(physics.order) * pull
  claim launch * launch - pull * pull
    <= 4 * pull * rise_left(physics, :held, frame, upward)
    <= launch * launch

  decreases upward

  rise = rise_left(physics, :held, frame, upward)
  if upward > 2 * pull {
    rises_near_curve(physics, frame + 1, upward - 2 * pull)
  } else {
    prove rise == max(0, launch - pull)
  }
}

// How many frames begin with the hero on its way up.
pub spec fn rise_frames(physics: Physics) -> Int {
  spec step = 2 * physics.constants.rise_gravity
  claim result >= 1 and step * (result - 1) < speed(physics, :held, 0) <= step * result

  speed(physics, :held, 0).ceil_div(2 * physics.constants.rise_gravity)
}

// Each frame is on the parabola, less what the extra gravity has done since the rise ended.
pub proof fn follows_curve(physics: Physics, frame: Int) {
  require frame >= 0, physics.top_fall_speed is none

  spec pull = physics.constants.rise_gravity
  spec extra = physics.constants.fall_gravity - pull
  spec falling = max(0, frame - rise_frames(physics))
  claim speed(physics, :held, frame)
    == speed(physics, :held, 0) - 2 * pull * frame - 2 * extra * falling
  claim height(physics, :held, frame)
    == frame * (curve_speed(physics) - pull * frame)
      - extra * falling * (falling + lag(physics.order))

  if frame > 0 {
    follows_curve(physics, frame - 1)
    prove (speed(physics, :held, frame - 1) > 0) == (frame <= rise_frames(physics))
  }
}

// The rise takes as many frames with a top fall speed as without.
pub proof fn rises_until(physics: Physics, frame: Int) {
  require frame >= 0
  claim if frame < rise_frames(physics) {
    0 < speed(physics, :held, frame)
      and speed(physics, :held, frame)
        == speed(physics, :held, 0) - 2 * physics.constants.rise_gravity * frame
  } else {
    speed(physics, :held, frame) <= 0
  }

  if frame > 0 { rises_until(physics, frame - 1) }
}
