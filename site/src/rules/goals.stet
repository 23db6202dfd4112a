part of tuning

// What the claims in tuning.stet mean.

// What a design asks for, in thousandths of a tile. The settings count hundredths, and the tap's is
// a percentage. These don't call Design.thousandths, so that a slip there can't change them too.
spec fn asked_height(design: Design) -> Int { design.height * 10 }

spec fn asked_tap_height(design: Design) -> Int { design.height * design.tap_height / 10 }

spec fn asked_top_speed(design: Design) -> Int { design.top_fall_speed * 10 }

// The held jump passes the height that was asked for, by less than 0.003 tiles.
spec fn is_on_height(physics: Physics, design: Design) -> Bool {
  excess = flight.peak(physics, :held) * 1000 - asked_height(design) * physics.tile()
  0 < excess < 3 * physics.tile()
}

// A tap passes its share of that height, and never goes higher than a held jump.
spec fn is_tap_high_enough(physics: Physics, design: Design) -> Bool {
  peak = flight.peak(physics, design.tap())
  peak * 10_000 > design.height * design.tap_height * physics.tile()
    and peak <= flight.peak(physics, :held)
}

// Letting go leaves gravity as it is.
spec fn has_plain_release(physics: Physics) -> Bool {
  physics.constants.release_gravity == physics.constants.rise_gravity
}

// Whether a jump passes a height, in thousandths of a tile, by the margin.
spec fn passes(physics: Physics, press: Press, height: Int) -> Bool {
  flight.peak(physics, press) * 1000 >= (height + margin) * physics.tile()
}

spec fn margin_ticks(physics: Physics) -> Int { margin * physics.tile() / 1000 }

spec fn is_in_time(physics: Physics, air_frames: Int) -> Bool {
  flight.is_down_by(physics, air_frames, margin_ticks(physics))
}

// No slower launch passes the height. This one does, unless it's the fastest that may be tried.
spec fn has_gentlest_launch(physics: Physics, height: Int, fastest: Int) -> Bool {
  speed = physics.constants.launch_speed
  speed <= fastest
    and (speed == fastest or passes(physics, :held, height))
    and every slower: Constant {
      slower >= speed or not passes(with_launch(physics, slower), :held, height)
    }
}

// Any top fall speed is the one that was asked for, unless no gravity is down in time with that,
// nor with any between the two.
spec fn has_slowest_top(physics: Physics, asked: Int, air_frames: Int) -> Bool {
  top = physics.top_fall_speed else return true
  asked <= top and every slower: Constant {
    every gravity: Constant {
      not (asked <= slower < top
        and is_in_time(with_fall(with_top(physics, slower), gravity), air_frames))
    }
  }
}

// No gentler fall is down in time. This one is, unless it's the hardest that may be tried.
spec fn has_gentlest_fall(physics: Physics, air_frames: Int, hardest: Int) -> Bool {
  gravity = physics.constants.fall_gravity
  gravity <= hardest
    and (gravity == hardest or is_in_time(physics, air_frames))
    and every gentler: Constant {
      gentler >= gravity or not is_in_time(with_fall(physics, gentler), air_frames)
    }
}

// Letting go multiplies gravity by 1 to 10, and no harder release in that range passes the height.
// This one does, unless it leaves gravity as it is.
spec fn has_hardest_release(physics: Physics, tap: Press, height: Int) -> Bool {
  (rise, gravity) = (physics.constants.rise_gravity, physics.constants.release_gravity)
  rise <= gravity <= 10 * rise
    and (gravity == rise or passes(physics, tap, height))
    and every harder: Constant {
      not (gravity < harder <= 10 * rise and passes(with_release(physics, harder), tap, height))
    }
}
