part of flight

// When a tap is the same jump as a held one.

// If letting go changes nothing, a tap is a held jump.
pub proof fn rises_as_if_held(physics: Physics, press: Press, frame: Int, upward: Int) {
  require physics.constants.release_gravity == physics.constants.rise_gravity
  claim rise_left(physics, press, frame, upward) == rise_left(physics, :held, frame, upward)
  decreases max(0, upward)

  if upward > 0 {
    rises_as_if_held(physics, press, frame + 1, upward - 2 * physics.constants.rise_gravity)
  }
}

// That holds of every press, and on every frame.
pub proof fn plain_release_gives_one_jump(physics: Physics) {
  claim if physics.constants.release_gravity == physics.constants.rise_gravity {
    has_one_jump(physics)
  }

  if physics.constants.release_gravity == physics.constants.rise_gravity {
    prove every press: Press {
      every frame: Int {
        height(physics, press, frame) == height(physics, :held, frame)
      }
    } by {
      moves_as_if_held(physics, press, frame)
    }
  }
}

proof fn moves_as_if_held(physics: Physics, press: Press, frame: Int) {
  require physics.constants.release_gravity == physics.constants.rise_gravity
  claim speed(physics, press, frame) == speed(physics, :held, frame)
  claim height(physics, press, frame) == height(physics, :held, frame)

  if frame > 0 { moves_as_if_held(physics, press, frame - 1) }
}
