// Turns the screen's frames into the game's, which come at another rate.

const slow_motion = 0.25

// A hidden tab gets no frames, so a longer gap than this counts as this long.
const longest_gap_ms = 100.0

pub type Pace { last_ms: F64, frames_owed: F64 = 0.0 }

pub fn Pace.new(now_ms: F64) -> Pace { Pace { last_ms: now_ms } }

// How many of the game's frames have come due since the last call.
pub fn Pace.frames_due(edit self, now_ms: F64, frame_rate: Int, is_slow: Bool) -> Int {
  seconds = min(now_ms - @last_ms, longest_gap_ms) / 1000.0
  @last_ms = now_ms
  @frames_owed += seconds * F64(frame_rate) * if is_slow { slow_motion } else { 1.0 }
  due = @frames_owed.floor()
  @frames_owed -= due
  due.to_int_clamped(0)
}

test "parts of a frame carry over, and a long gap doesn't skip the jump" {
  var pace = Pace(0.0)
  expect pace.frames_due(25.0, 30, false) == 0 and pace.frames_due(50.0, 30, false) == 1
  expect pace.frames_due(9000.0, 30, false) == 3
}
