// Turns the screen's frames into the game's, which come at another rate.

const slow_motion = 0.25

// A hidden tab gets no frames, so a longer gap than this counts as this long.
const longest_gap_ms = 100.0

// Some browsers round their times to this.
const rounding_ms = 1.0

pub type Pace {
  last_ms: F64,
  frames_owed: F64 = 0.0,
  // How many refreshes the present frame has lasted, and how many the one before it did.
  refreshes: Int = 0,
  last_refreshes: Int = 0,
}

pub fn Pace.new(now_ms: F64) -> Pace { Pace { last_ms: now_ms } }

// How many of the game's frames to play on this refresh.
//
// A frame that falls due just as the screen refreshes would come a refresh early or late at random,
// by how the time was rounded. So within a little slack, it comes when that keeps the rhythm.
// What's gained or lost by that is still owed, so the game keeps its speed.
pub fn Pace.frames_due(edit self, now_ms: F64, frame_rate: Int, is_slow: Bool) -> Int {
  frames_per_ms = F64(frame_rate) / 1000.0 * if is_slow { slow_motion } else { 1.0 }
  elapsed = min(now_ms - @last_ms, longest_gap_ms) * frames_per_ms
  @last_ms = now_ms
  @frames_owed += elapsed
  @refreshes += 1

  // A quarter of a refresh or of a frame, whichever is shorter, and at least the rounding.
  slack = max(min(elapsed, 1.0) / 4.0, rounding_ms * frames_per_ms)
  in_rhythm = max(whole(elapsed + slack), if @refreshes >= @last_refreshes { 1 } else { 0 })
  due = in_rhythm.clamp(whole(@frames_owed - slack), whole(@frames_owed + slack))

  @frames_owed -= F64(due)
  if due > 0 { @last_refreshes = replace(edit @refreshes, 0) }
  due
}

fn whole(frames: F64) -> Int { frames.floor().to_int_clamped(0) }
