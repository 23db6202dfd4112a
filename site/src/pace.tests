import ./rules/link
import ./rules/run { Level }
import ./rules/tuning
import ./rules/turn { Turn }

test "parts of a frame carry over, and a long gap doesn't skip the jump" {
  var pace = Pace(0.0)
  expect pace.frames_due(25.0, 30, false) == 0 and pace.frames_due(50.0, 30, false) == 1
  expect pace.frames_due(9000.0, 30, false) == 3
}

// A screen that refreshes evenly, in a browser that rounds its times down to so many milliseconds.
data Screen { hertz: F64, rounding_ms: F64, start_ms: F64 }

fn Screen.time_of(self, refresh: Int) -> F64 {
  ((@start_ms + F64(refresh) * 1000.0 / @hertz) / @rounding_ms).floor() * @rounding_ms
}

// How many frames the game moves on each refresh.
fn Screen.moves(self, frame_rate: Int, refreshes: Int, is_slow: Bool = false) -> List<Int> {
  var pace = Pace(@time_of(0)), moves = List<Int>()
  for refresh in 1..=refreshes {
    moves.push(pace.frames_due(@time_of(refresh), frame_rate, is_slow))
  }

  moves
}

// The same screen with each rounding, and with the turn starting at several moments.
fn screens(hertz: F64) -> List<Screen> {
  [0.1, 1.0].flat_map(rounding_ms => {
    List.filled_by(12, i => Screen { hertz, rounding_ms, start_ms: 98_765.0 + 1.087 * F64(i) })
  })
}

// How many refreshes each frame lasts, which is none if it's skipped.
fn lengths(moves: [Int]) -> List<Int> {
  var found = List<Int>(), length = 0
  for move in moves {
    length += 1
    for _ in 0..move { found.push(replace(edit length, 0)) }
  }

  found
}

test "at 60 fps on a 60 Hz screen, a press as frame 50 is shown lands, when only that frame does" {
  design = link.read("run_up~5.1~gap~5.7")
  level = Level(design, tuning.textbook(design))
  for screen in screens(60.0) {
    var turn = Turn()
    for move in screen.moves(60, 120) {
      expect move == 1
      turn.advance(level)
      if turn.run.frame == 50 { turn.press() }
    }

    expect turn.pressed_on == 50 and turn.run.outcome == :cleared
  }
}

test "each frame lasts two refreshes at half the screen's rate, and two or three at 60 on 144" {
  (frame_rate, hertz, longest) = each((30, 60.0, 2), (60, 120.0, 2), (60, 144.0, 3))
  for screen in screens(hertz) {
    found = lengths(screen.moves(frame_rate, 600))
    expect found.min() == 2 and found.max() == longest
  }
}

test "a second of play is 120 frames at 120 fps on a 60 Hz screen" {
  for screen in screens(60.0) {
    moves = screen.moves(120, 300)
    for from in 0..=240 { expect 119 <= moves[from..from + 60].sum() <= 121 }
  }
}

// A generated value that stands for a browser with either rounding, at any moment.
data Browser { is_coarse: Bool, start: u32 }

fn Browser.on(self, hertz: F64) -> Screen {
  Screen { hertz, rounding_ms: if @is_coarse { 1.0 } else { 0.1 }, start_ms: F64(@start) / 997.0 }
}

test "at any frame rate, a screen that's as fast or faster skips no frame" (
  browser: Browser,
  extra: u16,
) {
  for frame_rate in 20..=240 {
    // A screen that's only just faster is the likeliest to.
    for extra_hertz in [F64(extra) / 10_000.0, F64(extra) / 100.0] {
      expect browser.on(F64(frame_rate) + extra_hertz).moves(frame_rate, 200).max() == 1
    }
  }
}

test "at any whole multiple up to 500 Hz, each frame lasts equally many refreshes" (
  browser: Browser,
  is_slow: Bool,
) {
  for frame_rate in 20..=240 {
    for multiple in 1..=500 / frame_rate {
      length = if is_slow { 4 * multiple } else { multiple }
      moves =
        browser.on(F64(frame_rate * multiple)).moves(frame_rate, 20 * length, is_slow: is_slow)
      expect lengths(moves) == List.filled(20, length)
    }
  }
}

test "on any screen, the game is never much more than a frame from where the clock has it" (
  browser: Browser,
  hundredths: u16,
  is_slow: Bool,
) {
  hertz = 20.0 + F64(hundredths) / 100.0
  for frame_rate in 20..=240 {
    frames_a_second = F64(frame_rate) * if is_slow { 0.25 } else { 1.0 }
    var frame = 0
    for i, move in browser.on(hertz).moves(frame_rate, 300, is_slow: is_slow) {
      frame += move
      expect -0.5 < frames_a_second * F64(i + 1) / hertz - F64(frame) < 1.5
    }
  }
}

// The hitch leaves the game's frames falling due at any point between two refreshes, and it cuts
// into the first frame, which can then last any time.
test "after a hitch of any length, at most two later frames are uneven, and none is skipped" (
  browser: Browser,
  hitch: u16,
) {
  hitch_ms = F64(hitch) / 500.0
  for (frame_rate, multiple) in [(60, 1), (30, 2), (60, 2), (48, 3), (144, 1), (60, 4), (240, 1)] {
    even = browser.on(F64(frame_rate * multiple))
    var pace = Pace(even.time_of(0) - hitch_ms), moves = List<Int>()
    _ = pace.frames_due(even.time_of(0), frame_rate, false)
    for refresh in 1..=200 {
      moves.push(pace.frames_due(even.time_of(refresh), frame_rate, false))
    }

    expect moves.max() == 1 and lengths(moves)[1..].count(it => it != multiple) <= 2
  }
}

test "switching slow motion on and off skips no frame" (browser: Browser, extra: u8, period: u8) {
  for frame_rate in 20..=240 {
    screen = browser.on(F64(frame_rate) + F64(extra) / 50.0)
    var pace = Pace(screen.time_of(0))
    for refresh in 1..=200 {
      is_slow = refresh / (10 + Int(period) % 50) % 2 == 0
      expect pace.frames_due(screen.time_of(refresh), frame_rate, is_slow) <= 1
    }
  }
}
