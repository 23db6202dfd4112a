// One go at the gap by a real player, whose button can go down and up between any two frames.
import ./run { Level, Run }

pub type Turn {
  pub readonly run: Run = Run {},
  pub readonly earlier: List<Run> = [],
  // The frame on which the game first saw the button down, even if that was too late to jump.
  pub readonly pressed_on: Int? = none,
  is_down: Bool = false,
  has_unseen_press: Bool = false,
}

pub fn Turn.new() -> Turn { Turn {} }

pub fn Turn.press(edit self) {
  @is_down = true
  @has_unseen_press = true
}

pub fn Turn.release(edit self) { @is_down = false }

pub fn Turn.is_over(self) -> Bool { @run.outcome is not none }

// A press that came and went since the last frame is down for this one.
pub fn Turn.advance(edit self, level: Level) {
  // The player's hero is moved by the same step as the window's.
  claim @run == level.advance(old @run, old @is_down or old @has_unseen_press)

  if @is_over() { return }
  is_down = @is_down or @has_unseen_press
  @has_unseen_press = false
  if is_down and @pressed_on is none { @pressed_on = @run.frame }
  @earlier.push(@run)
  @run = level.advance(@run, is_down)
}

// Every frame from the takeoff on.
pub fn Turn.flight(self) -> List<Run> {
  takeoff = @run.takeoff else return []
  @earlier.filter(run => run.frame >= takeoff) + [@run]
}
