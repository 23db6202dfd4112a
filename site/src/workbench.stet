// The design that's being edited, the attempt that's being looked at, and all that follows from
// them.
import ./address
import ./rules/course { Outcome }
import ./rules/design { Design, Setting }
import ./rules/motion { Order, Press }
import ./rules/run { Level }
import ./rules/takeoffs { Attempt }
import ./rules/tuning

pub table Jump | label: Str {
  held         | "Held"
  tapped       | "Tapped"
}

pub var design = address.design()
pub var jump = Jump.held
var chosen_takeoff: Int? = none

pub live textbook = tuning.textbook(@design)
pub live corrected = tuning.corrected(@design)

// This is tuning.selected, without working either set out again.
pub live physics = if @design.is_corrected { @corrected } else { @textbook }
pub live held_arc = @physics.arc(:held)
pub live level = Level(@design, @physics)

live held_outcomes = takeoffs.outcomes(@level, press(:held))
live tapped_outcomes = takeoffs.outcomes(@level, press(:tapped))

pub live last_takeoff = @held_outcomes.size - 1

// Until a takeoff is chosen, it's the middle of the window, or else the last chance to jump.
pub live takeoff = min(@chosen_takeoff else middle(window(@jump)) else @last_takeoff, @last_takeoff)

// Every frame of the attempt that's being looked at.
pub live attempt =
  takeoffs.trace_attempt(@level, Attempt { takeoff: @takeoff, press: press(@jump) })

pub fn tiles(ticks: Int) -> F64 { @physics.tiles(ticks) }

pub fn press(kind: Jump) -> Press {
  if kind == :held { :held } else { @design.tap() }
}

pub fn outcomes(kind: Jump) -> List<Outcome> {
  if kind == :held { @held_outcomes } else { @tapped_outcomes }
}

pub fn window(kind: Jump) -> List<Int> { takeoffs.window(outcomes(kind)) }

fn middle(frames: [Int]) -> Int? { frames.get(frames.size / 2) }

pub fn choose_jump(kind: Jump) { @jump = kind }

pub fn choose_takeoff(kind: Jump, frame: Int) {
  @jump = kind
  @chosen_takeoff = max(0, frame)
}

// A frame's number means something else once the run has changed, so the choice is dropped. It's
// kept for the switches below, so that the same takeoff can be compared with and without them.
pub fn set(setting: Setting, value: Int) {
  @design.set(setting, value)
  if setting is not :tile_size | :window { @chosen_takeoff = none }
}

pub fn set_order(order: Order) { @design.set_order(order) }

pub fn set_corrected(is_on: Bool) { @design.set_corrected(is_on) }

pub fn set_full_footing(is_on: Bool) { @design.set_full_footing(is_on) }

// This leaves no way back. history.load does.
pub fn show(another: Design) {
  @design = another
  @chosen_takeoff = none
}
