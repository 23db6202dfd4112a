// What the page says about the constants: where their jump is as asked, and where it can't be.
import ./design { Design, Setting }
import ./flight
import ./motion { Constant, Physics }
import ./tuning
import ./wording

// Whether the held jump has the height and the time that were asked for.
pub fn is_as_asked(design: Design, physics: Physics) -> Bool {
  // A hero that's said to jump so many tiles does get its feet that high, however near a miss is.
  claim if result {
    flight.peak(physics, :held) * 100 >= design.height * physics.tile()
  }

  claim if result { flight.lands_on(physics, :held, design.air_frames()) }

  reaches_height(design, physics)
    and held_height(design, physics) == wording.tiles(design.number(:height))
    and physics.arc(:held).air_frames() == design.air_frames()
}

fn reaches_height(design: Design, physics: Physics) -> Bool {
  physics.arc(:held).peak() >= physics.ticks(design.thousandths(:height))
}

// How high the held jump goes. A near miss isn't rounded up to the height that was asked for.
pub fn held_height(design: Design, physics: Physics) -> Text {
  peak = wording.tiles(physics.tiles(physics.arc(:held).peak()))
  if reaches_height(design, physics) or peak != wording.tiles(design.number(:height)) {
    return peak
  }

  "just under {peak}"
}

// The falling gravity over the rising, in hundredths, if the correction has moved that from the
// faster fall that was asked for.
pub fn changed_fall(design: Design, physics: Physics) -> Int? {
  spec fall = physics.constants.fall_gravity
  spec rise = physics.constants.rise_gravity
  claim (result is not none)
    == (design.is_corrected and not rounds_to(100 * fall, rise, design.fall))
  claim if result is some(hundredths) { rounds_to(100 * fall, rise, hundredths) }

  constants = physics.constants
  ratio = (200 * constants.fall_gravity + constants.rise_gravity) / (2 * constants.rise_gravity)
  if design.is_corrected and ratio != design.fall { ratio } else { none }
}

// Whether a quotient's nearest whole number is this one, with halves going up.
spec fn rounds_to(dividend: Int, divisor: Int, whole: Int) -> Bool {
  (2 * whole - 1) * divisor <= 2 * dividend < (2 * whole + 1) * divisor
}

// The top fall speed, if the correction has raised it from the one that was asked for.
pub fn raised_top_fall_speed(design: Design, physics: Physics) -> Constant? {
  top = try physics.top_fall_speed
  if top != design.thousandths(:top_fall_speed) { top } else { none }
}

// Whether the correction would leave the top fall speed as it was set, with Faster fall at its
// lowest, which is 1×.
pub fn does_even_fall_keep_top_speed(design: Design) -> Bool {
  even = design.changed(:fall, Setting.fall.low)
  raised_top_fall_speed(even, tuning.corrected(even)) is none
}

// The page prints heights to this many tiles, so a tap that's too high by less could read as the
// very height that was asked for.
const least_visible_excess = 0.01

// The height that was asked of a tap, and the lowest that it can go, in tiles.
pub data TapLimit { wanted: F64, lowest: F64 }

// A tap can be too long, or a frame too slow, for the hero to stop as low as was asked, even with
// the corrected constants.
pub fn tap_limit(design: Design, corrected: Physics) -> TapLimit? {
  wanted = design.number(:height) * design.number(:tap_height) / 100.0
  lowest = corrected.tiles(corrected.arc(design.tap()).peak())
  if lowest > wanted + least_visible_excess { TapLimit { wanted, lowest } } else { none }
}
