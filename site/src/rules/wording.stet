// Numbers as the page prints them.
import ./design { Setting }
import ./motion { Physics }

// A constant, with every digit that the simulation uses.
pub fn thousandths(value: Int) -> Text {
  require value >= 0

  "{value / 1000}.{(value % 1000).zero_pad(3)}"
}

// A number to so many places. One that rounds to zero has no minus sign.
pub fn fixed(number: F64, places: Int) -> Text { (number.round_to(places) + 0.0).to_fixed(places) }

// A number to at most two places, with no zeros on the end.
pub fn short(number: F64) -> Text {
  text = fixed(number, 2)
  text.strip_suffix(".00") else text.strip_suffix("0") else text
}

pub fn tiles(number: F64) -> Text {
  if short(number) == "1" { "1 tile" } else { "{short(number)} tiles" }
}

pub fn frames(count: Int) -> Text { count.with_noun("frame") }

pub fn milliseconds(physics: Physics, frame_count: Int) -> Text {
  "{fixed(physics.seconds(frame_count) * 1000.0, 0)} ms"
}

pub fn setting_value(setting: Setting, value: Int) -> Text {
  if setting.is_off(value) { "off" } else { short(setting.number(value)) }
}

expect thousandths(13_005) == "13.005" and thousandths(40) == "0.040"

expect short(3.0) == "3"
  and short(0.8) == "0.8"
  and short(-1.25) == "-1.25"
  and short(100.0) == "100"

expect fixed(-0.001, 2) == "0.00"
expect tiles(1.001) == "1 tile" and tiles(1.5) == "1.5 tiles"
