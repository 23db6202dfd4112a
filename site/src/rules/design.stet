// Everything that the developer asks for, and the limits on each number.
import ./motion { Order, Press }

// A setting with decimals counts hundredths of its unit, so a height of 300 is three tiles.
pub table Setting | label: Str       | unit: Str | has_decimals: Bool | low: Int | high: Int | step: Int {
  height          | "Jump height"    | "tiles"   | true               | 50       | 1000      | 10
  duration        | "Time in air"    | "s"       | true               | 30       | 200       | 5
  fall            | "Faster fall"    | "×"       | true               | 100      | 400       | 10
  top_fall_speed  | "Top fall speed" | "tiles/s" | true               | 500      | 6000      | 10
  tap_height      | "Tap height"     | "%"       | false              | 10       | 100       | 5
  tap_time        | "Tap lasts"      | "ms"      | false              | 10       | 300       | 10
  run_speed       | "Run speed"      | "tiles/s" | true               | 200      | 2000      | 10
  width           | "Hero width"     | "tiles"   | true               | 10       | 300       | 5
  coyote          | "Coyote time"    | "frames"  | false              | 0        | 12        | 1
  gap             | "Gap width"      | "tiles"   | true               | 50       | 2000      | 10
  ledge           | "Ledge height"   | "tiles"   | true               | -600     | 1000      | 10
  run_up          | "Run-up"         | "tiles"   | true               | 100      | 2000      | 10
  frame_rate      | "Frame rate"     | "fps"     | false              | 20       | 240       | 1
  tile_size       | "Tile size"      | "px"      | false              | 1        | 256       | 1
  window          | "Wanted window"  | "ms"      | false              | 10       | 500       | 10
}

pub const thousandths_per_hundredth = 10

// The value of a setting that's turned off.
pub const off = 0

pub fn Setting.can_be_off(self) -> Bool { self == :top_fall_speed }

pub fn Setting.is_off(self, value: Int) -> Bool { @can_be_off() and value == off }

pub fn Setting.allows(self, value: Int) -> Bool {
  // The other claims here name this function, so it needs one of its own.
  claim result
    == (not (value < @low or value > @high) or (self == :top_fall_speed and value == off))

  @low <= value <= @high or @is_off(value)
}

fn Setting.scale(self) -> F64 {
  if @has_decimals { 100.0 } else { 1.0 }
}

// The value in the setting's own unit.
pub fn Setting.number(self, value: Int) -> F64 { F64(value) / @scale() }

// Reads what someone typed, to the nearest value that the setting can hold.
pub fn Setting.read(self, text: Str) -> Int? {
  claim if result is some(value) { @allows(value) }

  if @can_be_off() and text.trim().equals_no_case_ascii("off") { return off }
  number = try text.trim().replace(",", ".").replace("−", "-").to_float()
  value = try (number * @scale()).round().to_int()
  if @low <= value <= @high { value } else { none }
}

// The closest value that's a whole number of steps, and within the limits.
pub fn Setting.snap(self, number: F64) -> Int {
  claim @allows(result)

  steps = (number * @scale() / F64(@step)).round().to_int_clamped(-10_000, 10_000)
  (steps * @step).clamp(@low, @high)
}

// A pointer that has strayed less than this many tiles hasn't moved that way.
const drag_slack = 0.05

// A drag's value, once the pointer is so many tiles from where it began in the setting's direction.
pub fn Setting.dragged(self, from: Int, distance: F64) -> Int {
  // A drag changes a setting only if it moves in that setting's direction.
  claim result == if distance.abs() < 0.05 { from } else { @snap(@number(from) + distance) }

  if -drag_slack < distance < drag_slack { return from }
  @snap(@number(from) + distance)
}

pub type Design {
  pub readonly height: Int = 300,
  pub readonly duration: Int = 80,
  pub readonly fall: Int = 180,
  pub readonly top_fall_speed: Int = off,
  pub readonly tap_height: Int = 50,
  pub readonly tap_time: Int = 80,
  pub readonly run_speed: Int = 700,
  pub readonly width: Int = 80,
  pub readonly coyote: Int = 0,
  pub readonly gap: Int = 400,
  pub readonly ledge: Int = 100,
  pub readonly run_up: Int = 500,
  pub readonly frame_rate: Int = 60,
  pub readonly tile_size: Int = 16,
  pub readonly window: Int = 100,
  pub readonly order: Order = :velocity_first,
  pub readonly is_corrected: Bool = false,
  pub readonly needs_full_footing: Bool = false,
}
  // No field, slider or link can put a setting outside its limits.
  claim every setting: Setting { setting.allows(@get(setting)) }

pub fn Design.new() -> Design { Design {} }

pub fn Design.get(self, setting: Setting) -> Int {
  match setting {
    :height => @height
    :duration => @duration
    :fall => @fall
    :top_fall_speed => @top_fall_speed
    :tap_height => @tap_height
    :tap_time => @tap_time
    :run_speed => @run_speed
    :width => @width
    :coyote => @coyote
    :gap => @gap
    :ledge => @ledge
    :run_up => @run_up
    :frame_rate => @frame_rate
    :tile_size => @tile_size
    :window => @window
  }
}

// A value that's outside the setting's limits is ignored.
pub fn Design.set(edit self, setting: Setting, value: Int) {
  claim @get(setting) == if setting.allows(value) { value } else { old @get(setting) }
  claim every other: Setting { other == setting or @get(other) == (old self).get(other) }
  claim @order == old @order and @is_corrected == old @is_corrected
  claim @needs_full_footing == old @needs_full_footing

  if not setting.allows(value) { return }
  match setting {
    :height => @height = value
    :duration => @duration = value
    :fall => @fall = value
    :top_fall_speed => @top_fall_speed = value
    :tap_height => @tap_height = value
    :tap_time => @tap_time = value
    :run_speed => @run_speed = value
    :width => @width = value
    :coyote => @coyote = value
    :gap => @gap = value
    :ledge => @ledge = value
    :run_up => @run_up = value
    :frame_rate => @frame_rate = value
    :tile_size => @tile_size = value
    :window => @window = value
  }
}

pub fn Design.changed(self, setting: Setting, value: Int) -> Design {
  claim result.get(setting) == if setting.allows(value) { value } else { @get(setting) }
  claim every other: Setting { other == setting or result.get(other) == @get(other) }
  claim result.order == @order and result.is_corrected == @is_corrected
  claim result.needs_full_footing == @needs_full_footing

  var design = self
  design.set(setting, value)
  design
}

// The same design with the far ledge somewhere else.
pub fn Design.placed(self, gap: Int, ledge: Int) -> Design {
  claim if Setting.gap.allows(gap) and Setting.ledge.allows(ledge) {
    result == Design { ..self, gap, ledge }
  }

  @changed(:gap, gap).changed(:ledge, ledge)
}

pub fn Design.set_order(edit self, order: Order) {
  claim self == Design { ..old self, order }

  @order = order
}

pub fn Design.set_corrected(edit self, is_on: Bool) {
  claim self == Design { ..old self, is_corrected: is_on }

  @is_corrected = is_on
}

pub fn Design.set_full_footing(edit self, is_on: Bool) {
  claim self == Design { ..old self, needs_full_footing: is_on }

  @needs_full_footing = is_on
}

pub fn Design.number(self, setting: Setting) -> F64 { setting.number(@get(setting)) }

// A length or a speed in thousandths of a tile, which is what the constants count.
pub fn Design.thousandths(self, setting: Setting) -> Int {
  proved require setting is :height | :top_fall_speed | :run_speed

  @get(setting) * thousandths_per_hundredth
}

// The time in the air, to the nearest whole frame.
pub fn Design.air_frames(self) -> Int {
  claim -50 < result * 100 - @duration * @frame_rate <= 50

  (@duration * @frame_rate + 50) / 100
}

// The tap's time to the nearest whole frame, but a game sees even the shortest tap for one.
pub fn Design.tap_frames(self) -> Int {
  spec exact = @tap_time * @frame_rate
  claim if exact < 500 { result == 1 } else { -500 < result * 1000 - exact <= 500 }

  max(1, (@tap_time * @frame_rate + 500) / 1000)
}

// The fewest whole frames that last as long as the wanted window.
pub fn Design.wanted_frames(self) -> Int {
  claim result >= 1 and (result - 1) * 1000 < @window * @frame_rate <= result * 1000

  (@window * @frame_rate).ceil_div(1000)
}

// A tap that's as high as a held jump asks for one height, however soon the button is let go.
pub fn Design.has_fixed_height(self) -> Bool { @tap_height == 100 }

pub fn Design.tap(self) -> Press {
  claim result is :tapped(frames) and frames == @tap_frames() and frames >= 1

  :tapped(@tap_frames())
}
