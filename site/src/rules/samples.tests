// Designs for the tests of the rules.
import ./design { Design, Setting, off }
import ./motion { Order }

pub fn design_with(changes: [(Setting, Int)]) -> Design {
  var design = Design()
  for (setting, value) in changes {
    expect setting.allows(value)
    design.set(setting, value)
  }

  design
}

// A generated value that stands for any design at all. Each setting has one of the numbers.
pub data Sample {
  numbers: [i16; 15],
  has_top_fall_speed: Bool,
  order: Order,
  is_corrected: Bool,
  needs_full_footing: Bool,
}

pub fn Sample.design(self) -> Design {
  var design = Design()
  for i, setting in Setting.all {
    design.set(setting, setting.low + Int(@numbers[i]).floor_mod(setting.high - setting.low + 1))
  }

  if not @has_top_fall_speed { design.set(:top_fall_speed, off) }
  design.set_order(@order)
  design.set_corrected(@is_corrected)
  design.set_full_footing(@needs_full_footing)
  design
}
