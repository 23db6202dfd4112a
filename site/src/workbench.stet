// The design that's being edited, and all that follows from it.
import ./rules/design { Design, Setting }
import ./rules/motion { Order }
import ./rules/tuning

pub var design = Design()

pub live physics = tuning.physics_for(@design)
pub live held_arc = @physics.arc(:held)

pub fn set(setting: Setting, value: Int) { @design.set(setting, value) }

pub fn set_order(order: Order) { @design.set_order(order) }

pub fn set_corrected(is_on: Bool) { @design.set_corrected(is_on) }

pub fn set_full_footing(is_on: Bool) { @design.set_full_footing(is_on) }
