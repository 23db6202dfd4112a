// Starting points with different feels, each with a gap that suits it.
import ./design { Design }
import ./link

pub table Preset | label: Str     | settings: Str {
  classic        | "Classic"      | ""
  snappy         | "Snappy"       | "height~2.5~duration~0.5~fall~2.5~tap_height~65~tap_time~60~run_speed~11~width~0.6~coyote~5~gap~5~ledge~0"
  floaty         | "Floaty"       | "height~5~duration~1.6~fall~1~tap_height~40~run_speed~5~gap~6.5~ledge~2"
  retro          | "Retro 30 fps" | "height~3~duration~0.7~fall~1.5~tap_height~60~tap_time~70~run_speed~6~width~1~gap~3~ledge~2.8~frame_rate~30"
}

// A preset leaves alone how the developer's own engine works, and the window that they want.
pub fn Preset.applied_to(self, current: Design) -> Design {
  var design = link.read(@settings)
  design.set(:tile_size, current.tile_size)
  design.set(:window, current.window)
  design.set_order(current.order)
  design.set_corrected(current.is_corrected)
  design.set_full_footing(current.needs_full_footing)
  design
}

pub fn Preset.describes(self, design: Design) -> Bool { @applied_to(design) == design }
