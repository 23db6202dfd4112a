// The smallest changes that would give the held jump the wanted window.
import ./design { Design, Setting }
import ./motion { Physics }
import ./reach
import ./run { Level }
import ./tally

// Another value for one setting, and the held takeoffs that would then clear the gap.
pub data Offer { setting: Setting, value: Int, frames: Int }

const changeable: List<Setting> = [:gap, :ledge, :coyote]

// A setting is left out if none of its values works.
pub fn find(design: Design, physics: Physics) -> List<Offer> {
  changeable.filter_map(setting => nearest(design, physics, setting))
}

// A value that works can lie on either side of one that doesn't, so they're all tried.
fn nearest(design: Design, physics: Physics, setting: Setting) -> Offer? {
  path = reach.deepest_path(design, physics, :held)
  present = design.get(setting)
  var best: Offer? = none
  for steps in setting.low / setting.step..=setting.high / setting.step {
    value = steps * setting.step
    if best is some(found) and (found.value - present).abs() <= (value - present).abs() { break }
    frames = tally.window_size(Level(design.changed(setting, value), physics), path)
    if frames >= design.wanted_frames() { best = Offer { setting, value, frames } }
  }

  best
}
