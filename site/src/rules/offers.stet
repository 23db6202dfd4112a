// The smallest changes that would give the held jump the wanted window.
import ./crossing
import ./design { Design, Setting }
import ./motion { Physics }
import ./reach
import ./run { Level }
import ./tally

// Another value for one setting, and the held takeoffs that would then clear the gap.
pub data Offer { setting: Setting, value: Int, frames: Int }

// The values that may be offered: tenths of a tile, or whole frames of coyote time.
spec fn is_candidate(setting: Setting, value: Int) -> Bool {
  setting.allows(value) and (setting == :coyote or value % 10 == 0)
}

// The held strip's count, once this one setting has been changed.
spec fn frames_with(design: Design, physics: Physics, setting: Setting, value: Int) -> Int {
  opaque

  crossing.window_size(Level(design.changed(setting, value), physics), :held)
}

spec fn works(design: Design, physics: Physics, setting: Setting, value: Int) -> Bool {
  is_candidate(setting, value)
    and frames_with(design, physics, setting, value) * 1000 >= design.window * design.frame_rate
}

spec fn is_nearer(value: Int, other: Int, present: Int) -> Bool {
  (distance, other_distance) = ((value - present).abs(), (other - present).abs())
  distance < other_distance or (distance == other_distance and value < other)
}

// An offer gives just the frames that it names, and no nearer value below `end` has the window. If
// there's no offer, none has.
spec fn is_best_below(
  design: Design,
  physics: Physics,
  setting: Setting,
  best: Offer?,
  end: Int,
) -> Bool {
  offer = best
    else return every value: Int { not (value < end and works(design, physics, setting, value)) }

  offer.setting == setting
    and offer.value < end
    and works(design, physics, setting, offer.value)
    and offer.frames == frames_with(design, physics, setting, offer.value)
    and every value: Int {
      not (value < end
        and is_nearer(value, offer.value, design.get(setting))
        and works(design, physics, setting, value))
    }
}

spec fn is_best(design: Design, physics: Physics, setting: Setting, best: Offer?) -> Bool {
  is_best_below(design, physics, setting, best, setting.high + setting.step)
}

// A setting is left out if none of its values works.
pub fn find(design: Design, physics: Physics) -> List<Offer> {
  spec gap = result.first_where(it => it.setting == :gap)
  spec ledge = result.first_where(it => it.setting == :ledge)
  spec coyote = result.first_where(it => it.setting == :coyote)
  claim is_best(design, physics, :gap, gap)
  claim is_best(design, physics, :ledge, ledge)
  claim is_best(design, physics, :coyote, coyote)
  claim result.size == [gap, ledge, coyote].count(it => it is not none)

  var found = List<Offer>()
  if nearest(design, physics, :gap) is some(offer) { found.push(offer) }
  if nearest(design, physics, :ledge) is some(offer) { found.push(offer) }
  if nearest(design, physics, :coyote) is some(offer) { found.push(offer) }
  found
}

// A value that works can lie on either side of one that doesn't, so they're all tried.
fn nearest(design: Design, physics: Physics, setting: Setting) -> Offer? {
  proved require setting is :gap | :ledge | :coyote
  claim is_best(design, physics, setting, result)

  path = reach.deepest_path(design, physics, :held)
  present = design.get(setting)
  var best: Offer? = none
  for steps in setting.low / setting.step..=setting.high / setting.step {
    invariant is_best_below(design, physics, setting, best, steps * setting.step)

    value = steps * setting.step
    frames = tally.window_size(Level(design.changed(setting, value), physics), path)
    prove (frames >= design.wanted_frames()) == works(design, physics, setting, value)
    is_beaten = best is some(found) and (found.value - present).abs() <= (value - present).abs()
    if frames >= design.wanted_frames() and not is_beaten {
      best = Offer { setting, value, frames }
    }
  }

  best
}
