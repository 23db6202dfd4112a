import ./link
import ./samples { Sample }
import ./takeoffs
import ./tuning
import ./wording

fn offered(settings: Str) -> Text {
  design = link.read("{settings}~corrected")
  find(design, tuning.corrected(design))
    .map(it => "{it.setting.name} {wording.setting_value(it.setting, it.value)}: {it.frames}")
    .join(", ")
}

test "each setting's nearest value is offered, if it has one" {
  expect offered("gap~5.5") == "gap 5.2: 6, ledge 0.2: 6, coyote 3: 6"
  expect offered("gap~6.5") == "gap 5.2: 6, ledge -2.5: 6"
  expect offered("ledge~4") == "ledge 2.7: 6"
  expect offered("ledge~4~gap~20") == ""
}

test "a gap that's too narrow to rise in is offered a wider one" {
  expect offered("run_up~1~gap~0.5~ledge~2") == "gap 1: 6, ledge 1.3: 6"
}

test "a tie goes to the smaller value" {
  // Gaps of 4 and 4.1 both have the window.
  expect offered("gap~4.05").starts_with("gap 4:")
  expect offered("gap~4.06").starts_with("gap 4.1:")
}

// The held strip's count, with the constants that the page would work out afresh.
fn held_frames(design: Design) -> Int {
  takeoffs.window(takeoffs.outcomes(Level(design, tuning.selected(design)), :held)).size
}

test "the offers match playing every value, nearest first" (sample: Sample) {
  set_time_limit(120s)

  // Playing every takeoff for every value is only quick enough at a low frame rate.
  design = sample.design().changed(:frame_rate, 20 + sample.design().frame_rate % 11)
  var expected = List<Offer>()
  for (setting, values) in [
    (Setting.gap, List.filled_by(196, i => 50 + 10 * i)),
    (Setting.ledge, List.filled_by(161, i => -600 + 10 * i)),
    (Setting.coyote, List.filled_by(13, i => i)),
  ] {
    for value in values.sorted_by(it => ((it - design.get(setting)).abs(), it)) {
      frames = held_frames(design.changed(setting, value))
      if frames * 1000 >= design.window * design.frame_rate {
        expected.push(Offer { setting, value, frames })
        break
      }
    }
  }

  expect find(design, tuning.selected(design)) == expected
}
