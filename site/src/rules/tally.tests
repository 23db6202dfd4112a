import ./design { Design }
import ./link
import ./motion { Order }
import ./samples { Sample }
import ./takeoffs
import ./tuning

fn expect_same_as_playing(design: Design, physics: Physics) {
  level = Level(design, physics)
  expect runs_across(level) == takeoffs.can_run_across(level)
  for press in [Press.held, design.tap()] {
    expect window_size(level, Path(physics, press, level.course.pit_floor))
      == takeoffs.window(takeoffs.outcomes(level, press)).size
  }
}

test "the count is what playing every takeoff gives, for any design" (sample: Sample) {
  set_time_limit(120s)
  expect_same_as_playing(sample.design(), tuning.selected(sample.design()))
}

// This jump's heights are quarters of a tile, and its strides are halves, so it has many ties.
test "the count is what playing gives on ties, in coyote time, and for a hero that spans the gap" {
  set_time_limit(120s)
  var design = link.read("frame_rate~20~height~2~duration~0.4~fall~1~run_speed~10~run_up~3")
  design.set(:width, each(10, 100, 300))
  design.set(:coyote, each(0, 12))
  design.set_order(each(Order.all))
  design.set_full_footing(each(false, true))
  physics = Physics { ..tuning.textbook(design), top_fall_speed: each(none, some(5000), 12_500) }
  for gap in 50..=1000 by 25 {
    for ledge in -400..=250 by 25 {
      design.set(:gap, gap)
      design.set(:ledge, ledge)
      expect_same_as_playing(design, physics)
    }
  }
}
