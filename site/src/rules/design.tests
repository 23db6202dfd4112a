test "a typed number is read in the setting's own unit" {
  expect Setting.height.read(" 3.25 ") == 325
  expect Setting.height.read("3,25") == 325
  expect Setting.duration.read(".5") == 50
  expect Setting.duration.read("0.333") == 33
  expect Setting.ledge.read("−1.5") == -150
  expect Setting.frame_rate.read("59.94") == 60
}

test "text that isn't a number within the limits is refused" {
  expect Setting.height.read(each("", "high", "0.49", "10.01", "-3", "nan", "inf", "1e99")) is none
  expect Setting.height.read("0.5") == 50 and Setting.height.read("10") == 1000
}

test "a dragged value snaps to a step, and stops at the limits" {
  expect Setting.gap.snap(4.26) == 430 and Setting.ledge.snap(-0.04) == 0
  expect Setting.gap.snap(-7.0) == 50 and Setting.gap.snap(1e30) == 2000
}

test "from any value, a drag keeps it within 0.05 tiles, and then goes by tenths the pointer's way" {
  setting = each(Setting.gap, Setting.ledge)
  for from in setting.low..=setting.high {
    for distance in [-0.0499, -0.001, 0.0, 0.001, 0.0499] {
      expect setting.dragged(from, distance) == from
    }

    for hundredths in [5, 6, 25, 100] {
      distance = F64(hundredths) / 100.0
      (less, more) = (setting.dragged(from, -distance), setting.dragged(from, distance))
      expect less <= from <= more and less % 10 == 0 and more % 10 == 0
      expect (less - max(from - hundredths, setting.low)).abs() <= 5
      expect (more - min(from + hundredths, setting.high)).abs() <= 5
    }
  }
}

test "times become the nearest whole number of frames" {
  var design = Design()
  expect design.air_frames() == 48 and design.tap_frames() == 5
  design.set(:frame_rate, 144)
  expect design.air_frames() == 115 and design.tap_frames() == 12
  design.set(:frame_rate, 22)
  design.set(:tap_time, 10)
  expect design.air_frames() == 18 and design.tap_frames() == 1
}

test "the wanted window is rounded up to whole frames" {
  for (window, frame_rate, frames) in [(100, 60, 6), (101, 60, 7), (10, 20, 1), (500, 240, 120)] {
    var design = Design()
    design.set(:window, window)
    design.set(:frame_rate, frame_rate)
    expect design.wanted_frames() == frames
  }
}

test "the top fall speed is off or from 5 to 60, and no other setting can be off" {
  setting = Setting.top_fall_speed
  expect Design().top_fall_speed == off and setting.read(" Off ") == off
  expect setting.read("5") == 500 and setting.read("12,55") == 1255 and setting.read("60") == 6000
  expect setting.read(each("", "0", "4.99", "60.01", "60.1", "of")) is none
  expect Setting.all.count(it => it.read("off") is not none) == 1
}
