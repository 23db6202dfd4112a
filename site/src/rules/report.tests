import ./samples { Sample }
import ./tuning

// The frames that a headline such as "frames 3 to 5 and 9" names.
fn frames_named(headline: Str) -> List<Int> {
  (_, ranges) = headline.cut(' ')
  var frames = List<Int>()
  for range in (ranges else "").split_text(" and ") {
    (first, last) = range.cut_text(" to ")
    from = first.to_int() else panic("no frame in {headline}")
    to = (last else first).to_int() else panic("no frame in {headline}")
    expect last is none or from < to
    for frame in from..=to { frames.push(frame) }
  }

  frames
}

test "the headline names just the frames that land, however the window is broken up" {
  for pattern in 1..1024 {
    landing = List.filled_by(10, frame => frame).filter(frame => ((pattern >> frame) & 1) == 1)
    outcomes = List.filled_by(10, frame => if landing.has(frame) {
      Outcome.cleared
    } else {
      Outcome.all[1 + frame / 2]
    })

    headline = window_frames(outcomes)
    expect frames_named(headline) == landing
    expect headline.starts_with(if landing.size == 1 { "frame " } else { "frames " })
  }
}

test "advice is measured to the nearest frame that lands" {
  expect advice(2, [5, 6, 12]) == "That's 3 frames early for a held jump."
  expect advice(8, [5, 6, 12]) == "That's 2 frames late for a held jump."
  expect advice(11, [5, 6, 12]) == "That's 1 frame early for a held jump."
  expect advice(6, []) == "No held jump clears this gap." and advice(none, [5]) == ""
}

test "a corrected jump is always said to be as asked" (sample: Sample) {
  design = sample.design()
  expect is_as_asked(design, tuning.corrected(design))
}
