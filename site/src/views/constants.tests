import test_tabs { css, open_tab, wait }
import ../steps { accuracy_shown, constants_shown, enter, open_small_design, text_of }

with test_tabs

test "the constants follow the fields, and match those worked by hand" {
  tab = open_tab("/")
  enter(tab, "Time in air", "0.75")
  enter(tab, "Faster fall", "4")
  enter(tab, "Tap lasts", "100")
  expect constants_shown(tab) == ["12.000", "24.000", "96.000", "109.714"]
  tab.type("Jump height slider", "600")
  expect tab.value("Jump height") == "6"
  expect constants_shown(tab) == ["24.000", "48.000", "192.000", "219.429"]
}

test "the page says what each update order really does, and corrects it" {
  tab = open_tab("/")
  enter(tab, "Time in air", "0.75")
  enter(tab, "Faster fall", "4")
  expect accuracy_shown(tab)
    == "At 60 fps, a held jump really goes 2.9 tiles high and lasts 45 frames. You asked for 3 tiles and 45 frames."
  tab.click("Position first")
  expect accuracy_shown(tab)
    == "At 60 fps, a held jump really goes 3.1 tiles high and lasts 46 frames. You asked for 3 tiles and 45 frames."
  tab.click("Correct it")
  expect accuracy_shown(tab)
    == "At 60 fps, a held jump really goes 3 tiles high and lasts 45 frames, as you asked."
  expect constants_shown(tab)[0] == "11.802"
  tab.click("Textbook")
  expect constants_shown(tab)[0] == "12.000"
}

test "a jump that has the height but not the time isn't said to be as asked" {
  // This rises for 10 frames and falls for 6.25, so it's first down on frame 17.
  tab = open_tab("/?jump=height~2~duration~0.65~fall~2.56~frame_rate~25~averaged")
  expect accuracy_shown(tab)
    == "At 25 fps, a held jump really goes 2 tiles high and lasts 17 frames. You asked for 2 tiles and 16 frames."
}

test "a jump that has neither the height nor the time says so of both" {
  // This rises for 4.2 frames and falls for 4.2, so it's first down on frame 9.
  tab = open_tab("/?jump=height~2~duration~0.42~fall~1~frame_rate~20~averaged")
  expect accuracy_shown(tab)
    == "At 20 fps, a held jump really goes just under 2 tiles high and lasts 9 frames. You asked for 2 tiles and 8 frames."
}

test "a jump that falls just short of the height isn't said to be as asked" {
  // This peaks halfway between frames 12 and 13, which are both 2.9952 tiles high.
  tab = open_tab("/?jump=height~3~duration~0.5~fall~1~frame_rate~50~averaged")
  expect accuracy_shown(tab)
    == "At 50 fps, a held jump really goes just under 3 tiles high and lasts 25 frames. You asked for 3 tiles and 25 frames."
  tab.click("Correct it")
  expect accuracy_shown(tab)
    == "At 50 fps, a held jump really goes 3 tiles high and lasts 25 frames, as you asked."
}

test "at a tap height of 100%, letting go leaves gravity as it is, even if a tap outlasts the rise" {
  tab = open_tab("/?jump=duration~0.5~fall~1~tap_height~100~tap_time~300~tile_size~1")
  for choice in ["Textbook", "Corrected"] {
    tab.click(choice)
    expect constants_shown(tab)[1] == "96.000" and constants_shown(tab)[3] == "96.000"
    tab.click("Copy code")
    expect (tab.copied() else "").contains("const RELEASE_GRAVITY = 96.000;")
  }

  tab.click("Textbook")
  enter(tab, "Tap height", "95")
  expect constants_shown(tab)[3] == "960.000"
}

test "at a tap height of 100%, the corrected tap has the held jump's window" {
  tab = open_tab("/?jump=tap_height~100~corrected")
  expect constants_shown(tab) == ["13.333", "28.559", "53.913", "28.559"]
  expect text_of(tab, ".gap h2") == "Cleared by a held jump on frames 34 to 49"
  expect text_of(tab, ".size b") == "16 frames | 16 frames"
  for (frame, does_land) in [(33, false), (34, true), (49, true)] {
    tab.type("Tapped takeoff frame", "{frame}")
    expect text_of(tab, ".caption").contains("the hero lands") == does_land
  }
}

test "a tap that can't be as low as was asked is pointed out" {
  tab = open_small_design()
  expect text_of(tab, ".tap-limit") == ""
  enter(tab, "Tap height", "25")
  expect text_of(tab, ".tap-limit").starts_with(
    "A tap of 1 frame can't stop as low as 0.5 tiles. Even corrected, it goes 0.88 tiles high."
  )

  enter(tab, "Tap height", "43")
  expect text_of(tab, ".tap-limit").contains("as low as 0.86 tiles")
  enter(tab, "Tap height", "44")
  expect text_of(tab, ".tap-limit") == ""
}

test "the correction owns up to a changed fall, and the textbook has none to own up to" {
  for (settings, expected) in [
    ("", "To land on time, the fall is 1.89×. You asked for 1.8×."),
    ("duration~0.3~fall~4~frame_rate~20", "To land on time, the fall is 7.01×. You asked for 4×."),
  ] {
    tab = open_tab("/?jump={settings}")
    expect text_of(tab, ".changed-fall") == ""
    tab.click("Corrected")
    expect text_of(tab, ".constants .changed-fall") == expected
  }
}

test "nothing is said of a corrected fall that rounds to the one that was asked for" {
  tab = open_tab("/?jump=duration~0.5~fall~1~corrected")
  expect constants_shown(tab)[1..3] == ["96.000", "96.103"] and text_of(tab, ".changed-fall") == ""
}

test "a top fall speed is printed with the constants, and brings a low ledge within reach" {
  tab = open_tab("/?jump=gap~8.5~ledge~-6")
  expect text_of(tab, ".gap h2").starts_with("Not cleared") and constants_shown(tab).size == 4
  enter(tab, "Top fall speed", "12")
  expect text_of(tab, ".gap h2") == "Cleared by a held jump on frames 38 to 49"
  expect constants_shown(tab) == ["13.090", "28.559", "51.406", "112.834", "12.000"]
  wait(1s)
  expect text_of(tab, ".reach tbody tr:last-of-type td") == "-6 now | 5 | 6.3 | 9.2 | 9.8"
}

test "the correction lands on time under a top fall speed, and owns up if it has to raise that" {
  tab = open_tab("/?jump=corrected~top_fall_speed~20")
  expect text_of(tab, ".gap h2") == "Cleared by a held jump on frames 34 to 49"
  for (asked, printed) in [("20", "20.000"), ("12", "12.000"), ("6", "9.457")] {
    enter(tab, "Top fall speed", asked)
    expect constants_shown(tab)[4] == printed
      and accuracy_shown(tab).ends_with("48 frames, as you asked.")
    expect tab.count(css(".raised-speed")) == if asked == "6" { 1 } else { 0 }
  }

  expect text_of(tab, ".raised-speed")
    == "To land on time with a margin of 0.001 tiles, the top fall speed is 9.457 tiles/s. You asked for 6, which is too slow for that at any falling gravity. To keep it, try a longer or a lower jump."
  enter(tab, "Faster fall", "1")
  expect constants_shown(tab)[4] == "7.818"
  tab.click("Textbook")
  expect constants_shown(tab)[4] == "6.000" and tab.count(css(".raised-speed")) == 0
}

test "a raised top fall speed names the margin, and a smaller Faster fall if that would keep it" {
  (settings, asked, raised, kept) = each(
    ("top_fall_speed~9", "9", "9.457", "9.000"),
    ("height~1~duration~0.5~top_fall_speed~5", "5", "5.001", "5.000"),
  )
  tab = open_tab("/?jump={settings}~corrected")
  expect constants_shown(tab)[4] == raised
  expect text_of(tab, ".raised-speed")
    == "To land on time with a margin of 0.001 tiles, the top fall speed is {raised} tiles/s. You asked for {asked}, which is too slow for that at any falling gravity. To keep it, try a smaller Faster fall, or a longer or a lower jump."
  enter(tab, "Faster fall", "1")
  expect constants_shown(tab)[4] == kept and tab.count(css(".raised-speed")) == 0
}

test "a smaller Faster fall is suggested just when taking that advice keeps the top fall speed" {
  set_time_limit(120s)
  var advice_given = Set<Bool>()
  tab = open_tab("/?jump=corrected")
  for order in ["Velocity first", "Position first", "Averaged"] {
    tab.click(order)
    for fall in ["1", "1.05", "1.8", "4"] {
      for top in ["5", "7.4", "7.6", "7.81", "7.82", "9", "11.5"] {
        enter(tab, "Faster fall", fall)
        enter(tab, "Top fall speed", top)
        note = text_of(tab, ".raised-speed")
        expect (note == "") == (constants_shown(tab)[4].to_float() == top.to_float())
        if note == "" { continue }
        enter(tab, "Faster fall", "1")
        is_kept = constants_shown(tab)[4].to_float() == top.to_float()
        expect note.contains("try a smaller Faster fall") == is_kept
        advice_given.add(is_kept)
      }
    }
  }

  expect advice_given.size == 2
}

test "the correction keeps every hundredth of a setting, and a tap's share of it" {
  jump = "height~2.55~top_fall_speed~12.55~tap_height~35~tap_time~30"
  tab = open_tab("/?jump={jump}~run_speed~7.25~ledge~0~corrected")
  expect constants_shown(tab) == ["11.333", "24.275", "48.263", "89.012", "12.550"]
  expect text_of(tab, ".gap h2") == "Cleared by a held jump on frames 28 to 47"
  expect text_of(tab, ".comparison tbody tr:nth-of-type(3) td")
    == "Corrected | 2.55 | 48 | 0.89 | 20"
}

test "five of the longest constants fit their card at any width" {
  tab = open_tab("/?jump=height~10~duration~0.3~fall~4~frame_rate~240~top_fall_speed~5~corrected")
  for width in [360, 640, 1000] {
    tab.resize(width, 740)
    expect constants_shown(tab).size == 5 and not tab.overflows_horizontally(css(".constants"))
  }
}
