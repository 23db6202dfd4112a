import test_tabs { BrowserTab, css, open_tab, role, wait }
import ./rules/design { Design, Setting, off }
import ./rules/link
import ./steps { enter, open_small_design, text_of }

with test_tabs

fn constants(tab: BrowserTab) -> List<Text> { tab.texts(css(".constants dd b")) }

fn accuracy(tab: BrowserTab) -> Text { tab.texts(css(".accuracy span")).join("") }

test "the constants follow the fields, and match those worked by hand" {
  tab = open_tab("/")
  enter(tab, "Time in air", "0.75")
  enter(tab, "Faster fall", "4")
  enter(tab, "Tap lasts", "100")
  expect constants(tab) == ["12.000", "24.000", "96.000", "109.714"]
  tab.type("Jump height slider", "600")
  expect tab.value("Jump height") == "6"
  expect constants(tab) == ["24.000", "48.000", "192.000", "219.429"]
}

test "the page says what each update order really does, and corrects it" {
  tab = open_tab("/")
  enter(tab, "Time in air", "0.75")
  enter(tab, "Faster fall", "4")
  expect accuracy(tab)
    == "At 60 fps, a held jump really goes 2.9 tiles high and lasts 45 frames. You asked for 3 tiles and 45 frames."
  tab.click("Position first")
  expect accuracy(tab)
    == "At 60 fps, a held jump really goes 3.1 tiles high and lasts 46 frames. You asked for 3 tiles and 45 frames."
  tab.click("Correct it")
  expect accuracy(tab)
    == "At 60 fps, a held jump really goes 3 tiles high and lasts 45 frames, as you asked."
  expect constants(tab)[0] == "11.802"
  tab.click("Textbook")
  expect constants(tab)[0] == "12.000"
}

test "a jump that has the height but not the time isn't said to be as asked" {
  // This rises for 10 frames and falls for 6.25, so it's first down on frame 17.
  tab = open_tab("/?jump=height~2~duration~0.65~fall~2.56~frame_rate~25~averaged")
  expect accuracy(tab)
    == "At 25 fps, a held jump really goes 2 tiles high and lasts 17 frames. You asked for 2 tiles and 16 frames."
}

test "a jump that has neither the height nor the time says so of both" {
  // This rises for 4.2 frames and falls for 4.2, so it's first down on frame 9.
  tab = open_tab("/?jump=height~2~duration~0.42~fall~1~frame_rate~20~averaged")
  expect accuracy(tab)
    == "At 20 fps, a held jump really goes just under 2 tiles high and lasts 9 frames. You asked for 2 tiles and 8 frames."
}

test "a jump that falls just short of the height isn't said to be as asked" {
  // This peaks halfway between frames 12 and 13, which are both 2.9952 tiles high.
  tab = open_tab("/?jump=height~3~duration~0.5~fall~1~frame_rate~50~averaged")
  expect accuracy(tab)
    == "At 50 fps, a held jump really goes just under 3 tiles high and lasts 25 frames. You asked for 3 tiles and 25 frames."
  tab.click("Correct it")
  expect accuracy(tab)
    == "At 50 fps, a held jump really goes 3 tiles high and lasts 25 frames, as you asked."
}

test "at a tap height of 100%, letting go leaves gravity as it is, even if a tap outlasts the rise" {
  tab = open_tab("/?jump=duration~0.5~fall~1~tap_height~100~tap_time~300~tile_size~1")
  for choice in ["Textbook", "Corrected"] {
    tab.click(choice)
    expect constants(tab)[1] == "96.000" and constants(tab)[3] == "96.000"
    tab.click("Copy code")
    expect (tab.copied() else "").contains("const RELEASE_GRAVITY = 96.000;")
  }

  tab.click("Textbook")
  enter(tab, "Tap height", "95")
  expect constants(tab)[3] == "960.000"
}

test "at a tap height of 100%, the corrected tap has the held jump's window" {
  tab = open_tab("/?jump=tap_height~100~corrected")
  expect constants(tab) == ["13.333", "28.559", "53.913", "28.559"]
  expect text_of(tab, ".gap h2") == "Cleared by a held jump on frames 34 to 49"
  expect text_of(tab, ".size b") == "16 frames | 16 frames"
  for (frame, does_land) in [(33, false), (34, true), (49, true)] {
    tab.type("Tapped takeoff frame", "{frame}")
    expect text_of(tab, ".caption").contains("the hero lands") == does_land
  }
}

test "the correction owns up to a changed fall, and the textbook has none to own up to" {
  for (settings, expected) in [
    ("", "To land on time, the fall is 1.89×. You asked for 1.8×."),
    ("duration~0.3~fall~4~frame_rate~20", "To land on time, the fall is 7.01×. You asked for 4×."),
  ] {
    tab = open_tab("/?jump={settings}")
    expect text_of(tab, ".changed-fall") == ""
    tab.click("Corrected")
    expect text_of(tab, ".constants .changed-fall") == expected
  }
}

test "nothing is said of a corrected fall that rounds to the one that was asked for" {
  tab = open_tab("/?jump=duration~0.5~fall~1~corrected")
  expect constants(tab)[1..3] == ["96.000", "96.103"] and text_of(tab, ".changed-fall") == ""
}

test "a top fall speed is printed with the constants, and brings a low ledge within reach" {
  tab = open_tab("/?jump=gap~8.5~ledge~-6")
  expect text_of(tab, ".gap h2").starts_with("Not cleared") and constants(tab).size == 4
  enter(tab, "Top fall speed", "12")
  expect text_of(tab, ".gap h2") == "Cleared by a held jump on frames 38 to 49"
  expect constants(tab) == ["13.090", "28.559", "51.406", "112.834", "12.000"]
  wait(1s)
  expect text_of(tab, ".reach tbody tr:last-of-type td") == "-6 now | 5 | 6.3 | 9.2 | 9.8"
}

test "a top fall speed leaves the hero higher for a jump in coyote time" {
  tab = open_tab("/?jump=coyote~12~gap~6.7")
  expect text_of(tab, ".gap h2").starts_with("Not cleared")
  enter(tab, "Top fall speed", "6")
  expect text_of(tab, ".gap h2") == "Cleared by a held jump on frames 52 to 61"
}

test "the correction lands on time under a top fall speed, and owns up if it has to raise that" {
  tab = open_tab("/?jump=corrected~top_fall_speed~20")
  expect text_of(tab, ".gap h2") == "Cleared by a held jump on frames 34 to 49"
  for (asked, printed) in [("20", "20.000"), ("12", "12.000"), ("6", "9.457")] {
    enter(tab, "Top fall speed", asked)
    expect constants(tab)[4] == printed and accuracy(tab).ends_with("48 frames, as you asked.")
    expect tab.count(css(".raised-speed")) == if asked == "6" { 1 } else { 0 }
  }

  expect text_of(tab, ".raised-speed")
    == "To land on time with a margin of 0.001 tiles, the top fall speed is 9.457 tiles/s. You asked for 6, which is too slow for that at any falling gravity. To keep it, try a longer or a lower jump."
  enter(tab, "Faster fall", "1")
  expect constants(tab)[4] == "7.818"
  tab.click("Textbook")
  expect constants(tab)[4] == "6.000" and tab.count(css(".raised-speed")) == 0
}

test "a raised top fall speed names the margin, and a smaller Faster fall if that would keep it" {
  (settings, asked, raised, kept) = each(
    ("top_fall_speed~9", "9", "9.457", "9.000"),
    ("height~1~duration~0.5~top_fall_speed~5", "5", "5.001", "5.000"),
  )
  tab = open_tab("/?jump={settings}~corrected")
  expect constants(tab)[4] == raised
  expect text_of(tab, ".raised-speed")
    == "To land on time with a margin of 0.001 tiles, the top fall speed is {raised} tiles/s. You asked for {asked}, which is too slow for that at any falling gravity. To keep it, try a smaller Faster fall, or a longer or a lower jump."
  enter(tab, "Faster fall", "1")
  expect constants(tab)[4] == kept and tab.count(css(".raised-speed")) == 0
}

test "a smaller Faster fall is suggested just when taking that advice keeps the top fall speed" {
  set_time_limit(120s)
  var advice_given = Set<Bool>()
  tab = open_tab("/?jump=corrected")
  for order in ["Velocity first", "Position first", "Averaged"] {
    tab.click(order)
    for fall in ["1", "1.05", "1.8", "4"] {
      for top in ["5", "7.4", "7.6", "7.81", "7.82", "9", "11.5"] {
        enter(tab, "Faster fall", fall)
        enter(tab, "Top fall speed", top)
        note = text_of(tab, ".raised-speed")
        expect (note == "") == (constants(tab)[4].to_float() == top.to_float())
        if note == "" { continue }
        enter(tab, "Faster fall", "1")
        is_kept = constants(tab)[4].to_float() == top.to_float()
        expect note.contains("try a smaller Faster fall") == is_kept
        advice_given.add(is_kept)
      }
    }
  }

  expect advice_given.size == 2
}

test "an entry that can't be used is explained, and changes nothing" {
  tab = open_tab("/")
  before = constants(tab)
  enter(tab, "Jump height", each("", "tall", "0", "11"))
  expect tab.texts(css(".field [role=alert]")) == ["Enter a number from 0.5 to 10."]
  expect constants(tab) == before and tab.value("Jump height") == "3"
  tab.type("Jump height slider", "400")
  expect tab.count(css(".field [role=alert]")) == 0
}

test "typing a design into the fields gives the same page as its link" {
  tab = open_tab("/")
  fields = [
    ("Frame rate", "20"), ("Jump height", "2"), ("Time in air", "0.4"), ("Faster fall", "1"),
    ("Tap lasts", "50"), ("Tap height", "75"), ("Run speed", "10"), ("Hero width", "1"),
    ("Run-up", "3"), ("Gap width", "1.75"), ("Ledge height", "1"),
  ]
  for (label, text) in fields { enter(tab, label, text) }
  expect tab.texts(css("main")) == open_small_design().texts(css("main"))
}

test "on a phone nothing sticks out, and the picture stays in view while the fields are used" {
  tab = open_tab("/")
  tab.resize(360, 740)
  wait(1s)
  expect not tab.overflows_horizontally(css("html"))
  tab.click("Averaged")
  expect tab.bounding_box(css(".picture")).y == 0.0
}

test "five of the longest constants fit their card at any width" {
  tab = open_tab("/?jump=height~10~duration~0.3~fall~4~frame_rate~240~top_fall_speed~5~corrected")
  for width in [360, 640, 1000] {
    tab.resize(width, 740)
    expect constants(tab).size == 5 and not tab.overflows_horizontally(css(".constants"))
  }
}

test "the page survives random use" {
  set_time_limit(240s)
  tab = open_small_design()
  for _ in 0..120 {
    tab.run_random_steps(1)

    // After a reload, the router holds the old scroll position until a key or the wheel is used. A
    // test scrolls to its target with neither, so its next click would miss.
    tab.press("shift")
  }
}

test "a number takes effect as it's typed, and a half-typed one is left in its field" {
  tab = open_tab("/")
  tab.type("Jump height", "1.")
  expect tab.value("Jump height") == "1." and tab.value("Jump height slider") == "100"
  tab.type("Jump height", "1.x")
  expect tab.value("Jump height slider") == "300"
  tab.click("Python")
  expect tab.value("Jump height") == "3" and tab.is_visible("jump.py")
  expect tab.is_visible("Enter a number from 0.5 to 10.")
}

test "the page draws a design with every setting at its lowest, its highest, or some of each" {
  set_time_limit(120s)
  (even_high, odd_high) = (each(false, true), each(false, true))
  var design = Design()
  design.set(:top_fall_speed, each(off, Setting.top_fall_speed.low, Setting.top_fall_speed.high))
  for i, setting in Setting.all.filter(it => it != :top_fall_speed) {
    is_high = if i % 2 == 0 { even_high } else { odd_high }
    design.set(setting, if is_high { setting.high } else { setting.low })
  }

  tab = open_tab("/?jump={link.write(design)}~corrected")
  expect accuracy(tab).ends_with(", as you asked.") and tab.count(css(".hero")) == 1
  wait(1s)
  expect tab.count(css("[aria-busy=true]")) == 0 and not tab.is_disabled("Copy table")
}

fn tooltip(tab: BrowserTab) -> Text {
  wait(1s)
  tab.texts(role(:tooltip)).join("")
}

test "tabbing to a field explains it" {
  tab = open_tab("/")
  tab.focus("Coyote time slider")
  tab.press("tab")
  expect tooltip(tab) == "For how many frames after running off the edge a jump still works."
}

test "every tooltip on the page is one that the Tab key comes to" {
  set_time_limit(120s)
  tab = open_small_design()
  var tips = Set<Text>()

  // The reach table's buttons have to be there to be counted.
  wait(1s)
  tab.focus("Classic")
  for _ in 0..tab.count(css("button, input, [tabindex]")) {
    tab.press("tab")
    tips.add(tooltip(tab))
  }

  // Leaving out the tips that were seen leaves none.
  unseen = tips.map(tip => ":not([data-tip=\"{tip}\"])").join("")
  expect tab.texts(css("[data-tip]{unseen}")) == []
  expect tips.size > Setting.all.size
}

test "a field's tooltip is clear of the fields that the pointer may go to next" {
  tab = open_tab("/")
  tab.click("Time in air")
  expect tooltip(tab).starts_with("From takeoff to landing")
  tip = tab.bounding_box(role(:tooltip))
  expect not tab.bounding_boxes(css(".controls input")).any(box => box.overlaps(tip))
}
