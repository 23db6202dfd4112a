import test_tabs { BrowserTab, css, open_tab, role, wait }
import ../steps { constants_shown, enter, open_small_design, text_of }

with test_tabs

test "a number takes effect as it's typed, and a half-typed one is left in its field" {
  tab = open_tab("/")
  tab.type("Jump height", "1.")
  expect tab.value("Jump height") == "1." and tab.value("Jump height slider") == "100"
  tab.type("Jump height", "1.x")
  expect tab.value("Jump height slider") == "300"
  tab.click("Python")
  expect tab.value("Jump height") == "3" and tab.is_visible("jump.py")
  expect tab.is_visible("Enter a number from 0.5 to 10.")
}

test "an entry that can't be used is explained, and changes nothing" {
  tab = open_tab("/")
  before = constants_shown(tab)
  enter(tab, "Jump height", each("", "tall", "0", "11"))
  expect tab.texts(css(".field [role=alert]")) == ["Enter a number from 0.5 to 10."]
  expect constants_shown(tab) == before and tab.value("Jump height") == "3"
  tab.type("Jump height slider", "400")
  expect tab.count(css(".field [role=alert]")) == 0
}

test "the explanation goes after five seconds" {
  tab = open_tab("/")
  enter(tab, "Jump height", "11")
  wait(4s)
  expect text_of(tab, ".field [role=alert]") == "Enter a number from 0.5 to 10."
  wait(2s)
  expect text_of(tab, ".field [role=alert]") == "" and tab.value("Jump height") == "3"
}

test "the top fall speed is turned on by a number, and off by the word, a blank or the slider's end" {
  tab = open_tab("/")
  before = tab.texts(css(".constants, .gap, .code"))
  expect tab.value("Top fall speed") == "off" and tab.value("Top fall speed slider") == "6010"
  tab.type("Top fall speed slider", "6000")
  expect tab.value("Top fall speed") == "60"
  enter(tab, "Top fall speed", "12.5")
  expect tab.value("Top fall speed slider") == "1250"
  match each("off", "", "slide") {
    "slide" => tab.type("Top fall speed slider", "6010")
    text => enter(tab, "Top fall speed", text)
  }

  expect tab.value("Top fall speed") == "off" and tab.count(css(".field [role=alert]")) == 0
  expect tab.attribute("Top fall speed slider", "aria-valuetext") == "off"
  expect tab.texts(css(".constants, .gap, .code")) == before
}

test "a top fall speed outside its limits is refused with a sentence" {
  before = each("off", "12")
  tab = open_tab("/?jump=top_fall_speed~{before}")
  enter(tab, "Top fall speed", each("0", "4", "60.1", "61"))
  expect tab.is_visible("Enter a number from 5 to 60, or off.")
  expect tab.value("Top fall speed") == before
}

test "typing a design into the fields gives the same page as its link" {
  tab = open_tab("/")
  fields = [
    ("Frame rate", "20"), ("Jump height", "2"), ("Time in air", "0.4"), ("Faster fall", "1"),
    ("Tap lasts", "50"), ("Tap height", "75"), ("Run speed", "10"), ("Hero width", "1"),
    ("Run-up", "3"), ("Gap width", "1.75"), ("Ledge height", "1"),
  ]
  for (label, text) in fields { enter(tab, label, text) }
  expect tab.texts(css("main")) == open_small_design().texts(css("main"))
}

fn tooltip(tab: BrowserTab) -> Text {
  wait(1s)
  tab.texts(role(:tooltip)).join("")
}

test "tabbing to a field explains it" {
  tab = open_tab("/")
  tab.focus("Coyote time slider")
  tab.press("tab")
  expect tooltip(tab) == "For how many frames after running off the edge a jump still works."
}

test "every tooltip on the page is one that the Tab key comes to" {
  set_time_limit(120s)
  tab = open_small_design()
  var tips = Set<Text>()

  // The reach table's buttons have to be there to be counted.
  wait(1s)
  tab.focus("Classic")
  for _ in 0..tab.count(css("button, input, [tabindex]")) {
    tab.press("tab")
    tips.add(tooltip(tab))
  }

  // Leaving out the tips that were seen leaves none.
  unseen = tips.map(tip => ":not([data-tip=\"{tip}\"])").join("")
  expect tab.texts(css("[data-tip]{unseen}")) == []
  expect tips.size > Setting.all.size
}

test "a field's tooltip is clear of the fields that the pointer may go to next" {
  tab = open_tab("/")
  tab.click("Time in air")
  expect tooltip(tab).starts_with("From takeoff to landing")
  tip = tab.bounding_box(role(:tooltip))
  expect not tab.bounding_boxes(css(".controls input")).any(box => box.overlaps(tip))
}
