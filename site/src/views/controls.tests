import test_tabs { css, open_tab }
import ../steps { enter, text_of }

with test_tabs

test "the wanted window is shown in whole frames, and has its limits" {
  tab = open_tab("/")
  expect tab.value("Wanted window") == "100"
  expect text_of(tab, ".wanted-frames") == "That's 6 frames at 60 fps, rounded up."
  enter(tab, "Wanted window", "110")
  expect text_of(tab, ".wanted-frames") == "That's 7 frames at 60 fps, rounded up."
  enter(tab, "Frame rate", "30")
  expect text_of(tab, ".wanted-frames") == "That's 4 frames at 30 fps, rounded up."
  enter(tab, "Wanted window", each("9", "501"))
  expect tab.is_visible("Enter a number from 10 to 500.")
}

test "the wanted window changes no constant, strip, picked takeoff or verdict" {
  tab = open_tab("/?jump=corrected")
  tab.type("Held takeoff frame", "36")
  parts = css(".constants, .gap h2, .caption, .timeline, .code")
  before = tab.texts(parts)
  enter(tab, "Wanted window", each("10", "110", "500"))
  expect tab.texts(parts) == before
  expect text_of(tab, ".gap h2") == "Cleared by a held jump on frames 34 to 49"
}

test "the top fall speed is turned on by a number, and off by the word, a blank or the slider's end" {
  tab = open_tab("/")
  before = tab.texts(css(".constants, .gap, .code"))
  expect tab.value("Top fall speed") == "off" and tab.value("Top fall speed slider") == "6010"
  tab.type("Top fall speed slider", "6000")
  expect tab.value("Top fall speed") == "60"
  enter(tab, "Top fall speed", "12.5")
  expect tab.value("Top fall speed slider") == "1250"
  match each("off", "", "slide") {
    "slide" => tab.type("Top fall speed slider", "6010")
    text => enter(tab, "Top fall speed", text)
  }

  expect tab.value("Top fall speed") == "off" and tab.count(css(".field [role=alert]")) == 0
  expect tab.attribute("Top fall speed slider", "aria-valuetext") == "off"
  expect tab.texts(css(".constants, .gap, .code")) == before
}

test "a top fall speed outside its limits is refused with a sentence" {
  before = each("off", "12")
  tab = open_tab("/?jump=top_fall_speed~{before}")
  enter(tab, "Top fall speed", each("0", "4", "60.1", "61"))
  expect tab.is_visible("Enter a number from 5 to 60, or off.")
  expect tab.value("Top fall speed") == before
}
