import test_tabs { css, open_tab }
import ../steps { enter, text_of }

with test_tabs

test "the wanted window is shown in whole frames, and has its limits" {
  tab = open_tab("/")
  expect tab.value("Wanted window") == "100"
  expect text_of(tab, ".wanted-frames") == "That's 6 frames at 60 fps, rounded up."
  enter(tab, "Wanted window", "110")
  expect text_of(tab, ".wanted-frames") == "That's 7 frames at 60 fps, rounded up."
  enter(tab, "Frame rate", "30")
  expect text_of(tab, ".wanted-frames") == "That's 4 frames at 30 fps, rounded up."
  enter(tab, "Wanted window", each("9", "501"))
  expect tab.is_visible("Enter a number from 10 to 500.")
}

test "the wanted window changes no constant, strip, picked takeoff or verdict" {
  tab = open_tab("/?jump=corrected")
  tab.type("Held takeoff frame", "36")
  parts = css(".constants, .gap h2, .caption, .timeline, .code")
  before = tab.texts(parts)
  enter(tab, "Wanted window", each("10", "110", "500"))
  expect tab.texts(parts) == before
  expect text_of(tab, ".gap h2") == "Cleared by a held jump on frames 34 to 49"
}
