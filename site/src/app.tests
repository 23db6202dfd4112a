import test_tabs { BrowserTab, css, open_tab, role }
import ./steps { enter }

with test_tabs

fn constants(tab: BrowserTab) -> List<Text> { tab.texts(css(".constants dd b")) }

fn accuracy(tab: BrowserTab) -> Text { tab.texts(css(".accuracy span")).join("") }

test "the constants follow the fields, and match those worked by hand" {
  tab = open_tab("/")
  enter(tab, "Time in air", "0.75")
  enter(tab, "Faster fall", "4")
  enter(tab, "Tap lasts", "100")
  expect constants(tab) == ["12.000", "24.000", "96.000", "109.714"]
  tab.type("Jump height slider", "600")
  expect tab.value("Jump height") == "6"
  expect constants(tab) == ["24.000", "48.000", "192.000", "219.429"]
}

test "the page says what each update order really does, and corrects it" {
  tab = open_tab("/")
  enter(tab, "Time in air", "0.75")
  enter(tab, "Faster fall", "4")
  expect accuracy(tab)
    == "At 60 fps, a held jump really goes 2.9 tiles high and lasts 45 frames. You asked for 3 tiles and 45 frames."
  tab.click("Position first")
  expect accuracy(tab)
    == "At 60 fps, a held jump really goes 3.1 tiles high and lasts 46 frames. You asked for 3 tiles and 45 frames."
  tab.click("Correct it")
  expect accuracy(tab)
    == "At 60 fps, a held jump really goes 3 tiles high and lasts 45 frames, as you asked."
  expect constants(tab)[0] == "11.802"
  tab.click("Textbook")
  expect constants(tab)[0] == "12.000"
}

test "an entry that can't be used is explained, and changes nothing" {
  tab = open_tab("/")
  before = constants(tab)
  enter(tab, "Jump height", each("", "tall", "0", "11"))
  expect tab.texts(css(".field [role=alert]")) == ["Enter a number from 0.5 to 10."]
  expect constants(tab) == before and tab.value("Jump height") == "3"
  tab.type("Jump height slider", "400")
  expect tab.count(css(".field [role=alert]")) == 0
}
