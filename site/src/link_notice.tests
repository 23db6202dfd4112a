import test_tabs { BrowserTab, css, open_tab, wait }
import ./steps { enter }

with test_tabs

const damaged = "Part of this link couldn't be read, so this may not be the design that was sent."

// The notice's words, without its buttons.
fn notice(tab: BrowserTab) -> Text {
  wait(1s)
  tab.texts(css(".toast[data-kind=warning]")).map(text => text.cut_text(" OK").0).join("")
}

test "a damaged link names the settings that it lost, which keep their defaults" {
  tab = open_tab("/?jump=height~4~gap~five~ledge~99")
  expect ["Jump height", "Gap width", "Ledge height"].map(it => tab.value(it)) == ["4", "4", "1"]
  expect notice(tab) == "{damaged} Check Gap width and Ledge height."
  expect notice(open_tab("/?jump=height~4~gap")) == "{damaged} Check Gap width."
  expect notice(open_tab("/?jump=height~4~correc")) == damaged
  expect notice(open_tab("/?jump=fall~0~width~~run_up"))
    == "{damaged} Check Faster fall, Hero width and Run-up."
}

test "a top fall speed that's over its limit is damage, and opens as off" {
  tab = open_tab("/?jump=top_fall_speed~61")
  expect notice(tab) == "{damaged} Check Top fall speed." and tab.value("Top fall speed") == "off"
}

test "a short link, no link and a link that the page wrote give no notice" {
  for address in ["/?jump=height~4~corrected", "/", "/?jump=", "/?from=mail"] {
    expect notice(open_tab(address)) == ""
  }

  tab = open_tab("/?jump=gap~five")
  enter(tab, "Ledge height", "-1.25")
  tab.click("Copy link")
  tab.reload()
  expect notice(tab) == "" and tab.value("Ledge height") == "-1.25"
}

test "a setting that a link leaves out has its default, and gives no notice" {
  jump = "height~4~duration~0.8~fall~1.8~tap_height~50~tap_time~80~run_speed~7~width~0.8~coyote~0"
  level = "gap~4~ledge~1~run_up~5~frame_rate~60~tile_size~16"
  rest = each("velocity_first~corrected", "window~100~velocity_first")
  tab = open_tab("/?jump={jump}~{level}~{rest}")
  expect tab.value("Wanted window") == "100" and tab.value("Top fall speed") == "off"
  expect tab.value("Jump height") == "4" and notice(tab) == ""
}

test "a link that gives a setting or an update order twice opens with the last, and no notice" {
  tab = open_tab("/?jump=gap~3~gap~5~averaged~position_first")
  expect tab.value("Gap width") == "5" and tab.is_checked("Position first")
  expect notice(tab) == ""
}

test "the notice outlasts all that leaves the design alone, until it's dismissed" {
  tab = open_tab("/?jump=gap~five")
  tab.click("Tapped")
  tab.click("Textbook")
  tab.click("Copy link")
  enter(tab, "Gap width", "wide")
  wait(10m)
  expect notice(tab) == "{damaged} Check Gap width."
  tab.click(each("OK", "Dismiss"))
  expect notice(tab) == ""
  enter(tab, "Gap width", "5")
  expect notice(tab) == ""
}

test "the notice goes when the design changes, and doesn't come back with the design" {
  tab = open_tab("/?jump=height~4~gap~five~ledge~99")
  expect notice(tab) != ""
  match each("", "Corrected", "Averaged", "The whole hero must land on the ledge", "Floaty") {
    "" => enter(tab, "Jump height", "5")
    other => tab.click(other)
  }

  expect notice(tab) == ""
  enter(tab, "Jump height", "4")
  tab.click("Textbook")
  expect notice(tab) == ""
}

test "going Back to a damaged link gives its notice again" {
  tab = open_tab("/?jump=gap~five")
  tab.visit("/?jump=gap~five#top")
  enter(tab, "Gap width", "5")
  expect notice(tab) == ""
  tab.back()
  expect notice(tab) == "{damaged} Check Gap width." and tab.value("Gap width") == "4"
}
