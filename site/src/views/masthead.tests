import test_tabs { BrowserTab, css, open_tab, role, wait }
import ../rules/presets { Preset }
import ../steps { enter, open_copied_link, text_of }

with test_tabs

test "a design survives a reload" {
  tab = open_tab("/")
  enter(tab, "Ledge height", "-1.25")
  tab.click("Averaged")
  tab.click("Corrected")
  wait(1s)
  tab.reload()
  expect tab.value("Ledge height") == "-1.25" and tab.is_checked("Averaged")
  expect tab.attribute("Corrected", "aria-pressed") == "true"
}

test "a copied link has even the change that was just made" {
  tab = open_tab("/")
  enter(tab, "Gap width", "5.5")
  expect open_copied_link(tab).value("Gap width") == "5.5"
}

test "a preset keeps the update order, and can be undone" {
  tab = open_tab("/")
  enter(tab, "Jump height", "7")
  tab.click("Position first")
  tab.click("Floaty")
  tab.click("Floaty")
  expect tab.value("Jump height") == "5" and tab.is_checked("Position first")
  tab.click("Undo")
  expect tab.value("Jump height") == "7"
}

test "a preset keeps the tile size, the correction and the footing, and sets its own frame rate" {
  tab = open_tab("/?jump=tile_size~32~corrected~footing")
  for (preset, frame_rate) in [("Retro 30 fps", "30"), ("Classic", "60")] {
    tab.click(preset)
    expect tab.value("Frame rate") == frame_rate and tab.value("Tile size") == "32"
    expect tab.attribute("Corrected", "aria-pressed") == "true"
    expect tab.is_checked("The whole hero must land on the ledge")
  }
}

test "every preset's gap can be cleared once it's corrected" {
  tab = open_tab("/")
  tab.click("Corrected")
  tab.click(each(Preset.all).label)
  expect text_of(tab, ".gap h2").starts_with("Cleared")
}

test "Back returns to the design that a preset replaced, after Undo has gone" {
  tab = open_tab("/")
  enter(tab, "Jump height", "7")
  tab.click("Floaty")
  wait(1m)
  expect tab.value("Jump height") == "5" and not tab.is_visible("Undo")
  tab.back()
  expect tab.value("Jump height") == "7"
}

const damaged = "Part of this link couldn't be read, so this may not be the design that was sent."

// The notice's words, without its buttons.
fn notice(tab: BrowserTab) -> Text {
  wait(1s)
  tab.texts(css(".toast[data-kind=warning]")).map(text => text.cut_text(" OK").0).join("")
}

test "a damaged link names the settings that it lost, which keep their defaults" {
  tab = open_tab("/?jump=height~4~gap~five~ledge~99")
  expect ["Jump height", "Gap width", "Ledge height"].map(it => tab.value(it)) == ["4", "4", "1"]
  expect notice(tab) == "{damaged} Check Gap width and Ledge height."
  expect notice(open_tab("/?jump=height~4~gap")) == "{damaged} Check Gap width."
  expect notice(open_tab("/?jump=height~4~correc")) == damaged
  expect notice(open_tab("/?jump=fall~0~width~~run_up"))
    == "{damaged} Check Faster fall, Hero width and Run-up."
}

test "a short link, no link and a link that the page wrote give no notice" {
  for address in ["/?jump=height~4~corrected", "/", "/?jump=", "/?from=mail"] {
    expect notice(open_tab(address)) == ""
  }

  tab = open_tab("/?jump=gap~five")
  enter(tab, "Ledge height", "-1.25")
  tab.click("Copy link")
  tab.reload()
  expect notice(tab) == "" and tab.value("Ledge height") == "-1.25"
}

test "a link that gives a setting or an update order twice opens with the last, and no notice" {
  tab = open_tab("/?jump=gap~3~gap~5~averaged~position_first")
  expect tab.value("Gap width") == "5" and tab.is_checked("Position first")
  expect notice(tab) == ""
}

test "the notice outlasts all that leaves the design alone, until it's dismissed" {
  tab = open_tab("/?jump=gap~five")
  tab.click("Tapped")
  tab.click("Textbook")
  tab.click("Copy link")
  enter(tab, "Gap width", "wide")
  wait(10m)
  expect notice(tab) == "{damaged} Check Gap width."
  tab.click(each("OK", "Dismiss"))
  expect notice(tab) == ""
  enter(tab, "Gap width", "5")
  expect notice(tab) == ""
}

test "the notice goes when the design changes, and doesn't come back with the design" {
  tab = open_tab("/?jump=height~4~gap~five~ledge~99")
  expect notice(tab) != ""
  match each("", "Corrected", "Averaged", "The whole hero must land on the ledge", "Floaty") {
    "" => enter(tab, "Jump height", "5")
    other => tab.click(other)
  }

  expect notice(tab) == ""
  enter(tab, "Jump height", "4")
  tab.click("Textbook")
  expect notice(tab) == ""
}

test "going Back to a damaged link gives its notice again" {
  tab = open_tab("/?jump=gap~five")
  tab.visit("/?jump=gap~five#top")
  enter(tab, "Gap width", "5")
  expect notice(tab) == ""
  tab.back()
  expect notice(tab) == "{damaged} Check Gap width." and tab.value("Gap width") == "4"
}

test "the wanted window survives a copied link and a preset" {
  tab = open_tab("/")
  enter(tab, "Wanted window", "110")
  expect open_copied_link(tab).value("Wanted window") == "110"
  tab.click("Snappy")
  expect tab.value("Wanted window") == "110" and tab.attribute("Snappy", "aria-pressed") == "true"
}

test "a link from before there was a wanted window opens with 100 ms, and no notice" {
  jump = "height~4~duration~0.8~fall~1.8~tap_height~50~tap_time~80~run_speed~7~width~0.8~coyote~0"
  rest = "gap~4~ledge~1~run_up~5~frame_rate~60~tile_size~16~velocity_first~corrected"
  tab = open_tab("/?jump={jump}~{rest}")
  expect tab.value("Jump height") == "4" and tab.value("Wanted window") == "100"
  expect notice(tab) == ""
}

test "the top fall speed survives a copied link, a preset turns it off, and Back restores it" {
  tab = open_tab("/")
  enter(tab, "Top fall speed", "12.5")
  expect open_copied_link(tab).value("Top fall speed") == "12.5"
  tab.click(each(Preset.all).label)
  expect tab.value("Top fall speed") == "off"
  tab.back()
  expect tab.value("Top fall speed") == "12.5"
}

test "a link with a top fall speed of 61 is damaged, and one from before there was any isn't" {
  tab = open_tab("/?jump=top_fall_speed~61")
  expect notice(tab) == "{damaged} Check Top fall speed." and tab.value("Top fall speed") == "off"
  jump = "height~4~duration~0.8~fall~1.8~tap_height~50~tap_time~80~run_speed~7~width~0.8~coyote~0"
  rest = "gap~4~ledge~1~run_up~5~frame_rate~60~tile_size~16~window~100~velocity_first"
  older = open_tab("/?jump={jump}~{rest}")
  expect older.value("Top fall speed") == "off" and notice(older) == ""
}

type Move = edit_gap | click_preset | key_preset | undo | pause | linger

fn shown(tab: BrowserTab) -> (Text, Text) { (tab.value("Jump height"), tab.value("Gap width")) }

test "Back retraces every design that a button replaced, and Forward ends on the last" {
  set_time_limit(120s)
  first = each(Move.all)
  var moves = List<Move>()
  for second in Move.all { moves.extend([:linger, :edit_gap, first, second]) }

  // The last edit is still in its field when Back is pressed.
  moves.push(:edit_gap)

  tab = open_tab("/?jump=height~7~frame_rate~20")
  var replaced = List<(Text, Text)>()
  for i, move in moves {
    before = shown(tab)
    preset = Preset.all[i % Preset.all.size]
    match move {
      :edit_gap => tab.type("Gap width", "{10 + i / 10}.{1 + i % 9}")
      :click_preset => tab.click(preset.label)
      :key_preset => tab.press_in(preset.label, "enter")
      :undo => if tab.count(role(:button, "Undo")) == 1 { tab.click("Undo") }
      :pause => wait(1s)
      :linger => wait(10s)
    }

    if move != :edit_gap and shown(tab) != before { replaced.push(before) }
  }

  wait(1s)
  last = shown(tab)
  for design in reverse replaced {
    tab.back()
    expect shown(tab) == design
  }

  for _ in replaced { tab.forward() }
  expect shown(tab) == last
}
