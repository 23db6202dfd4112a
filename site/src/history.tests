import test_tabs { BrowserTab, open_tab, role, wait }
import ./rules/presets { Preset }
import ./steps { enter }

with test_tabs

test "a design survives a reload" {
  tab = open_tab("/")
  enter(tab, "Ledge height", "-1.25")
  tab.click("Averaged")
  tab.click("Corrected")
  wait(1s)
  tab.reload()
  expect tab.value("Ledge height") == "-1.25" and tab.is_checked("Averaged")
  expect tab.attribute("Corrected", "aria-pressed") == "true"
}

test "Back returns to the design that a preset replaced, after Undo has gone" {
  tab = open_tab("/")
  enter(tab, "Jump height", "7")
  tab.click("Floaty")
  wait(1m)
  expect tab.value("Jump height") == "5" and not tab.is_visible("Undo")
  tab.back()
  expect tab.value("Jump height") == "7"
}

type Move = edit_gap | click_preset | key_preset | undo | pause | linger

fn shown(tab: BrowserTab) -> (Text, Text) { (tab.value("Jump height"), tab.value("Gap width")) }

test "Back retraces every design that a button replaced, and Forward ends on the last" {
  set_time_limit(120s)
  first = each(Move.all)
  var moves = List<Move>()
  for second in Move.all { moves.extend([:linger, :edit_gap, first, second]) }

  // The last edit is still in its field when Back is pressed.
  moves.push(:edit_gap)

  tab = open_tab("/?jump=height~7~frame_rate~20")
  var replaced = List<(Text, Text)>()
  for i, move in moves {
    before = shown(tab)
    preset = Preset.all[i % Preset.all.size]
    match move {
      :edit_gap => tab.type("Gap width", "{10 + i / 10}.{1 + i % 9}")
      :click_preset => tab.click(preset.label)
      :key_preset => tab.press_in(preset.label, "enter")
      :undo => if tab.count(role(:button, "Undo")) == 1 { tab.click("Undo") }
      :pause => wait(1s)
      :linger => wait(10s)
    }

    if move != :edit_gap and shown(tab) != before { replaced.push(before) }
  }

  wait(1s)
  last = shown(tab)
  for design in reverse replaced {
    tab.back()
    expect shown(tab) == design
  }

  for _ in replaced { tab.forward() }
  expect shown(tab) == last
}
