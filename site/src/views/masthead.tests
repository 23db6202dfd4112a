import test_tabs { open_tab, wait }
import ../rules/presets { Preset }
import ../steps { enter, text_of }

with test_tabs

test "a design survives a reload" {
  tab = open_tab("/")
  enter(tab, "Ledge height", "-1.25")
  tab.click("Averaged")
  tab.click("Corrected")
  wait(1s)
  tab.reload()
  expect tab.value("Ledge height") == "-1.25" and tab.is_checked("Averaged")
  expect tab.attribute("Corrected", "aria-pressed") == "true"
}

test "a copied link has even the change that was just made" {
  tab = open_tab("/")
  enter(tab, "Gap width", "5.5")
  tab.click("Copy link")
  (_, query) = (tab.copied() else "").cut('?')
  expect (tab.copied() else "").starts_with("http")
  expect open_tab("/?{query else ""}").value("Gap width") == "5.5"
}

test "a preset keeps the update order, and can be undone" {
  tab = open_tab("/")
  enter(tab, "Jump height", "7")
  tab.click("Position first")
  tab.click("Floaty")
  tab.click("Floaty")
  expect tab.value("Jump height") == "5" and tab.is_checked("Position first")
  tab.click("Undo")
  expect tab.value("Jump height") == "7"
}

test "every preset's gap can be cleared once it's corrected" {
  tab = open_tab("/")
  tab.click("Corrected")
  tab.click(each(Preset.all).label)
  expect text_of(tab, ".gap h2").starts_with("Cleared")
}

test "Back returns to the design that a preset replaced, after Undo has gone" {
  tab = open_tab("/")
  enter(tab, "Jump height", "7")
  tab.click("Floaty")
  wait(1m)
  expect tab.value("Jump height") == "5" and not tab.is_visible("Undo")
  tab.back()
  expect tab.value("Jump height") == "7"
}
