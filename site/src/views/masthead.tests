import test_tabs { open_tab }
import ../rules/presets { Preset }
import ../steps { enter, open_copied_link, text_of }

with test_tabs

test "a copied link has even the change that was just made" {
  tab = open_tab("/")
  enter(tab, "Gap width", "5.5")
  expect open_copied_link(tab).value("Gap width") == "5.5"
}

test "a preset keeps the update order, and can be undone" {
  tab = open_tab("/")
  enter(tab, "Jump height", "7")
  tab.click("Position first")
  tab.click("Floaty")
  tab.click("Floaty")
  expect tab.value("Jump height") == "5" and tab.is_checked("Position first")
  tab.click("Undo")
  expect tab.value("Jump height") == "7"
}

test "a preset keeps the tile size, the correction and the footing, and sets its own frame rate" {
  tab = open_tab("/?jump=tile_size~32~corrected~footing")
  for (preset, frame_rate) in [("Retro 30 fps", "30"), ("Classic", "60")] {
    tab.click(preset)
    expect tab.value("Frame rate") == frame_rate and tab.value("Tile size") == "32"
    expect tab.attribute("Corrected", "aria-pressed") == "true"
    expect tab.is_checked("The whole hero must land on the ledge")
  }
}

test "every preset's gap can be cleared once it's corrected" {
  tab = open_tab("/")
  tab.click("Corrected")
  tab.click(each(Preset.all).label)
  expect text_of(tab, ".gap h2").starts_with("Cleared")
}

test "the wanted window survives a copied link and a preset" {
  tab = open_tab("/")
  enter(tab, "Wanted window", "110")
  expect open_copied_link(tab).value("Wanted window") == "110"
  tab.click("Snappy")
  expect tab.value("Wanted window") == "110" and tab.attribute("Snappy", "aria-pressed") == "true"
}

test "the top fall speed survives a copied link, a preset turns it off, and Back restores it" {
  tab = open_tab("/")
  enter(tab, "Top fall speed", "12.5")
  expect open_copied_link(tab).value("Top fall speed") == "12.5"
  tab.click(each(Preset.all).label)
  expect tab.value("Top fall speed") == "off"
  tab.back()
  expect tab.value("Top fall speed") == "12.5"
}
