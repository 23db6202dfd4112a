import test_tabs { BrowserTab, css, wait }
import ../steps { enter, gap_and_ledge, open_settled, text_of }

with test_tabs

fn rows(tab: BrowserTab) -> List<Text> {
  tab.texts(css(".reach tbody td")).chunks(5).map(cells => cells.join(", "))
}

test "the table has a row for each whole height, and marks the present one" {
  tab = open_settled("corrected")
  expect text_of(tab, ".reach th") == "Ledge height | No jump | Tapped | Held | At the limit"
  found = rows(tab)
  expect found.size == 10
    and found[..4] == [
      "3, –, –, –, 3.9",
      "2, –, –, 4.6, 5.2",
      "1 now, –, 2.2, 5.2, 5.8",
      "0, 0.8, 2.9, 5.6, 6.1",
    ]
  expect found[5] == "-2, 2.5, 3.8, 6.3, 6.8" and found[9] == "-6, 3.9, 5, 7.3, 7.9"
  expect text_of(tab, ".reach > p").contains("The figures are for this run-up.")

  // A dash isn't a button.
  expect tab.count(css(".reach td button")) == 34

  enter(tab, "Ledge height", "2.5")
  wait(1s)
  expect rows(tab).size == 11 and rows(tab)[1] == "2.5 now, –, –, 4.3, 4.9"
  expect tab.count(css(".present")) == 1
}

test "the table follows the constants and the other settings" {
  tab = open_settled("")
  expect rows(tab)[0] == "3, –, –, –, –" and rows(tab)[2] == "1 now, –, 2.1, 5.1, 5.7"
  tab.click("Corrected")
  enter(tab, "Wanted window", "110")
  wait(1s)
  expect rows(tab)[3] == "0, 0.8, 2.8, 5.4, 6.1"
  expect text_of(tab, ".reach > p").contains("the wanted window of 7 frames")
  expect rows(open_settled("corrected~coyote~6"))[2] == "1 now, –, 2.9, 5.9, 6.4"
  expect rows(open_settled("corrected~footing"))[5] == "-2, 1.9, 3.1, 5.6, 6.2"
  expect rows(open_settled("corrected~run_up~1"))[..2]
    == ["3, –, –, –, 2.2 to 4", "2, –, –, 1 to 4.7, 5.2"]
  expect rows(open_settled("corrected~run_speed~20"))[9] == "-6, 9.9, 12.9, 19.6, 20+"
}

test "the page's limit reads 20+, in the copy too, and is explained once while it's there" {
  tab = open_settled("corrected~run_speed~20")
  tab.click("Copy table")
  expect (tab.copied() else "").ends_with("\n-6\t9.9\t12.9\t19.6\t20+\n")
  tab.click("At the limit, ledge height -6: 20+")
  expect gap_and_ledge(tab) == ("20", "-6") and rows(tab).count(it => it.ends_with("20+")) > 1
  expect text_of(tab, ".page-limit")
    == "20+ means at least 20 tiles, which is the widest gap that this page tries."
  enter(tab, "Run speed", "7")
  expect not text_of(tab, ".reach").contains("20+")
  wait(1s)
  expect not text_of(tab, ".reach").contains("20+")
}

test "old figures go as soon as anything that they depend on changes" {
  tab = open_settled("corrected")
  match each("", "Textbook", "Averaged", "The whole hero must land on the ledge", "Floaty") {
    "" => tab.type("Wanted window slider", "200")
    other => tab.click(other)
  }

  expect tab.count(css(".reach td button")) == 0
  expect rows(tab).all(row => row.ends_with(", …, …, …, …"))
  wait(1s)
  expect tab.count(css(".reach td button")) > 0 and not rows(tab).any(row => row.contains("…"))
}

test "moving the ledge keeps the figures, and only a new row has to wait" {
  tab = open_settled("corrected~ledge~2.5")
  enter(tab, "Gap width", "7")
  enter(tab, "Ledge height", "2.4")
  expect rows(tab)[..3] == ["3, –, –, –, 3.9", "2.4 now, …, …, …, …", "2, –, –, 4.6, 5.2"]
}

test "picking a cell sets the gap and shows its jump, and Back undoes that" {
  tab = open_settled("corrected")
  tab.click("Tapped, ledge height 1: 2.2")
  expect gap_and_ledge(tab) == ("2.2", "1") and text_of(tab, ".tapped.shown .size b") == "6 frames"
  tab.back()
  expect gap_and_ledge(tab) == ("4", "1")
  tab.forward()
  enter(tab, "Gap width", "2.3")
  expect text_of(tab, ".tapped.shown .size b") == "5 frames"
}

test "a cell can be picked by keyboard, and No jump keeps the jump that's shown" {
  tab = open_settled("corrected~run_up~1")
  for (cell, place, shown) in [
    ("Tapped, ledge height 1: 2.2", ("2.2", "1"), "Tapped"),
    ("No jump, ledge height -2: 2.6", ("2.6", "-2"), "Tapped"),
    ("Held, ledge height 2: 1 to 4.7", ("4.7", "2"), "Held"),
    ("No jump, ledge height -2: 2.6", ("2.6", "-2"), "Held"),
    ("Tapped, ledge height 1: 2.2", ("2.2", "1"), "Tapped"),
    ("At the limit, ledge height 3: 2.2 to 4", ("4", "3"), "Held"),
  ] {
    tab.press_in(cell, "enter")
    expect gap_and_ledge(tab) == place and text_of(tab, ".shown button") == shown
    expect tab.is_focused(cell)
  }
}

// A page scrolls by whole pixels, so the cell may be a fraction of one from where it was.
fn expect_pick_holds_still(tab: BrowserTab, cell: Str) {
  tab.hover(cell)
  before = tab.bounding_box(cell)
  tab.pointer_down()
  tab.pointer_up()
  for pause in [0s, 1s] {
    wait(pause)
    after = tab.bounding_box(cell)
    expect after.x == before.x and (after.y - before.y).abs() < 1.0
  }
}

test "a picked cell stays where it was as the offers come and go, however far the page is scrolled" {
  set_time_limit(240s)
  tab = open_settled("corrected")
  tab.resize(each(1366, 360), 768)
  wait(1s)
  limit = "At the limit, ledge height 0: 6.1"
  tab.scroll_by(css("h1"), 0.0, tab.bounding_box(limit).y - each(250.0, 450.0, 720.0))
  wait(1s)
  expect_pick_holds_still(tab, limit)
  expect gap_and_ledge(tab) == ("6.1", "0") and tab.count(css(".offers button")) > 0
  expect_pick_holds_still(tab, "Held, ledge height 0: 5.6")
  expect gap_and_ledge(tab) == ("5.6", "0") and tab.count(css(".shortfall")) == 0
}

test "a picked cell stays where it was when a row above it goes, even at the top of a tall window" {
  set_time_limit(120s)
  tab = open_settled("corrected~ledge~2.5~gap~6")
  tab.resize(1366, each(768, 1600))
  wait(1s)
  expect rows(tab).size == 11 and tab.count(css(".shortfall")) == 1
  expect_pick_holds_still(tab, "Held, ledge height 0: 5.6")
  expect rows(tab).size == 10 and tab.count(css(".shortfall")) == 0
  expect_pick_holds_still(tab, "At the limit, ledge height 0: 6.1")
  expect_pick_holds_still(tab, "No jump, ledge height 0: 0.8")
}

test "the table is copied as tab-separated text with its headings, but only when it's whole" {
  tab = open_settled("corrected")
  enter(tab, "Ledge height", "2.5")
  expect tab.is_disabled("Copy table")
  wait(1s)
  tab.click("Copy table")
  lines = (tab.copied() else "").lines()
  expect lines[..3] == [
    "Ledge height\tNo jump\tTapped\tHeld\tAt the limit",
    "3\t–\t–\t–\t3.9",
    "2.5\t–\t–\t4.3\t4.9",
  ]
  expect lines[1..].map(it => it.replace("\t", ", ")) == rows(tab).map(it => it.replace(" now", ""))
  enter(tab, "Run speed", "8")
  expect tab.is_disabled("Copy table")
}

test "on the slowest design, a cell's gap has the window and the next tenth lacks it" {
  set_time_limit(120s)
  hero = "run_speed~2~width~3~coyote~12~run_up~20"
  tab = open_settled("height~10~duration~2~fall~1~frame_rate~240~window~500~corrected~{hero}")
  expect rows(tab).size == 17
  tab.click(css(".reach tbody tr:has(.present) .held"))
  expect tab.count(css(".shortfall")) == 0
  (widest, frames) = (tab.value("Gap width"), text_of(tab, ".held .size b"))
  enter(tab, "Gap width", "{(widest.to_float() else panic("no gap")) + 0.1}")
  wait(1s)
  expect text_of(tab, ".shortfall > p").ends_with("frames of the 120 wanted.")
  expect tab.texts(css(".offers button"))[0] == "Gap width {widest} gives {frames}"
}
