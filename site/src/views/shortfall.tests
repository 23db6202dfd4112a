import test_tabs { BoundingBox, BrowserTab, css, wait }
import ../steps { enter, open_settled, text_of }

with test_tabs

fn offers(tab: BrowserTab) -> List<Text> { tab.texts(css(".offers button")) }

test "nothing is said or offered while the held jump has the window, even by a frame" {
  tab = open_settled(each("corrected~gap~4", "corrected~gap~5.2"))
  expect tab.count(css(".shortfall")) == 0
  enter(tab, "Gap width", "5.3")
  expect text_of(tab, ".shortfall > p") == "The held jump has 5 frames of the 6 wanted."
}

test "taking an offer gives the frames that it named and removes them all, and Back undoes it" {
  tab = open_settled("corrected~gap~5.5")
  expect text_of(tab, ".gap header + .shortfall > p")
    == "The held jump has 3 frames of the 6 wanted."
  before = offers(tab)
  expect before == [
    "Gap width 5.2 gives 6 frames",
    "Ledge height 0.2 gives 6 frames",
    "Coyote time 3 gives 6 frames",
  ]
  for i, values in ["5.2 1 0", "5.5 0.2 0", "5.5 1 3"] {
    tab.press_in(before[i], "enter")
    expect ["Gap width", "Ledge height", "Coyote time"].map(it => tab.value(it)).join(" ") == values
    expect text_of(tab, ".held .size b") == "6 frames" and tab.count(css(".shortfall")) == 0
    expect tab.is_focused(css("#verdict"))
    tab.back()
    wait(1s)
    expect offers(tab) == before
  }
}

test "a setting where no value works is left out" {
  expect offers(open_settled("corrected~gap~6.5"))
    == ["Gap width 5.2 gives 6 frames", "Ledge height -2.5 gives 6 frames"]
}

test "the offers go by the top fall speed" {
  tab = open_settled("top_fall_speed~12~gap~9.5~ledge~-6")
  expect text_of(tab, ".shortfall > p") == "The held jump has 3 frames of the 6 wanted."
  expect offers(tab) == ["Gap width 9.2 gives 6 frames", "Coyote time 3 gives 6 frames"]
}

test "a gap that's too narrow is offered a wider one" {
  tab = open_settled("corrected~run_up~1~gap~0.5~ledge~2")
  expect text_of(tab, ".shortfall > p") == "The held jump has 1 frame of the 6 wanted."
  expect offers(tab) == ["Gap width 1 gives 6 frames", "Ledge height 1.3 gives 6 frames"]
}

test "a ledge that's too high is offered a lower one, unless that alone won't do" {
  tab = open_settled("corrected~ledge~4")
  expect text_of(tab, ".too-high")
    .starts_with("The ledge is too high for this jump at any gap width.")
  expect offers(tab) == ["Ledge height 2.7 gives 6 frames"]
  enter(tab, "Gap width", "20")
  wait(1s)
  expect text_of(tab, ".offers")
    == "Changing just one of Gap width, Ledge height and Coyote time won't do."
}

test "old offers go at once, and so does the news that there are none" {
  tab = open_settled(each("corrected~gap~5.5", "corrected~gap~20~ledge~4"))
  match each("Gap width", "Wanted window", "") {
    "" => tab.click("Textbook")
    field => enter(tab, field, if field == "Gap width" { "6" } else { "200" })
  }

  expect text_of(tab, ".offers") == "Looking for what would clear it…"
  wait(1s)
  expect text_of(tab, ".offers") != "Looking for what would clear it…"
}

// Layout is in fractions of a pixel, so an edge can be a hair off.
fn is_inside(inner: BoundingBox, outer: BoundingBox) -> Bool {
  inner.x > outer.x - 0.1
    and inner.y > outer.y - 0.1
    and inner.x + inner.width < outer.x + outer.width + 0.1
    and inner.y + inner.height < outer.y + outer.height + 0.1
}

// Each of three offers has its words inside it, and is inside the box and clear of the others.
fn expect_offers_fit(tab: BrowserTab) {
  buttons = tab.bounding_boxes(css(".offers button"))
  words = tab.bounding_boxes(css(".offers button > *"))
  box = tab.bounding_box(css(".shortfall"))
  expect buttons.size == 3 and words.size == 6
  for i, button in buttons {
    expect is_inside(button, box) and buttons.count(other => other.overlaps(button)) == 1
    expect is_inside(words[2 * i], button) and is_inside(words[2 * i + 1], button)
  }

  expect not tab.overflows_horizontally(css(".offers"))
  expect not tab.overflows_horizontally(css("html"))
}

// A design that has these three offers at this gap, and the screens to try it on.
data Fitting { settings: Text, gap: Text, offers: List<Text>, widths: List<Int>, height: Int }

const usual_offers = Fitting {
  settings: "corrected",
  gap: "5.5",
  offers: [
    "Gap width 5.2 gives 6 frames",
    "Ledge height 0.2 gives 6 frames",
    "Coyote time 3 gives 6 frames",
  ],
  widths: [360, 800, 1280, 1366, 1920],
  height: 900,
}

const longer_offers = Fitting {
  settings: "window~200",
  gap: "5.7",
  offers: [
    "Gap width 4.4 gives 12 frames",
    "Ledge height -2.3 gives 12 frames",
    "Coyote time 11 gives 12 frames",
  ],
  widths: [320, 344, 360],
  height: 740,
}

const longest_offers = Fitting {
  settings: "frame_rate~240~window~500~duration~1.2~run_speed~15~run_up~15~ledge~-1",
  gap: "13.1",
  offers: [
    "Gap width 12.4 gives 120 frames",
    "Ledge height -1.7 gives 121 frames",
    "Coyote time 11 gives 120 frames",
  ],
  widths: List.filled_by(14, i => 320 + 8 * i) + [619, 620, 991, 992, 1199, 1200, 1920],
  height: 900,
}

// A short screen has another layout, which leaves the box less room.
const longest_on_short_screen = Fitting { ..longest_offers, height: 568 }

test "three offers are whole on any screen from 320 up, and move nothing as they arrive" {
  set_time_limit(240s)
  fitting = each(usual_offers, longer_offers, longest_offers, longest_on_short_screen)
  tab = open_settled(fitting.settings)
  for width in fitting.widths {
    tab.resize(width, fitting.height)

    // Going to another gap and back makes the page look for the offers again.
    enter(tab, "Gap width", "14")
    wait(1s)
    enter(tab, "Gap width", fitting.gap)
    waiting = tab.bounding_box(css(".shortfall")).height
    expect offers(tab).size == 0
    wait(1s)
    expect offers(tab) == fitting.offers
    expect_offers_fit(tab)
    expect tab.bounding_box(css(".shortfall")).height == waiting
  }
}
