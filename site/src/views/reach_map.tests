import test_tabs { BrowserTab, css, open_tab, wait }
import ../steps { enter, numbers_in, open_settled, text_of }

with test_tabs

// Reads the drawing back as points, in tiles from the near ledge's corner, by its grid.
fn in_tiles(tab: BrowserTab, numbers: [F64]) -> List<(F64, F64)> {
  [_, ground, edge] = numbers_in(tab, ".map .top", "d") else panic("no near ledge")
  grid = numbers_in(tab, ".map .tiles:first-of-type", "d")
  scale = grid[3] - grid[0]
  numbers.chunks(2).map(it => {
    (((it[0] - edge) / scale).round_to(2) + 0.0, ((ground - it[1]) / scale).round_to(2) + 0.0)
  })
}

fn points(tab: BrowserTab, selector: Str) -> List<(F64, F64)> {
  in_tiles(tab, numbers_in(tab, ".map {selector}", "d"))
}

test "each column's reach is drawn on the grid, with a bar over each stretch" {
  tab = open_settled("corrected")
  expect points(tab, ".ends.no_jump")[0] == (0.8, 0.0)
  expect points(tab, ".ends.tapped")[..2] == [(2.2, 1.0), (2.9, 0.0)]
  expect points(tab, ".ends.held")[..3] == [(4.6, 2.0), (5.2, 1.0), (5.6, 0.0)]
  expect points(tab, ".outline.held")[..2] == [(4.6, 2.0), (5.2, 1.0)]
  expect points(tab, ".ends.limit").size == 10 and points(tab, ".ends.limit")[9] == (7.9, -6.0)

  enter(tab, "Run-up", "1")
  expect [".ends", ".bars", ".outline"].all(it => points(tab, "{it}.held").is_empty())
  wait(1s)
  expect points(tab, ".bars.held")[..2] == [(1.0, 2.0), (4.7, 2.0)]
}

test "the present gap is marked at once, and is in the picture wherever it is" {
  tab = open_tab("/")
  for (gap, ledge) in [(4.0, 1.0), (20.0, 10.0), (0.5, -6.0)] {
    enter(tab, "Gap width", "{gap}")
    enter(tab, "Ledge height", "{ledge}")
    corner = numbers_in(tab, ".map .corner", "cx") + numbers_in(tab, ".map .corner", "cy")
    expect in_tiles(tab, corner) == [(gap, ledge)]
    expect 0.0 < corner[0] < 400.0 and 0.0 < corner[1] < 380.0
  }

  expect text_of(tab, ".map .now") == "Now: 0.5 tiles"
}

test "the table and its drawing fit a phone, even with long figures" {
  tab = open_tab("/?jump=corrected~run_up~1~run_speed~20~height~10~duration~1.2~ledge~-2.55")
  tab.resize(320, 740)
  wait(1s)
  expect text_of(tab, ".reach td").contains(" to 20+")
  for part in ["html", ".reach .sides", ".reach .sides > :first-child", ".reach table"] {
    expect not tab.overflows_horizontally(css(part))
  }
}
