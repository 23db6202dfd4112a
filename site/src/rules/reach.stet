// How far the hero can reach, for each height of the far ledge.
import ./design { Design, Setting }
import ./motion { Physics, Press }
import ./run { Level }
import ./tally { Path }
import ./wording

pub table Column | label: Str {
  no_jump        | "No jump"
  tapped         | "Tapped"
  held           | "Held"
  limit          | "At the limit"
}

// An unbroken stretch of gaps, in hundredths of a tile.
pub data Span { narrowest: Int, widest: Int }

// A row has a cell for each column, which is none if no gap will do.
pub data Row { ledge: Int, cells: List<Span?> }

pub fn Row.cell(self, column: Column) -> Span? { @cells[Int(column)] }

// The ledge heights that have a row, highest first.
pub fn ledges(design: Design) -> List<Int> {
  var found = List<Int>()
  for tiles in reverse Setting.ledge.low / 100..=design.height.ceil_div(100) {
    found.push(100 * tiles)
  }

  if not found.has(design.ledge) { found.push(design.ledge) }
  found.sorted_by(ledge => -ledge)
}

// A jump, as far down as any ledge needs it.
pub fn deepest_path(design: Design, physics: Physics, press: Press) -> Path {
  Path(physics, press, Level(design.changed(:ledge, Setting.ledge.low), physics).course.pit_floor)
}

pub fn row(design: Design, physics: Physics, ledge: Int) -> Row {
  Row { ledge, cells: Column.all.map(column => cell(design, physics, ledge, column)) }
}

// A narrower gap isn't always easier, so every tenth is tried, from the widest down.
fn cell(design: Design, physics: Physics, ledge: Int, column: Column) -> Span? {
  path = deepest_path(design, physics, if column == :tapped { design.tap() } else { :held })
  var found: Span? = none
  for tenths in reverse Setting.gap.low / 10..=Setting.gap.high / 10 {
    gap = 10 * tenths
    level = Level(design.placed(gap, ledge), physics)
    will_do = match column {
      :no_jump => tally.runs_across(level)
      :tapped | :held => tally.window_size(level, path) >= design.wanted_frames()
      :limit => tally.window_size(level, path) > 0
    }

    if will_do {
      found = Span { narrowest: gap, widest: found?.widest else gap }
    } else if found is not none {
      break
    }
  }

  found
}

pub fn cell_text(cell: Span?) -> Text {
  span = cell else return "–"
  widest = wording.setting_value(:gap, span.widest)
  mark = if span.widest == Setting.gap.high { " (page's limit)" } else { "" }
  if span.narrowest == Setting.gap.low { return "{widest}{mark}" }
  if span.narrowest == span.widest { return "exactly {widest}{mark}" }
  "{wording.setting_value(:gap, span.narrowest)} to {widest}{mark}"
}

// The table as tab-separated text, with its headings. No cell has a tab or a quote to escape.
pub fn table_text(rows: [Row]) -> Text {
  var text = "{Setting.ledge.label}\t{Column.all.map(it => it.label).join("\t")}\n"
  for it in rows {
    text.add("{wording.setting_value(:ledge, it.ledge)}\t{it.cells.map(cell_text).join("\t")}\n")
  }

  text
}
