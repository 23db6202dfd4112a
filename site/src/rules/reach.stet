// How far the hero can reach, for each height of the far ledge.
import ./crossing
import ./design { Design, Setting }
import ./motion { Physics, Press }
import ./run { Level }
import ./tally { Path }
import ./wording

pub table Column | label: Str {
  no_jump        | "No jump"
  tapped         | "Tapped"
  held           | "Held"
  limit          | "At the limit"
}

// An unbroken stretch of gaps, in hundredths of a tile.
pub data Span { narrowest: Int, widest: Int }

// The page tries no wider gap, though the hero may clear one.
pub fn Span.is_at_page_limit(self) -> Bool { @widest == Setting.gap.high }

// A row has a cell for each column, which is none if no gap will do.
pub data Row { ledge: Int, cells: List<Span?> }

pub fn Row.cell(self, column: Column) -> Span? { @cells[Int(column)] }

// The ledge heights that have a row, highest first.
pub fn ledges(design: Design) -> List<Int> {
  claim every ledge: Int {
    result.has(ledge)
      == (ledge == design.ledge or (ledge % 100 == 0 and -600 <= ledge < design.height + 100))
  }

  claim every i in 1..result.size { result[i - 1] > result[i] }

  var found = List<Int>()
  for tiles in reverse Setting.ledge.low / 100..=design.height.ceil_div(100) {
    invariant every ledge: Int {
      found.has(ledge) == (ledge % 100 == 0 and 100 * tiles < ledge < design.height + 100)
    }

    found.push(100 * tiles)
  }

  if not found.has(design.ledge) { found.push(design.ledge) }
  found.sorted_by(ledge => -ledge)
}

// A jump, as far down as any ledge needs it.
pub fn deepest_path(design: Design, physics: Physics, press: Press) -> Path {
  claim result.physics == physics and result.press == press
  claim result.floor == -8 * physics.tile()

  Path(physics, press, Level(design.changed(:ledge, Setting.ledge.low), physics).course.pit_floor)
}

// Whether a design's own gap does what a column says. The strips have these counts too.
spec fn does(design: Design, physics: Physics, column: Column) -> Bool {
  level = Level(design, physics)
  wanted = design.window * design.frame_rate
  match column {
    :no_jump => crossing.runs_across(level)
    :tapped => crossing.window_size(level, design.tap()) * 1000 >= wanted
    :held => crossing.window_size(level, :held) * 1000 >= wanted
    :limit => crossing.window_size(level, :held) >= 1
  }
}

spec fn is_tenth(gap: Int) -> Bool { gap % 10 == 0 and 50 <= gap <= 2000 }

// Every tenth in the stretch will do, no wider one will, and nor will the next narrower one.
spec fn is_true(design: Design, physics: Physics, ledge: Int, column: Column, cell: Span?) -> Bool {
  span = cell else return every gap: Int {
    not (is_tenth(gap) and does(design.placed(gap, ledge), physics, column))
  }

  is_tenth(span.narrowest)
    and is_tenth(span.widest)
    and span.narrowest <= span.widest
    and every gap: Int {
      if is_tenth(gap) and gap >= span.narrowest - 10 {
        does(design.placed(gap, ledge), physics, column) == (span.narrowest <= gap <= span.widest)
      }
    }
}

pub fn row(design: Design, physics: Physics, ledge: Int) -> Row {
  claim result.ledge == ledge
  claim every column: Column { is_true(design, physics, ledge, column, result.cell(column)) }

  Row { ledge, cells: Column.all.map(column => cell(design, physics, ledge, column)) }
}

// A narrower gap isn't always easier, so every tenth is tried, from the widest down.
fn cell(design: Design, physics: Physics, ledge: Int, column: Column) -> Span? {
  claim is_true(design, physics, ledge, column, result)

  path = deepest_path(design, physics, if column == :tapped { design.tap() } else { :held })
  var found: Span? = none
  for tenths in reverse Setting.gap.low / 10..=Setting.gap.high / 10 {
    invariant if found is some(span) {
      span.narrowest == 10 * tenths + 10 and is_tenth(span.widest) and span.narrowest <= span.widest
    }

    invariant every tried: Int {
      if is_tenth(tried) and tried > 10 * tenths {
        does(design.placed(tried, ledge), physics, column)
          == (found is some(span) and tried <= span.widest)
      }
    }

    gap = 10 * tenths
    level = Level(design.placed(gap, ledge), physics)
    will_do = match column {
      :no_jump => tally.runs_across(level)
      :tapped | :held => tally.window_size(level, path) >= design.wanted_frames()
      :limit => tally.window_size(level, path) > 0
    }

    prove will_do == does(design.placed(gap, ledge), physics, column)
    if will_do {
      found = Span { narrowest: gap, widest: found?.widest else gap }
    } else if found is not none {
      break
    }
  }

  found
}

pub fn cell_text(cell: Span?) -> Text {
  span = cell else return "–"
  widest = wording.setting_value(:gap, span.widest)
  mark = if span.is_at_page_limit() { "+" } else { "" }
  if span.narrowest == Setting.gap.low { return "{widest}{mark}" }
  if span.narrowest == span.widest { return "exactly {widest}{mark}" }
  "{wording.setting_value(:gap, span.narrowest)} to {widest}{mark}"
}

// The table as tab-separated text, with its headings. No cell has a tab or a quote to escape.
pub fn table_text(rows: [Row]) -> Text {
  var text = "{Setting.ledge.label}\t{Column.all.map(it => it.label).join("\t")}\n"
  for it in rows {
    text.add("{wording.setting_value(:ledge, it.ledge)}\t{it.cells.map(cell_text).join("\t")}\n")
  }

  text
}
