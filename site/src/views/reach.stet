// The card with the widest gaps for each ledge height.
import browser
import fields
import icons { Icon }
import page
import extra/data_table
import widgets/toasts
import ../rules/reach { Column }
import ../rules/wording
import ../survey
import ../workbench
import ./reach_map { ReachMap }

data Line { ledge: Int }
Line is fields.Fields

// A ledge between two whole heights keeps its row as it's dragged, which is quicker to redraw.
fn Line.id(self) -> Text {
  if @ledge % 100 == 0 { "{@ledge}" } else { "between" }
}

action copy_table() {
  skip if running

  if not survey.is_complete { return }
  if await Clipboard.write(reach.table_text(survey.rows)) {
    toasts.show("Table copied", kind: :success)
  } else {
    toasts.show("This browser wouldn't copy the table.", kind: :error)
  }
}

// Pixels of room above the card, in place of what a pick removed from a page that couldn't scroll
// up any further.
var slack = 0.0

task drop_slack {
  restart on workbench.design

  @slack = 0.0
}

// A pick changes the words above the table, and may remove the row of a ledge that was between two
// whole heights. So the page scrolls by as much as the cell moved, before that's painted.
action pick(ledge: Int, column: Column) {
  overlap if running

  cell = page.id_selector(cell_id(ledge, column))
  before = page.rect(cell) else return
  survey.pick(ledge, column)
  @slack = 0.0
  await next_draw()
  after = page.rect(cell) else return
  scroll = window.scroll_y + after.y - before.y
  window.scroll_to(top: scroll, behavior: :instant)
  @slack = max(0.0, -scroll)
}

fn cell_id(ledge: Int, column: Column) -> HtmlName { "reach-{column.name}-{ledge}" }

pub view ReachCard() {
  <section class="card reach" style.margin-top="{@slack}px">
    <header>
      <h2>"How far the hero can reach"</h2>
      <button class="small" disabled={not survey.is_complete} on.click={copy_table()}>
        <Icon name={icons.clipboard}/>"Copy table"
      </button>
    </header>
    <p class="muted">
      "The widest gap in tiles, for each ledge height. Tapped and Held leave the wanted window of {wording.frames(workbench.design.wanted_frames())}, and At the limit takes any held jump that lands. The figures are for this run-up. Pick one to try it."
    </p>
    <div class="sides"><div><ReachTable/><PageLimit/></div><ReachMap/></div>
  </section>
}

view ReachTable() {
  live columns = [data_table.column("ledge", "Ledge height", sortable: false)]
    + Column.all.map(it => data_table.column(it.name, it.label, numeric: true, has_data: false))
  live lines = survey.ledges.map(ledge => Line { ledge })
  live table = data_table.table(@lines, line => line.id(), @columns)

  <data_table.Table
    table={@table}
    label="The widest gaps for each ledge height"
    cards={false}
    class="figures"
    aria-busy={not survey.is_complete}
  >
    view cell(line, field) {
      if Column.from_name(field) is some(column) {
        <Figure ledge={line.ledge} column={column}/>
      } else {
        <Height ledge={line.ledge}/>
      }
    }
  </data_table.Table>
}

view PageLimit() {
  if survey.rows.any(row => row.cells.any(cell => cell is some(span) and span.is_at_page_limit())) {
    <p class="muted page-limit">
      "20+ means at least 20 tiles, which is the widest gap that this page tries."
    </p>
  }
}

view Height(ledge: Int) {
  live is_present = ledge == workbench.design.ledge

  {wording.setting_value(:ledge, ledge)}
  if @is_present { " " <span class="present">"now"</span> }
}

view Figure(ledge: Int, column: Column) {
  live row = survey.row(ledge)

  match @row {
    none => <span class="blank">"…"</span>
    some(found) => {
      text = reach.cell_text(found.cell(column))
      if found.cell(column) is none {
        <span class="blank">{text}</span>
      } else {
        <button
          id={cell_id(ledge, column)}
          class="plain figure {column.name}"
          aria-label="{column.label}, ledge height {wording.setting_value(:ledge, ledge)}: {text}"
          on.click={pick(ledge, column)}
        >
          {text}
        </button>
      }
    }
  }
}
