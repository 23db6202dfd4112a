// The chosen attempt as numbers, to compare with what a game logs.
import fields
import extra/data_table
import ../rules/commentary
import ../rules/ideal { Ideal }
import ../rules/run { Run }
import ../rules/wording
import ../workbench { tiles }

data Line { frame: Int, front: Text, height: Text, ideal: Text, speed: Text, event: Text }
Line is fields.Fields

fn line_for(run: Run, takeoff: Run, ideal: Ideal) -> Line {
  time = workbench.physics.seconds(run.frame - takeoff.frame)
  ideal_height = tiles(takeoff.body.height) + ideal.height_at(workbench.press(workbench.jump), time)
  Line {
    frame: run.frame,
    front: wording.fixed(tiles(run.front - workbench.level.course.near_edge), 3),
    height: wording.fixed(tiles(run.body.height), 3),
    ideal: wording.fixed(ideal_height, 3),
    speed: wording.fixed(tiles(run.body.speed * workbench.design.frame_rate), 3),
    event: event_on(run),
  }
}

fn event_on(run: Run) -> Str {
  if run.outcome is some(outcome) { return commentary.outcome_label(outcome) }
  since_takeoff = run.frame - workbench.takeoff
  if since_takeoff == 0 { return "Pressed" }
  if workbench.press(workbench.jump) == :tapped(since_takeoff) { "Let go" } else { "" }
}

fn lines() -> List<Line> {
  takeoff = workbench.attempt.get(workbench.takeoff) else return []
  ideal = Ideal(workbench.design)
  workbench.attempt[takeoff.frame..].map(run => line_for(run, takeoff, ideal))
}

// The table is the slowest thing on the page to draw, so it waits until it's asked for.
pub view FramesCard() {
  var is_open = false

  <section class="card frames">
    <header>
      <h2>"Frame by frame"</h2>
      <button class="small" aria-expanded={@is_open} on.click={@is_open = not @is_open}>
        if @is_open { "Hide the numbers" } else { "Show the numbers" }
      </button>
    </header>
    <p class="muted">
      "The {workbench.jump.name} jump from frame {workbench.takeoff}, to compare with what your game logs. Positions are in tiles from the near ledge's corner, before any collision moves the hero, and speed is in tiles a second."
    </p>
    if @is_open { <FramesTable/> }
  </section>
}

view FramesTable() {
  live columns = [
    data_table.column("frame", "Frame", sortable: false, numeric: true),
    data_table.column("front", "Front", sortable: false, numeric: true),
    data_table.column("height", "Height", sortable: false, numeric: true),
    data_table.column("ideal", "Ideal height", sortable: false, numeric: true),
    data_table.column("speed", "Upward speed", sortable: false, numeric: true),
    data_table.column("event", "Event", sortable: false),
  ]
  live table = data_table.table(lines(), line => "{line.frame}", @columns, is_paged: false)

  <data_table.Table
    table={@table}
    label="Every frame of the jump"
    cards={false}
    style.max-height="24rem"
  />
}
