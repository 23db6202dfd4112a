// The card that explains the correction, and measures the jump with and without it.
import fields
import extra/data_table
import ../rules/ideal { Ideal }
import ../rules/motion { Order, Physics }
import ../rules/wording
import ../workbench
import ./chart

table explanation(order: Order) -> Str {
  :velocity_first => "Your loop slows the hero before it moves it, so each frame climbs a little less than the curve does."
  :position_first => "Your loop moves the hero before it slows it, so each frame climbs a little more than the curve does."
  :averaged       => "Your loop follows the curve exactly, except that gravity can only change between frames."
}

data Measures { source: Text, held_height: Text, held_time: Text, tap_height: Text, tap_time: Text }
Measures is fields.Fields

fn ideal_measures() -> Measures {
  (ideal, tap) = (Ideal(workbench.design), workbench.design.tap())
  frame_rate = workbench.design.number(:frame_rate)
  Measures {
    source: "Ideal",
    held_height: wording.fixed(ideal.peak(:held), 2),
    held_time: wording.fixed(ideal.air_time(:held) * frame_rate, 1),
    tap_height: wording.fixed(ideal.peak(tap), 2),
    tap_time: wording.fixed(ideal.air_time(tap) * frame_rate, 1),
  }
}

fn stepped_measures(source: Str, physics: Physics) -> Measures {
  (held, tapped) = (physics.arc(:held), physics.arc(workbench.design.tap()))
  Measures {
    source,
    held_height: wording.fixed(physics.tiles(held.peak()), 2),
    held_time: "{held.air_frames()}",
    tap_height: wording.fixed(physics.tiles(tapped.peak()), 2),
    tap_time: "{tapped.air_frames()}",
  }
}

pub view ComparisonCard() {
  live rows = [
    ideal_measures(),
    stepped_measures("Textbook", workbench.textbook),
    stepped_measures("Corrected", workbench.corrected),
  ]
  live columns = [
    data_table.column("source", "Jump", sortable: false),
    data_table.column("held_height", "Held, tiles high", sortable: false, numeric: true),
    data_table.column("held_time", "Held, frames in air", sortable: false, numeric: true),
    data_table.column("tap_height", "Tapped, tiles high", sortable: false, numeric: true),
    data_table.column("tap_time", "Tapped, frames in air", sortable: false, numeric: true),
  ]
  live table = data_table.table(@rows, row => row.source, @columns)

  <section class="card comparison">
    <header>
      <h2>"What the correction does"</h2>
      <ul class="legend">
        <li class="ideal">"Ideal"</li>
        <li class="textbook">"Textbook"</li>
        <li class="corrected">"Corrected"</li>
      </ul>
    </header>
    <p class="muted">
      "{explanation(workbench.design.order)} The correction tunes the launch speed until the highest frame reaches your height, then the fall until it lands on time, and then the tap."
      if workbench.physics.top_fall_speed is not none {
        " The ideal curve has no top fall speed, so the frames may come down later than it does."
      }
    </p>
    <div class="charts"><chart.WholeChart/><chart.PeakChart/></div>
    <data_table.Table table={@table} label="Ideal and stepped jumps"/>
  </section>
}
