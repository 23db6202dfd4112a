// The reach table and the offers, which are worked out once the sliders have come to rest. Figures
// are kept with the design that they were found for, and only given out while that's the present
// one.
import ./game
import ./history
import ./rules/design { Design, Setting }
import ./rules/offers { Offer }
import ./rules/reach { Column, Row }
import ./workbench

const time_to_settle = 200ms

data FoundRows { basis: Design, rows: List<Row> }
data FoundOffers { design: Design, offers: List<Offer> }

var found_rows: FoundRows? = none
var found_offers: FoundOffers? = none

// The tile size only scales the code, so no figure has to wait for it.
live design = workbench.design.changed(:tile_size, 1)

// A row puts the far ledge where it likes, so it outlasts a move of the real one.
live basis = @design.placed(Setting.gap.low, 0)

pub live ledges = reach.ledges(workbench.design)

// Those of the table's rows that are up to date.
pub live rows: List<Row> = match @found_rows {
  some(found) if found.basis == @basis => found.rows.filter(it => @ledges.has(it.ledge))
  else => []
}

pub live is_complete = @rows.size == @ledges.size

// This may be out of date. It's only for framing the drawing, so that it holds still meanwhile.
pub live last_widest =
  @found_rows?.rows.flat_map(it => it.cells.filter_map(span => span?.widest)).max()

pub fn row(ledge: Int) -> Row? { @rows.first_where(it => it.ledge == ledge) }

task find_rows {
  restart on @basis, @ledges

  await sleep(time_to_settle)
  every_row = @ledges.map(ledge => row(ledge) else reach.row(@basis, workbench.physics, ledge))
  @found_rows = FoundRows { basis: @basis, rows: every_row }
}

// The cell is looked up again, since the design may have changed since it was drawn.
pub fn pick(ledge: Int, column: Column) {
  span = row(ledge)?.cell(column) else return
  game.leave()
  history.load(workbench.design.placed(span.widest, ledge))
  match column {
    :no_jump => return
    :tapped => workbench.choose_jump(:tapped)
    :held | :limit => workbench.choose_jump(:held)
  }
}

pub live held_frames = workbench.window(:held).size
pub live lacks_window = @held_frames < @design.wanted_frames()

// This is none until the offers have been found for the present design.
pub live offered: List<Offer>? = match @found_offers {
  some(found) if found.design == @design => found.offers
  else => none
}

task find_offers {
  run while @lacks_window
  restart on @design

  await sleep(time_to_settle)
  @found_offers = FoundOffers { design: @design, offers: offers.find(@design, workbench.physics) }
}

// Like a cell, the offer is looked up again.
pub fn accept(setting: Setting) {
  offer = @offered?.first_where(it => it.setting == setting) else return
  history.load(workbench.design.changed(setting, offer.value))
}
