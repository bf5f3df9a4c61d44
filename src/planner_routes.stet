// The reports that only planners may see, since they go down to single cells.
import format { Flat }
import json { Json }
import server/http { Request }
import server/verbs { Verbs }
import ./access { Planner }
import ./grid { Cell, Point }
import ./periods { Period, slot_length }
import ./shortages { Cause }
import ./state { database, State }
import ./tallies { Tally, Totals }

pub fn add_routes(edit router: http.Router<Text>) {
  router.read("GET /cells", list_cells)
  router.read("GET /shortages", list_shortages)
}

data CellTotals is Json { cell: Cell, center: Point, totals: Flat<Totals> }
data CellsReport is Json { cells: List<CellTotals> }

fn list_cells(_: Planner, request: Request, period: Period) -> CellsReport {
  (slots, now) = (period.steps(slot_length), Clock.now())
  database.read(request, state => CellsReport { cells: cell_totals(tally(state, slots, now)) })
}

data Shortage is Json {
  from: Moment,
  to: Moment,
  cause: Cause,
  totals: Flat<Totals>,
  cells: List<CellTotals>,
}

data ShortagesReport is Json { areas: List<Shortage> }

fn list_shortages(_: Planner, request: Request, period: Period) -> ShortagesReport {
  (slots, now) = (period.steps(slot_length), Clock.now())
  database.read(request, state => ShortagesReport {
    areas: slots.flat_map(slot => shortages_in(state, slot, now)),
  })
}

fn shortages_in(state: State, slot: Moment, now: Moment) -> List<Shortage> {
  shortages.areas(tally(state, [slot], now)).map(area => Shortage {
    from: slot,
    to: slot + slot_length,
    cause: area.cause,
    totals: Flat(area.total().totals()),
    cells: cell_totals(area.by_cell),
  })
}

// Reads a slot at a time, so that a city's whole day is never in memory at once.
fn tally(state: State, slots: [Moment], now: Moment) -> Map<Cell, Tally> {
  var by_cell = Map<Cell, Tally>()
  for slot in slots {
    started = state.trips.all().from(slot).before(slot + slot_length).values()
    tallies.add_trips(edit by_cell, started, now)
    for ((_, cell), idle) in state.idle.all().under(slot).to_list() {
      tallies.add_idle(edit by_cell, cell, idle)
    }
  }

  by_cell
}

fn cell_totals(by_cell: Map<Cell, Tally>) -> List<CellTotals> {
  by_cell
    .map((cell, counted) => CellTotals {
      cell,
      center: cell.center(),
      totals: Flat(counted.totals()),
    })
    .sorted_by(row => row.cell)
}
