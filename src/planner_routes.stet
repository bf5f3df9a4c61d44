// The reports that only planners may see, since they go down to single cells.
import format { Flat }
import json { Json }
import server/http { Request }
import server/verbs { Verbs }
import ./access { Planner }
import ./declining_cars
import ./grid { Cell, Point }
import ./periods { Period, slot_length }
import ./rows
import ./shortages { Basis, Cause }
import ./state { database, State }
import ./tallies { Figure, Reasons, Tally, Totals, share, tally_at }

pub fn add_routes(edit router: http.Router<Text>) {
  router.read("GET /cells", list_cells)
  router.read("GET /shortages", list_shortages)
}

data CellTotals is Json { cell: Cell, center: Point, totals: Flat<Totals>, reasons: Flat<Reasons> }
data CellsReport is Json { cells: List<CellTotals> }

fn list_cells(_: Planner, request: Request, period: Period) -> CellsReport {
  (slots, now) = (period.steps(slot_length), Clock.now())
  database.read(request, state => CellsReport { cells: cell_totals(tally(state, slots, now)) })
}

data Shortage is Json {
  from: Moment,
  to: Moment,
  cause: Cause,
  basis: Basis,
  totals: Flat<Totals>,
  reasons: Flat<Reasons>,
  declining_cars: Int,
  cells: List<CellTotals>,
}

data ShortagesReport is Json { areas: List<Shortage> }

fn list_shortages(_: Planner, request: Request, period: Period) -> ShortagesReport {
  (slots, now) = (period.steps(slot_length), Clock.now())
  database.read(request, state => ShortagesReport {
    areas: slots.flat_map(slot => shortages_in(state, slot, now)),
  })
}

fn shortages_in(state: State, slot: Moment, now: Moment) -> List<Shortage> {
  claim every area in result { area.from == slot and area.is_fair(state, now) }

  by_cell = tally(state, [slot], now)
  prove every cell: Cell {
    if shortages.has_evidence(tally_at(by_cell, cell)) {
      has_stored_evidence(state, cell, slot, now)
    }
  }

  areas = shortages.areas(by_cell)

  // This reads the slot's trips a second time, so it's skipped where there's nothing to find.
  declined = if areas.any(area => area.total().declined > 0) {
    declining_cars.declined_trips(state, slot, slot + slot_length, now)
  } else {
    Map()
  }

  var found = List<Shortage>()
  for area in areas {
    invariant every listed in found { listed.from == slot and listed.is_fair(state, now) }

    declined_there = area.by_cell.keys().flat_map(cell => declined.get(cell) else [])
    found.push(Shortage {
      from: slot,
      to: slot + slot_length,
      cause: area.cause,
      basis: shortages.basis_of(area.total()),
      totals: Flat(area.total().totals()),
      reasons: Flat(area.total().reasons()),
      declining_cars: declining_cars.count(state, declined_there),
      cells: cell_totals(area.by_cell),
    })
  }

  found
}

// Drivers are never blamed without evidence that was saved for that area and slot.
spec fn Shortage.is_fair(self, state: State, now: Moment) -> Bool {
  @cause is :lacking_cars or any row in @cells { has_stored_evidence(state, row.cell, @from, now) }
}

// A figure for the stored trips that started in this cell, from `from` up to but not including
// `to`.
spec fn stored_figure(
  state: State,
  cell: Cell,
  figure: Figure,
  from: Moment,
  to: Moment,
  now: Moment,
) -> Int {
  state.trips.entries().sum(row => {
    if from <= row.0.0 < to and row.1.cell == cell { share(row.1, figure, now) } else { 0 }
  })
}

spec fn has_stored_evidence(state: State, cell: Cell, slot: Moment, now: Moment) -> Bool {
  stored_figure(state, cell, :declined, slot, slot + 15m, now) > 0
    or (stored_figure(state, cell, :unexplained, slot, slot + 15m, now) > 0
      and (state.idle.row((slot, cell)) else 0s) >= 5m)
}

spec fn stored_idle(state: State, cell: Cell, slots: [Moment]) -> Duration {
  last = slots.last() else return 0s
  stored_idle(state, cell, slots[..slots.size - 1]) + (state.idle.row((last, cell)) else 0s)
}

// Reads a slot at a time, so that a city's whole day is never in memory at once.
fn tally(state: State, slots: [Moment], now: Moment) -> Map<Cell, Tally> {
  require not slots.is_empty() and periods.are_consecutive(slots, slot_length)

  claim every cell: Cell {
    every figure: Figure {
      tally_at(result, cell).figure(figure)
        == stored_figure(state, cell, figure, slots[0], slots[slots.size - 1] + 15m, now)
    }
  }

  claim every cell: Cell {
    tally_at(result, cell).idle == stored_idle(state, cell, slots)
  }

  var by_cell = Map<Cell, Tally>()
  spec var reached = slots[0]
  for done, slot in slots {
    invariant slots[0] <= reached
      and reached == if done == 0 { slots[0] } else { slots[done - 1] + 15m }
    invariant every cell: Cell {
      every figure: Figure {
        tally_at(by_cell, cell).figure(figure)
          == stored_figure(state, cell, figure, slots[0], reached, now)
      }
    }

    add_slot(edit by_cell, state, slot, now)
    spec reached = slot + 15m
  }

  by_cell
}

fn add_slot(edit by_cell: Map<Cell, Tally>, state: State, slot: Moment, now: Moment) {
  claim every cell: Cell {
    every figure: Figure {
      tally_at(by_cell, cell).figure(figure)
        == tally_at(old by_cell, cell).figure(figure)
          + stored_figure(state, cell, figure, slot, slot + 15m, now)
    }
  }

  claim every cell: Cell {
    tally_at(by_cell, cell).idle
      == tally_at(old by_cell, cell).idle + (state.idle.row((slot, cell)) else 0s)
  }

  started = rows.trips_between(state, slot, slot + slot_length).map(row => row.1)
  tallies.add_trips(edit by_cell, started, now)
  tallies.add_idle(edit by_cell, rows.idle_in(state, slot))
}

fn cell_totals(by_cell: Map<Cell, Tally>) -> List<CellTotals> {
  // Each cell gets one row, with its own totals.
  claim result.size == by_cell.size
  claim every cell, counted in by_cell {
    any row in result {
      row.cell == cell and row.totals.value.shows(counted) and row.reasons.value.shows(counted)
    }
  }

  by_cell
    .map((cell, counted) => CellTotals {
      cell,
      center: cell.center(),
      totals: Flat(counted.totals()),
      reasons: Flat(counted.reasons()),
    })
    .sorted_by(row => row.cell)
}
