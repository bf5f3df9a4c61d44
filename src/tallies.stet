// Adds up the trips and the idle time of cars in each cell.
import json { Json }
import ./grid { Cell }
import ./trips { Outcome, Trip }

pub data Tally {
  requests: Int = 0,
  served: Int = 0,
  abandoned: Int = 0,
  open: Int = 0,
  idle: Duration = 0s,
}

pub fn Tally.trips(self) -> Int { @served + @abandoned + @open }

pub fn Tally.add_trip(edit self, trip: Trip, now: Moment) {
  @requests += trip.requests
  match trip.outcome(now) {
    :served => @served += 1
    :abandoned => @abandoned += 1
    :open => @open += 1
  }
}

spec fn count_in(cell: Cell, outcome: Outcome, started: [Trip], now: Moment) -> Int {
  started.count(trip => trip.cell == cell and trip.outcome(now) == outcome)
}

pub fn add_trips(edit by_cell: Map<Cell, Tally>, started: [Trip], now: Moment) {
  // Each trip adds one to just one of three counts, in its own cell.
  claim every cell: Cell {
    (was, tally) = ((old by_cell).get(cell) else Tally {}, by_cell.get(cell) else Tally {})
    tally.served == was.served + count_in(cell, :served, started, now)
      and tally.abandoned == was.abandoned + count_in(cell, :abandoned, started, now)
      and tally.open == was.open + count_in(cell, :open, started, now)
  }

  for trip in started {
    by_cell.get_or_insert(trip.cell, Tally {}).add_trip(trip, now)
  }
}

pub fn add_idle(edit by_cell: Map<Cell, Tally>, cell: Cell, idle: Duration) {
  by_cell.get_or_insert(cell, Tally {}).idle += idle
}

pub fn sum(parts: [Tally]) -> Tally {
  Tally {
    requests: parts.sum(part => part.requests),
    served: parts.sum(part => part.served),
    abandoned: parts.sum(part => part.abandoned),
    open: parts.sum(part => part.open),
    idle: parts.sum(part => part.idle.micros()) * 1us,
  }
}

pub type Minutes = Decimal(1)

// A tally as it's sent.
pub data Totals is Json {
  requests: Int,
  trips: Int,
  served: Int,
  abandoned: Int,
  open: Int,
  idle_car_minutes: Minutes,
}

pub fn Tally.totals(self) -> Totals {
  Totals {
    requests: @requests,
    trips: @trips(),
    served: @served,
    abandoned: @abandoned,
    open: @open,
    idle_car_minutes: Minutes.units(@idle / 6s),  // Whole tenths of a minute.
  }
}
