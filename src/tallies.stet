// Adds up the trips and the idle time of cars in each cell.
import json { Json }
import ./grid { Cell }
import ./trips { Trip }

pub data Tally {
  requests: Int = 0,
  served: Int = 0,
  abandoned: Int = 0,
  open: Int = 0,
  idle: Duration = 0s,

  // These are among the abandoned trips, and the rest of those are unexplained.
  declined: Int = 0,
  no_car: Int = 0,
}

pub fn Tally.trips(self) -> Int { @served + @abandoned + @open }

pub fn Tally.unexplained(self) -> Int { @abandoned - @declined - @no_car }

pub fn Tally.add_trip(edit self, trip: Trip, now: Moment) {
  @requests += trip.requests
  match trip.outcome(now) {
    :served => @served += 1
    :abandoned => @abandoned += 1
    :open => @open += 1
  }

  match trip.reason(now) {
    some(:declined) => @declined += 1
    some(:no_car) => @no_car += 1
    some(:unexplained) | none => {}
  }
}

// Lets one claim speak of all of a tally's counts.
pub type Figure = requests | served | abandoned | open | declined | no_car | unexplained

pub spec fn Tally.figure(self, figure: Figure) -> Int {
  match figure {
    :requests => @requests
    :served => @served
    :abandoned => @abandoned
    :open => @open
    :declined => @declined
    :no_car => @no_car
    :unexplained => @abandoned - @declined - @no_car
  }
}

// What a trip adds to a figure: its requests, one to its outcome, and one to its reason if it's
// abandoned.
pub spec fn share(trip: Trip, figure: Figure, now: Moment) -> Int {
  match (figure, trip.outcome(now)) {
    (:requests, _) => trip.requests
    (:served, :served) | (:abandoned, :abandoned) | (:open, :open) => 1
    (:declined, :abandoned) if trip.has_decline => 1
    (:no_car, :abandoned) if not trip.has_decline and trip.reports_declines => 1
    (:unexplained, :abandoned) if not trip.has_decline and not trip.reports_declines => 1
    else => 0
  }
}

pub proof fn only_an_abandoned_trip_has_a_reason_and_just_one(trip: Trip, now: Moment) {
  claim share(trip, :declined, now) + share(trip, :no_car, now) + share(trip, :unexplained, now)
    == if trip.pickups <= 0 and now > trip.closes_at { 1 } else { 0 }
}

// A cell that isn't listed has nothing.
pub spec fn tally_at(by_cell: Map<Cell, Tally>, cell: Cell) -> Tally {
  by_cell.get(cell) else Tally {}
}

pub fn add_trips(edit by_cell: Map<Cell, Tally>, started: [Trip], now: Moment) {
  // Each trip counts once, in its own cell.
  claim every cell: Cell {
    every figure: Figure {
      tally_at(by_cell, cell).figure(figure)
        == tally_at(old by_cell, cell).figure(figure)
          + started.sum(trip => if trip.cell == cell { share(trip, figure, now) } else { 0 })
    }
  }

  claim every cell: Cell {
    tally_at(by_cell, cell).idle == tally_at(old by_cell, cell).idle
  }

  for trip in started {
    by_cell.get_or_insert(trip.cell, Tally {}).add_trip(trip, now)
  }
}

pub fn add_idle(edit by_cell: Map<Cell, Tally>, idle: [(Cell, Duration)]) {
  proved require every j in 0..idle.size {
    every i in 0..j { idle[i].0 != idle[j].0 }
  }

  claim every (cell, length) in idle {
    tally_at(by_cell, cell).idle == tally_at(old by_cell, cell).idle + length
  }

  claim every cell: Cell {
    (was, tally) = (tally_at(old by_cell, cell), tally_at(by_cell, cell))
    tally == if any row in idle { row.0 == cell } { Tally { ..was, idle: tally.idle } } else { was }
  }

  for done, (cell, length) in idle {
    invariant every i in 0..done {
      tally_at(by_cell, idle[i].0).idle == tally_at(old by_cell, idle[i].0).idle + idle[i].1
    }

    invariant every other: Cell {
      (was, tally) = (tally_at(old by_cell, other), tally_at(by_cell, other))
      tally
        == if any i in 0..done { idle[i].0 == other } {
          Tally { ..was, idle: tally.idle }
        } else {
          was
        }
    }

    by_cell.get_or_insert(cell, Tally {}).idle += length
  }
}

pub fn sum(parts: [Tally]) -> Tally {
  claim every figure: Figure {
    result.figure(figure) == parts.sum(part => part.figure(figure))
  } by {
    cases figure
  }

  Tally {
    requests: parts.sum(part => part.requests),
    served: parts.sum(part => part.served),
    abandoned: parts.sum(part => part.abandoned),
    open: parts.sum(part => part.open),
    idle: parts.sum(part => part.idle.micros()) * 1us,
    declined: parts.sum(part => part.declined),
    no_car: parts.sum(part => part.no_car),
  }
}

pub type Minutes = Decimal(1)

// A tally as it's sent.
pub data Totals is Json {
  requests: Int,
  trips: Int,
  served: Int,
  abandoned: Int,
  open: Int,
  idle_car_minutes: Minutes,
}

pub spec fn Totals.shows(self, tally: Tally) -> Bool {
  (@requests, @served, @abandoned, @open)
      == (tally.requests, tally.served, tally.abandoned, tally.open)
    and @trips == @served + @abandoned + @open
    and @idle_car_minutes.units == tally.idle.micros() / 6_000_000
}

pub fn Tally.totals(self) -> Totals {
  claim result.shows(self)

  Totals {
    requests: @requests,
    trips: @trips(),
    served: @served,
    abandoned: @abandoned,
    open: @open,
    idle_car_minutes: Minutes.units(@idle / 6s),  // Whole tenths of a minute.
  }
}

// What planners are sent beside a tally's totals, and analysts aren't.
pub data Reasons is Json { declined: Int, no_car: Int, unexplained: Int }

pub spec fn Reasons.shows(self, tally: Tally) -> Bool {
  (@declined, @no_car) == (tally.declined, tally.no_car)
    and @declined + @no_car + @unexplained == tally.abandoned
}

pub fn Tally.reasons(self) -> Reasons {
  claim result.shows(self)

  Reasons { declined: @declined, no_car: @no_car, unexplained: @unexplained() }
}
