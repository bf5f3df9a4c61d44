// Finds the connected areas where riders gave up during one slot, and says why they did.
import graph
import ./grid { Cell }
import ./tallies { Tally }

// A rider or two who gave up may just have changed their minds.
const min_abandoned_per_area = 3

// It takes this much idle time to say that a car could have taken one trip.
const idle_per_trip = 5m

pub type Cause = lacking_cars | cars_declined

// Whether what apps reported settles the cause, whatever the idle time was.
pub type Basis = reported | guessed

pub data Area { cause: Cause, by_cell: Map<Cell, Tally> }

// At least one trip in five was abandoned. An open trip isn't unmet, since it may yet be served.
fn is_short(tally: Tally) -> Bool { tally.abandoned > 0 and tally.abandoned * 5 >= tally.trips() }

// Cars declined if at least half of the abandoned trips had one. Idle time stands in only where the
// apps haven't said, and only for its own cell's trips, or one taxi rank would speak for half of
// the city.
fn cause_of(cells: [Tally]) -> Cause {
  require not cells.is_empty() and every cell in cells { cell.abandoned > 0 }

  claim if every cell in cells { not has_evidence(cell) } { result is :lacking_cars }
  claim if every cell in cells {
    cell.no_car == 0 and cell.idle / 5m >= cell.figure(:unexplained)
  } {
    result is :cars_declined
  }

  // Where the apps' reports settle it, no amount of idle time can overrule them.
  claim if cells.sum(cell => cell.no_car) * 2 > cells.sum(cell => cell.abandoned) {
    result is :lacking_cars
  }

  claim if cells.sum(cell => cell.declined) * 2 >= cells.sum(cell => cell.abandoned)
      and every cell in cells { cell.figure(:unexplained) >= 0 and cell.idle >= 0s } {
    result is :cars_declined
  }

  had_car = cells.sum(cell => cell.declined + min(cell.unexplained(), cell.idle / idle_per_trip))
  prove had_car <= cells.sum(cell => cell.abandoned - cell.no_car)
  prove cells.sum(cell => cell.abandoned - cell.no_car)
    == cells.sum(cell => cell.abandoned) - cells.sum(cell => cell.no_car)
  if had_car * 2 >= cells.sum(cell => cell.abandoned) { :cars_declined } else { :lacking_cars }
}

pub fn basis_of(total: Tally) -> Basis {
  if total.declined * 2 >= total.abandoned or total.no_car * 2 > total.abandoned {
    :reported
  } else {
    :guessed
  }
}

// Whether there's any sign that a car could have taken one of this cell's abandoned trips.
pub spec fn has_evidence(cell: Tally) -> Bool {
  cell.declined > 0 or (cell.figure(:unexplained) > 0 and cell.idle >= 5m)
}

spec fn Area.has_only_short_cells_of(self, all: Map<Cell, Tally>) -> Bool {
  every cell, tally in @by_cell {
    all.get(cell) == tally
      and tally.abandoned > 0
      and tally.abandoned * 4 >= tally.served + tally.open
  }
}

spec fn Area.blames_only_with_evidence(self) -> Bool {
  @cause is :lacking_cars or any _, tally in @by_cell { has_evidence(tally) }
}

// Returns the areas with the most abandoned trips first.
pub fn areas(by_cell: Map<Cell, Tally>) -> List<Area> {
  // An area has only short cells, with their own tallies.
  claim every area in result { area.has_only_short_cells_of(by_cell) }

  // The harm: drivers are blamed where none declined, and no cell had a car to spare.
  claim every area in result { area.blames_only_with_evidence() }

  short = Set.of(by_cell.keys().filter(cell => is_short(by_cell[cell])))
  var found = List<Area>(), seen = Set<Cell>()
  for start in short.keys().sorted() {
    invariant every area in found {
      area.has_only_short_cells_of(by_cell) and area.blames_only_with_evidence()
    }

    if seen.has(start) { continue }
    connected = graph.reachable([start], cell => cell.neighbors().filter(next => short.has(next)))
    prove every cell in connected.keys() { short.has(cell) }
    seen.add_all(connected)

    inside = Map.of(connected.keys(), cell => (cell, by_cell[cell]))
    area = Area { cause: cause_of(inside.values()), by_cell: inside }
    if area.total().abandoned >= min_abandoned_per_area { found.push(area) }
  }

  found.sorted_by(area => -area.total().abandoned)
}

pub fn Area.total(self) -> Tally { tallies.sum(@by_cell.values()) }
