// The stored rows that the reports read.
import ./grid { Cell }
import ./state { State, TripKey }
import ./trips { Trip }

pub type TripRow = (TripKey, Trip)

// The trips that started from `from`, up to but not including `to`.
pub fn trips_between(state: State, from: Moment, to: Moment) -> List<TripRow> {
  claim result == state.trips.entries().filter(row => from <= row.0.0 < to)

  found = state.trips.all().from(from).before(to).to_list()
  spec wanted = state.trips.entries().filter(row => from <= row.0.0 < to)
  prove every row in found { from <= row.0.0 < to and state.trips.row(row.0) == row.1 }
  prove every row in found { state.trips.entries().has(row) }
  prove every row in found { wanted.has(row) }
  prove every row in wanted { found.has(row) }
  prove state.trips.entries().strictly_sorted((a, b) => a.0 < b.0)
  proof same_members_sorted(found, wanted, (a, b) => a.0 < b.0)
  found
}

pub spec fn saved_idle(state: State, slot: Moment) -> [(Cell, Duration)] {
  state.idle.entries().filter(row => row.0.0 == slot).map(row => (row.0.1, row.1))
}

// Each cell's idle time in one slot.
pub fn idle_in(state: State, slot: Moment) -> List<(Cell, Duration)> {
  claim result == saved_idle(state, slot)
  claim every (cell, length) in result { state.idle.row((slot, cell)) == length }
  claim every cell: Cell {
    state.idle.row((slot, cell)) is none or any row in result { row.0 == cell }
  }

  claim every j in 0..result.size {
    every i in 0..j { result[i].0 != result[j].0 }
  }

  found = state.idle.all().under(slot).to_list()
  prove every row in found { row.0.0 == slot and state.idle.row(row.0) == row.1 }
  prove found.strictly_sorted((a, b) => a.0 < b.0)
  spec wanted = state.idle.entries().filter(row => row.0.0 == slot)
  prove every row in found { state.idle.entries().has(row) }
  prove every row in found { wanted.has(row) }
  prove every row in wanted { found.has(row) }
  prove state.idle.entries().strictly_sorted((a, b) => a.0 < b.0)
  proof same_members_sorted(found, wanted, (a, b) => a.0 < b.0)
  found.map(row => (row.0.1, row.1))
}
