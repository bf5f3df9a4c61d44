// Proves that the city's lines count nothing twice, and agree between reports. None of this runs.
part of analyst_routes

// An hour's line doesn't depend on which report it's in.
pub fn reports_agree_on_an_hour(
  state: State,
  one: Period,
  other: Period,
  now: Moment,
) -> ProofOnly<Bool> fails nothing {
  claim result

  (first, second) = (outcome_of(state, one, now), outcome_of(state, other, now))
  proof_only(
    if now >= Moment.epoch() and first is :replied(x) and second is :replied(y) {
      every line in x.city {
        if other.from <= line.from < other.to {
          any same in y.city { identical(line, same) }
        }
      }
    }
  )
}

// Adding up the districts is the same as going once through the hour's stored trips.
pub proof fn no_trip_counts_twice(state: State, hour: Moment, figure: Figure, now: Moment) {
  claim city_figure(state, hour, figure, now)
    == trips_during(state, hour)
      .filter(row => is_crowded(state, hour, row.1.cell.district()))
      .sum(row => share(row.1, figure, now))

  sums.group_by_group(
    crowds(state, hour),
    trips_during(state, hour),
    row => row.1.cell.district(),
    row => share(row.1, figure, now),
    district => figure_of(trips_there(state, hour, district), figure, now),
  )
}

// The same goes for the hour's idle time, if it's an amount that cars could have reported.
pub proof fn no_idle_time_counts_twice(state: State, hour: Moment) {
  require is_possible(idle_during(state, hour))

  claim city_idle_micros(state, hour)
    == idle_during(state, hour)
      .filter(row => is_crowded(state, hour, row.0.district()))
      .sum(row => row.1.micros())

  prove every district in crowds(state, hour) {
    disclosure.total_idle(idle_there(state, hour, district)).micros()
      == idle_there(state, hour, district).sum(row => row.1.micros())
  } by {
    a_part_is_possible(district, idle_during(state, hour))
    total_idle_is_exact(idle_there(state, hour, district))
  }

  sums.group_by_group(
    crowds(state, hour),
    idle_during(state, hour),
    row => row.0.district(),
    row => row.1.micros(),
    district => disclosure.total_idle(idle_there(state, hour, district)).micros(),
  )
}

spec fn is_possible(idle: [(Cell, Duration)]) -> Bool {
  (every row in idle { row.1 >= 0s }) and idle.sum(row => row.1.micros()) <= most_micros
}

proof fn a_part_is_possible(district: District, idle: [(Cell, Duration)]) {
  require every row in idle { row.1 >= 0s }

  claim every row in disclosure.idle_of(district, idle) { row.1 >= 0s }
  claim disclosure.idle_of(district, idle).sum(row => row.1.micros())
    <= idle.sum(row => row.1.micros())
}

proof fn total_idle_is_exact(idle: [(Cell, Duration)]) {
  require is_possible(idle)

  claim disclosure.total_idle(idle).micros() == idle.sum(row => row.1.micros())

  if not idle.is_empty() { total_idle_is_exact(idle[..idle.size - 1]) }
}

proof fn shown_adds_up(shown: Map<District, Tally>, state: State, hour: Moment, now: Moment) {
  require every district: District { shown.has(district) == is_crowded(state, hour, district) }
  require every district, tally in shown {
    disclosure.counts_just(tally, trips_there(state, hour, district), now)
      and tally.idle == disclosure.total_idle(idle_there(state, hour, district))
  }

  claim shown.size == crowds(state, hour).size
  claim shown.values().sum(tally => tally.idle.micros()) == city_idle_micros(state, hour)
  claim every figure: Figure {
    shown.values().sum(tally => tally.figure(figure)) == city_figure(state, hour, figure, now)
  } by {
    sums.values_by_keys(
      shown,
      crowds(state, hour),
      tally => tally.figure(figure),
      district => figure_of(trips_there(state, hour, district), figure, now),
    )
  }

  sums.values_by_keys(shown, crowds(state, hour), _ => 1, _ => 1)
  sums.values_by_keys(
    shown,
    crowds(state, hour),
    tally => tally.idle.micros(),
    district => disclosure.total_idle(idle_there(state, hour, district)).micros(),
  )
}
