// Says just what's in the city's lines, and proves that nothing counts twice. None of this runs.
part of analyst_routes

spec fn has_no_repeats(districts: [District]) -> Bool {
  every j in 0..districts.size {
    every i in 0..j { districts[i] != districts[j] }
  }
}

spec fn districts_of(started: [TripRow]) -> [District] {
  claim has_no_repeats(result)
  claim every district: District {
    result.has(district) == not disclosure.trips_of(district, started).is_empty()
  }

  last = started.last() else return []
  (others, district) = (districts_of(started[..started.size - 1]), last.1.cell.district())
  if others.has(district) { others } else { others + [district] }
}

// The districts that may be shown for this hour.
spec fn crowds(state: State, hour: Moment) -> [District] {
  claim has_no_repeats(result)
  claim every district: District { result.has(district) == is_crowded(state, hour, district) }

  districts_of(trips_during(state, hour)).filter(district => is_crowded(state, hour, district))
}

spec fn city_figure(state: State, hour: Moment, figure: Figure, now: Moment) -> Int {
  crowds(state, hour)
    .sum(district => trips_there(state, hour, district).sum(row => share(row.1, figure, now)))
}

spec fn city_idle_micros(state: State, hour: Moment) -> Int {
  crowds(state, hour)
    .sum(district => disclosure.total_idle(idle_there(state, hour, district)).micros())
}

// A Duration goes no further than this, which is over 36,000 years.
const most_micros = 1 << 60

// This fixes every field of a line, given its hour.
spec fn CityTotals.is_right(self, state: State, now: Moment) -> Bool {
  totals = @totals.value
  not crowds(state, @from).is_empty()
    and @to == @from + 1h
    and totals.requests == city_figure(state, @from, :requests, now)
    and totals.served == city_figure(state, @from, :served, now)
    and totals.abandoned == city_figure(state, @from, :abandoned, now)
    and totals.open == city_figure(state, @from, :open, now)
    and totals.trips == totals.served + totals.abandoned + totals.open
    and totals.idle_car_minutes.units
      == max(-most_micros, min(city_idle_micros(state, @from), most_micros)) / 6_000_000
}

// Whether there's a line for each of these hours that has a crowd, in order, and nothing else.
spec fn lines_just(city: [CityTotals], state: State, hours: [Moment], now: Moment) -> Bool {
  city.strictly_sorted((a, b) => a.from < b.from)
    and (every line in city { hours.has(line.from) and line.is_right(state, now) })
    and every hour in hours {
      if not crowds(state, hour).is_empty() {
        any line in city { line.from == hour }
      }
    }
}

spec fn is_published_in(period: Period, hour: Moment, now: Moment) -> Bool {
  hour.micros() % (1h).micros() == 0 and period.from <= hour < period.to and now - hour >= 3h
}

// The lines are whole hours that never overlap, so no trip or idle time is in two of them.
spec fn TotalsReport.has_just_its_lines(self, state: State, period: Period, now: Moment) -> Bool {
  @city.strictly_sorted((a, b) => a.from < b.from)
    and (every line in @city {
      is_published_in(period, line.from, now) and line.is_right(state, now)
    })
    and every hour: Moment {
      if is_published_in(period, hour, now) and not crowds(state, hour).is_empty() {
        any line in @city { line.from == hour }
      }
    }
}

proof fn shown_adds_up(shown: Map<District, Tally>, state: State, hour: Moment, now: Moment) {
  require every district: District { shown.has(district) == is_crowded(state, hour, district) }
  require every district, tally in shown {
    disclosure.counts_just(tally, trips_there(state, hour, district), now)
      and tally.idle == disclosure.total_idle(idle_there(state, hour, district))
  }

  claim shown.is_empty() == crowds(state, hour).is_empty()
  claim shown.values().sum(tally => tally.requests) == city_figure(state, hour, :requests, now)
  claim shown.values().sum(tally => tally.served) == city_figure(state, hour, :served, now)
  claim shown.values().sum(tally => tally.abandoned) == city_figure(state, hour, :abandoned, now)
  claim shown.values().sum(tally => tally.open) == city_figure(state, hour, :open, now)
  claim shown.values().sum(tally => tally.idle.micros()) == city_idle_micros(state, hour)

  prove every figure: Figure {
    shown.values().sum(tally => tally.figure(figure)) == city_figure(state, hour, figure, now)
  } by {
    sum_of_values(
      shown,
      crowds(state, hour),
      tally => tally.figure(figure),
      district => trips_there(state, hour, district).sum(row => share(row.1, figure, now)),
    )
  }

  sum_same(shown.values(), tally => tally.requests, tally => tally.figure(:requests))
  sum_same(shown.values(), tally => tally.served, tally => tally.figure(:served))
  sum_same(shown.values(), tally => tally.abandoned, tally => tally.figure(:abandoned))
  sum_same(shown.values(), tally => tally.open, tally => tally.figure(:open))

  sum_of_values(
    shown,
    crowds(state, hour),
    tally => tally.idle.micros(),
    district => disclosure.total_idle(idle_there(state, hour, district)).micros(),
  )
}

proof fn sum_of_values(
  shown: Map<District, Tally>,
  districts: [District],
  of_tally: fn(Tally) -> Int,
  of_district: fn(District) -> Int,
) {
  require has_no_repeats(districts)
  require every district: District { shown.has(district) == districts.has(district) }
  require every district, tally in shown { of_tally(tally) == of_district(district) }

  claim shown.values().sum(of_tally) == districts.sum(of_district)

  sum_same(shown.entry_list(), entry => of_tally(entry.value), entry => of_district(entry.key))
  sum_in_any_order(shown.keys(), districts, of_district)
}

proof fn sum_in_any_order(x: [District], y: [District], f: fn(District) -> Int) {
  require has_no_repeats(x), has_no_repeats(y)
  require every district: District { x.has(district) == y.has(district) }

  claim x.sum(f) == y.sum(f)

  prove every a in x {
    f(a) == y.sum(b => if a == b { f(b) } else { 0 })
  } by {
    taken_once(y, a, f)
  }

  prove every b in y {
    f(b) == x.sum(a => if a == b { f(b) } else { 0 })
  } by {
    taken_once(x, b, _ => f(b))
  }

  sum_by_rows_or_columns(x, y, (a, b) => if a == b { f(b) } else { 0 }, f, f)
}

proof fn taken_once(districts: [District], wanted: District, f: fn(District) -> Int) {
  require has_no_repeats(districts)

  claim districts.sum(district => if district == wanted { f(district) } else { 0 })
    == if districts.has(wanted) { f(wanted) } else { 0 }
}
