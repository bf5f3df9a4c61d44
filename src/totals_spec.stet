// Says just what's in a reply to GET /totals, in terms of the stored rows. `totals_report` is
// proved to meet it, and city_lines.stet and privacy.stet go on from there. None of this runs.
part of analyst_routes

import error

// A reply or a refusal, as a value that a proof can compare with another.
type Outcome = replied(TotalsReport) | refused(error.Error)

fn outcome_of(state: State, period: Period, now: Moment) -> Outcome {
  :replied(totals_report(state, period, now) catch refusal { return :refused(refusal) })
}

// Which hours are reported on.

spec fn is_whole_hours(period: Period) -> Bool {
  period.from.micros() % (1h).micros() == 0
    and period.to.micros() % (1h).micros() == 0
    and 0s < period.to - period.from <= 24h
}

// Whether a whole hour starts then, and ended at least 2 hours ago.
spec fn is_published(hour: Moment, now: Moment) -> Bool {
  hour.micros() % (1h).micros() == 0 and now - hour >= 3h
}

spec fn is_published_in(period: Period, hour: Moment, now: Moment) -> Bool {
  period.from <= hour < period.to and is_published(hour, now)
}

// What's stored for an hour, and which of its districts are shown.

spec fn trips_during(state: State, hour: Moment) -> [TripRow] {
  state.trips.entries().filter(row => hour <= row.0.0 < hour + 1h)
}

// The stored trips that started in this district and hour.
spec fn trips_there(state: State, hour: Moment, district: District) -> [TripRow] {
  disclosure.trips_of(district, trips_during(state, hour))
}

spec fn idle_during(state: State, hour: Moment) -> [(Cell, Duration)] {
  rows.saved_idle(state, hour)
    + rows.saved_idle(state, hour + 15m)
    + rows.saved_idle(state, hour + 30m)
    + rows.saved_idle(state, hour + 45m)
}

spec fn idle_there(state: State, hour: Moment, district: District) -> [(Cell, Duration)] {
  disclosure.idle_of(district, idle_during(state, hour))
}

spec fn is_crowded(state: State, hour: Moment, district: District) -> Bool {
  disclosure.different_riders(trips_there(state, hour, district)) >= 10
}

spec fn districts_of(started: [TripRow]) -> [District] {
  claim sums.has_no_repeats(result)
  claim every district: District {
    result.has(district) == not disclosure.trips_of(district, started).is_empty()
  }

  last = started.last() else return []
  (others, district) = (districts_of(started[..started.size - 1]), last.1.cell.district())
  if others.has(district) { others } else { others + [district] }
}

// The districts that may be shown for this hour.
spec fn crowds(state: State, hour: Moment) -> [District] {
  claim sums.has_no_repeats(result)
  claim every district: District { result.has(district) == is_crowded(state, hour, district) }

  districts_of(trips_during(state, hour)).filter(district => is_crowded(state, hour, district))
}

// The figures that analysts are sent.

spec fn is_sent(figure: Figure) -> Bool { figure is :requests | :served | :abandoned | :open }

// Whether each of those is as `expected` says, and the trips are the sum of their outcomes.
spec fn has_figures(totals: Totals, expected: fn(Figure) -> Int) -> Bool {
  totals.requests == expected(:requests)
    and totals.served == expected(:served)
    and totals.abandoned == expected(:abandoned)
    and totals.open == expected(:open)
    and totals.trips == totals.served + totals.abandoned + totals.open
}

spec fn figure_of(started: [TripRow], figure: Figure, now: Moment) -> Int {
  started.sum(row => share(row.1, figure, now))
}

// The districts' rows.

// This fixes every field of a row, given its hour and its district.
spec fn DistrictTotals.is_right(self, state: State, now: Moment) -> Bool {
  district = District { middle: @district }
  (started, totals) = (trips_there(state, @from, district), @totals.value)
  is_crowded(state, @from, district)
    and @to == @from + 1h
    and identical(@center, @district.center())
    and has_figures(totals, figure => figure_of(started, figure, now))
    and totals.idle_car_minutes.units
      == disclosure.total_idle(idle_there(state, @from, district)) / 6s
}

spec fn comes_before(a: DistrictTotals, b: DistrictTotals) -> Bool {
  (a.from, a.district.q, a.district.r) < (b.from, b.district.q, b.district.r)
}

// Whether there's a row for each crowded district in these hours, in order, and nothing else.
spec fn Listing.has_right_districts(self, state: State, hours: [Moment], now: Moment) -> Bool {
  @districts.strictly_sorted(comes_before)
    and (every row in @districts { hours.has(row.from) and row.is_right(state, now) })
    and every hour in hours {
      every district: District {
        if is_crowded(state, hour, district) {
          any row in @districts { row.from == hour and row.district == district.middle }
        }
      }
    }
}

// Whether there's a row for each crowded district, in each of the period's published hours.
spec fn TotalsReport.covers(self, state: State, period: Period, now: Moment) -> Bool {
  every hour: Moment {
    every district: District {
      if is_published_in(period, hour, now) and is_crowded(state, hour, district) {
        any row in @districts { row.from == hour and row.district == district.middle }
      }
    }
  }
}

// Whether the rows are in order, and each is right and is for one of the period's published hours.
spec fn TotalsReport.has_only_right_rows(self, state: State, period: Period, now: Moment) -> Bool {
  @districts.strictly_sorted(comes_before) and every row in @districts {
    is_published_in(period, row.from, now) and row.is_right(state, now)
  }
}

// The city's lines.

spec fn city_figure(state: State, hour: Moment, figure: Figure, now: Moment) -> Int {
  crowds(state, hour).sum(district => figure_of(trips_there(state, hour, district), figure, now))
}

spec fn city_idle_micros(state: State, hour: Moment) -> Int {
  crowds(state, hour)
    .sum(district => disclosure.total_idle(idle_there(state, hour, district)).micros())
}

// A Duration goes no further than this, which is over 36,000 years.
const most_micros = 1 << 60

// This fixes every field of a line, given its hour.
spec fn CityTotals.is_right(self, state: State, now: Moment) -> Bool {
  totals = @totals.value
  not crowds(state, @from).is_empty()
    and @to == @from + 1h
    and @districts_counted == crowds(state, @from).size
    and has_figures(totals, figure => city_figure(state, @from, figure, now))
    and totals.idle_car_minutes.units
      == max(-most_micros, min(city_idle_micros(state, @from), most_micros)) / 6_000_000
}

// Whether there's a line for each of these hours that has a crowd, in order, and nothing else.
spec fn Listing.has_right_city(self, state: State, hours: [Moment], now: Moment) -> Bool {
  @city.strictly_sorted((a, b) => a.from < b.from)
    and (every line in @city { hours.has(line.from) and line.is_right(state, now) })
    and every hour in hours {
      if not crowds(state, hour).is_empty() {
        any line in @city { line.from == hour }
      }
    }
}

// The lines are whole hours that never overlap, so no trip or idle time is in two of them.
spec fn TotalsReport.has_just_its_lines(self, state: State, period: Period, now: Moment) -> Bool {
  @city.strictly_sorted((a, b) => a.from < b.from)
    and (every line in @city {
      is_published_in(period, line.from, now) and line.is_right(state, now)
    })
    and every hour: Moment {
      if is_published_in(period, hour, now) and not crowds(state, hour).is_empty() {
        any line in @city { line.from == hour }
      }
    }
}
