// Proves that what analysts are told doesn't depend on what's withheld. None of this runs.
part of analyst_routes

spec fn differ_only_in_declines(x: [TripRow], y: [TripRow]) -> Bool {
  x.size == y.size and every i in 0..x.size {
    x[i].0 == y[i].0 and x[i].1.without_declines() == y[i].1.without_declines()
  }
}

proof fn declines_change_no_figure(x: [TripRow], y: [TripRow], now: Moment) {
  require differ_only_in_declines(x, y)

  claim disclosure.different_riders(x) == disclosure.different_riders(y)
  claim every figure: Figure {
    if is_sent(figure) { figure_of(x, figure, now) == figure_of(y, figure, now) }
  }

  if not x.is_empty() {
    declines_change_no_figure(x[..x.size - 1], y[..y.size - 1], now)
  }
}

// Whether two states have the same trips and idle time wherever either may be shown. They can
// differ in any way in the other districts and hours, in their bookings and cars, and in all that
// they have on declines.
spec fn agree_where_shown(a: State, b: State, now: Moment) -> Bool {
  every hour: Moment {
    every district: District {
      if is_published(hour, now)
          and (is_crowded(a, hour, district) or is_crowded(b, hour, district)) {
        differ_only_in_declines(trips_there(a, hour, district), trips_there(b, hour, district))
          and idle_there(a, hour, district) == idle_there(b, hour, district)
      }
    }
  }
}

// Two such states give an analyst the same reply, or the same refusal, for any period.
pub fn withheld_rows_change_no_reply(
  a: State,
  b: State,
  period: Period,
  now: Moment,
) -> ProofOnly<Bool> fails nothing {
  claim result

  (first, second) = (outcome_of(a, period, now), outcome_of(b, period, now))
  prove if now >= Moment.epoch()
      and agree_where_shown(a, b, now)
      and first is :replied(x)
      and second is :replied(y) {
    identical(x.districts, y.districts) and identical(x.city, y.city)
  } by {
    if first is :replied(x) and second is :replied(y) {
      same_districts(x, y, a, b, period, now)
      same_city(x, y, a, b, period, now)
    }
  }

  proof_only(if now >= Moment.epoch() and agree_where_shown(a, b, now) { identical(first, second) })
}

proof fn same_districts(
  x: TotalsReport,
  y: TotalsReport,
  a: State,
  b: State,
  period: Period,
  now: Moment,
) {
  require x.covers(a, period, now), x.has_only_right_rows(a, period, now)
  require y.covers(b, period, now), y.has_only_right_rows(b, period, now)
  require agree_where_shown(a, b, now)

  claim identical(x.districts, y.districts)

  prove every row in x.districts {
    any other in y.districts { identical(row, other) }
  } by {
    district = District { middle: row.district }
    declines_change_no_figure(
      trips_there(a, row.from, district),
      trips_there(b, row.from, district),
      now,
    )
    prove is_crowded(b, row.from, district)

    // So the other reply has a row for it too, with the same fields.
    prove row.is_right(b, now)
  }

  prove every row in y.districts {
    any other in x.districts { identical(row, other) }
  } by {
    district = District { middle: row.district }
    declines_change_no_figure(
      trips_there(a, row.from, district),
      trips_there(b, row.from, district),
      now,
    )
    prove is_crowded(a, row.from, district)

    // So the other reply has a row for it too, with the same fields.
    prove row.is_right(a, now)
  }

  same_members_sorted(x.districts, y.districts, comes_before)
}

proof fn same_city(
  x: TotalsReport,
  y: TotalsReport,
  a: State,
  b: State,
  period: Period,
  now: Moment,
) {
  require x.has_just_its_lines(a, period, now), y.has_just_its_lines(b, period, now)
  require agree_where_shown(a, b, now)

  claim identical(x.city, y.city)

  prove every line in x.city {
    any other in y.city { identical(line, other) }
  } by {
    same_sums_for_the_hour(a, b, line.from, now)
  }

  prove every line in y.city {
    any other in x.city { identical(line, other) }
  } by {
    same_sums_for_the_hour(a, b, line.from, now)
  }

  // Both have the same lines, and are in the order of their hours.
  same_members_sorted(x.city, y.city, (first, second) => first.from < second.from)
}

proof fn same_sums_for_the_hour(a: State, b: State, hour: Moment, now: Moment) {
  require agree_where_shown(a, b, now), is_published(hour, now)

  claim crowds(a, hour).size == crowds(b, hour).size
  claim city_idle_micros(a, hour) == city_idle_micros(b, hour)
  claim every figure: Figure {
    if is_sent(figure) {
      city_figure(a, hour, figure, now) == city_figure(b, hour, figure, now)
    }
  } by {
    prove every district in crowds(a, hour) {
      if is_sent(figure) {
        figure_of(trips_there(a, hour, district), figure, now)
          == figure_of(trips_there(b, hour, district), figure, now)
      }
    } by {
      declines_change_no_figure(trips_there(a, hour, district), trips_there(b, hour, district), now)
    }

    sums.in_any_order(
      crowds(a, hour),
      crowds(b, hour),
      district => figure_of(trips_there(b, hour, district), figure, now),
    )
  }

  prove every district: District {
    is_crowded(a, hour, district) == is_crowded(b, hour, district)
  } by {
    if is_crowded(a, hour, district) or is_crowded(b, hour, district) {
      declines_change_no_figure(trips_there(a, hour, district), trips_there(b, hour, district), now)
    }
  }

  sums.in_any_order(crowds(a, hour), crowds(b, hour), _ => 1)
  sum_same(
    crowds(a, hour),
    district => disclosure.total_idle(idle_there(a, hour, district)).micros(),
    district => disclosure.total_idle(idle_there(b, hour, district)).micros(),
  )
  sums.in_any_order(
    crowds(a, hour),
    crowds(b, hour),
    district => disclosure.total_idle(idle_there(b, hour, district)).micros(),
  )
}
