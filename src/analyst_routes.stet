// The one report that outside analysts may see.
part totals_spec, city_lines, privacy

import format { Flat }
import json { Json }
import server/http { Request }
import server/verbs { Verbs }
import ./access { Analyst }
import ./disclosure
import ./grid { Cell, District, Point }
import ./periods { Period }
import ./rows { TripRow }
import ./state { database, State }
import ./sums
import ./tallies { Figure, Tally, Totals, share }

pub fn add_routes(edit router: http.Router<Text>) { router.read("GET /totals", list_totals) }

data DistrictTotals is Json {
  from: Moment,
  to: Moment,
  district: Cell,
  center: Point,
  totals: Flat<Totals>,
}

data CityTotals is Json { from: Moment, to: Moment, totals: Flat<Totals>, districts_counted: Int }

data TotalsReport is Json {
  published_until: Moment,
  districts: List<DistrictTotals>,
  city: List<CityTotals>,
}

// privacy.stet's proof is about `totals_report`, so put any new logic there and not here.
fn list_totals(_: Analyst, request: Request, period: Period) -> TotalsReport {
  now = Clock.now()
  database.read(request, state => totals_report(state, period, now))
}

fn totals_report(state: State, period: Period, now: Moment) -> TotalsReport {
  // The proof of privacy would also hold if every period were refused, or hours were left out.
  claim succeeds == is_whole_hours(period)
  claim if succeeds and now >= Moment.epoch() { result.covers(state, period, now) }
  claim if succeeds and now >= Moment.epoch() { result.has_only_right_rows(state, period, now) }
  claim if succeeds and now >= Moment.epoch() { result.has_just_its_lines(state, period, now) }

  published_until = disclosure.published_until(now)
  hours = period.steps(1h).filter(hour => hour < published_until)
  (districts, city) = totals_through(state, hours, now)
  TotalsReport { published_until, districts, city }
}

fn totals_through(
  state: State,
  hours: [Moment],
  now: Moment,
) -> (List<DistrictTotals>, List<CityTotals>) {
  proved require hours.strictly_sorted((a, b) => a < b)

  claim lists_just(result.0, state, hours, now)
  claim lines_just(result.1, state, hours, now)

  var districts = List<DistrictTotals>(), city = List<CityTotals>()
  for done, hour in hours {
    invariant lists_just(districts, state, hours[..done], now)
    invariant lines_just(city, state, hours[..done], now)

    (found, line) = totals_in(state, hour, now)
    districts.append(found)
    if line is some(totals) { city.push(totals) }
  }

  (districts, city)
}

fn totals_in(state: State, from: Moment, now: Moment) -> (List<DistrictTotals>, CityTotals?) {
  claim lists_just(result.0, state, [from], now)
  claim (result.1 is none) == crowds(state, from).is_empty()
  claim if result.1 is some(line) { line.from == from and line.is_right(state, now) }

  started = rows.trips_between(state, from, from + 1h)
  idle = rows.idle_in(state, from)
    + rows.idle_in(state, from + 15m)
    + rows.idle_in(state, from + 30m)
    + rows.idle_in(state, from + 45m)

  shown = disclosure.disclose(started, idle, now)
  prove every district: District {
    if shown.get(district) is some(tally) {
      there = trips_there(state, from, district)
      tally.requests == there.sum(row => share(row.1, :requests, now))
        and tally.served == there.sum(row => share(row.1, :served, now))
        and tally.abandoned == there.sum(row => share(row.1, :abandoned, now))
        and tally.open == there.sum(row => share(row.1, :open, now))
    }
  } by {
    spec tally = shown.get(district) else Tally {}
    prove tally.figure(:requests) == tally.requests
      and tally.figure(:served) == tally.served
      and tally.figure(:abandoned) == tally.abandoned
      and tally.figure(:open) == tally.open
  }

  found = district_totals(shown, from)
  prove every row in found { row.is_right(state, now) }
  proof shown_adds_up(shown, state, from, now)
  (found, city_totals(shown, from))
}

// This counts only the districts that are shown, or subtracting them would give the withheld ones.
fn city_totals(shown: Map<District, Tally>, from: Moment) -> CityTotals? {
  if shown.is_empty() { return none }
  CityTotals {
    from,
    to: from + 1h,
    totals: Flat(tallies.sum(shown.values()).totals()),
    districts_counted: shown.size,
  }
}

fn district_totals(shown: Map<District, Tally>, from: Moment) -> List<DistrictTotals> {
  claim result.strictly_sorted(comes_before)
  claim every row in result {
    row.from == from
      and row.to == from + 1h
      and identical(row.center, row.district.center())
      and shown.get(District { middle: row.district }) is some(tally)
      and row.totals.value.shows(tally)
  }

  claim every district: District {
    if shown.has(district) {
      any row in result { row.district == district.middle }
    }
  }

  // These are sorted so that their order doesn't tell where the hour's first trips were.
  shown
    .map((district, tally) => DistrictTotals {
      from,
      to: from + 1h,
      district: district.middle,
      center: district.middle.center(),
      totals: Flat(tally.totals()),
    })
    .sorted_by(row => row.district)
}
