// The one report that outside analysts may see.
part totals_spec, city_lines, privacy

import format { Flat }
import json { Json }
import server/http { Request }
import server/verbs { Verbs }
import ./access { Analyst }
import ./disclosure
import ./grid { Cell, District, Point }
import ./periods { Period }
import ./rows { TripRow }
import ./state { database, State }
import ./sums
import ./tallies { Figure, Tally, Totals, share }

pub fn add_routes(edit router: http.Router<Text>) { router.read("GET /totals", list_totals) }

data DistrictTotals is Json {
  from: Moment,
  to: Moment,
  district: Cell,
  center: Point,
  totals: Flat<Totals>,
}

data CityTotals is Json { from: Moment, to: Moment, totals: Flat<Totals>, districts_counted: Int }

data TotalsReport is Json {
  published_until: Moment,
  districts: List<DistrictTotals>,
  city: List<CityTotals>,
}

// privacy.stet's proof is about `totals_report`, so put any new logic there and not here.
fn list_totals(_: Analyst, request: Request, period: Period) -> TotalsReport {
  now = Clock.now()
  database.read(request, state => totals_report(state, period, now))
}

fn totals_report(state: State, period: Period, now: Moment) -> TotalsReport {
  // The proof of privacy would also hold if every period were refused, or hours were left out.
  claim succeeds == is_whole_hours(period)
  claim if succeeds and now >= Moment.epoch() { result.covers(state, period, now) }
  claim if succeeds and now >= Moment.epoch() { result.has_only_right_rows(state, period, now) }
  claim if succeeds and now >= Moment.epoch() { result.has_just_its_lines(state, period, now) }

  published_until = disclosure.published_until(now)
  hours = period.steps(1h).filter(hour => hour < published_until)
  Listing { districts, city } = listing_of_hours(state, hours, now)
  TotalsReport { published_until, districts, city }
}

// What a report has for some of its hours.
data Listing { districts: List<DistrictTotals> = [], city: List<CityTotals> = [] }

fn listing_of_hours(state: State, hours: [Moment], now: Moment) -> Listing {
  proved require hours.strictly_sorted((a, b) => a < b)

  claim result.has_right_districts(state, hours, now)
  claim result.has_right_city(state, hours, now)

  var listing = Listing {}
  for done, hour in hours {
    invariant listing.has_right_districts(state, hours[..done], now)
    invariant listing.has_right_city(state, hours[..done], now)

    Listing { districts, city } = listing_of_one_hour(state, hour, now)
    listing.districts.append(districts)
    listing.city.append(city)
  }

  listing
}

fn listing_of_one_hour(state: State, from: Moment, now: Moment) -> Listing {
  claim result.has_right_districts(state, [from], now)
  claim result.has_right_city(state, [from], now)

  started = rows.trips_between(state, from, from + 1h)
  idle = rows.idle_in(state, from)
    + rows.idle_in(state, from + 15m)
    + rows.idle_in(state, from + 30m)
    + rows.idle_in(state, from + 45m)

  shown = disclosure.disclose(started, idle, now)
  districts = district_totals(shown, from)
  prove every row in districts { row.is_right(state, now) }
  proof shown_adds_up(shown, state, from, now)
  Listing { districts, city: if shown.is_empty() { [] } else { [city_totals(shown, from)] } }
}

// This counts only the districts that are shown, or subtracting them would give the withheld ones.
fn city_totals(shown: Map<District, Tally>, from: Moment) -> CityTotals {
  CityTotals {
    from,
    to: from + 1h,
    totals: Flat(tallies.sum(shown.values()).totals()),
    districts_counted: shown.size,
  }
}

fn district_totals(shown: Map<District, Tally>, from: Moment) -> List<DistrictTotals> {
  claim result.strictly_sorted(comes_before)
  claim every row in result {
    row.from == from
      and row.to == from + 1h
      and identical(row.center, row.district.center())
      and shown.get(District { middle: row.district }) is some(tally)
      and row.totals.value.shows(tally)
  }

  claim every district: District {
    if shown.has(district) {
      any row in result { row.district == district.middle }
    }
  }

  // These are sorted so that their order doesn't tell where the hour's first trips were.
  shown
    .map((district, tally) => DistrictTotals {
      from,
      to: from + 1h,
      district: district.middle,
      center: district.middle.center(),
      totals: Flat(tally.totals()),
    })
    .sorted_by(row => row.district)
}
