// The one report that outside analysts may see.
import format { Flat }
import json { Json }
import server/http { Request }
import server/verbs { Verbs }
import ./access { Analyst }
import ./disclosure
import ./grid { Cell, Point }
import ./periods { Period }
import ./rows
import ./state { database, State }
import ./tallies { Totals }

pub fn add_routes(edit router: http.Router<Text>) { router.read("GET /totals", list_totals) }

data DistrictTotals is Json {
  from: Moment,
  to: Moment,
  district: Cell,
  center: Point,
  totals: Flat<Totals>,
}

data TotalsReport is Json { published_until: Moment, districts: List<DistrictTotals> }

fn list_totals(_: Analyst, request: Request, period: Period) -> TotalsReport {
  now = Clock.now()
  published_until = disclosure.published_until(now)
  hours = period.steps(1h).filter(hour => hour < published_until)
  districts = database.read(request, state => hours.flat_map(hour => totals_in(state, hour, now)))
  TotalsReport { published_until, districts }
}

fn totals_in(state: State, from: Moment, now: Moment) -> List<DistrictTotals> {
  to = from + 1h
  started = rows.trips_between(state, from, to)
  idle = rows.idle_in(state, from)
    + rows.idle_in(state, from + 15m)
    + rows.idle_in(state, from + 30m)
    + rows.idle_in(state, from + 45m)

  // These are sorted so that their order doesn't tell where the hour's first trips were.
  disclosure.disclose(started, idle, now)
    .map((district, tally) => DistrictTotals {
      from,
      to,
      district: district.middle,
      center: district.middle.center(),
      totals: Flat(tally.totals()),
    })
    .sorted_by(row => row.district)
}
