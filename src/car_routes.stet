// The route on which cars post where they are, and whether they're free.
import error
import json { Json }
import server/http { Request, Response }
import server/verbs { Verbs }
import ./access { Fleet }
import ./cars { Availability, Report }
import ./grid { Latitude, Longitude }
import ./inputs { Name }
import ./state { database, CarKey, State }

pub fn add_routes(edit router: http.Router<Text>) { router.write("POST /positions", post_position) }

data Position is Json {
  car: Name,
  at: Moment,
  lat: Latitude,
  lon: Longitude,
  availability: Availability,
}

fn post_position(fleet: Fleet, request: Request, position: Position) -> Response {
  cell = grid.cell_at(position.lat, position.lon)
  database.write(request, access.author(fleet.caller), (state, tx) => {
    inputs.check_time(position.at, tx.now)
    report = Report { at: position.at, cell, availability: position.availability }
    record(edit state, (fleet.caller.id, position.car), report)
    http.empty(204)
  })
}

// Only a car's latest report is kept, so the time before that has been counted for good.
fn record(edit state: State, car: CarKey, report: Report) {
  // The rules on saved data would also hold if reports were refused or dropped.
  claim fails
    == ((old state).cars.row(car) is some(last) and not report.comes_after(last) and report != last)
  claim if succeeds { state.cars.row(car) == report }
  claim if fails {
    (old state).cars.row(car) is some(last) and report.at <= last.at
  }

  // The harm: a car that has said it isn't free goes on earning idle time. Whether or not its
  // report is refused, only a later one can have left it idle.
  claim if report.availability is not :idle {
    state.cars.row(car) is some(saved) and (saved.availability is not :idle or saved.at > report.at)
  }

  if state.cars.get(car) is some(latest) {
    if report == latest { return }
    if not report.comes_after(latest) {
      fail error.conflict("That car has already reported for that time.", code: "out_of_order")
    }

    for spell in latest.idle_until(report.at) {
      key = (spell.slot, spell.cell)
      state.idle.put(key, (state.idle.get(key) else 0s) + spell.length)
    }
  }

  state.cars.put(car, report)
}
