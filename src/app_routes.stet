// The routes on which apps post what their riders do.
import error
import json { Json }
import server/http { Request, Response }
import server/verbs { Verbs }
import ./access { App }
import ./grid { Latitude, Longitude }
import ./inputs { Name }
import ./state { database, RideRequest }

pub fn add_routes(edit router: http.Router<Text>) { router.write("POST /requests", post_request) }

data NewRequest is Json { request: Name, rider: Name, at: Moment, lat: Latitude, lon: Longitude }

fn post_request(app: App, request: Request, new: NewRequest) -> Response {
  database.write(request, app.caller, (state, tx) => {
    inputs.check_not_in_future(new.at, tx.now)
    key = (app.caller.id, new.request)
    posted = RideRequest { rider: new.rider, at: new.at, cell: grid.cell_at(new.lat, new.lon) }
    if state.bookings.get(key) is some(known) and known != posted {
      fail error.conflict("That id belongs to a different request.", code: "id_reused")
    }

    state.bookings.put(key, posted)
    http.empty(204)
  })
}
