// The routes on which apps post what their riders do, and which cars declined them.
import error
import json { Json }
import server/http { Request, Response }
import server/verbs { Verbs }
import ./access { App }
import ./bookings { Event, RideRequest }
import ./grid { Latitude, Longitude }
import ./inputs { Name }
import ./rides
import ./state { database }

pub fn add_routes(edit router: http.Router<Text>) {
  router.write("POST /requests", post_request)
  router.write("POST /cancellations", post_cancellation)
  router.write("POST /pickups", post_pickup)
  router.write("POST /declines", post_decline)
}

data NewRequest is Json {
  request: Name,
  rider: Name,
  at: Moment,
  lat: Latitude,
  lon: Longitude,
  reports_declines: Bool = false,
}

data Ending is Json { request: Name, at: Moment }
data Decline is Json { request: Name, car: Name, at: Moment }

fn post_request(app: App, request: Request, new: NewRequest) -> Response {
  // A saved place can't be corrected, so nothing is saved without one. Any real place is passed on.
  claim if new.lat == 0.0 and new.lon == 0.0 { fails and save never called } else { save called }

  // This is what a phone sends until it knows where it is.
  is_missing = new.lat == 0.0 and new.lon == 0.0
  error.check(not is_missing, "Post it again once it has a position.", code: "no_position")

  posted = RideRequest { rider: new.rider, at: new.at, cell: grid.cell_at(new.lat, new.lon) }
  save(app, request, new.request, :requested(posted, new.reports_declines))
}

fn post_cancellation(app: App, request: Request, ending: Ending) -> Response {
  save(app, request, ending.request, :canceled(ending.at))
}

fn post_pickup(app: App, request: Request, ending: Ending) -> Response {
  save(app, request, ending.request, :picked_up(ending.at))
}

fn post_decline(app: App, request: Request, decline: Decline) -> Response {
  save(app, request, decline.request, :declined(decline.car, decline.at))
}

// Responds with 202 if the event has to wait for its request. Other apps' requests may be part of
// the trip, so no response says anything about it, except that it's too long.
fn save(app: App, request: Request, id: Str, event: Event) -> Response {
  database.write(request, access.author(app.caller), (state, tx) => {
    inputs.check_time(event.time(), tx.now)
    booking = rides.record(edit state, (app.caller.id, id), event) catch rides.Refusal(refusal) {
      fail conflict_for(refusal)
    }

    http.empty(if booking.request is none { 202 } else { 204 })
  })
}

fn conflict_for(refusal: rides.Refusal) -> error.Error {
  match refusal {
    :id_reused => error.conflict("That id belongs to a different request.", code: "id_reused")
    :trip_too_long =>
      error.conflict("That trip is too long to be one rider's.", code: "trip_too_long")
  }
}
