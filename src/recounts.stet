// Folds the stored trips again, and finds their requests' declining cars, if they were saved under
// other rules than today's. That's done in ordinary changes, which pass `State.rules` as a post
// does.
import server/rules
import ./bookings { RideRequest }
import ./decline_rules
import ./declining_cars
import ./rides
import ./state { Recount, State, database }
import ./trip_rules
import ./trips

// A change ends once it has read this many requests, so that it stays small.
const requests_per_change = 5_000

const finished = Recount { rules_version: trips.rules_version }

// Call this before serving, since both posts and reports take the stored trips to be right. If it's
// cut short, the next start goes on from the last change that was saved.
pub fn finish() {
  if database.state().recount == finished { return }

  Log.line("recounting any saved trips by version {trips.rules_version} of the rules")
  while database.state().recount != finished {
    database.change(rules.no_caller(), (state, _) => advance(edit state, requests_per_change))
  }
}

// Takes the next trips in the order of their starts. So each one's rider has no earlier trip that's
// out of date, which a refold relies on.
fn advance(edit state: State, requests: Int) {
  var remaining = state.trips.all()
  if state.recount.rules_version == trips.rules_version and state.recount.after is some(done) {
    remaining = remaining.after(done)
  }

  keys = remaining.limit(requests).keys()
  var recount = finished, read = 0
  for key in keys {
    invariant trip_rules.has_new_trips_under_their_starts(old state, state)
    invariant decline_rules.spoils_no_declining_cars(old state, state)

    if read >= requests { break }
    recount.after = key
    trip = state.trips.get(key) else continue  // An earlier trip has taken its requests.
    first = RideRequest { rider: key.1, at: key.0, cell: trip.cell }
    for refolded in rides.refold_around(edit state, first) {
      declining_cars.rebuild_trip(edit state, first.rider, refolded)
      read += refolded.requests
    }
  }

  state.recount = recount
}
