// The rules that tie the stored trips to the requests that they stand for. They run at every
// change. Only the one on keys is proved, since a proof can't follow an index on disk. But
// trip_pieces.stet proves that checking one trip at a time is enough.
//
// Nothing here calls rides.stet or `Booking.attempt`, or a mistake there would be in the check too.
import ./state { State, TripKey }
import ./trips { Attempt, Trip }

// With `none_overlap` and `all_match_their_requests`, this leaves no request out of a trip, or in
// two.
pub fn requests_add_up(before: State, after: State) -> Bool {
  saved = after.bookings.total_change(before.bookings, it => if it.request is none { 0 } else { 1 })
  after.trips.total_change(before.trips, trip => trip.requests) == saved
}

pub fn pickups_add_up(before: State, after: State) -> Bool {
  saved = after.bookings.total_change(before.bookings, it => {
    if it.request is none or it.picked_up_at is none { 0 } else { 1 }
  })

  after.trips.total_change(before.trips, trip => trip.pickups) == saved
}

// Reports find a trip by its key.
pub fn all_are_under_their_starts(before: State, after: State) -> Bool {
  after.trips.all_changes(before.trips, (key, _, new_trip) => {
    trip = new_trip else return true
    key.0 == trip.started_at
  })
}

// A loop that edits trips needs this invariant, to prove the rule above.
pub spec fn has_new_trips_under_their_starts(before: State, after: State) -> Bool {
  every key: TripKey {
    after.trips.row(key) is none
      or after.trips.row(key) == before.trips.row(key)
      or after.trips.row(key)?.started_at == key.0
  }
}

// Whether the change has left each trip clear of its rider's others.
pub fn none_overlap(before: State, after: State) -> Bool {
  after.trips.all_changes(before.trips, (key, old_trip, new_trip) => {
    trip = new_trip else return true

    // Only a trip that's new, or closes later than it did, can have run into another.
    if old_trip is some(was) and trip.closes_at <= was.closes_at { return true }
    match last_trips(after, key.1, trip.closes_at, 2) {
      [last] => last == trip
      [last, previous] => last == trip and previous.closes_at < trip.started_at
      else => false
    }
  })
}

pub fn all_match_their_requests(before: State, after: State) -> Bool {
  touched(before, after).all(it => it.matches_its_requests(after))
}

data StoredTrip { rider: Text, trip: Trip }

// The trips that were added or edited, and those that a request with news is in.
fn touched(before: State, after: State) -> List<StoredTrip> {
  var found = List<StoredTrip>()
  _ = after.trips.all_changes(before.trips, (key, _, new_trip) => {
    if new_trip is some(trip) { found.push(StoredTrip { rider: key.1, trip }) }
    true
  })

  _ = after.bookings.all_changes(before.bookings, (_, _, new_booking) => {
    request = new_booking?.request else return true
    (rider, at) = (request.rider, request.at)
    if found.any(it => it.rider == rider and it.trip.started_at <= at <= it.trip.closes_at) {
      return true
    }

    for trip in last_trips(after, rider, at, 1) { found.push(StoredTrip { rider, trip }) }
    true
  })

  found
}

// Whether the requests that the rider made during this trip fold into just this trip.
fn StoredTrip.matches_its_requests(self, state: State) -> Bool {
  during = state.bookings
    .all_by(it => it.rider)
    .from((@rider, @trip.started_at))
    .through((@rider, @trip.closes_at))

  var attempts = List<Attempt>()
  for row in during {
    booking = row.value()
    request = booking.request else return false
    attempts.push(Attempt {
      at: request.at,
      cell: request.cell,
      canceled_at: booking.canceled_at,
      picked_up_at: booking.picked_up_at,
      declined_at: booking.declined_at,
      reports_declines: booking.reports_declines,
    })
  }

  trips.fold(attempts) == [@trip]
}

// The rider's last trips that had started by `time`, latest first.
fn last_trips(state: State, rider: Str, time: Moment, count: Int) -> List<Trip> {
  state.trips
    .all_by(it => it.rider)
    .under(rider)
    .through((rider, time))
    .reversed()
    .limit(count)
    .values()
}
