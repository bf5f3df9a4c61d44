// Saves what apps post, and keeps each rider's stored trips equal to the fold of their requests.
import ./bookings { Booking, Event, RideRequest }
import ./state { BookingKey, State }
import ./trips { Attempt, Trip }

// Each event folds its trip again while other writers wait. No person comes near this, but an app
// that gave all of its guests one id would.
pub const max_requests_per_trip = 1_000

pub type Refusal = id_reused | trip_too_long

// Returns the booking as it now is. Call it in a change, since it may fail after an edit.
pub fn record(edit state: State, key: BookingKey, event: Event) -> Booking {
  known = state.bookings.get(key) else Booking {}
  booking = known.with_event(event) else fail Refusal.id_reused
  if booking == known { return booking }

  state.bookings.put(key, booking)
  request = booking.request else return booking
  trip = refold(edit state, request)
  if known.request is none and trip.requests > max_requests_per_trip { fail Refusal.trip_too_long }
  booking
}

// Replaces the trips that news of this request can affect, and returns the one that it's in. Late
// news can move a trip's start, join two trips or split one.
fn refold(edit state: State, changed: RideRequest) -> Trip {
  rider = changed.rider
  attempts = affected_attempts(state, changed)
  folded = trips.fold(attempts)

  starts = Set.of(folded.map(trip => trip.started_at))
  span = state.trips
    .all_by(it => it.rider)
    .from((rider, attempts[0].at))
    .through((rider, attempts[attempts.size - 1].at))
  for (started_at, _) in span.keys() {
    if not starts.has(started_at) { state.trips.remove((started_at, rider)) }
  }

  for trip in folded {
    key = (trip.started_at, rider)
    if state.trips.get(key) != some(trip) { state.trips.put(key, trip) }
  }

  folded.last_where(trip => trip.started_at <= changed.at) else panic("each request is in a trip")
}

// The rider's attempts around the changed one. Both ends are places where a trip starts both before
// and after the change, so the rest of the rider's history stays as it is.
fn affected_attempts(state: State, changed: RideRequest) -> List<Attempt> {
  rider = changed.rider
  earlier = state.trips.all_by(it => it.rider).under(rider).through((rider, changed.at))
  since = match earlier.reversed().limit(1).values() {
    [trip] if changed.at <= trip.closes_at => trip.started_at
    else => changed.at
  }

  var attempts = List<Attempt>(), may_join_until = changed.at
  for row in state.bookings.all_by(it => it.rider).under(rider).from((rider, since)) {
    attempt = attempt_of(row.value())
    if attempt.at > may_join_until and state.trips.has((attempt.at, rider)) { break }
    attempts.push(attempt)
    may_join_until = max(may_join_until, attempt.closes_at())
  }

  attempts
}

fn attempt_of(booking: Booking) -> Attempt {
  request = booking.request else panic("only a booking with a request has a rider")
  Attempt {
    at: request.at,
    cell: request.cell,
    canceled_at: booking.canceled_at,
    picked_up_at: booking.picked_up_at,
  }
}
