// Saves what apps post, and keeps each rider's stored trips equal to the fold of their requests.
import ./bookings { Booking, Event, RideRequest }
import ./decline_rules
import ./declining_cars
import ./state { BookingKey, DeclineKey, State }
import ./trip_rules
import ./trips { Attempt, Trip }

// Each event folds its trip again while other writers wait, and an app that gave all of its guests
// one id would make a trip that never ends. One person may retry any number of times, so it's the
// pickups that tell the two apart.
fn is_too_long(trip: Trip) -> Bool { trip.requests > 1_000 and trip.pickups > 100 }

pub type Refusal = id_reused | trip_too_long

// Returns the booking as it now is. Call it in a change, since it may fail after an edit.
pub fn record(edit state: State, key: BookingKey, event: Event) -> Booking {
  // The rules on saved data would also hold if events were refused or dropped.
  claim if succeeds {
    state.bookings.row(key) == result
      and result == ((old state).bookings.row(key) else Booking {}).with_event(event)
  }

  claim every other: BookingKey {
    other == key or state.bookings.row(other) == (old state).bookings.row(other)
  }

  // A decline is saved under its car, unless that car has an earlier one. No other is touched.
  claim every decline: DeclineKey {
    was = (old state).declines.row(decline)
    state.declines.row(decline) == match event {
      :declined(car, at) if decline == (key.0, key.1, car) => min(at, was else at)
      else => was
    }
  }

  claim if succeeds { decline_rules.spoils_no_declining_cars(old state, state) }

  // A cancellation, a pickup, a decline or a repeat is never refused.
  claim if fails {
    event is :requested(request, _) and (old state).bookings.row(key)?.request != request
  }

  // Nor is a new request, unless its trip has had more cars than a person could take.
  claim if fails and (old state).bookings.row(key)?.request is none {
    last refold_around returned folded
      and event is :requested(request, _)
      and trip_of(request, folded).pickups > 100
  }

  known = state.bookings.get(key) else Booking {}
  booking = known.with_event(event) else fail Refusal.id_reused
  if booking != known {
    save(edit state, key, booking, is_new: known.request is none)
  }

  declining_cars.record(edit state, key, event, known, booking)
  booking
}

// Saves a booking that has changed, along with its rider's trips if its request has arrived.
fn save(edit state: State, key: BookingKey, booking: Booking, is_new: Bool) {
  state.bookings.put(key, booking)
  request = booking.request else return
  folded = refold_around(edit state, request)
  if is_new and is_too_long(trip_of(request, folded)) { fail Refusal.trip_too_long }
}

fn trip_of(request: RideRequest, folded: [Trip]) -> Trip {
  folded.last_where(trip => trip.started_at <= request.at) else panic("each request is in a trip")
}

// Replaces the stored trips that news of this request can affect, and returns those that take their
// place. Late news can move a trip's start, join two trips or split one.
pub fn refold_around(edit state: State, changed: RideRequest) -> List<Trip> {
  rider = changed.rider
  Stretch { attempts, stored } = affected_by(state, changed)
  folded = trips.fold(attempts)

  starts = Set.of(folded.map(trip => trip.started_at))
  for trip in stored {
    if not starts.has(trip.started_at) { state.trips.remove((trip.started_at, rider)) }
  }

  for trip in folded {
    invariant trip_rules.has_new_trips_under_their_starts(old state, state)

    if not stored.has(trip) { state.trips.put((trip.started_at, rider), trip) }
  }

  folded
}

// Part of a rider's history, and the trips that are stored for it so far.
data Stretch { attempts: List<Attempt>, stored: List<Trip> }

// The rider's history around the changed request. Both ends are places where a trip starts both
// before and after the change, so the rest of the history stays as it is.
fn affected_by(state: State, changed: RideRequest) -> Stretch {
  rider = changed.rider
  var attempts = List<Attempt>(), stored = List<Trip>()
  var refolded: Trip? = none
  if trip_at(state, rider, changed.at) is some(trip) { stored.push(trip) }

  since = stored.first()?.started_at else changed.at
  for row in state.bookings.all_by(it => it.rider).under(rider).from((rider, since)) {
    attempt = row.value().attempt()
    is_in_last_trip = stored.last() is some(last) and attempt.joins(last)
    if not is_in_last_trip and state.trips.get((attempt.at, rider)) is some(next) {
      if refolded is some(trip) and not attempt.joins(trip) { break }
      stored.push(next)
    }

    attempts.push(attempt)
    refolded = attempt.trip_after(refolded)
  }

  Stretch { attempts, stored }
}

// The rider's stored trip that's open at this time.
fn trip_at(state: State, rider: Str, time: Moment) -> Trip? {
  // Most news is of a trip's first request, and on disk a lookup costs much less than a walk.
  if state.trips.get((time, rider)) is some(trip) { return trip }

  earlier = state.trips.all_by(it => it.rider).under(rider).through((rider, time))
  match earlier.reversed().limit(1).values() {
    [trip] if time <= trip.closes_at => trip
    else => none
  }
}
