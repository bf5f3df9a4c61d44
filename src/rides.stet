// Saves what apps post, and keeps each rider's stored trips equal to the fold of their requests.
import ./bookings { Booking, Event, RideRequest }
import ./declining_cars
import ./state { BookingKey, DeclineKey, State }
import ./trips { Attempt, Trip }

// Each event folds its trip again while other writers wait, and an app that gave all of its guests
// one id would make a trip that never ends. One person may retry any number of times, so it's the
// pickups that tell the two apart.
fn is_too_long(trip: Trip) -> Bool { trip.requests > 1_000 and trip.pickups > 100 }

pub type Refusal = id_reused | trip_too_long

// Returns the booking as it now is. Call it in a change, since it may fail after an edit.
pub fn record(edit state: State, key: BookingKey, event: Event) -> Booking {
  // The rules on saved data would also hold if events were refused or dropped.
  claim if succeeds {
    state.bookings.row(key) == result
      and result == ((old state).bookings.row(key) else Booking {}).with_event(event)
  }

  claim every other: BookingKey {
    other == key or state.bookings.row(other) == (old state).bookings.row(other)
  }

  // A decline is saved under its car, unless that car has an earlier one. No other is touched.
  claim every decline: DeclineKey {
    was = (old state).declines.row(decline)
    state.declines.row(decline) == match event {
      :declined(car, at) if decline == (key.0, key.1, car) => min(at, was else at)
      else => was
    }
  }

  claim if succeeds { state.spoils_no_list_of(old state) }

  // A cancellation, a pickup, a decline or a repeat is never refused.
  claim if fails {
    event is :requested(request, _) and (old state).bookings.row(key)?.request != request
  }

  // Nor is a new request, unless its trip has had more cars than a person could take.
  claim if fails and (old state).bookings.row(key)?.request is none {
    last refold returned trip and trip.pickups > 100
  }

  known = state.bookings.get(key) else Booking {}
  booking = known.with_event(event) else fail Refusal.id_reused
  if booking != known { state.bookings.put(key, booking) }
  if event is :declined(car, at) {
    keep_earliest(edit state, (key.0, key.1, car), at)
    declining_cars.add(edit state, key, booking, car, at)
  } else if booking != known {
    declining_cars.relist(edit state, key, booking)
  }

  prove state.spoils_no_list_of(old state)
  if booking == known { return booking }

  request = booking.request else return booking
  trip = refold(edit state, request)
  if known.request is none and is_too_long(trip) { fail Refusal.trip_too_long }
  booking
}

fn keep_earliest(edit state: State, key: DeclineKey, at: Moment) {
  if state.declines.get(key) is some(known) and known <= at { return }
  state.declines.put(key, at)
}

// Replaces the trips that news of this request can affect, and returns the one that it's in. Late
// news can move a trip's start, join two trips or split one.
fn refold(edit state: State, changed: RideRequest) -> Trip {
  folded = replace_trips(edit state, changed.rider, affected_by(state, changed))
  folded.last_where(trip => trip.started_at <= changed.at) else panic("each request is in a trip")
}

// Folds the stored trip that starts with this request again, along with any that it then runs into.
// Returns the trips that take their place.
pub fn refold_from(edit state: State, first: RideRequest) -> List<Trip> {
  replace_trips(edit state, first.rider, affected_by(state, first))
}

// Stores the fold of a stretch in place of its trips, and returns that.
fn replace_trips(edit state: State, rider: Str, stretch: Stretch) -> List<Trip> {
  Stretch { attempts, stored } = stretch
  folded = trips.fold(attempts)

  starts = Set.of(folded.map(trip => trip.started_at))
  for trip in stored {
    if not starts.has(trip.started_at) { state.trips.remove((trip.started_at, rider)) }
  }

  for trip in folded {
    invariant state.has_new_trips_under_their_starts(old state)

    if not stored.has(trip) { state.trips.put((trip.started_at, rider), trip) }
  }

  folded
}

// Part of a rider's history, and the trips that are stored for it so far.
data Stretch { attempts: List<Attempt>, stored: List<Trip> }

// The rider's history around the changed request. Both ends are places where a trip starts both
// before and after the change, so the rest of the history stays as it is.
fn affected_by(state: State, changed: RideRequest) -> Stretch {
  rider = changed.rider
  var attempts = List<Attempt>(), stored = List<Trip>()
  var refolded: Trip? = none
  if trip_at(state, rider, changed.at) is some(trip) { stored.push(trip) }

  since = stored.first()?.started_at else changed.at
  for row in state.bookings.all_by(it => it.rider).under(rider).from((rider, since)) {
    attempt = row.value().attempt()
    is_in_last_trip = stored.last() is some(last) and attempt.at <= last.closes_at
    if not is_in_last_trip and state.trips.get((attempt.at, rider)) is some(next) {
      if refolded is some(trip) and attempt.at > trip.closes_at { break }
      stored.push(next)
    }

    attempts.push(attempt)
    refolded = attempt.trip_after(refolded)
  }

  Stretch { attempts, stored }
}

// The rider's stored trip that's open at this time.
fn trip_at(state: State, rider: Str, time: Moment) -> Trip? {
  // Most news is of a trip's first request, and on disk a lookup costs much less than a walk.
  if state.trips.get((time, rider)) is some(trip) { return trip }

  earlier = state.trips.all_by(it => it.rider).under(rider).through((rider, time))
  match earlier.reversed().limit(1).values() {
    [trip] if time <= trip.closes_at => trip
    else => none
  }
}
