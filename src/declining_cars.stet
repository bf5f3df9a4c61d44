// Saves the declines that apps post, keeps each request's declining cars, which are those whose
// declines count, and counts an area's. The cars' ids don't leave this module.
import ./bookings { Booking, Event }
import ./decline_rules
import ./grid { Cell }
import ./rows { TripRow }
import ./state { BookingKey, DeclineKey, DecliningCars, DecliningCarsKey, State }
import ./trips { Trip }

// Each decline writes its request's row again, so a row has to be short. Past this many cars,
// looking up the request's declines adds little to the cost of reading them.
const max_in_row = 32

// Call this for each event, once the request's booking has gone from `known` to `booking`.
pub fn record(edit state: State, key: BookingKey, event: Event, known: Booking, booking: Booking) {
  proved require state.bookings.row(key) == booking

  if event is :declined(car, at) {
    keep_earliest(edit state, (key.0, key.1, car), at)
    add(edit state, key, booking, car, at)
  }

  // These two decide which declines count.
  if booking.request != known.request or booking.canceled_at != known.canceled_at {
    rebuild(edit state, key, booking)
  }
}

fn keep_earliest(edit state: State, key: DeclineKey, at: Moment) {
  if state.declines.get(key) is some(known) and known <= at { return }
  state.declines.put(key, at)
}

// Adds a car to a request's declining cars, if its decline counts.
fn add(edit state: State, key: BookingKey, booking: Booking, car: Str, at: Moment) {
  request = booking.request else return
  if not booking.attempt().counts_decline(at) { return }

  filed_under: DecliningCarsKey = (request.rider, request.at, key.0, key.1)
  :few(cars) = (state.declining_cars.get(filed_under) else DecliningCars.few([])) else return
  if cars.has(car) { return }
  state.declining_cars.put(
    filed_under,
    if cars.size < max_in_row { :few(cars + [car]) } else { :many },
  )
}

// Finds a request's declining cars from its saved declines. Those may have come before it, or be
// too late now that it's canceled.
fn rebuild(edit state: State, key: BookingKey, booking: Booking) {
  proved require state.bookings.row(key) == booking

  claim booking.declined_at is none or decline_rules.has_right_declining_cars(state, key)
  claim decline_rules.spoils_no_declining_cars(old state, state)

  request = booking.request else return
  if booking.declined_at is none { return }

  attempt = booking.attempt()
  declines = state.declines.all().under(key).limit(max_in_row + 1).to_list()
  prove every row in declines {
    (row.0.0, row.0.1) == key and state.declines.row(row.0) == row.1
  }

  prove if declines.size <= max_in_row {
    every car: Text {
      if state.declines.row((key.0, key.1, car)) is some(at) {
        declines.has(((key.0, key.1, car), at))
      }
    }
  }

  cars: DecliningCars = if declines.size > max_in_row {
    :many
  } else {
    :few(declines.filter(row => attempt.counts_decline(row.1)).map(row => row.0.2))
  }

  state.declining_cars.put((request.rider, request.at, key.0, key.1), cars)
}

// Does that for each request of one of the rider's trips.
pub fn rebuild_trip(edit state: State, rider: Str, trip: Trip) {
  claim decline_rules.spoils_no_declining_cars(old state, state)

  during = state.bookings
    .all_by(it => it.rider)
    .from((rider, trip.started_at))
    .through((rider, trip.closes_at))
  for (key, booking) in during.to_list() { rebuild(edit state, key, booking) }
}

// The declined trips that started from `from`, up to but not including `to`, by their cells.
pub fn declined_trips(
  state: State,
  from: Moment,
  to: Moment,
  now: Moment,
) -> Map<Cell, List<TripRow>> {
  rows.trips_between(state, from, to)
    .filter(row => row.1.reason(now) == :declined)
    .group_by(row => row.1.cell)
}

// How many different cars have a decline that counts in these trips. Each app has its own car ids.
pub fn count(state: State, declined: [TripRow]) -> Int {
  var cars = Set<(Text, Text)>()
  for ((_, rider), trip) in declined {
    during =
      state.declining_cars.all().from((rider, trip.started_at)).through((rider, trip.closes_at))
    for row in during {
      (_, _, app, id) = row.key()
      match row.value() {
        :few(few) => for car in few { cars.add((app, car)) }
        :many => add_from_declines(edit cars, state, (app, id))
      }
    }
  }

  cars.size
}

fn add_from_declines(edit cars: Set<(Text, Text)>, state: State, key: BookingKey) {
  booking = state.bookings.get(key) else panic("declining cars have a booking")
  attempt = booking.attempt()
  if not attempt.has_decline() { return }

  for decline in state.declines.all().under(key) {
    if attempt.counts_decline(decline.value()) { cars.add((key.0, decline.key().2)) }
  }
}
