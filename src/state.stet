// The stored data, and the rules that every change to it has to pass.
import server/saved_state { Tx }
import server/store
import ./bookings { Booking }
import ./cars { Report }
import ./grid { Cell }
import ./idle_rules
import ./trip_rules
import ./trips { Attempt, Trip }

// An app's name, and its own id for a request.
pub type BookingKey = (Text, Text)

// An app's name, and its own ids for a request and for a car that declined it.
pub type DeclineKey = (Text, Text, Text)

// A request's rider and time, followed by its BookingKey. So a trip's requests are side by side.
pub type DecliningCarsKey = (Text, Moment, Text, Text)

// The cars whose declines of one request count, unless too many declined it to fit in one row.
pub type DecliningCars = few(List<Text>) | many

// When a trip started, and its rider.
pub type TripKey = (Moment, Text)

// A fleet's name, and its own id for a car.
pub type CarKey = (Text, Text)

// The version of the rules that the stored trips were folded by. While a recount is under way,
// that's only true of those up to a key, and it goes on `after` that one.
pub data Recount { rules_version: Int, after: TripKey? = none }

pub type State {
  pub bookings: store.Table<BookingKey, Booking, store.OnDisk, BookingIndexes> = store.Table(),

  // When each car first declined a request. Any number may, so they aren't in the booking's row.
  pub declines: store.Table<DeclineKey, Moment, store.OnDisk> = store.Table(),

  // These save a report from looking up each request and its declines. They follow from the two
  // tables above, and only declining_cars.stet edits them. A request with no row has no such cars.
  pub declining_cars: store.Table<DecliningCarsKey, DecliningCars, store.OnDisk> = store.Table(),

  // These follow from the bookings, and only rides.stet edits them.
  pub trips: store.Table<TripKey, Trip, store.OnDisk, TripIndexes> = store.Table(),

  // Version 1 didn't save this.
  pub recount: Recount = Recount { rules_version: 1 },

  // Each car's latest report.
  pub cars: store.Table<CarKey, Report> = store.Table(),

  // The idle time of all cars together, by the start of its slot and its cell.
  pub idle: store.Table<(Moment, Cell), Duration, store.OnDisk> = store.Table(),
}

// That table was first saved under another name.
pub State is store.Tables { declining_cars as "decliners" }

pub const database = saved_state.Database<State>.new()

// Requests from the same instant come in the order of their keys, and not of their arrival.
pub data BookingIndexes { rider: store.Index<(Text, Moment)> }

BookingIndexes is store.Indexes<BookingKey, Booking> {
  fn add_keys(edit self, _key: BookingKey, booking: Booking) {
    if booking.request is some(request) { @rider.add((request.rider, request.at)) }
  }
}

pub data TripIndexes { rider: store.Index<(Text, Moment)> }

TripIndexes is store.Indexes<TripKey, Trip> {
  fn add_keys(edit self, key: TripKey, _trip: Trip) { @rider.add((key.1, key.0)) }
}

// A loop that edits trips needs this invariant for the proof of the rules.
pub spec fn State.has_new_trips_under_their_starts(self, before: State) -> Bool {
  every key: TripKey {
    @trips.row(key) is none
      or @trips.row(key) == before.trips.row(key)
      or @trips.row(key)?.started_at == key.0
  }
}

// Whether each booking knows of a decline that's as early as any car's.
spec fn State.has_no_overlooked_decline(self) -> Bool {
  every key: DeclineKey {
    bookings.is_no_later(@bookings.row((key.0, key.1))?.declined_at, @declines.row(key))
  }
}

// That's true of a new store, and of one that was saved before there were declines.
pub proof fn no_decline_is_overlooked_at_first(state: State) {
  require every key: DeclineKey { state.declines.row(key) is none }

  claim state.has_no_overlooked_decline()
}

// Whether a request's declining cars, unless they're `many`, are just those whose declines count.
pub spec fn State.has_right_declining_cars(self, key: BookingKey) -> Bool {
  booking = @bookings.row(key) else return true
  request = booking.request else return true
  :few(cars) = (@declining_cars.row((request.rider, request.at, key.0, key.1))
      else DecliningCars.few([]))
    else return true
  attempt = Attempt { at: request.at, cell: request.cell, canceled_at: booking.canceled_at }
  every car: Text {
    cars.has(car) == (@declines.row((key.0, key.1, car)) is some(at) and attempt.is_in_time(at))
  }
}

// Whether each row of declining cars is filed under the rider and the time of a saved request.
spec fn State.has_no_stray_declining_cars(self) -> Bool {
  every key: DecliningCarsKey {
    @declining_cars.row(key) is none
      or (@bookings.row((key.2, key.3))?.request is some(request)
        and (request.rider, request.at) == (key.0, key.1))
  }
}

// This goes request by request, since older data has no declining cars until it's recounted.
pub spec fn State.spoils_no_declining_cars_of(self, before: State) -> Bool {
  if before.has_no_overlooked_decline() and before.has_no_stray_declining_cars() {
    @has_no_stray_declining_cars() and every key: BookingKey {
      if before.has_right_declining_cars(key) { @has_right_declining_cars(key) }
    }
  }
}

// A new store starts out right, and one from before that table has no stray row.
pub proof fn declining_cars_are_right_at_first(state: State) {
  require every key: DecliningCarsKey { state.declining_cars.row(key) is none }

  claim state.has_no_stray_declining_cars()
  claim every key: BookingKey {
    state.bookings.row(key) is not none or state.has_right_declining_cars(key)
  }
}

pub State is saved_state.Stored {
  fn rules(before: State, after: State, edit tx: Tx) {
    // A new table won't compile until it's listed here.
    State { bookings: _, declines: _, declining_cars: _, trips: _, recount: _, cars: _, idle: _ } =
      after

    nothing_lost = after.bookings.all_changes(before.bookings, (_, old_booking, new_booking) => {
      was = old_booking else return true
      new_booking is some(booking) and booking.keeps(was)
    })

    kept_nothing_lost = tx.keeps_rule("what an app has posted is kept", nothing_lost)
    proved require kept_nothing_lost

    no_decline_lost = after.declines.all_changes(before.declines, (_, old_time, new_time) => {
      bookings.is_no_later(new_time, old_time)
    })

    kept_no_decline_lost = tx.keeps_rule("a car's earliest decline is kept", no_decline_lost)
    proved require kept_no_decline_lost

    has_earliest = bookings_have_earliest_declines(before, after)
    tx.guard_rule("a booking has its cars' earliest decline", has_earliest)
    if not tx.skips_proof {
      proved require if before.has_no_overlooked_decline() {
        has_earliest and after.has_no_overlooked_decline()
      }

      proved require after.spoils_no_declining_cars_of(before)
    }

    new_requests =
      after.bookings.total_change(before.bookings, it => if it.request is none { 0 } else { 1 })
    counted_requests = after.trips.total_change(before.trips, trip => trip.requests)
    tx.guard_rule("the trips account for every request", counted_requests == new_requests)

    new_pickups = after.bookings.total_change(before.bookings, it => {
      if it.request is none or it.picked_up_at is none { 0 } else { 1 }
    })

    counted_pickups = after.trips.total_change(before.trips, trip => trip.pickups)
    tx.guard_rule("the trips account for every pickup", counted_pickups == new_pickups)

    // Reports find a trip by its key.
    under_own_start = after.trips.all_changes(before.trips, (key, _, new_trip) => {
      trip = new_trip else return true
      key.0 == trip.started_at
    })

    kept_under_own_start = tx.keeps_rule("a trip is stored under its start", under_own_start)
    proved require kept_under_own_start

    // With the count of requests, these two leave no request out of a trip, or in two.
    tx.guard_rule("a rider's trips don't overlap", trip_rules.none_overlap(before, after))
    are_folded = trip_rules.all_match_their_requests(before, after)
    tx.guard_rule("a trip is the fold of its requests", are_folded)

    // Otherwise a car's minutes could be counted a second time. An idle report may also be ended at
    // its own time, before it has earned any.
    only_forward = after.cars.all_changes(before.cars, (_, old_report, new_report) => {
      was = old_report else return true
      report = new_report else return false
      is_ended = was.availability is :idle and report.availability is not :idle
      report.at > was.at or (report.at == was.at and is_ended)
    })

    kept_only_forward = tx.keeps_rule("a car's reports only move forward in time", only_forward)
    proved require kept_only_forward

    nothing_else = idle_rules.adds_nothing_else(before, after)
    kept_nothing_else = tx.keeps_rule("only an idle report adds idle time, once", nothing_else)
    proved require kept_nothing_else

    nothing_missed = idle_rules.misses_nothing(before, after)
    kept_nothing_missed = tx.keeps_rule("an idle report's time is added", nothing_missed)
    proved require kept_nothing_missed
  }
}

// Whether no new decline is earlier than its booking says, and no booking has a new time of decline
// unless a car declined it then.
fn bookings_have_earliest_declines(before: State, after: State) -> Bool {
  none_is_earlier = after.declines.all_changes(before.declines, (key, _, new_time) => {
    bookings.is_no_later(after.bookings.get((key.0, key.1))?.declined_at, new_time)
  })

  none_is_made_up = after.bookings.all_changes(before.bookings, (key, old_booking, new_booking) => {
    declined_at = new_booking?.declined_at
    declined_at == old_booking?.declined_at
      or not after.declines.all_changes(before.declines, (decline, _, new_time) => {
        (decline.0, decline.1) != key or new_time != declined_at
      })
  })

  none_is_earlier and none_is_made_up
}
