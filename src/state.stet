// The stored data, and the list of rules that every change to it has to pass.
import server/saved_state { Tx }
import server/store
import ./bookings { Booking }
import ./cars { Report }
import ./decline_rules
import ./grid { Cell }
import ./idle_rules
import ./trip_rules
import ./trips { Trip }

// An app's name, and its own id for a request.
pub type BookingKey = (Text, Text)

// An app's name, and its own ids for a request and for a car that declined it.
pub type DeclineKey = (Text, Text, Text)

// A request's rider and time, followed by its BookingKey. So a trip's requests are side by side.
pub type DecliningCarsKey = (Text, Moment, Text, Text)

// The cars whose declines of one request count, unless too many declined it to fit in one row.
pub type DecliningCars = few(List<Text>) | many

// When a trip started, and its rider.
pub type TripKey = (Moment, Text)

// A fleet's name, and its own id for a car.
pub type CarKey = (Text, Text)

// The version of the rules that the stored trips were folded by. While a recount is under way,
// that's only true of those up to a key, and it goes on `after` that one.
pub data Recount { rules_version: Int, after: TripKey? = none }

pub type State {
  pub bookings: store.Table<BookingKey, Booking, store.OnDisk, BookingIndexes> = store.Table(),

  // When each car first declined a request. Any number may, so they aren't in the booking's row.
  pub declines: store.Table<DeclineKey, Moment, store.OnDisk> = store.Table(),

  // These save a report from looking up each request and its declines. They follow from the two
  // tables above, and only declining_cars.stet edits them. A request with no row has no such cars.
  pub declining_cars: store.Table<DecliningCarsKey, DecliningCars, store.OnDisk> = store.Table(),

  // These follow from the bookings, and only rides.stet edits them.
  pub trips: store.Table<TripKey, Trip, store.OnDisk, TripIndexes> = store.Table(),

  // Version 1 didn't save this.
  pub recount: Recount = Recount { rules_version: 1 },

  // Each car's latest report.
  pub cars: store.Table<CarKey, Report> = store.Table(),

  // The idle time of all cars together, by the start of its slot and its cell.
  pub idle: store.Table<(Moment, Cell), Duration, store.OnDisk> = store.Table(),
}

// A table keeps the name that it was first saved under, so that existing data opens.
pub State is store.Tables { declining_cars as "decliners" }

pub const database = saved_state.Database<State>.new()

// Requests from the same instant come in the order of their keys, and not of their arrival.
pub data BookingIndexes { rider: store.Index<(Text, Moment)> }

BookingIndexes is store.Indexes<BookingKey, Booking> {
  fn add_keys(edit self, _key: BookingKey, booking: Booking) {
    if booking.request is some(request) { @rider.add((request.rider, request.at)) }
  }
}

pub data TripIndexes { rider: store.Index<(Text, Moment)> }

TripIndexes is store.Indexes<TripKey, Trip> {
  fn add_keys(edit self, key: TripKey, _trip: Trip) { @rider.add((key.1, key.0)) }
}

// A rule with a `proved require` is proved for every route, as well as checked at every change.
// That line only works here, and not in a function that this one calls.
pub State is saved_state.Stored {
  fn rules(before: State, after: State, edit tx: Tx) {
    // A new table won't compile until it's listed here.
    State { bookings: _, declines: _, declining_cars: _, trips: _, recount: _, cars: _, idle: _ } =
      after

    kept_posts = tx.keeps_rule("what an app has posted is kept", keeps_each_booking(before, after))
    proved require kept_posts

    no_decline_lost = decline_rules.none_is_lost(before, after)
    kept_declines = tx.keeps_rule("a car's earliest decline is kept", no_decline_lost)
    proved require kept_declines

    has_earliest = decline_rules.bookings_have_the_earliest(before, after)
    tx.guard_rule("a booking has its cars' earliest decline", has_earliest)

    // These two are about every row, so they're proved and never run. The tests that break a rule
    // on purpose set `skips_proof`, or the proofs would fail on them. `keeps_rule` makes the same
    // exception by itself, and package.stet keeps every route from using it.
    if not tx.skips_proof {
      proved require if decline_rules.none_is_overlooked(before) {
        has_earliest and decline_rules.none_is_overlooked(after)
      }

      proved require decline_rules.spoils_no_declining_cars(before, after)
    }

    tx.guard_rule("the trips account for every request", trip_rules.requests_add_up(before, after))
    tx.guard_rule("the trips account for every pickup", trip_rules.pickups_add_up(before, after))

    under_own_start = trip_rules.all_are_under_their_starts(before, after)
    kept_starts = tx.keeps_rule("a trip is stored under its start", under_own_start)
    proved require kept_starts

    tx.guard_rule("a rider's trips don't overlap", trip_rules.none_overlap(before, after))
    are_folded = trip_rules.all_match_their_requests(before, after)
    tx.guard_rule("a trip is the fold of its requests", are_folded)

    only_forward = idle_rules.reports_move_forward(before, after)
    kept_only_forward = tx.keeps_rule("a car's reports only move forward in time", only_forward)
    proved require kept_only_forward

    nothing_else = idle_rules.adds_nothing_else(before, after)
    kept_nothing_else = tx.keeps_rule("only an idle report adds idle time, once", nothing_else)
    proved require kept_nothing_else

    nothing_missed = idle_rules.misses_nothing(before, after)
    kept_nothing_missed = tx.keeps_rule("an idle report's time is added", nothing_missed)
    proved require kept_nothing_missed
  }
}

fn keeps_each_booking(before: State, after: State) -> Bool {
  after.bookings.all_changes(before.bookings, (_, old_booking, new_booking) => {
    was = old_booking else return true
    new_booking is some(booking) and booking.keeps(was)
  })
}
