// These tests break each rule in `State.rules` on purpose. The routes never do, so nothing else
// would notice if a rule were weakened or removed.
import ./bookings { RideRequest }
import ./cars { Availability }
import ./stories { minute }

// The name of the first rule that this edit breaks, or "".
fn broken_by(before: State, make_edit: fn(edit State)) -> Text {
  var after = copy before, tx = saved_state.fake_tx("red", Moment.epoch())
  make_edit(edit after)
  saved_state.run_rules(before, after, edit tx)
  tx.broken_rule.map(rule => "{rule.text()}") else ""
}

fn is_allowed(before: State, make_edit: fn(edit State)) -> Bool {
  broken_by(before, make_edit) == ""
}

test "what an app has posted is kept" {
  key: BookingKey = ("red", "1")
  at = Moment.epoch()
  var before = State {}
  before.bookings.put(key, Booking { picked_up_at: at })
  expect is_allowed(before, state => state.bookings.put(key, Booking {
    picked_up_at: at,
    canceled_at: at,
  }))

  expect not is_allowed(before, state => state.bookings.put(key, Booking { canceled_at: at }))
  expect not is_allowed(before, state => state.bookings.remove(key))

  before.bookings.put(key, Booking { canceled_at: at })
  expect is_allowed(before, state => state.bookings.put(key, Booking { canceled_at: at - 1s }))
  expect not is_allowed(before, state => state.bookings.put(key, Booking { canceled_at: at + 1s }))

  before.bookings.put(key, Booking { reports_declines: true })
  expect not is_allowed(before, state => state.bookings.put(key, Booking {}))
}

// The rule that's broken if a request that car 7 declined at minute 5 is saved as declined at this
// minute, and these cars' rows are saved or removed.
fn broken_by_declines(earliest: Int?, rows: [(Text, Int?)]) -> Text {
  var before = State {}
  before.bookings.put(("red", "1"), Booking { declined_at: minute(5) })
  before.declines.put(("red", "1", "7"), minute(5))
  broken_by(before, state => {
    state.bookings.put(("red", "1"), Booking { declined_at: earliest.map(minute) })
    for (car, declined) in rows {
      match declined {
        some(at) => state.declines.put(("red", "1", car), minute(at))
        none => state.declines.remove(("red", "1", car))
      }
    }
  })
}

test "a car's earliest decline is kept" {
  expect broken_by_declines(4, [("7", 4)]) == ""
  expect broken_by_declines(5, [("7", 6)]) == "a car's earliest decline is kept"
  expect broken_by_declines(5, [("7", none)]) == "a car's earliest decline is kept"
  expect broken_by_declines(6, [("8", 6)]) == "what an app has posted is kept"
  expect broken_by_declines(none, []) == "what an app has posted is kept"
}

test "a booking has its cars' earliest decline" {
  rule = "a booking has its cars' earliest decline"
  expect broken_by_declines(5, [("8", 6)]) == ""
  expect broken_by_declines(5, [("8", 4)]) == rule
  expect broken_by_declines(3, [("8", 4)]) == rule
  expect broken_by_declines(4, []) == rule
  expect broken_by(State {}, state => state.declines.put(("red", "1", "7"), minute(5))) == rule
}

const here = Cell { q: 0, r: 0 }
const there = Cell { q: 1, r: 0 }

// Saves a request whose id is its rider and its minute.
fn ask(edit state: State, rider: Str, at: Int, canceled: Int? = none, picked_up: Int? = none) {
  state.bookings.put(("red", "{rider}{at}"), Booking {
    request: RideRequest { rider, at: minute(at), cell: here },
    canceled_at: canceled.map(minute),
    picked_up_at: picked_up.map(minute),
  })
}

fn trip_of(start: Int, close: Int, requests: Int = 1, pickups: Int = 0) -> Trip {
  Trip { started_at: minute(start), cell: here, closes_at: minute(close), requests, pickups }
}

fn put_trip(edit state: State, rider: Str, trip: Trip) {
  state.trips.put((trip.started_at, rider), trip)
}

// The rule that's broken by saving Ann's first request, at minute 10, along with this trip.
fn broken_by_first(trip: Trip, picked_up: Int? = none) -> Text {
  broken_by(State {}, state => {
    ask(edit state, "ann", 10, picked_up: picked_up)
    put_trip(edit state, "ann", trip)
  })
}

// Ann has two trips, and Bo has one.
fn with_three_trips() -> State {
  var state = State {}
  for (rider, at) in [("ann", 0), ("ann", 100), ("bo", 0)] {
    ask(edit state, rider, at)
    put_trip(edit state, rider, trip_of(at, at + 60))
  }

  state
}

test "the trips account for every request" {
  rule = "the trips account for every request"
  expect broken_by_first(trip_of(10, 70)) == ""
  expect broken_by_first(trip_of(10, 70, requests: each(0, 2))) == rule
  expect broken_by(State {}, state => ask(edit state, "ann", 0)) == rule
  expect broken_by(with_three_trips(), state => state.trips.remove((minute(0), "bo"))) == rule
}

test "the trips account for every pickup" {
  rule = "the trips account for every pickup"
  expect broken_by_first(trip_of(10, 25, pickups: 1), picked_up: 15) == ""
  expect broken_by_first(trip_of(10, 25), picked_up: 15) == rule
  expect broken_by_first(trip_of(10, 70, pickups: 1)) == rule
}

test "a trip is stored under its start" {
  broken = broken_by(State {}, state => {
    ask(edit state, "ann", 10)
    state.trips.put((minute(20), "ann"), trip_of(10, 70))
  })

  expect broken == "a trip is stored under its start"
}

const not_folded = "a trip is the fold of its requests"

test "a trip has its first request's place and time, and closes when it should" {
  expect broken_by_first(Trip { ..trip_of(10, 70), cell: there }) == not_folded
  expect broken_by_first(trip_of(each(9, 11), 70)) == not_folded
  expect broken_by_first(trip_of(10, each(10, 69, 71))) == not_folded
  expect broken_by_first(trip_of(10, 5)) != ""  // The rule on overlaps is the first to see this.
}

test "a pickup counts for its own trip" {
  for (rider, start, expected) in [
    ("ann", 0, ""),
    ("ann", 100, not_folded),
    ("bo", 0, not_folded),
  ] {
    broken = broken_by(with_three_trips(), state => {
      ask(edit state, "ann", 0, picked_up: 5)
      put_trip(edit state, rider, trip_of(start, start + 15, pickups: 1))
    })

    expect broken == expected
  }
}

test "news of a request can't leave its trip as it was" {
  expect broken_by(with_three_trips(), state => ask(edit state, "ann", 0, canceled: 5))
    == not_folded
  expect is_allowed(with_three_trips(), state => ask(edit state, "ann", 0, canceled: 30))
}

test "a trip says just what its requests do about declines" {
  expect broken_by_first(Trip { ..trip_of(10, 70), has_decline: true }) == not_folded
  expect broken_by_first(Trip { ..trip_of(10, 70), reports_declines: true }) == not_folded

  for (has_decline, expected) in [(true, ""), (false, not_folded)] {
    broken = broken_by(with_three_trips(), state => {
      _ = state.bookings.update(("red", "bo0"), booking => { booking.declined_at = minute(1) })
      state.declines.put(("red", "bo0", "7"), minute(1))
      put_trip(edit state, "bo", Trip { ..trip_of(0, 60), has_decline })
    })

    expect broken == expected
  }
}

test "two trips can't be stored as one" {
  broken = broken_by(with_three_trips(), state => {
    state.trips.remove((minute(100), "ann"))
    put_trip(edit state, "ann", trip_of(0, 160, requests: 2))
  })

  expect broken == not_folded
}

test "a rider's trips don't overlap" {
  rule = "a rider's trips don't overlap"

  // A new trip may neither start during another, nor still be open when the next one starts.
  for (at, close, expected) in [(60, 90, rule), (61, 91, ""), (69, 99, ""), (70, 100, rule)] {
    broken = broken_by(with_three_trips(), state => {
      ask(edit state, "ann", at, canceled: at)
      put_trip(edit state, "ann", trip_of(at, close))
    })

    expect broken == expected
  }

  stretched = broken_by(with_three_trips(), state => {
    ask(edit state, "ann", 0, picked_up: 90)
    put_trip(edit state, "ann", trip_of(0, 100, pickups: 1))
  })

  expect stretched == rule
}

test "a car's reports only move forward in time" {
  car: CarKey = ("taxis", "1")
  first = Report { at: Moment.epoch() + 1h, cell: here, availability: :busy }
  var before = State {}
  before.cars.put(car, first)
  expect is_allowed(before, state => state.cars.put(car, Report { ..first, at: first.at + 1s }))

  rule = "a car's reports only move forward in time"
  expect broken_by(before, state => state.cars.put(car, Report { ..first, at: first.at - 1s }))
    == rule
  expect broken_by(before, state => state.cars.put(car, Report { ..first, cell: there })) == rule
  expect broken_by(before, state => state.cars.remove(car)) == rule
}

test "a report can be replaced at its own time only to end it being idle" {
  car: CarKey = ("taxis", "1")
  (was, next) = (each(Availability.all), each(Availability.all))
  var before = State {}
  before.cars.put(car, Report { at: minute(1), cell: here, availability: was })
  replacement = Report { at: minute(1), cell: there, availability: next }
  expect is_allowed(before, state => state.cars.put(car, replacement))
    == ((was, next) is (:idle, :busy) | (:idle, :offline))
}

// The rule that's broken if a car that reported here at minute 13 reports again at minute 17, and
// these minutes are saved as the idle time of their slots and cells. Slot 0 had 10 minutes here.
fn broken_by_idle(availability: Availability, totals: [(Int, Cell, Int)]) -> Text {
  car: CarKey = ("taxis", "1")
  var before = State {}
  before.cars.put(car, Report { at: minute(13), cell: here, availability })
  before.idle.put((minute(0), here), 10m)
  broken_by(before, state => {
    state.cars.put(car, Report { at: minute(17), cell: there, availability: :idle })
    for (slot, cell, total) in totals { state.idle.put((minute(slot), cell), total * 1m) }
  })
}

test "only an idle report adds idle time, once" {
  rule = "only an idle report adds idle time, once"
  expect broken_by_idle(:idle, [(0, here, 12), (15, here, 2)]) == ""
  expect broken_by_idle(:idle, [(0, here, 14), (15, here, 4)]) == rule
  expect broken_by_idle(:idle, [(0, here, 2), (15, here, 2)]) == rule
  expect broken_by_idle(:idle, [(0, here, 12), (15, there, 2)]) == rule
  expect broken_by_idle(:idle, [(0, here, 12), (15, here, 2), (13, here, 4)]) == rule
  expect broken_by_idle(:busy, []) == ""
  expect broken_by_idle(each(:busy, :offline), [(0, here, 12), (15, here, 2)]) == rule

  var before = State {}
  before.idle.put((minute(0), here), 10m)
  expect broken_by(before, state => state.idle.put((minute(0), here), 11m)) == rule
  expect broken_by(before, state => state.idle.remove((minute(0), here))) == rule
}

test "an idle report's time is added" {
  rule = "an idle report's time is added"
  expect broken_by_idle(:idle, []) == rule
  expect broken_by_idle(:idle, [(0, here, 12)]) == rule
  expect broken_by_idle(:idle, [(15, here, 2)]) == rule
}
