// These tests break each rule in `State.rules` on purpose. The routes never do, so nothing else
// would notice if a rule were weakened or removed.
import ./bookings { RideRequest }

fn is_allowed(before: State, make_edit: fn(edit State)) -> Bool {
  var after = copy before, tx = saved_state.fake_tx("red", Moment.epoch())
  make_edit(edit after)
  saved_state.run_rules(before, after, edit tx)
  tx.broken_rule is none
}

test "what an app has posted is kept" {
  key: BookingKey = ("red", "1")
  at = Moment.epoch()
  var before = State {}
  before.bookings.put(key, Booking { picked_up_at: at })
  expect is_allowed(before, state => state.bookings.put(key, Booking {
    picked_up_at: at,
    canceled_at: at,
  }))

  expect not is_allowed(before, state => state.bookings.put(key, Booking { canceled_at: at }))
  expect not is_allowed(before, state => state.bookings.remove(key))
}

// Whether the rules allow a first booking along with a trip that has these counts.
fn may_count(is_picked_up: Bool, requests: Int, pickups: Int) -> Bool {
  (at, cell) = (Moment.epoch(), Cell { q: 0, r: 0 })
  request = RideRequest { rider: "ann", at, cell }
  is_allowed(State {}, state => {
    state.bookings.put(("red", "1"), Booking {
      request,
      picked_up_at: if is_picked_up { at } else { none },
    })

    state.trips.put((at, "ann"), Trip { started_at: at, cell, closes_at: at, requests, pickups })
  })
}

test "the trips account for every request" {
  expect may_count(false, 1, 0) and not may_count(false, 0, 0) and not may_count(false, 2, 0)
}

test "the trips account for every pickup" {
  expect may_count(true, 1, 1) and not may_count(true, 1, 0) and not may_count(false, 1, 1)
}

test "a car's reports only move forward in time" {
  car: CarKey = ("taxis", "1")
  first = Report { at: Moment.epoch() + 1h, cell: Cell { q: 0, r: 0 }, availability: :idle }
  var before = State {}
  before.cars.put(car, first)
  expect is_allowed(before, state => state.cars.put(car, Report { ..first, at: first.at + 1s }))
  expect not is_allowed(before, state => state.cars.put(car, Report { ..first, at: first.at - 1s }))
  expect not is_allowed(before, state => state.cars.remove(car))
}
