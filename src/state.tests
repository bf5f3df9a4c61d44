// These tests break each rule in `State.rules` on purpose. The routes never do, so nothing else
// would notice if a rule were weakened or removed.

fn is_allowed(before: State, make_edit: fn(edit State)) -> Bool {
  var after = copy before, tx = saved_state.fake_tx("red", Moment.epoch())
  make_edit(edit after)
  saved_state.run_rules(before, after, edit tx)
  tx.broken_rule is none
}

test "what an app has posted is kept" {
  key: BookingKey = ("red", "1")
  at = Moment.epoch()
  var before = State {}
  before.bookings.put(key, Booking { picked_up_at: at })
  expect is_allowed(before, state => state.bookings.put(key, Booking {
    picked_up_at: at,
    canceled_at: at,
  }))

  expect not is_allowed(before, state => state.bookings.put(key, Booking { canceled_at: at }))
  expect not is_allowed(before, state => state.bookings.remove(key))
}
