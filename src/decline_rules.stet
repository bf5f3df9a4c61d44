// The rules that tie each request's booking and declining cars to its saved declines.
//
// Nothing here calls declining_cars.stet, or a mistake there would be in the rules too.
import ./bookings { is_no_later }
import ./changes { any_change }
import ./state { BookingKey, DeclineKey, DecliningCars, DecliningCarsKey, State }
import ./trips

// Whether each car's saved decline is still there, and is no later than it was.
pub fn none_is_lost(before: State, after: State) -> Bool {
  after.declines.all_changes(before.declines, (_, old_time, new_time) => {
    is_no_later(new_time, old_time)
  })
}

// Whether no new decline is earlier than its booking says, and no booking has a new time of decline
// unless a car declined it then.
pub fn bookings_have_the_earliest(before: State, after: State) -> Bool {
  none_is_earlier = after.declines.all_changes(before.declines, (key, _, new_time) => {
    is_no_later(after.bookings.get((key.0, key.1))?.declined_at, new_time)
  })

  none_is_made_up = after.bookings.all_changes(before.bookings, (key, old_booking, new_booking) => {
    declined_at = new_booking?.declined_at
    declined_at == old_booking?.declined_at
      or any_change(before.declines, after.declines, (decline, _, new_time) => {
        (decline.0, decline.1) == key and new_time == declined_at
      })
  })

  none_is_earlier and none_is_made_up
}

// Whether each booking knows of a decline that's as early as any car's.
pub spec fn none_is_overlooked(state: State) -> Bool {
  every key: DeclineKey {
    is_no_later(state.bookings.row((key.0, key.1))?.declined_at, state.declines.row(key))
  }
}

// That's true of a new store, and of one that was saved before there were declines.
pub proof fn no_decline_is_overlooked_at_first(state: State) {
  require every key: DeclineKey { state.declines.row(key) is none }

  claim none_is_overlooked(state)
}

// Whether a request's declining cars, unless they're `many`, are just those whose declines count.
pub spec fn has_right_declining_cars(state: State, key: BookingKey) -> Bool {
  booking = state.bookings.row(key) else return true
  request = booking.request else return true
  saved = state.declining_cars.row((request.rider, request.at, key.0, key.1))
  :few(cars) = (saved else DecliningCars.few([])) else return true
  every car: Text {
    cars.has(car)
      == (state.declines.row((key.0, key.1, car)) is some(at)
        and trips.is_in_time(at, request.at, booking.canceled_at))
  }
}

// Whether each row of declining cars is filed under the rider and the time of a saved request.
spec fn has_no_stray_declining_cars(state: State) -> Bool {
  every key: DecliningCarsKey {
    state.declining_cars.row(key) is none
      or (state.bookings.row((key.2, key.3))?.request is some(request)
        and (request.rider, request.at) == (key.0, key.1))
  }
}

// This goes request by request, since older data has no declining cars until it's recounted.
pub spec fn spoils_no_declining_cars(before: State, after: State) -> Bool {
  if none_is_overlooked(before) and has_no_stray_declining_cars(before) {
    has_no_stray_declining_cars(after) and every key: BookingKey {
      if has_right_declining_cars(before, key) { has_right_declining_cars(after, key) }
    }
  }
}

// A new store starts out right, and one from before that table has no stray row.
pub proof fn declining_cars_are_right_at_first(state: State) {
  require every key: DecliningCarsKey { state.declining_cars.row(key) is none }

  claim has_no_stray_declining_cars(state)
  claim every key: BookingKey {
    state.bookings.row(key) is not none or has_right_declining_cars(state, key)
  }
}
