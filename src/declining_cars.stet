// Counts the different cars that declined an area's trips. Their ids don't leave this module.
import ./grid { Cell }
import ./rides
import ./rows { TripRow }
import ./state { State }

// The declined trips that started from `from`, up to but not including `to`, by their cells.
pub fn declined_trips(
  state: State,
  from: Moment,
  to: Moment,
  now: Moment,
) -> Map<Cell, List<TripRow>> {
  rows.trips_between(state, from, to)
    .filter(row => row.1.reason(now) == :declined)
    .group_by(row => row.1.cell)
}

// How many different cars have a decline that counts in these trips. Each app has its own car ids.
pub fn count(state: State, declined: [TripRow]) -> Int {
  var cars = Set<(Text, Text)>()
  for ((_, rider), trip) in declined {
    during = state.bookings
      .all_by(it => it.rider)
      .from((rider, trip.started_at))
      .through((rider, trip.closes_at))
    for booking in during {
      attempt = rides.attempt_of(booking.value())
      if not attempt.has_decline() { continue }

      (app, id) = booking.key()
      for decline in state.declines.all().under((app, id)) {
        if attempt.counts_decline(decline.value()) { cars.add((app, decline.key().2)) }
      }
    }
  }

  cars.size
}
