import ./stories { Ride, Story, in_any_order, minute, rides_of, state_after }

// Three riders each do this in one cell and get no car, so that every trip is in a shortage. Some
// of their cars are the same.
fn stranded_together(ride: Ride) -> List<Ride> {
  List.filled_by(3, n => Ride {
    ..ride,
    id: "{n} {ride.id}",
    rider: ["ann", "bo", "cy"][n],
    cell: Cell { q: 0, r: 0 },
    picked_up: none,
    declines: ride.declines.map(((car, at)) => (car + n, at)),
  })
}

// Reads every booking and every decline.
fn cars_that_declined(state: State, slot: Moment) -> Int {
  var cars = Set<(Text, Text)>()
  for ((app, id, car), declined_at) in state.declines.all().to_list() {
    booking = state.bookings.get((app, id)) else panic("it was posted")
    attempt = booking.attempt()
    is_in_area = rows.trips_between(state, slot, slot + 15m).any((((_, rider), trip)) => {
      booking.request?.rider == rider and trip.started_at <= attempt.at <= trip.closes_at
    })

    if is_in_area and attempt.counts_decline(declined_at) { cars.add((app, car)) }
  }

  cars.size
}

type Stories = List<Story> where it.size <= 8

// Those two tables are in the order of apps' ids, so in a storm each lookup is a separate read of
// the disk.
test "the shortages are exact without looking up each request and its declines" (stories: Stories) {
  state = state_after(in_any_order(rides_of(stories).flat_map(stranded_together)))
  var without_them = copy state
  without_them.bookings.clear()
  without_them.declines.clear()
  for slot in List.filled_by(17, i => minute(i * 15)) {
    areas = shortages_in(state, slot, minute(1440))
    expect areas.sum(area => area.declining_cars) == cars_that_declined(state, slot)
    expect json.encode(shortages_in(without_them, slot, minute(1440))) == json.encode(areas)
  }
}
