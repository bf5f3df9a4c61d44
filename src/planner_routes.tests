import sim
import ./bookings { Event, RideRequest }
import ./rides
import ./state { BookingKey }

fn minute(n: Int) -> Moment { Moment.epoch() + n * 1m }

// Few values are drawn, so that trips join, and cars decline both in time and too late.
type Step = Int where 0 <= it <= 8
type Declines = List<(Step, Step)> where it.size <= 6  // Each is a car, and when it declined.
type Cancellations = List<Step> where it.size <= 2

data Story { is_red: Bool, at: Step, cancellations: Cancellations, declines: Declines }

// Three riders each do all of this, so that there's a shortage wherever one of them gives up.
fn posted_in_any_order(stories: [Story]) -> State {
  var events = List<(BookingKey, Event)>()
  for i, story in stories {
    for n, rider in ["ann", "bo", "cy"] {
      key: BookingKey = (if story.is_red { "red" } else { "blue" }, "{rider} {i}")
      at = minute(story.at * 25)
      events.push((key, :requested(RideRequest { rider, at, cell: Cell { q: 0, r: 0 } }, true)))
      for after in story.cancellations { events.push((key, :canceled(at + after * 10m))) }
      for (car, after) in story.declines {
        events.push((key, :declined("{car + n}", at + after * 10m)))
      }
    }
  }

  var state = State {}
  while not events.is_empty() {
    (key, event) = events.swap_remove(Sim.below(events.size))
    _ = rides.record(edit state, key, event)
  }

  state
}

// Reads every booking and every decline.
fn cars_that_declined(state: State, slot: Moment) -> Int {
  var cars = Set<(Text, Text)>()
  for ((app, id, car), declined_at) in state.declines.all().to_list() {
    booking = state.bookings.get((app, id)) else panic("it was posted")
    attempt = booking.attempt()
    is_in_area = rows.trips_between(state, slot, slot + 15m).any((((_, rider), trip)) => {
      booking.request?.rider == rider and trip.started_at <= attempt.at <= trip.closes_at
    })

    if is_in_area and attempt.counts_decline(declined_at) { cars.add((app, car)) }
  }

  cars.size
}

type Stories = List<Story> where it.size <= 8

// Those two tables are in the order of apps' ids, so in a storm each lookup is a separate read of
// the disk.
test "the shortages are exact without looking up each request and its declines" (stories: Stories) {
  state = posted_in_any_order(stories)
  var without_them = copy state
  without_them.bookings.clear()
  without_them.declines.clear()
  for slot in List.filled_by(14, i => minute(i * 15)) {
    areas = shortages_in(state, slot, minute(1440))
    expect areas.sum(area => area.declining_cars) == cars_that_declined(state, slot)
    expect json.encode(shortages_in(without_them, slot, minute(1440))) == json.encode(areas)
  }
}
