import ./grid { Cell }
import ./stories { Ride, Story, in_any_order, minute, record_all, rides_of }

fn requested(rider: Str, at: Int, reports_declines: Bool = false) -> Event {
  :requested(RideRequest { rider, at: minute(at), cell: Cell { q: 0, r: 0 } }, reports_declines)
}

fn post(edit state: State, id: Int, event: Event) { _ = record(edit state, ("red", "{id}"), event) }

// Each trip's first minute, and its number of requests.
fn summary(state: State) -> List<(Int, Int)> {
  state.trips.all().values().map(trip => (trip.started_at.seconds() / 60, trip.requests))
}

test "late news joins trips, moves their start and splits them" {
  var state = State {}
  post(edit state, 1, requested("ann", 10))
  post(edit state, 2, requested("ann", 110))
  expect summary(state) == [(10, 1), (110, 1)]
  post(edit state, 3, requested("ann", 60))
  expect summary(state) == [(10, 3)]
  post(edit state, 4, requested("ann", 5))
  expect summary(state) == [(5, 4)]
  post(edit state, 1, :picked_up(minute(20)))
  expect summary(state) == [(5, 2), (60, 2)]
}

test "each car's earliest decline is saved, and the booking has the earliest of all" {
  var state = State {}, unsent: List<(Text, Int)> = [("7", 4), ("7", 6), ("7", 4), ("8", 5)]
  while not unsent.is_empty() {
    (car, at) = unsent.swap_remove(each(0..unsent.size))
    post(edit state, 1, :declined(car, minute(at)))
  }

  expect state.declines.all().to_list()
    == [(("red", "1", "7"), minute(4)), (("red", "1", "8"), minute(5))]
  expect state.bookings.get(("red", "1")) == Booking { declined_at: minute(4) }
}

test "a request reports its declines if any post of it says so" {
  var state = State {}
  (first, second) = (each(false, true), each(false, true))
  post(edit state, 1, requested("ann", 0, reports_declines: first))
  post(edit state, 1, requested("ann", 0, reports_declines: second))
  expect post(edit state, 1, requested("bo", 0, reports_declines: true)) fails Refusal.id_reused
  expect state.bookings.get(("red", "1"))?.reports_declines == (first or second)
}

fn fold_of(history: [Booking]) -> List<Trip> {
  trips.fold(history.map(it => it.attempt()).sorted_by(it => it.at))
}

// Saves one rider's requests, and folds them just once, since that's much faster.
fn with_history(history: [Booking]) -> State {
  var state = State {}
  for i, booking in history { state.bookings.put(("red", "earlier {i}"), booking) }
  if history.first()?.request is some(first) {
    for trip in fold_of(history) { state.trips.put((trip.started_at, first.rider), trip) }
  }

  state
}

fn ann_asked(at: Moment) -> Booking {
  Booking { request: RideRequest { rider: "ann", at, cell: Cell { q: 0, r: 0 } } }
}

// Each trip's requests and pickups.
fn counts(state: State) -> List<(Int, Int)> {
  state.trips.all().values().map(trip => (trip.requests, trip.pickups))
}

test "a rider whose app has retried every 2 seconds is served by the car that another app sends" {
  var state = with_history(List.filled_by(1_000, i => ann_asked(minute(0) + i * 2s)))
  _ = record(edit state, ("blue", "1"), requested("ann", 35))
  _ = record(edit state, ("blue", "1"), :picked_up(minute(40)))
  expect counts(state) == [(1_001, 1)]
}

test "late news of a hotel desk's first trip doesn't read all of its later ones" {
  // Every 20 minutes it asks twice, gets one car and forgets the other request.
  var state = with_history(List.filled_by(1_000, i => {
    at = minute(i / 2 * 20 + i % 2)
    Booking { ..ann_asked(at), picked_up_at: if i % 2 == 1 { at + 4m } else { none } }
  }))

  booking = record(edit state, ("red", "earlier 1"), :picked_up(minute(6)))
  expect counts(state) == List.filled(500, (2, 1))
  expect affected_by(state, booking.request else panic("it has one")).attempts.size == 2
}

// One trip with a request each minute, of which the last few were picked up.
fn shared_id(requests: Int, pickups: Int) -> State {
  with_history(List.filled_by(requests, i => Booking {
    ..ann_asked(minute(i)),
    picked_up_at: if i >= requests - pickups { minute(i + 1) } else { none },
  }))
}

test "a trip that's too long to be one person's takes no more requests, but takes their endings" {
  var state = shared_id(1_000, pickups: 101)
  var refused = copy state
  expect post(edit refused, 1, requested("ann", 7)) fails Refusal.trip_too_long
  _ = record(edit state, ("red", "earlier 0"), :canceled(minute(1)))
  _ = record(edit state, ("red", "earlier 898"), :picked_up(minute(900)))
  expect counts(state) == [(1_000, 102)]
}

test "it takes both the requests and the pickups to make a trip too long" {
  (requests, pickups) = each((999, 101), (1_000, 100))
  var state = shared_id(requests, pickups)
  post(edit state, 1, requested("ann", 7))
  expect counts(state) == [(requests + 1, pickups)]
}

test "in whatever order events arrive, the trips are the fold of each whole history" (
  stories: List<Story>,
) {
  var state = State {}
  for it in in_any_order(rides_of(stories)) {
    _ = record(edit state, it.key, it.event)
    for rider in ["ann", "anna"] {
      history = state.bookings.all().values().filter(booking => booking.request?.rider == rider)
      stored = state.trips.all().to_list().filter((((_, whose), _)) => whose == rider)
      expect stored.map(((_, trip)) => trip) == fold_of(history)
    }
  }
}

test "an event reads no trips but its own and those that it changes" (stories: List<Story>) {
  var state = State {}
  for it in in_any_order(rides_of(stories)) {
    var unfolded = copy state
    booking = record(edit state, it.key, it.event)
    request = booking.request else continue
    unfolded.bookings.put(it.key, booking)

    Stretch { attempts, stored } = affected_by(unfolded, request)
    expect attempts.size <= stored.sum(trip => trip.requests) + 1
    for trip in stored {
      is_its_own = trip.started_at <= request.at <= trip.closes_at
      expect is_its_own or state.trips.get((trip.started_at, request.rider)) != trip
    }
  }
}

// The retries come all at once, or up to 24 seconds apart.
type Hundreds = Int where 0 <= it <= 30
type Seconds = Int where 0 <= it <= 24
type FewStories = List<Story> where it.size <= 6

test "however often a rider has retried, all that they do next is counted" (
  retries: Hundreds,
  apart: Seconds,
  stories: FewStories,
) {
  earlier = List.filled_by(retries * 100, i => ann_asked(minute(0) + i * apart * 1s))
  next = rides_of(stories).map(ride => Ride { ..ride, rider: "ann", cell: Cell { q: 0, r: 0 } })
  var state = with_history(earlier)
  record_all(edit state, in_any_order(next))
  expect state.trips.all().values() == fold_of(earlier + next.map(ride => ride.booking()))
}
