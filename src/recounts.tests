import sim
import server/saved_state
import ./bookings { Booking }
import ./grid { Cell }
import ./trips { Trip }

fn minute(n: Int) -> Moment { Moment.epoch() + n * 1m }

// Times are in minutes.
data Ride {
  rider: Text,
  asked: Int,
  canceled: Int? = none,
  picked_up: Int? = none,
  declined: Int? = none,
}

// When a trip closed under version 1 or 2 of the rules.
fn old_deadline(trip: [Ride], version: Int) -> Int {
  if trip.filter_map(ride => ride.picked_up).max() is some(pickup) {
    return pickup + if version == 1 { 2 } else { 10 }
  }

  ends = trip.map(ride => match ride.canceled {
    some(canceled) if version == 1 or canceled <= ride.asked + 60 => canceled
    else => ride.asked + 30
  })

  30 + (ends.max() else panic("it has a ride"))
}

fn saved_by(version: Int, rides: [Ride]) -> State {
  var state = State {}, old_trips = List<List<Ride>>()
  state.recount = Recount { rules_version: version }
  for id, ride in rides {
    state.bookings.put(("red", id.zero_pad(4)), ride.booking())
    if ride.declined is some(at) {
      state.declines.put(("red", id.zero_pad(4), "{id}"), minute(at))
    }
  }

  for ride in rides.sorted_by(it => it.asked) {
    match old_trips.find_where(
      it => it[0].rider == ride.rider and ride.asked <= old_deadline(it, version)
    ) {
      some(i) => old_trips[i].push(ride)
      none => old_trips.push([ride])
    }
  }

  for trip in old_trips {
    first = trip[0].request()
    state.trips.put((first.at, first.rider), Trip {
      started_at: first.at,
      cell: first.cell,
      closes_at: minute(old_deadline(trip, version)),
      requests: trip.size,
      pickups: trip.count(ride => ride.picked_up is not none),
    })
  }

  state
}

fn Ride.request(self) -> RideRequest {
  RideRequest { rider: @rider, at: minute(@asked), cell: Cell { q: @asked, r: 0 } }
}

fn Ride.booking(self) -> Booking {
  Booking {
    request: @request(),
    canceled_at: @canceled.map(minute),
    picked_up_at: @picked_up.map(minute),
    declined_at: @declined.map(minute),
  }
}

fn posted_today(history: [Ride]) -> State {
  var state = State {}
  for id, ride in history {
    key = ("red", id.zero_pad(4))
    _ = rides.record(edit state, key, :requested(ride.request(), false))
    if ride.canceled is some(at) { _ = rides.record(edit state, key, :canceled(minute(at))) }
    if ride.picked_up is some(at) { _ = rides.record(edit state, key, :picked_up(minute(at))) }
    if ride.declined is some(at) {
      _ = rides.record(edit state, key, :declined("{id}", minute(at)))
    }
  }

  state
}

// Each change reads 1 to 5 requests, and has to pass the rules on stored data.
fn recount(edit state: State) {
  while state.recount != finished {
    before = copy state
    advance(edit state, 1 + Sim.below(5))
    var tx = saved_state.fake_tx("", Moment.epoch())
    saved_state.run_rules(before, state, edit tx)
    expect tx.broken_rule is none
  }
}

// Few values are drawn, so that one rider's trips are often both split and joined.
type Step = Int where 0 <= it <= 24

data Story {
  is_ann: Bool,
  at: Step,
  canceled_after: Step?,
  picked_up_after: Step?,
  is_pickup_far_off: Bool,
  declined_after: Step?,
}

fn Story.ride(self) -> Ride {
  asked = @at * 10
  Ride {
    rider: if @is_ann { "ann" } else { "anna" },
    asked,
    canceled: @canceled_after.map(n => asked + n * 10),
    picked_up: @picked_up_after.map(n => asked + if @is_pickup_far_off { 170 + n * 10 } else { n }),
    declined: @declined_after.map(n => asked + n * 5),
  }
}

test "a recount leaves just the trips that the same posts would make today" (stories: List<Story>) {
  history = stories.map(story => story.ride())
  var state = saved_by(each(1, 2), history)
  recount(edit state)
  today = posted_today(history)
  expect state.trips.all().to_list() == today.trips.all().to_list()
  expect state.bookings.all().to_list() == today.bookings.all().to_list()
  for row in today.trips.all().to_list() {
    expect declining_cars.count(state, [row]) == declining_cars.count(today, [row])
  }
}

test "a recount starts over if the one that was cut short was by other rules" {
  history = [Ride { rider: "ann", asked: 0, picked_up: 5 }, Ride { rider: "ann", asked: 8 }]
  var state = saved_by(1, history)
  state.recount = Recount { rules_version: trips.rules_version + 1, after: (minute(8), "ann") }
  recount(edit state)
  expect state.trips.all().to_list() == posted_today(history).trips.all().to_list()
}

test "a recount keeps every request of trips that join into one which is too long" {
  desk = List.filled_by(1_200, i => Ride { rider: "desk", asked: i * 8, picked_up: i * 8 + 4 })
  var state = saved_by(1, desk)
  expect state.trips.size() == 1_200
  recount(edit state)
  expect state.trips.all().values().map(trip => (trip.requests, trip.pickups)) == [(1_200, 1_200)]
}
