import sim
import server/saved_state
import ./stories { Ride, Story, in_order, minute, rides_of, state_after }
import ./trips { Trip }

// When a trip closed under version 1 or 2 of the rules.
fn old_deadline(trip: [Ride], version: Int) -> Int {
  pickups = trip.filter_map(ride => ride.picked_up.map(at => max(at, ride.asked)))
  if pickups.max() is some(pickup) {
    return pickup + if version == 1 { 2 } else { 10 }
  }

  ends = trip.map(ride => match ride.cancellations.max() {
    some(canceled) if version == 1 or canceled <= ride.asked + 60 => max(canceled, ride.asked)
    else => ride.asked + 30
  })

  30 + (ends.max() else panic("it has a ride"))
}

// Those versions kept only the latest, and a recount can't bring back the others.
fn with_one_cancellation(ride: Ride) -> Ride {
  Ride { ..ride, cancellations: ride.cancellations.sorted().last_items(1) }
}

fn saved_by(version: Int, history: [Ride]) -> State {
  var state = State {}, old_trips = List<List<Ride>>()
  state.recount = Recount { rules_version: version }
  for ride in history {
    state.bookings.put(ride.key(), ride.booking())

    // Each car's earliest is saved last.
    for (car, at) in ride.declines.sorted_by(it => -it.1) {
      state.declines.put((ride.app, ride.id, "{car}"), minute(at))
    }
  }

  for ride in history.sorted_by(it => (it.asked, it.app[..], it.id[..])) {
    match old_trips.find_where(
      it => it[0].rider == ride.rider and ride.asked <= old_deadline(it, version)
    ) {
      some(i) => old_trips[i].push(ride)
      none => old_trips.push([ride])
    }
  }

  for trip in old_trips {
    first = trip[0].request()
    state.trips.put((first.at, first.rider), Trip {
      started_at: first.at,
      cell: first.cell,
      closes_at: minute(old_deadline(trip, version)),
      requests: trip.size,
      pickups: trip.count(ride => ride.picked_up is not none),
    })
  }

  state
}

// Each change reads 1 to 5 requests, and has to pass the rules on stored data.
fn recount(edit state: State) {
  while state.recount != finished {
    before = copy state
    advance(edit state, 1 + Sim.below(5))
    var tx = saved_state.fake_tx("", Moment.epoch())
    saved_state.run_rules(before, state, edit tx)
    expect tx.broken_rule is none
  }
}

test "a recount leaves just the trips that the same posts would make today" (stories: List<Story>) {
  history = rides_of(stories).map(with_one_cancellation)
  var state = saved_by(each(1, 2), history)
  recount(edit state)
  today = state_after(in_order(history))
  expect state.trips.all().to_list() == today.trips.all().to_list()
  expect state.bookings.all().to_list() == today.bookings.all().to_list()
  for row in today.trips.all().to_list() {
    expect declining_cars.count(state, [row]) == declining_cars.count(today, [row])
  }
}

test "a recount starts over if the one that was cut short was by other rules" {
  history = [Ride { id: "1", asked: 0, picked_up: 5 }, Ride { id: "2", asked: 8 }]
  var state = saved_by(1, history)
  state.recount = Recount { rules_version: trips.rules_version + 1, after: (minute(8), "ann") }
  recount(edit state)
  expect state.trips.all().to_list() == state_after(in_order(history)).trips.all().to_list()
}

test "a recount keeps every request of trips that join into one which is too long" {
  desk = List.filled_by(1_200, i => Ride {
    id: "{i}",
    rider: "desk",
    asked: i * 8,
    picked_up: i * 8 + 4,
  })

  var state = saved_by(1, desk)
  expect state.trips.size() == 1_200
  recount(edit state)
  expect state.trips.all().values().map(trip => (trip.requests, trip.pickups)) == [(1_200, 1_200)]
}
