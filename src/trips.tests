import ./stories { minute }

fn asked(at: Int, canceled: Int? = none, picked_up: Int? = none, q: Int = 0) -> Attempt {
  Attempt {
    at: minute(at),
    cell: Cell { q, r: 0 },
    canceled_at: canceled.map(minute),
    picked_up_at: picked_up.map(minute),
  }
}

// Each trip's first minute, its number of requests, and how it stands a day later.
fn summary(attempts: [Attempt]) -> List<(Int, Int, Outcome)> {
  fold(attempts)
    .map(trip => (trip.started_at.seconds() / 60, trip.requests, trip.outcome(minute(1440))))
}

expect fold([]).is_empty()

test "six requests in the rain are one trip, at the place and time of the first" {
  trips = fold(List.filled_by(6, i => asked(i * 10, canceled: i * 10 + 4, q: 7 + i)))
  expect trips == [
    Trip {
      started_at: minute(0),
      cell: Cell { q: 7, r: 0 },
      closes_at: minute(84),
      requests: 6,
      pickups: 0,
    },
  ]
}

test "a trip is open for just as long as a retry would join it" {
  for (first, last_minute) in [
    (asked(0, canceled: 5), 35),
    (asked(0), 60),
    (asked(0, canceled: 50), 80),
    (asked(0, canceled: 60), 90),
    (asked(0, canceled: 61), 60),
    (asked(0, canceled: 100_000_000), 60),
    (asked(0, canceled: -100), 30),
  ] {
    trip = fold([first])[0]
    expect trip.outcome(minute(last_minute)) == :open
    expect trip.outcome(minute(last_minute) + 1us) == :abandoned
    expect summary([first, asked(last_minute)]) == [(0, 2, :abandoned)]
    expect summary([first, asked(last_minute + 1)]).size == 2
  }
}

test "a pickup serves the trip, whichever request it's for and however long it takes" {
  expect summary([asked(0, canceled: 2), asked(3, picked_up: 9)]) == [(0, 2, :served)]
  expect summary([asked(0, picked_up: 9), asked(3, canceled: 10)]) == [(0, 2, :served)]
  expect summary([asked(0, canceled: 2, picked_up: 9)]) == [(0, 1, :served)]
  expect summary([asked(0, picked_up: 200), asked(100, canceled: 101)]) == [(0, 2, :served)]
  expect summary([asked(10, picked_up: 0), asked(10)]) == [(10, 2, :served)]
}

test "a request just after a pickup is a stray retry, and a later one is a new trip" {
  expect summary([asked(0), asked(1, picked_up: 5), asked(15)]) == [(0, 3, :served)]
  expect summary([asked(0), asked(1, picked_up: 5), asked(16)])
    == [(0, 2, :served), (16, 1, :abandoned)]
  expect summary([asked(0, picked_up: 5), asked(1), asked(16)])
    == [(0, 2, :served), (16, 1, :abandoned)]
}

test "a rider who is still waiting for a second car isn't unmet" {
  expect summary([asked(0, picked_up: 40), asked(1, picked_up: 5), asked(30)]) == [(0, 3, :served)]
}

fn Attempt.declined(self, at: Moment) -> Attempt { Attempt { ..self, declined_at: at } }
fn Attempt.flagged(self) -> Attempt { Attempt { ..self, reports_declines: true } }

// Each trip's reason, a day later.
fn reasons(attempts: [Attempt]) -> List<Reason?> {
  fold(attempts).map(trip => trip.reason(minute(1440)))
}

test "a decline counts until its request is canceled, or for an hour if that got no answer" {
  for (attempt, last_minute) in [
    (asked(0, canceled: 5), 5),
    (asked(0), 60),
    (asked(0, canceled: 60), 60),
    (asked(0, canceled: 61), 60),
    (asked(0, canceled: 100_000_000), 60),
    (asked(0, canceled: -100), 0),
  ] {
    expect reasons([attempt.declined(minute(-1_000))]) == [:declined]
    expect reasons([attempt.declined(minute(last_minute))]) == [:declined]
    expect reasons([attempt.declined(minute(last_minute) + 1us)]) == [:unexplained]
  }
}

test "one decline makes a trip declined, but it had no car only if every request would have said" {
  expect reasons([asked(0).flagged(), asked(1).declined(minute(2)), asked(2)]) == [:declined]
  expect reasons([asked(0).flagged(), asked(1).flagged()]) == [:no_car]
  expect reasons([asked(0).flagged(), asked(1)]) == [:unexplained]
  expect reasons([asked(0), asked(1).flagged()]) == [:unexplained]

  // A retry doesn't give the first request's cars any longer.
  expect reasons([asked(0, canceled: 2).declined(minute(4)), asked(3)]) == [:unexplained]
}

test "a served or open trip has no reason" {
  expect reasons([asked(0).declined(minute(1)), asked(2, picked_up: 5)]) == [none]
  expect fold([asked(0).flagged().declined(minute(1))])[0].reason(minute(60)) is none
}
