// Proves the rules on a rider's trips, with one proof for each rule. None of this runs.
//
// Each proof calls itself on all but the last attempt, which takes the place of a loop's invariant.
part of trips

// Whether `fold` takes these attempts.
spec fn is_history(attempts: [Attempt]) -> Bool {
  attempts.size <= 1 << 48 and every i in 1..attempts.size { attempts[i - 1].at <= attempts[i].at }
}

spec fn Trip.covers(self, attempt: Attempt) -> Bool { @started_at <= attempt.at <= @closes_at }

// The other proofs all start from this one.
pub proof fn each_request_is_in_one_trip(attempts: [Attempt]) {
  require is_history(attempts)

  spec trips = folded(attempts)

  claim every attempt in attempts {
    any trip in trips { trip.covers(attempt) }
  }

  claim every i in 0..trips.size {
    every j in 0..i { trips[j].closes_at < trips[i].started_at }
  }

  claim trips.sum(trip => trip.requests) == attempts.size

  // The next attempt can only join the last trip, or come after it.
  claim if attempts.last() is some(latest) {
    trips[trips.size - 1].covers(latest)
      and (every attempt in attempts { attempt.at <= latest.at })
      and every trip in trips { trip.started_at <= min(trip.closes_at, latest.at) }
  }

  if not attempts.is_empty() { each_request_is_in_one_trip(attempts[..attempts.size - 1]) }
}

pub proof fn trips_count_just_their_own(attempts: [Attempt]) {
  require is_history(attempts)

  claim every trip in folded(attempts) {
    trip.requests == attempts.count(it => trip.covers(it))
      and trip.pickups == attempts.count(it => trip.covers(it) and it.picked_up_at is not none)
  }

  if not attempts.is_empty() {
    earlier = attempts[..attempts.size - 1]
    each_request_is_in_one_trip(earlier)
    trips_count_just_their_own(earlier)
  }
}

pub proof fn trips_start_at_their_first_requests(attempts: [Attempt]) {
  require is_history(attempts)

  // It's the first, since a trip covers none that's earlier.
  claim every trip in folded(attempts) {
    any attempt in attempts { attempt.at == trip.started_at and attempt.cell == trip.cell }
  }

  // Of requests at the same instant, the one that's listed first gives the place.
  claim every trip in folded(attempts) {
    every i, attempt in attempts {
      if attempt.at == trip.started_at and (i == 0 or attempts[i - 1].at < attempt.at) {
        trip.cell == attempt.cell
      }
    }
  }

  if not attempts.is_empty() {
    earlier = attempts[..attempts.size - 1]
    each_request_is_in_one_trip(earlier)
    trips_start_at_their_first_requests(earlier)
  }
}

// Whether this attempt has a say in when the trip closes.
spec fn Trip.waits_for(self, attempt: Attempt) -> Bool {
  @covers(attempt) and (@pickups == 0 or attempt.picked_up_at is not none)
}

// A trip closes at the last deadline of its requests, or of its pickups if it has any. So it can't
// stay open for good.
pub proof fn trips_close_at_their_last_deadlines(attempts: [Attempt]) {
  require is_history(attempts)

  claim every trip in folded(attempts) {
    any attempt in attempts {
      trip.waits_for(attempt) and trip.closes_at == attempt.deadline()
    }
  }

  claim every trip in folded(attempts) {
    every attempt in attempts {
      if trip.waits_for(attempt) { attempt.deadline() <= trip.closes_at }
    }
  }

  if not attempts.is_empty() {
    earlier = attempts[..attempts.size - 1]
    each_request_is_in_one_trip(earlier)
    trips_count_just_their_own(earlier)
    trips_close_at_their_last_deadlines(earlier)
  }
}

// The harm: a rider who gets a car, or may still be waiting for one, is counted as unmet.
pub proof fn no_rider_is_wrongly_unmet(attempts: [Attempt]) {
  require is_history(attempts)

  // No car came for the rider during a trip that isn't served, or from a request that they had made
  // by its end.
  claim every trip in folded(attempts) {
    every attempt in attempts {
      if trip.pickups == 0 and attempt.counted_pickup() is some(pickup) {
        pickup < trip.started_at or attempt.at > trip.closes_at
      }
    }
  }

  // Nor does such a trip have a request from the first 10 minutes of any of the rider's rides.
  claim every trip in folded(attempts) {
    every retry in attempts {
      every ride in attempts {
        if trip.covers(retry) and ride.counted_pickup() is some(pickup) {
          trip.pickups > 0 or not (0s <= retry.at - pickup <= 10m)
        }
      }
    }
  }

  // Nor does such a trip close within half an hour of one of its requests, or of a cancellation
  // that came within the hour.
  claim every trip in folded(attempts) {
    every attempt in attempts {
      if trip.pickups == 0 and trip.covers(attempt) {
        trip.closes_at >= attempt.at + 30m
          and if attempt.canceled_at is some(cancellation) and cancellation <= attempt.at + 1h {
            trip.closes_at >= cancellation + 30m
          }
      }
    }
  }

  each_request_is_in_one_trip(attempts)
  trips_count_just_their_own(attempts)
  trips_close_at_their_last_deadlines(attempts)
}

// Whether a trip that began at `start`, and has had these attempts since, is open at `time`. Once a
// car has come, only pickups hold it open.
spec fn is_held_open(attempts: [Attempt], start: Moment, time: Moment) -> Bool {
  has_pickup = any attempt in attempts { attempt.at >= start and attempt.picked_up_at is not none }
  any attempt in attempts {
    attempt.at >= start
      and time <= attempt.deadline()
      and (attempt.picked_up_at is not none or not has_pickup)
  }
}

// The other harm: unmet demand is hidden in an earlier trip. A request that doesn't start its trip
// was made while the ones before it still held that trip open.
pub proof fn requests_join_only_open_trips(attempts: [Attempt]) {
  require is_history(attempts)

  claim every trip in folded(attempts) {
    every i, attempt in attempts {
      if trip.covers(attempt) and attempt.at > trip.started_at {
        is_held_open(attempts[..i], trip.started_at, attempt.at)
      }
    }
  }

  if attempts.last() is some(latest) {
    earlier = attempts[..attempts.size - 1]
    each_request_is_in_one_trip(earlier)
    trips_count_just_their_own(earlier)
    trips_close_at_their_last_deadlines(earlier)
    requests_join_only_open_trips(earlier)
    prove if folded(earlier).last() is some(current) and latest.at <= current.closes_at {
      is_held_open(earlier, current.started_at, latest.at)
    }
  }
}

// Only a wait for a car that did come can explain a trip that's open long after its request, and
// nobody waits for good.
spec fn Attempt.may_hold_until(self, time: Moment) -> Bool {
  time <= @at + 90m
    or (@picked_up_at is some(pickup) and time <= pickup + 10m and time <= @at + 3h + 10m)
}

// Whatever is posted of it, a request holds its trip open for 3 hours and 10 minutes at most, or 90
// minutes if it gets no pickup. That goes for the trip's end, and for each request that joins it on
// the way.
pub proof fn no_request_holds_its_trip_for_long(attempts: [Attempt]) {
  require is_history(attempts)

  claim every trip in folded(attempts) {
    any attempt in attempts {
      trip.covers(attempt) and attempt.may_hold_until(trip.closes_at)
    }
  }

  claim every trip in folded(attempts) {
    every i, attempt in attempts {
      if trip.covers(attempt) and attempt.at > trip.started_at {
        any earlier in attempts[..i] { trip.covers(earlier) and earlier.may_hold_until(attempt.at) }
      }
    }
  }

  each_request_is_in_one_trip(attempts)
  trips_close_at_their_last_deadlines(attempts)
  requests_join_only_open_trips(attempts)
}
