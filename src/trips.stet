// Folds one rider's requests into the trips that they wanted.
part trip_pieces, trip_declines

import ./grid { Cell }

// The version of the rules that make trips and declining cars out of saved posts. Raise it if the
// same posts would now give other results. The next start then recounts the saved data.
pub const rules_version = 4

// A request that's neither canceled nor picked up is taken to have ended after this long.
const request_lifetime = 30m

// A later cancellation is an app clearing out its stale requests, and not a rider who still waited.
const longest_wait_to_cancel = 1h

// A later pickup counts as coming this long after its request, since its id or its date is likelier
// to be wrong than its rider to have waited.
const longest_wait_for_pickup = 3h

// A request that gets no answer can be declined for this long.
const longest_wait_to_decline = 1h

// How long after their last request has ended a rider may still try again.
const patience = 30m

// A request this soon after a pickup is taken for a stray retry, as by the rider's other app.
const pickup_grace = 10m

// One request, and how it ended. A pickup overrules a cancellation.
pub data Attempt {
  at: Moment,
  cell: Cell,
  canceled_at: Moment? = none,
  picked_up_at: Moment? = none,
  declined_at: Moment? = none,  // The earliest, if several cars declined.
  reports_declines: Bool = false,
}

// When the rider gave up, or none if the request counts as unanswered.
fn Attempt.gave_up_at(self) -> Moment? {
  cancellation = try @canceled_at
  if cancellation <= @at + longest_wait_to_cancel { max(cancellation, @at) } else { none }
}

// Until when another request counts as a retry of this one. An ending that's dated before its
// request still counts, as if it had come at once.
fn Attempt.closes_at(self) -> Moment {
  claim result == @deadline()

  if @picked_up_at is some(pickup) {
    return min(max(pickup, @at), @at + longest_wait_for_pickup) + pickup_grace
  }

  (@gave_up_at() else (@at + request_lifetime)) + patience
}

// Whether a decline of this request that's dated then came while the rider may have been waiting.
pub fn Attempt.counts_decline(self, time: Moment) -> Bool {
  claim result == is_in_time(time, @at, @canceled_at)

  time <= (@gave_up_at() else (@at + longest_wait_to_decline))
}

pub fn Attempt.has_decline(self) -> Bool { @declined_at is some(time) and @counts_decline(time) }

// A trip has all of its rider's requests from `started_at` through `closes_at`, wherever they were
// made: a rider who walks to a main road and tries again there still wants one ride.
pub data Trip {
  started_at: Moment,
  cell: Cell,
  closes_at: Moment,
  requests: Int,
  pickups: Int,
  has_decline: Bool = false,       // Whether any of its requests has one that counts.
  reports_declines: Bool = false,  // Whether each of its requests reports its declines.
}

pub type Outcome = served | abandoned | open

// A trip is abandoned only once no new request could join it.
pub fn Trip.outcome(self, now: Moment) -> Outcome {
  claim (result is :served) == (@pickups > 0)
  claim (result is :abandoned) == (@pickups <= 0 and now > @closes_at)

  if @pickups > 0 { :served } else if now <= @closes_at { :open } else { :abandoned }
}

// Why a trip was abandoned, as far as the apps have said.
pub type Reason = declined | no_car | unexplained

// Returns none for a trip that's served or open.
pub fn Trip.reason(self, now: Moment) -> Reason? {
  claim (result is none) == (@pickups > 0 or now <= @closes_at)
  claim if result is some(reason) {
    (reason is :declined) == @has_decline
      and (reason is :no_car) == (@reports_declines and not @has_decline)
  }

  if @outcome(now) is not :abandoned { return none }
  if @has_decline { :declined } else if @reports_declines { :no_car } else { :unexplained }
}

fn Trip.starting_with(first: Attempt) -> Trip {
  Trip {
    started_at: first.at,
    cell: first.cell,
    closes_at: first.closes_at(),
    requests: 1,
    pickups: if first.picked_up_at is none { 0 } else { 1 },
    has_decline: first.has_decline(),
    reports_declines: first.reports_declines,
  }
}

// Once a trip is served, only its pickups say when it closes, so that a request which the rider
// forgot to cancel doesn't swallow their next trip.
fn Trip.with_retry(self, retry: Attempt) -> Trip {
  is_pickup = retry.picked_up_at is not none
  closes_at = match (@pickups > 0, is_pickup) {
    (false, true) => retry.closes_at()
    (true, false) => @closes_at
    (false, false) | (true, true) => max(@closes_at, retry.closes_at())
  }

  Trip {
    ..self,
    closes_at,
    requests: @requests + 1,
    pickups: if is_pickup { @pickups + 1 } else { @pickups },
    has_decline: @has_decline or retry.has_decline(),
    reports_declines: @reports_declines and retry.reports_declines,
  }
}

// The trip that an attempt is in, so far, given the one that the rider's attempt before it is in.
pub fn Attempt.trip_after(self, previous: Trip?) -> Trip {
  match previous {
    some(trip) if @at <= trip.closes_at => trip.with_retry(self)
    else => Trip.starting_with(self)
  }
}

spec fn Trip.covers(self, attempt: Attempt) -> Bool { @started_at <= attempt.at <= @closes_at }

// Whether this attempt has a say in when the trip closes.
spec fn Trip.waits_for(self, attempt: Attempt) -> Bool {
  @covers(attempt) and (@pickups == 0 or attempt.picked_up_at is not none)
}

// The time at which this request's pickup counts, in README.md's terms.
spec fn Attempt.counted_pickup(self) -> Moment? {
  pickup = try @picked_up_at
  if pickup < @at { @at } else if pickup - @at > 3h { @at + 3h } else { pickup }
}

// The last moment at which a retry of this request may come, in README.md's terms.
spec fn Attempt.deadline(self) -> Moment {
  match (@counted_pickup(), @canceled_at) {
    (some(pickup), _) => pickup + 10m
    (none, some(cancellation)) if cancellation - @at <= 1h => max(cancellation, @at) + 30m
    (none, _) => @at + 1h
  }
}

// Whether a decline with this date counts, for a request with these times, in README.md's terms.
pub spec fn is_in_time(decline: Moment, asked: Moment, canceled: Moment?) -> Bool {
  match canceled {
    some(cancellation) if cancellation - asked <= 1h => decline <= cancellation or decline <= asked
    else => decline - asked <= 1h
  }
}

spec fn Attempt.was_declined_in_time(self) -> Bool {
  @declined_at is some(time) and is_in_time(time, @at, @canceled_at)
}

// Only a wait for a car that did come can explain a trip that's open long after its request, and
// nobody waits for good.
spec fn Attempt.may_hold_until(self, time: Moment) -> Bool {
  time <= @at + 90m
    or (@picked_up_at is some(pickup) and time <= pickup + 10m and time <= @at + 3h + 10m)
}

// Whether a trip that began at `start`, and has had these attempts since, is open at `time`. Once a
// car has come, only pickups hold it open.
spec fn is_held_open(attempts: [Attempt], start: Moment, time: Moment) -> Bool {
  has_pickup = any attempt in attempts { attempt.at >= start and attempt.picked_up_at is not none }
  any attempt in attempts {
    attempt.at >= start
      and time <= attempt.deadline()
      and (attempt.picked_up_at is not none or not has_pickup)
  }
}

// Takes one rider's attempts, earliest first, and returns their trips in the same order.
pub fn fold(attempts: [Attempt]) -> List<Trip> {
  require every i in 1..attempts.size { attempts[i - 1].at <= attempts[i].at }

  // Each request is in a trip, and in only one, since trips don't overlap.
  claim every attempt in attempts {
    any trip in result { trip.covers(attempt) }
  }

  claim every i in 0..result.size {
    every j in 0..i { result[j].closes_at < result[i].started_at }
  }

  claim result.sum(trip => trip.requests) == attempts.size

  // Each trip counts just its own requests and pickups.
  claim every trip in result {
    trip.requests == attempts.count(it => trip.covers(it))
      and trip.pickups == attempts.count(it => trip.covers(it) and it.picked_up_at is not none)
  }

  // A trip has the place and time of its first request, since it covers none that's earlier.
  claim every trip in result {
    any attempt in attempts { attempt.at == trip.started_at and attempt.cell == trip.cell }
  }

  // Of requests at the same instant, the one that's listed first gives the place.
  claim every trip in result {
    every i, attempt in attempts {
      if attempt.at == trip.started_at and (i == 0 or attempts[i - 1].at < attempt.at) {
        trip.cell == attempt.cell
      }
    }
  }

  // It's served just if one of its requests was picked up.
  claim every trip in result {
    (trip.pickups > 0)
      == any attempt in attempts { trip.covers(attempt) and attempt.picked_up_at is not none }
  }

  // The harm: no car came for the rider during a trip that isn't served, or from a request that
  // they had made by its end.
  claim every trip in result {
    every attempt in attempts {
      if trip.pickups == 0 and attempt.counted_pickup() is some(pickup) {
        pickup < trip.started_at or attempt.at > trip.closes_at
      }
    }
  }

  // Nor does such a trip have a request from the first 10 minutes of any of the rider's rides.
  claim every trip in result {
    every retry in attempts {
      every ride in attempts {
        if trip.covers(retry) and ride.counted_pickup() is some(pickup) {
          trip.pickups > 0 or not (0s <= retry.at - pickup <= 10m)
        }
      }
    }
  }

  // Nor does such a trip close within half an hour of one of its requests, or of a cancellation
  // that came within the hour.
  claim every trip in result {
    every attempt in attempts {
      if trip.pickups == 0 and trip.covers(attempt) {
        trip.closes_at >= attempt.at + 30m
          and if attempt.canceled_at is some(cancellation) and cancellation <= attempt.at + 1h {
            trip.closes_at >= cancellation + 30m
          }
      }
    }
  }

  // A trip closes at the last deadline of its requests, or of its pickups if it has any. So it
  // can't stay open for good.
  claim every trip in result {
    any attempt in attempts {
      trip.waits_for(attempt) and trip.closes_at == attempt.deadline()
    }
  }

  claim every trip in result {
    every attempt in attempts {
      if trip.waits_for(attempt) { attempt.deadline() <= trip.closes_at }
    }
  }

  // The other harm: unmet demand is never hidden in an earlier trip. A request that doesn't start
  // its trip was made while the ones before it still held that trip open.
  claim every trip in result {
    every i, attempt in attempts {
      if trip.covers(attempt) and attempt.at > trip.started_at {
        is_held_open(attempts[..i], trip.started_at, attempt.at)
      }
    }
  }

  // Whatever is posted of it, a request holds its trip open for 3 hours and 10 minutes at most, or
  // 90 minutes if it gets no pickup. That goes for the trip's end, and for each request that joins
  // it on the way.
  claim every trip in result {
    any attempt in attempts {
      trip.covers(attempt) and attempt.may_hold_until(trip.closes_at)
    }
  }

  claim every trip in result {
    every i, attempt in attempts {
      if trip.covers(attempt) and attempt.at > trip.started_at {
        any earlier in attempts[..i] { trip.covers(earlier) and earlier.may_hold_until(attempt.at) }
      }
    }
  }

  // A decline stays with its request, and one request that doesn't report them leaves it unknown
  // whether the trip had any.
  claim every trip in result {
    trip.has_decline
      == any attempt in attempts { trip.covers(attempt) and attempt.was_declined_in_time() }
  }

  claim every trip in result {
    trip.reports_declines
      == every attempt in attempts { not trip.covers(attempt) or attempt.reports_declines }
  }

  // So trip_pieces.stet's proofs are about this function.
  claim result == folded(attempts)

  var trips = List<Trip>()
  for done, attempt in attempts {
    invariant trips == folded(attempts[..done])
    invariant every trip in trips { trip.pickups >= 0 and trip.started_at <= trip.closes_at }
    invariant done == 0 or trips[trips.size - 1].covers(attempts[done - 1])
    invariant every k in 0..done { attempts[k].at <= attempts[done - 1].at }
    invariant every i in 0..trips.size {
      every j in 0..i { trips[j].closes_at < trips[i].started_at }
    }

    invariant trips.sum(trip => trip.requests) == done

    invariant every trip in trips {
      if trip.pickups > 0 {
        any k in 0..done {
          trip.covers(attempts[k]) and attempts[k].picked_up_at is not none
        }
      }
    }

    invariant every trip in trips {
      every k in 0..done {
        if attempts[k].counted_pickup() is some(pickup) and attempts[k].at <= trip.closes_at {
          if trip.covers(attempts[k]) {
            trip.pickups > 0 and pickup + 10m <= trip.closes_at
          } else {
            pickup + 10m < trip.started_at
          }
        }
      }
    }

    invariant every trip in trips { trip.started_at <= attempts[done - 1].at }
    invariant every trip in trips {
      trip.requests == attempts[..done].count(it => trip.covers(it))
    }

    invariant every trip in trips {
      trip.pickups == attempts[..done].count(it => trip.covers(it) and it.picked_up_at is not none)
    }

    invariant every trip in trips {
      trip.reports_declines
        == every k in 0..done { not trip.covers(attempts[k]) or attempts[k].reports_declines }
    }

    invariant every k in 0..done { attempts[k].at <= trips[trips.size - 1].closes_at }
    invariant every trip in trips {
      any k in 0..done {
        trip.waits_for(attempts[k]) and trip.closes_at == attempts[k].deadline()
      }
    }

    invariant every trip in trips {
      every k in 0..done {
        if trip.waits_for(attempts[k]) { attempts[k].deadline() <= trip.closes_at }
      }
    }

    invariant every trip in trips {
      every k in 0..done {
        if trip.covers(attempts[k]) and attempts[k].at > trip.started_at {
          is_held_open(attempts[..k], trip.started_at, attempts[k].at)
        }
      }
    }

    prove if trips.last() is some(current) and attempt.at <= current.closes_at {
      is_held_open(attempts[..done], current.started_at, attempt.at)
    }

    if trips.last() is some(current) and attempt.at <= current.closes_at {
      trips[trips.size - 1] = current.with_retry(attempt)
    } else {
      trips.push(Trip.starting_with(attempt))
    }
  }

  trips
}
