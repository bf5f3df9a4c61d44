// Folds one rider's requests into the trips that they wanted. Its parts prove what that gives.
part trip_claims, trip_pieces, trip_declines

import ./grid { Cell }

// The version of the rules that make trips and declining cars out of saved posts. Raise it if the
// same posts would now give other results. The next start then recounts the saved data.
pub const rules_version = 4

// A request that's neither canceled nor picked up is taken to have ended after this long.
const request_lifetime = 30m

// A later cancellation is an app clearing out its stale requests, and not a rider who still waited.
const longest_wait_to_cancel = 1h

// A later pickup counts as coming this long after its request, since its id or its date is likelier
// to be wrong than its rider to have waited.
const longest_wait_for_pickup = 3h

// A request that gets no answer can be declined for this long.
const longest_wait_to_decline = 1h

// How long after their last request has ended a rider may still try again.
const patience = 30m

// A request this soon after a pickup is taken for a stray retry, as by the rider's other app.
const pickup_grace = 10m

// One request, and how it ended. A pickup overrules a cancellation.
pub data Attempt {
  at: Moment,
  cell: Cell,
  canceled_at: Moment? = none,
  picked_up_at: Moment? = none,
  declined_at: Moment? = none,  // The earliest, if several cars declined.
  reports_declines: Bool = false,
}

// When the rider gave up, or none if the request counts as unanswered.
fn Attempt.gave_up_at(self) -> Moment? {
  cancellation = try @canceled_at
  if cancellation <= @at + longest_wait_to_cancel { max(cancellation, @at) } else { none }
}

// Until when another request counts as a retry of this one. An ending that's dated before its
// request still counts, as if it had come at once.
fn Attempt.closes_at(self) -> Moment {
  claim result == @deadline()

  if @picked_up_at is some(pickup) {
    return min(max(pickup, @at), @at + longest_wait_for_pickup) + pickup_grace
  }

  (@gave_up_at() else (@at + request_lifetime)) + patience
}

// Whether a decline of this request that's dated then came while the rider may have been waiting.
pub fn Attempt.counts_decline(self, time: Moment) -> Bool {
  claim result == is_in_time(time, @at, @canceled_at)

  time <= (@gave_up_at() else (@at + longest_wait_to_decline))
}

pub fn Attempt.has_decline(self) -> Bool { @declined_at is some(time) and @counts_decline(time) }

// A trip has all of its rider's requests from `started_at` through `closes_at`, wherever they were
// made: a rider who walks to a main road and tries again there still wants one ride.
pub data Trip {
  started_at: Moment,
  cell: Cell,
  closes_at: Moment,
  requests: Int,
  pickups: Int,
  has_decline: Bool = false,       // Whether any of its requests has one that counts.
  reports_declines: Bool = false,  // Whether each of its requests reports its declines.
}

pub type Outcome = served | abandoned | open

// A trip is abandoned only once no new request could join it.
pub fn Trip.outcome(self, now: Moment) -> Outcome {
  claim (result is :served) == (@pickups > 0)
  claim (result is :abandoned) == (@pickups <= 0 and now > @closes_at)

  if @pickups > 0 { :served } else if now <= @closes_at { :open } else { :abandoned }
}

// Why a trip was abandoned, as far as the apps have said.
pub type Reason = declined | no_car | unexplained

// Returns none for a trip that's served or open.
pub fn Trip.reason(self, now: Moment) -> Reason? {
  claim (result is none) == (@pickups > 0 or now <= @closes_at)
  claim if result is some(reason) {
    (reason is :declined) == @has_decline
      and (reason is :no_car) == (@reports_declines and not @has_decline)
  }

  if @outcome(now) is not :abandoned { return none }
  if @has_decline { :declined } else if @reports_declines { :no_car } else { :unexplained }
}

fn Trip.starting_with(first: Attempt) -> Trip {
  Trip {
    started_at: first.at,
    cell: first.cell,
    closes_at: first.closes_at(),
    requests: 1,
    pickups: if first.picked_up_at is none { 0 } else { 1 },
    has_decline: first.has_decline(),
    reports_declines: first.reports_declines,
  }
}

// Once a trip is served, only its pickups say when it closes, so that a request which the rider
// forgot to cancel doesn't swallow their next trip.
fn Trip.with_retry(self, retry: Attempt) -> Trip {
  is_pickup = retry.picked_up_at is not none
  closes_at = match (@pickups > 0, is_pickup) {
    (false, true) => retry.closes_at()
    (true, false) => @closes_at
    (false, false) | (true, true) => max(@closes_at, retry.closes_at())
  }

  Trip {
    ..self,
    closes_at,
    requests: @requests + 1,
    pickups: if is_pickup { @pickups + 1 } else { @pickups },
    has_decline: @has_decline or retry.has_decline(),
    reports_declines: @reports_declines and retry.reports_declines,
  }
}

pub fn Attempt.joins(self, trip: Trip) -> Bool { @at <= trip.closes_at }

// The trip that an attempt is in, so far, given the one that the rider's attempt before it is in.
pub fn Attempt.trip_after(self, previous: Trip?) -> Trip {
  match previous {
    some(trip) if @joins(trip) => trip.with_retry(self)
    else => Trip.starting_with(self)
  }
}

// Takes one rider's attempts, earliest first, and returns their trips in the same order.
pub fn fold(attempts: [Attempt]) -> List<Trip> {
  require every i in 1..attempts.size { attempts[i - 1].at <= attempts[i].at }

  // So all that the parts prove of `folded` is true of this function.
  claim result == folded(attempts)

  var trips = List<Trip>()
  for attempt in attempts {
    if trips.last() is some(current) and attempt.joins(current) {
      trips[trips.size - 1] = current.with_retry(attempt)
    } else {
      trips.push(Trip.starting_with(attempt))
    }
  }

  trips
}

// The time at which this request's pickup counts, in README.md's terms.
spec fn Attempt.counted_pickup(self) -> Moment? {
  pickup = try @picked_up_at
  if pickup < @at { @at } else if pickup - @at > 3h { @at + 3h } else { pickup }
}

// The last moment at which a retry of this request may come, in README.md's terms.
spec fn Attempt.deadline(self) -> Moment {
  match (@counted_pickup(), @canceled_at) {
    (some(pickup), _) => pickup + 10m
    (none, some(cancellation)) if cancellation - @at <= 1h => max(cancellation, @at) + 30m
    (none, _) => @at + 1h
  }
}

// Whether a decline with this date counts, for a request with these times, in README.md's terms.
pub spec fn is_in_time(decline: Moment, asked: Moment, canceled: Moment?) -> Bool {
  match canceled {
    some(cancellation) if cancellation - asked <= 1h => decline <= cancellation or decline <= asked
    else => decline - asked <= 1h
  }
}

// What `fold` returns, in a form that suits induction.
spec fn folded(attempts: [Attempt]) -> [Trip] {
  require attempts.size <= 1 << 48

  claim result.is_empty() == attempts.is_empty()
  claim every trip in result { 0 <= trip.pickups <= trip.requests <= attempts.size }

  latest = attempts.last() else return []
  trips = folded(attempts[..attempts.size - 1])
  if trips.last() is some(current) and latest.at <= current.closes_at {
    trips[..trips.size - 1] + [current.with_retry(latest)]
  } else {
    trips + [Trip.starting_with(latest)]
  }
}
