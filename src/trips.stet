// Folds one rider's requests into the trips that they wanted.
import ./grid { Cell }

// A request that's neither canceled nor picked up is taken to have ended after this long.
const request_lifetime = 30m

// How long after their last request has ended a rider may still try again.
const patience = 30m

// A request this soon after a pickup is a stray retry, or comes from an app with another clock.
const pickup_grace = 2m

// One request, and how it ended. A pickup overrules a cancellation.
pub data Attempt {
  at: Moment,
  cell: Cell,
  canceled_at: Moment? = none,
  picked_up_at: Moment? = none,
}

// Until when another request counts as a retry of this one. An ending that's dated before its
// request still counts, as if it had come at once.
pub fn Attempt.closes_at(self) -> Moment {
  if @picked_up_at is some(pickup) { return max(pickup, @at) + pickup_grace }
  max(@canceled_at else (@at + request_lifetime), @at) + patience
}

// A trip has all of its rider's requests from `started_at` through `closes_at`, wherever they were
// made: a rider who walks to a main road and tries again there still wants one ride.
pub data Trip { started_at: Moment, cell: Cell, closes_at: Moment, requests: Int, pickups: Int }

pub type Outcome = served | abandoned | open

// A trip is abandoned only once no new request could join it.
pub fn Trip.outcome(self, now: Moment) -> Outcome {
  claim (result is :served) == (@pickups > 0)
  claim (result is :abandoned) == (@pickups <= 0 and now > @closes_at)

  if @pickups > 0 { :served } else if now <= @closes_at { :open } else { :abandoned }
}

fn Trip.starting_with(first: Attempt) -> Trip {
  Trip {
    started_at: first.at,
    cell: first.cell,
    closes_at: first.closes_at(),
    requests: 1,
    pickups: if first.picked_up_at is none { 0 } else { 1 },
  }
}

// Once a trip is served, only its pickups say when it closes, so that a request which the rider
// forgot to cancel doesn't swallow their next trip.
fn Trip.with_retry(self, retry: Attempt) -> Trip {
  is_pickup = retry.picked_up_at is not none
  closes_at = match (@pickups > 0, is_pickup) {
    (false, true) => retry.closes_at()
    (true, false) => @closes_at
    (false, false) | (true, true) => max(@closes_at, retry.closes_at())
  }

  Trip {
    ..self,
    closes_at,
    requests: @requests + 1,
    pickups: if is_pickup { @pickups + 1 } else { @pickups },
  }
}

// Takes one rider's attempts, earliest first, and returns their trips in the same order.
pub fn fold(attempts: [Attempt]) -> List<Trip> {
  require every i in 1..attempts.size { attempts[i - 1].at <= attempts[i].at }

  var trips = List<Trip>()
  for attempt in attempts {
    if trips.last() is some(current) and attempt.at <= current.closes_at {
      trips[trips.size - 1] = current.with_retry(attempt)
    } else {
      trips.push(Trip.starting_with(attempt))
    }
  }

  trips
}
