// Proves what a trip says of declines, and that they never change which trips there are. None of
// this runs.
part of trips

spec fn Attempt.was_declined_in_time(self) -> Bool {
  @declined_at is some(time) and is_in_time(time, @at, @canceled_at)
}

// A decline stays with its request, and one request that doesn't report them leaves it unknown
// whether the trip had any.
pub proof fn trips_have_their_requests_declines(attempts: [Attempt]) {
  require is_history(attempts)

  claim every trip in folded(attempts) {
    trip.has_decline
      == any attempt in attempts { trip.covers(attempt) and attempt.was_declined_in_time() }
  }

  claim every trip in folded(attempts) {
    trip.reports_declines
      == every attempt in attempts { not trip.covers(attempt) or attempt.reports_declines }
  }

  if not attempts.is_empty() {
    earlier = attempts[..attempts.size - 1]
    each_request_is_in_one_trip(earlier)
    trips_have_their_requests_declines(earlier)
  }
}

spec fn Attempt.without_declines(self) -> Attempt {
  Attempt { ..self, declined_at: none, reports_declines: false }
}

// This leaves its place, its times and its counts, and so its outcome.
pub spec fn Trip.without_declines(self) -> Trip {
  Trip { ..self, has_decline: false, reports_declines: false }
}

// A rider has the trips that they would have had if no app had ever mentioned declines.
pub proof fn declines_change_no_trip(attempts: [Attempt]) {
  require attempts.size <= 1 << 48

  claim folded(attempts).map(trip => trip.without_declines())
    == folded(attempts.map(attempt => attempt.without_declines()))

  if not attempts.is_empty() { declines_change_no_trip(attempts[..attempts.size - 1]) }
}
