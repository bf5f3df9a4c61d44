// Proves that what apps say of declines never changes which trips there are. None of this runs.
part of trips

spec fn Attempt.without_declines(self) -> Attempt {
  Attempt { ..self, declined_at: none, reports_declines: false }
}

// This leaves its place, its times and its counts, and so its outcome.
pub spec fn Trip.without_declines(self) -> Trip {
  Trip { ..self, has_decline: false, reports_declines: false }
}

// A rider has the trips that they would have had if no app had ever mentioned declines.
pub proof fn declines_change_no_trip(attempts: [Attempt]) {
  require attempts.size <= 1 << 48

  claim folded(attempts).map(trip => trip.without_declines())
    == folded(attempts.map(attempt => attempt.without_declines()))

  if not attempts.is_empty() { declines_change_no_trip(attempts[..attempts.size - 1]) }
}
