// Proves that a rider's history can be folded in pieces, which is how its trips are stored and
// checked. None of this runs.
part of trips

// A history may be cut wherever a request comes after the trip before it has closed.
pub proof fn folds_in_pieces(earlier: [Attempt], later: [Attempt]) {
  require earlier.size + later.size <= 1 << 48
  require if folded(earlier).last() is some(trip) and later.first() is some(next) {
    trip.closes_at < next.at
  }

  claim folded(earlier + later) == folded(earlier) + folded(later)

  if not later.is_empty() { folds_in_pieces(earlier, later[..later.size - 1]) }
}

// Take any trips that don't overlap and leave no request out. If each is the fold of the requests
// during it, then together they're the fold of the whole history.
pub proof fn right_one_by_one_is_right(history: [Attempt], stored: [Trip]) {
  require history.size <= 1 << 48
  require every i in 0..history.size {
    every j in 0..i { history[j].at <= history[i].at }
  }

  require every i in 0..stored.size {
    every j in 0..i { stored[j].closes_at < stored[i].started_at }
  }

  require every attempt in history {
    any trip in stored { trip.covers(attempt) }
  }

  require every trip in stored { folded(history.filter(it => trip.covers(it))) == [trip] }

  claim stored == folded(history)

  if stored.last() is some(last) {
    others = stored[..stored.size - 1]
    cut = history.find_where(it => it.at >= last.started_at) else history.size
    (earlier, later) = (history[..cut], history[cut..])
    prove history == earlier + later
    prove not history.filter(it => last.covers(it)).is_empty()

    // The last trip has just the requests from its start on, so the others have the earlier ones.
    prove history.filter(it => last.covers(it)) == later by {
      filter_none(earlier, it => last.covers(it))
      filter_all(later, it => last.covers(it))
    }

    prove every trip in others {
      earlier.filter(it => trip.covers(it)) == history.filter(it => trip.covers(it))
    } by {
      filter_join(earlier, later, it => trip.covers(it))
    }

    right_one_by_one_is_right(earlier, others)
    folds_in_pieces(earlier, later)
  }
}
