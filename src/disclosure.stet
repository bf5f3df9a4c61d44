// Decides what outside analysts may see. Districts and hours are fixed and never overlap, and the
// city's totals count only what's shown, so nothing that's withheld can be found by subtracting.
import ./grid { Cell, District }
import ./rows { TripRow }
import ./tallies { Figure, Tally, share }

const min_riders = 10

// Until then an hour's totals still move, and someone who kept asking could watch single riders.
const settling_time = 2h

// Returns the end of the latest hour that may be shown.
pub fn published_until(now: Moment) -> Moment {
  claim if now >= Moment.epoch() {
    result.micros() % (1h).micros() == 0 and now - 3h < result <= now - 2h
  }

  (now - settling_time).round_down(1h)
}

pub spec fn trips_of(district: District, started: [TripRow]) -> [TripRow] {
  started.filter(row => row.1.cell.district() == district)
}

pub spec fn idle_of(district: District, idle: [(Cell, Duration)]) -> [(Cell, Duration)] {
  idle.filter(row => row.0.district() == district)
}

// Riders are counted, and not their trips or requests, so nobody is their own crowd.
pub spec fn different_riders(started: [TripRow]) -> Int {
  last = started.last() else return 0
  others = started[..started.size - 1]
  different_riders(others) + if any row in others { row.0.1 == last.0.1 } { 0 } else { 1 }
}

pub spec fn total_idle(idle: [(Cell, Duration)]) -> Duration {
  last = idle.last() else return 0s
  total_idle(idle[..idle.size - 1]) + last.1
}

pub spec fn counts_just(tally: Tally, started: [TripRow], now: Moment) -> Bool {
  every figure: Figure {
    tally.figure(figure) == started.sum(row => share(row.1, figure, now))
  }
}

// Takes one hour's trips and idle times. A district with too few riders is left out, just as one
// with none is.
pub fn disclose(started: [TripRow], idle: [(Cell, Duration)], now: Moment) -> Map<District, Tally> {
  claim every district: District {
    result.has(district) == (different_riders(trips_of(district, started)) >= 10)
  }

  // A district's figures come from its own trips and cars alone.
  claim every district: District {
    if result.get(district) is some(tally) {
      counts_just(tally, trips_of(district, started), now)
        and tally.idle == total_idle(idle_of(district, idle))
    }
  }

  groups = started.group_by(row => row.1.cell.district())
  prove every district: District {
    there = trips_of(district, started)
    if groups.get(district) is some(group) { identical(group, there) } else { there.is_empty() }
  }

  var shown = Map<District, Tally>()
  for district, group in groups {
    invariant every other: District {
      shown.has(other)
        == (not _rest.has(other)
          and groups.get(other) is some(there)
          and different_riders(there) >= 10)
    }

    invariant every other: District {
      if shown.get(other) is some(tally) and groups.get(other) is some(there) {
        counts_just(tally, there, now) and tally.idle == 0s
      }
    }

    if count_riders(group) >= min_riders { shown[district] = tally_of(group, now) }
  }

  add_idle(edit shown, idle)
  shown
}

fn count_riders(started: [TripRow]) -> Int {
  claim result == different_riders(started)

  var riders = Set<Text>()
  for done, row in started {
    invariant every rider: Text {
      riders.has(rider) == any earlier in started[..done] { earlier.0.1 == rider }
    }

    riders.add(row.0.1)
  }

  riders.size
}

fn tally_of(started: [TripRow], now: Moment) -> Tally {
  claim counts_just(result, started, now) and result.idle == 0s

  var tally = Tally {}
  for row in started { tally.add_trip(row.1, now) }

  tally
}

fn add_idle(edit shown: Map<District, Tally>, idle: [(Cell, Duration)]) {
  proved require every district: District { (shown.get(district)?.idle else 0s) == 0s }

  claim every district: District {
    shown.get(district) == (old shown).get(district)
      .map(was => Tally { ..was, idle: total_idle(idle_of(district, idle)) })
  }

  for done, (cell, length) in idle {
    invariant every district: District {
      shown.get(district) == (old shown).get(district)
        .map(was => Tally { ..was, idle: total_idle(idle_of(district, idle[..done])) })
    }

    if edit shown.get(cell.district()) is some(tally) { tally.idle += length }
  }
}
