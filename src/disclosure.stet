// Decides what outside analysts may see. Districts and hours are fixed and never overlap, and
// there's no grand total, so nothing that's withheld can be found by subtracting what's shown.
import ./grid { Cell, District }
import ./tallies { Tally }
import ./trips { Trip }

const min_riders = 10

// Until then an hour's totals still move, and someone who kept asking could watch single riders.
const settling_time = 2h

// Returns the end of the latest hour that may be shown.
pub fn published_until(now: Moment) -> Moment { (now - settling_time).round_down(1h) }

pub data RiderTrip { rider: Text, trip: Trip }

// Takes one hour's trips and idle times. A district with too few riders is left out, just as one
// with none is.
pub fn disclose(
  started: [RiderTrip],
  idle: [(Cell, Duration)],
  now: Moment,
) -> Map<District, Tally> {
  // Riders are counted, and not their trips or requests, so nobody is their own crowd.
  claim every district: District {
    there = started.filter(it => it.trip.cell.district() == district)
    if Set.of(there.map(it => it.rider)) returns riders {
      result.has(district) == (riders.size >= 10)
    }
  }

  groups = started.group_by(it => it.trip.cell.district())
  prove every district: District {
    there = started.filter(it => it.trip.cell.district() == district)
    if groups.get(district) is some(group) { identical(group, there) } else { there.is_empty() }
  }

  var shown = Map<District, Tally>()
  for district, group in groups {
    invariant every other: District {
      shown.has(other)
        == (not _rest.has(other)
          and groups.get(other) is some(there)
          and Set.of(there.map(it => it.rider)).size >= 10)
    }

    if Set.of(group.map(it => it.rider)).size >= min_riders {
      shown[district] = tally_of(group, now)
    }
  }

  spec crowded = shown
  for (cell, length) in idle {
    invariant every other: District { shown.has(other) == crowded.has(other) }

    if edit shown.get(cell.district()) is some(tally) { tally.idle += length }
  }

  shown
}

fn tally_of(started: [RiderTrip], now: Moment) -> Tally {
  var tally = Tally {}
  for it in started { tally.add_trip(it.trip, now) }
  tally
}
