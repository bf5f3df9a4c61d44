// The rules on the cars' reports, and those that tie the saved idle time to them. Idle time is
// worked out here from README.md's words, and not by `Report.idle_until`, or a mistake there would
// be in the rule too.
//
// Each row is compared with one report, so a route that takes many would have to save each in a
// change of its own.
import ./cars { Report }
import ./changes { any_change }
import ./grid { Cell }
import ./state { State }

// A report that went back in time could get a car's minutes counted again. An idle one may also be
// ended at its own time, before it has earned any.
pub fn reports_move_forward(before: State, after: State) -> Bool {
  after.cars.all_changes(before.cars, (_, old_report, new_report) => {
    was = old_report else return true
    report = new_report else return false
    is_ended = was.availability is :idle and report.availability is not :idle
    report.at > was.at or (report.at == was.at and is_ended)
  })
}

// Whether each row of idle time that has changed has grown by what a car's old report has earned.
pub fn adds_nothing_else(before: State, after: State) -> Bool {
  after.idle.all_changes(before.idle, (key, old_total, new_total) => {
    was = old_total else 0s
    any_change(before.cars, after.cars, (_, old_report, new_report) => {
      old_report is some(report)
        and new_report is some(next)
        and new_total == was + earned(report, next.at, key)
    })
  })
}

// Whether each report that's replaced has added what it has earned. It can reach two slots at most.
pub fn misses_nothing(before: State, after: State) -> Bool {
  after.cars.all_changes(before.cars, (_, old_report, new_report) => {
    report = old_report else return true
    next = new_report else return false
    slot = report.at.round_down(15m)
    is_credited(before, after, report, next.at, slot)
      and is_credited(before, after, report, next.at, slot + 15m)
  })
}

fn is_credited(before: State, after: State, report: Report, next: Moment, slot: Moment) -> Bool {
  key = (slot, report.cell)
  length = earned(report, next, key)
  length == 0s or after.idle.get(key) == (before.idle.get(key) else 0s) + length
}

// How much of this quarter hour a report shows its car to have been idle in this cell.
fn earned(report: Report, next: Moment, key: (Moment, Cell)) -> Duration {
  (slot, cell) = key
  if report.availability is not :idle or report.cell != cell or slot.round_down(15m) != slot {
    return 0s
  }

  max(min(min(next, report.at + 5m), slot + 15m) - max(report.at, slot), 0s)
}
