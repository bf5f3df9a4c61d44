// The spans of time that totals are kept and asked for in.
import error
import server/http

// The shortest span that's reported on. Slots start on the quarter hour.
pub const slot_length = 15m

// The query of a report, which covers the times from `from` up to but not including `to`.
pub data Period is http.Query { from: Moment, to: Moment }

// Cuts the period into steps and returns their starts, or fails with 400.
pub fn Period.steps(self, step: Duration) -> List<Moment> {
  require step == slot_length or step == 1h

  claim succeeds
    == (is_multiple(@from, step) and is_multiple(@to, step) and 0s < @to - @from <= 24h)
  claim if succeeds { result.first() == @from and are_consecutive(result, step) }
  claim if succeeds { result.last() is some(last) and last + step == @to }
  claim if succeeds {
    every time: Moment {
      result.has(time) == (@from <= time < @to and time.micros() % step.micros() == 0)
    }
  }

  claim if succeeds {
    every start in result { start.micros() % step.micros() == 0 }
  }

  error.check(
    is_multiple(@from, step) and is_multiple(@to, step),
    "from and to have to be multiples of {step / 1m} minutes.",
    code: "bad_period",
  )

  length = @to - @from
  error.check(0s < length <= 24h, "to has to be after from, by a day at most.", code: "bad_period")
  List.filled_by(length / step, i => @from + step * i)
}

pub fn are_consecutive(starts: [Moment], step: Duration) -> Bool {
  every i in 1..starts.size { starts[i] == starts[i - 1] + step }
}

fn is_multiple(time: Moment, step: Duration) -> Bool { time.micros() % step.micros() == 0 }
