// The spans of time that totals are kept and asked for in.
import error
import server/http

// The shortest span that's reported on. Slots start on the quarter hour.
pub const slot_length = 15m

// The query of a report, which covers the times from `from` up to but not including `to`.
pub data Period is http.Query { from: Moment, to: Moment }

// Cuts the period into steps and returns their starts, or fails with 400.
pub fn Period.steps(self, step: Duration) -> List<Moment> {
  require step > 0s

  error.check(
    @from.round_down(step) == @from and @to.round_down(step) == @to,
    "from and to have to be multiples of {step / 1m} minutes.",
    code: "bad_period",
  )

  length = @to - @from
  error.check(0s < length <= 24h, "to has to be after from, by a day at most.", code: "bad_period")
  List.filled_by(length / step, i => @from + step * i)
}
