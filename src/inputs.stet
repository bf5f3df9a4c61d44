// Checks that several routes make on what's posted.
import error

// A name that the caller chooses, for a rider, a request or a car.
pub type Name = Text where 1 <= it.size <= 128

// How far a caller's clock may run ahead of the server's.
const max_clock_skew = 2m

pub fn check_time(at: Moment, now: Moment) {
  error.check(at >= Moment.epoch(), "That time is before 1970.", code: "too_old")
  error.check(at <= now + max_clock_skew, "That time hasn't come yet.", code: "in_future")
}
