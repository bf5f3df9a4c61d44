// What an app has said about one of its requests. The request, its cancellation, its pickup and its
// declines may arrive in any order, and any number of times.
import ./grid { Cell }
import ./trips { Attempt }

// The rider's exact position isn't kept.
pub data RideRequest { rider: Text, at: Moment, cell: Cell }

pub data Booking {
  request: RideRequest? = none,
  canceled_at: Moment? = none,
  picked_up_at: Moment? = none,

  // The earliest decline by any car. If that one is too late to count, so are the rest.
  declined_at: Moment? = none,

  // Whether the app has ever said that it posts every decline of this request.
  reports_declines: Bool = false,
}

// What `trips.fold` needs of a booking whose request has arrived.
pub fn Booking.attempt(self) -> Attempt {
  request = @request else panic("only a booking with a request has a rider")
  Attempt {
    at: request.at,
    cell: request.cell,
    canceled_at: @canceled_at,
    picked_up_at: @picked_up_at,
    declined_at: @declined_at,
    reports_declines: @reports_declines,
  }
}

pub type Event =
  | requested(request: RideRequest, reports_declines: Bool)
  | canceled(Moment)
  | picked_up(Moment)
  | declined(car: Text, at: Moment)

pub fn Event.time(self) -> Moment {
  match self {
    :requested(request, _) => request.at
    :canceled(at) | :picked_up(at) | :declined(_, at) => at
  }
}

// Returns none if the booking is for a different request. Of two cancellations or two declines, the
// earlier one counts, whichever arrives first. Of two pickups, it's the later.
pub fn Booking.with_event(self, event: Event) -> Booking? {
  claim (result is none)
    == (event is :requested(new, _) and @request is some(known) and known != new)
  claim if result is some(booking) { booking.keeps(self) and booking.keeps(only(event)) }
  claim if result is some(booking) {
    booking.reports_declines == (@reports_declines or event is :requested(_, true))
  }

  // No time of a cancellation is made up, and no other event moves it.
  claim if result is some(booking) {
    booking.canceled_at == @canceled_at
      or (event is :canceled(at) and booking == Booking { ..self, canceled_at: at })
  }

  match event {
    :requested(request, _) if @request is some(known) and known != request => none
    :requested(request, reports_declines) => Booking {
      ..self,
      request,
      reports_declines: reports_declines or @reports_declines,
    }
    :canceled(at) => Booking { ..self, canceled_at: min(at, @canceled_at else at) }
    :picked_up(at) => Booking { ..self, picked_up_at: max(at, @picked_up_at else at) }
    :declined(_, at) => Booking { ..self, declined_at: min(at, @declined_at else at) }
  }
}

spec fn only(event: Event) -> Booking {
  match event {
    :requested(request, reports_declines) => Booking { request, reports_declines }
    :canceled(at) => Booking { canceled_at: at }
    :picked_up(at) => Booking { picked_up_at: at }
    :declined(_, at) => Booking { declined_at: at }
  }
}

pub proof fn order_and_repeats_change_nothing(booking: Booking, a: Event, b: Event) {
  claim booking.with_event(a)?.with_event(b) == booking.with_event(b)?.with_event(a)
  claim booking.with_event(a)?.with_event(a) == booking.with_event(a)
}

// A rider gives up only once. With the proof above, no order of posts lets a cancellation leave any
// trace unless it's the earliest.
pub proof fn only_the_earliest_cancellation_counts(booking: Booking, first: Moment, again: Moment) {
  require first <= again

  claim booking.with_event(:canceled(first))?.with_event(:canceled(again))
    == booking.with_event(:canceled(first))
}

// A decline, or a request that's posted again, changes nothing but what's known of declines.
pub proof fn declines_change_nothing_else(booking: Booking, event: Event) {
  require event is :declined(_, _)
    or (event is :requested(request, _) and booking.request == request)

  claim booking.with_event(event) is some(next)
    and next == Booking {
      ..booking,
      declined_at: next.declined_at,
      reports_declines: next.reports_declines,
    }
}

// Whether this booking has everything that an earlier version of it had.
pub fn Booking.keeps(self, earlier: Booking) -> Bool {
  (earlier.request is none or @request == earlier.request)
    and is_no_later(@canceled_at, earlier.canceled_at)
    and is_no_earlier(@picked_up_at, earlier.picked_up_at)
    and is_no_later(@declined_at, earlier.declined_at)
    and (@reports_declines or not earlier.reports_declines)
}

fn is_no_earlier(new_time: Moment?, old_time: Moment?) -> Bool {
  was = old_time else return true
  new_time is some(at) and at >= was
}

pub fn is_no_later(new_time: Moment?, old_time: Moment?) -> Bool {
  was = old_time else return true
  new_time is some(at) and at <= was
}
