// The stored data, and the rules that every change to it has to pass.
import server/saved_state { Tx }
import server/store
import ./bookings { Booking }

// An app's name, and its own id for a request.
pub type BookingKey = (Text, Text)

pub type State { pub bookings: store.Table<BookingKey, Booking, store.OnDisk> = store.Table() }

pub State is store.Tables

pub const database = saved_state.Database<State>.new()

pub State is saved_state.Stored {
  fn rules(before: State, after: State, edit tx: Tx) {
    State { bookings: _ } = after  // A new table won't compile until it's listed here.

    nothing_lost = after.bookings.all_changes(before.bookings, (_, old_booking, new_booking) => {
      was = old_booking else return true
      new_booking is some(booking) and booking.keeps(was)
    })

    kept_nothing_lost = tx.keeps_rule("what an app has posted is kept", nothing_lost)
    proved require kept_nothing_lost
  }
}
