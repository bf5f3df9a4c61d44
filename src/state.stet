// The stored data, and the rules that every change to it has to pass.
import server/saved_state { Tx }
import server/store
import ./grid { Cell }

// The rider's exact position isn't kept.
pub data RideRequest { rider: Text, at: Moment, cell: Cell }

// An app's name, and its own id for a request.
pub type BookingKey = (Text, Text)

pub type State { pub bookings: store.Table<BookingKey, RideRequest, store.OnDisk> = store.Table() }

pub State is store.Tables

pub const database = saved_state.Database<State>.new()

pub State is saved_state.Stored {
  fn rules(before: State, after: State, edit tx: Tx) {
    State { bookings } = after

    tx.guard_rule(
      "what an app has posted is kept",
      bookings.all_old_rows(before.bookings, _ => false),
    )
  }
}
