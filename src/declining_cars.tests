import ./bookings { Event, RideRequest }
import ./rides

fn second(n: Int) -> Moment { Moment.epoch() + n * 1s }

fn post(edit state: State, event: Event) { _ = rides.record(edit state, ("red", "1"), event) }

test "the count is exact on both sides of the most that fit in a row, in any order of posts" {
  cars = each(max_in_row - 1, max_in_row, max_in_row + 1, max_in_row + 2, 100)
  canceled = each(0, 10, max_in_row, 3_600)
  var state = State {}, unsent: List<Int> = [0, 1, 2, 3]
  while not unsent.is_empty() {
    match unsent.swap_remove(each(0..unsent.size)) {
      0 => post(
        edit state,
        :requested(RideRequest { rider: "ann", at: second(0), cell: Cell { q: 0, r: 0 } }, true),
      )
      1 => post(edit state, :canceled(second(canceled)))
      2 => for n in 1..=cars { post(edit state, :declined("{n}", second(n))) }
      else => for n in 1..=cars by 2 { post(edit state, :declined("{n}", second(n + 1))) }
    }
  }

  expect count(state, state.trips.all().to_list()) == min(cars, canceled)
  expect state.declining_cars.all()
    .values()
    .all(it => not (it is :few(few) and few.size > max_in_row))
}
