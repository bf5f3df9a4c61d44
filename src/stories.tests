// What the modules' tests share: a clock in minutes, and made-up rides that are posted straight to
// a State.
import sim
import ./bookings { Booking, Event, RideRequest }
import ./grid { Cell }
import ./rides
import ./state { BookingKey, State }

pub fn minute(n: Int) -> Moment { Moment.epoch() + n * 1m }

// A request, and all that's posted about it. Its times are in minutes.
pub data Ride {
  app: Text = "red",
  id: Text,
  rider: Text = "ann",
  asked: Int,
  cell: Cell = Cell { q: 0, r: 0 },
  flags: List<Bool> = [false],  // It's posted once with each of these as its `reports_declines`.
  cancellations: List<Int> = [],
  picked_up: Int? = none,
  declines: List<(Int, Int)> = [],  // Each is a car, and when it declined.
}

pub fn Ride.key(self) -> BookingKey { (@app, @id) }

pub fn Ride.request(self) -> RideRequest {
  RideRequest { rider: @rider, at: minute(@asked), cell: @cell }
}

// What should be saved once it has all been posted.
pub fn Ride.booking(self) -> Booking {
  Booking {
    request: @request(),
    canceled_at: @cancellations.min().map(minute),
    picked_up_at: @picked_up.map(minute),
    declined_at: @declines.map(it => it.1).min().map(minute),
    reports_declines: @flags.has(true),
  }
}

pub data Post { key: BookingKey, event: Event }

fn Ride.posts(self) -> List<Post> {
  var events = @flags.map(flag => Event.requested(@request(), flag))
  for at in @cancellations { events.push(:canceled(minute(at))) }
  if @picked_up is some(at) { events.push(:picked_up(minute(at))) }
  for (car, at) in @declines { events.push(:declined("{car}", minute(at))) }
  events.map(event => Post { key: @key(), event })
}

pub fn in_order(history: [Ride]) -> List<Post> { history.flat_map(ride => ride.posts()) }

pub fn in_any_order(history: [Ride]) -> List<Post> {
  var unsent = in_order(history), shuffled = List<Post>()
  while not unsent.is_empty() { shuffled.push(unsent.swap_remove(Sim.below(unsent.size))) }

  shuffled
}

pub fn record_all(edit state: State, posts: [Post]) {
  for it in posts { _ = rides.record(edit state, it.key, it.event) }
}

pub fn state_after(posts: [Post]) -> State {
  var state = State {}
  record_all(edit state, posts)
  state
}

// A Story is a Ride as a test draws it. Its times are a few round numbers, so that ties and exact
// deadlines are common.
pub data Story {
  is_ann: Bool,
  is_red: Bool,
  start: Start,
  column: Few,
  flags: Flags,
  cancellations: Cancellations,
  pickup: Delay?,
  declines: Declines,
}

type Few = Int where 0 <= it <= 25
type Start = Int where 0 <= it <= 48  // This is in steps of 5 minutes.
type Flags = List<Bool> where 1 <= it.size <= 2
type Cancellations = List<Delay> where it.size <= 2
type Declines = List<(Few, Delay)> where it.size <= 6

// Between them, these reach from just before a request to well past the 3 hours that a pickup gets.
table Pace | first: Int | step: Int {
  ones     | 0          | 1
  fours    | -4         | 4
  fives    | -5         | 5
  tens     | 0          | 10
  far_off  | 170        | 10
}

data Delay { pace: Pace, steps: Few }

fn Delay.after(self, asked: Int) -> Int { asked + @pace.first + @steps * @pace.step }

fn Story.ride(self, id: Int) -> Ride {
  asked = @start * 5
  Ride {
    app: if @is_red { "red" } else { "blue" },
    id: id.zero_pad(4),
    rider: if @is_ann { "ann" } else { "anna" },
    asked,
    cell: Cell { q: @column, r: 0 },
    flags: @flags,
    cancellations: @cancellations.map(delay => delay.after(asked)),
    picked_up: @pickup.map(delay => delay.after(asked)),
    declines: @declines.map(((car, delay)) => (Int(car), delay.after(asked))),
  }
}

pub fn rides_of(stories: [Story]) -> List<Ride> {
  List.filled_by(stories.size, id => stories[id].ride(id))
}
