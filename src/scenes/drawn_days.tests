// Makes up whole days, and compares the server's reports with model.tests. Few values are drawn, so
// that ties and exact deadlines happen.
import sim
import server/scenarios { Reply, anonymous }
import server/two_worlds
import ./helpers {
  Post, all_today, cancellation, cells, client, decline, minutes, pickup, position, post, request,
  shortages, today, totals, with_server,
}
import ./model { Day, Decline, Ride, Sighting, Spot }

with scenarios

type Few = Int where 0 <= it <= 12

// The early times reach from two published hours into one that isn't, and the late ones to the time
// when trips are still open.
data When { is_early: Bool, step: Few }

fn When.minute(self) -> Int {
  (if @is_early { 328 } else { 420 }) + @step * 8
}

// The sizes lie around the 3 trips that make a shortage, and the 10 riders that a district needs.
table Crowd | riders: Int {
  one       | 1
  two       | 2
  three     | 3
  nine      | 9
  ten       | 10
}

// Riders who all do the same thing. Groups share their riders, so many of them retry.
data Group {
  crowd: Crowd,
  skips_first_rider: Bool,
  is_red: Bool,
  spot: Spot,
  when: When,
  canceled_after: Few?,
  cancels_late: Bool,  // This moves the cancellation to around an hour after the request.
  picked_up_after: Few?,
  canceled_again_after: Few? = none,  // This is in steps of 8 minutes, and may be the earlier one.

  // This moves the request back by 190 minutes, and leaves its pickup where it was.
  is_backdated: Bool = false,
  declining_cars: DecliningCars = [],
  is_flagged: Bool = false,
}

// A car that declines some of a group's riders, from just before their request, or around an hour
// after it.
data DecliningCar { is_first_car: Bool, skips_riders: Bool, after: Few, is_late: Bool }
type DecliningCars = List<DecliningCar> where it.size <= 2

fn DecliningCar.decline_of_request_at(self, asked: Int) -> Decline {
  from = if @is_late { min(asked + 54, 516) } else { asked - 2 }
  Decline { car: if @is_first_car { "1" } else { "2" }, minute: from + @after * 2 }
}

type Groups = List<Group> where it.size <= 10

fn rides_of(groups: [Group]) -> List<Ride> {
  var rides = List<Ride>()
  for group in groups {
    asked = group.when.minute() - if group.is_backdated { 190 } else { 0 }
    cancels_from = if group.cancels_late { min(asked + 54, 516) } else { asked }
    cancellations = [
      group.canceled_after.map(steps => cancels_from + steps * 2),
      group.canceled_again_after.map(steps => min(asked + steps * 8, 540)),
    ].filter_map(it => it)

    for n in 0..group.crowd.riders {
      rides.push(Ride {
        app: if group.is_red { "red" } else { "blue" },
        id: "{rides.size}",
        rider: "rider{if group.skips_first_rider { n + 1 } else { n }}",
        spot: group.spot,
        asked,
        cancellations,
        picked_up: group.picked_up_after.map(steps => group.when.minute() + steps * 2),
        declines: group.declining_cars
          .filter(it => n % 2 == 0 or not it.skips_riders)
          .map(it => it.decline_of_request_at(asked)),
        is_flagged: group.is_flagged,
      })
    }
  }

  rides
}

// One car's reports, each some minutes after the one before. Two shifts of a car may be out of
// order.
type Gap = Int where 0 <= it <= 6
data Stop { gap: Gap, spot: Spot, is_idle: Bool }
type Stops = List<Stop> where it.size <= 5
data Shift { is_taxi: Bool, is_first_car: Bool, when: When, stops: Stops }
type Shifts = List<Shift> where it.size <= 4

fn sightings_of(shifts: [Shift]) -> List<Sighting> {
  var sightings = List<Sighting>()
  for shift in shifts {
    var minute = min(shift.when.minute(), 510)
    for i, stop in shift.stops {
      minute += stop.gap
      sightings.push(Sighting {
        car: (
          if shift.is_taxi { "taxis" } else { "vans" },
          if shift.is_first_car { "1" } else { "2" },
        ),
        minute,
        spot: stop.spot,
        availability: if stop.is_idle { "idle" } else if i % 2 == 0 { "busy" } else { "offline" },
      })
    }
  }

  sightings
}

// Two cars that wait where a group asks, since drawn shifts seldom do.
fn waiting_beside(group: Group) -> List<Sighting> {
  List.filled_by(6, i => Sighting {
    car: ("taxis", "waiting {i % 2}"),
    minute: group.when.minute() + i / 2 * 5,
    spot: group.spot,
    availability: "idle",
  })
}

fn post_of(seen: Sighting) -> Post {
  (fleet, car) = seen.car
  position(car, seen.availability, today(seen.minute), seen.spot).from(fleet)
}

// The request comes first. A flagged one is also posted without its flag.
fn posts_of(ride: Ride) -> List<Post> {
  asked = request(ride.id, ride.rider, today(ride.asked), ride.spot)
  var posts: List<Post> = if ride.is_flagged {
    [asked.reporting_declines(), asked]
  } else {
    [asked]
  }

  for it in ride.declines { posts.push(decline(ride.id, it.car, today(it.minute))) }
  for minute in ride.cancellations { posts.push(cancellation(ride.id, today(minute))) }
  if ride.picked_up is some(minute) { posts.push(pickup(ride.id, today(minute))) }
  posts.map(it => it.from(ride.app))
}

fn post_in_order(rides: [Ride]) {
  for it in rides.flat_map(posts_of) { post(it) }
}

// One time in five, a post is kept to be sent again.
fn post_in_any_order(rides: [Ride]) {
  var unsent = rides.flat_map(posts_of)
  while not unsent.is_empty() {
    next = Sim.below(unsent.size)
    expect unsent[next].send().status() is 202 | 204
    if Sim.below(5) < 4 { _ = unsent.swap_remove(next) }
  }
}

fn expect_reports_of(groups: [Group], shifts: [Shift]) {
  rides = rides_of(groups)
  var day = Day.of(rides)
  for seen in sightings_of(shifts) + groups.first_items(1).flat_map(waiting_beside) {
    post(post_of(seen), status: day.hear(seen))
  }

  post_in_any_order(rides)
  for slot in 135..555 by 15 {
    expect cells(minutes(slot, slot + 15)).body == day.cells(slot, slot + 15)
  }

  for (from, to) in [(0, 1440), (300, 360), (360, 480)] {
    expect cells(minutes(from, to)).body == day.cells(from, to)
    expect shortages(minutes(from, to)).body == day.shortages(from, to)
    expect totals(minutes(from, to)).body == day.totals(from, to)
  }
}

test "in any order and with repeats, every report agrees with the model's" (
  groups: Groups,
  shifts: Shifts,
) {
  set_time_limit(120s)
  with_server(() => expect_reports_of(groups, shifts))
}

// Whether analysts get nothing of this spot at this minute, even if each of these rides is a trip.
fn is_withheld(rides: [Ride], spot: Spot, minute: Int) -> Bool {
  there =
    rides.filter(ride => ride.spot.district == spot.district and ride.asked / 60 == minute / 60)
  minute >= 420 or Set.of(there.map(ride => ride.rider)).size < 10
}

// Gives these rides riders of their own. A rider's requests join across districts and hours.
fn named(prefix: Str, rides: [Ride]) -> List<Ride> {
  rides.map(ride => Ride { ..ride, id: "{prefix} {ride.id}", rider: "{prefix} {ride.rider}" })
}

// What's posted in the open, and what happens only where analysts get nothing.
data SplitDay { public: List<Ride>, hidden: List<Ride>, hidden_sightings: List<Sighting> }

// Besides what's passed, one district is always shown, and its neighbor is one rider short.
fn split_day(known: [Group], secret: [Group], shifts: [Shift]) -> SplitDay {
  crowd = Group {
    crowd: :ten,
    skips_first_rider: false,
    is_red: true,
    spot: :marina,
    when: When { is_early: true, step: 0 },
    canceled_after: 1,
    cancels_late: false,
    picked_up_after: none,
  }

  neighbors = Group { ..crowd, crowd: :nine, spot: :gardens }
  too_recent = Group { ..crowd, when: When { is_early: false, step: 0 } }
  public = named("crowd", rides_of([crowd])) + rides_of(known)
  var hidden = named("recent", rides_of([too_recent]))
  for ride in named("hidden", rides_of([neighbors] + secret)) {
    if is_withheld(public + hidden + [ride], ride.spot, ride.asked) { hidden.push(ride) }
  }

  // An idle report can reach into the next hour.
  hidden_sightings = (waiting_beside(neighbors) + sightings_of(shifts)).filter(seen => {
    [0, 4].all(later => is_withheld(public + hidden, seen.spot, seen.minute + later))
  })

  SplitDay { public, hidden, hidden_sightings }
}

fn SplitDay.post_hidden(self) -> Reply {
  for seen in @hidden_sightings { expect post_of(seen).send().status() is 204 | 409 }
  post_in_order(@hidden)
  cells(all_today())
}

test "what happens in withheld districts and unpublished hours changes no total" (
  known: Groups,
  secret: Groups,
  shifts: Shifts,
) {
  set_time_limit(120s)
  day = split_day(known.first_items(3), secret, shifts)
  with_server(() => {
    post_in_order(day.public)
    before = totals(all_today())
    expect before.int_at("districts.size") >= 1
    _ = day.post_hidden()
    expect totals(all_today()).body == before.body
  })
}

// This one also compares headers, refusals and every other route. It's too slow for drawn days.
test "no route lets an analyst tell what was withheld" {
  set_time_limit(120s)
  day = split_day([], [], [])
  two_worlds.run(
    scene => with_server(scene),
    worlds => {
      post_in_order(day.public)
      outsiders = [client("analyst"), anonymous()]
      _ = worlds.secretly(owner: client("planner"), outsiders: outsiders, () => day.post_hidden())
      for (from, to) in [(0, 1440), (300, 360), (360, 420), (420, 480), (315, 330)] {
        query = minutes(from, to).query()
        worlds.also_get(["/cells?{query}", "/shortages?{query}", "/totals?{query}"])
      }
    },
  )
}
