// These tests run the real server on a simulated network, disk and clock.
import json
import sim
import tasks
import time
import server/access_test { Customer }
import server/scenarios { Reply, TestClient, anonymous, as_user, kill, start, wait }
import server/two_worlds
import ./model { Day, Decline, Ride, Sighting, Spot }

with scenarios

fn token_of(name: Str) -> Text { "{name}-token-for-these-tests" }

fn listed(names: [Str]) -> Text { names.map(name => "{name}:{token_of(name)}").join(",") }

fn token_settings() -> List<Text> {
  [
    "APP_TOKENS={listed(["red", "blue"])}",
    "FLEET_TOKENS={listed(["taxis", "vans"])}",
    "ANALYST_TOKENS={listed(["analyst"])}",
    "PLANNER_TOKENS={listed(["planner"])}",
  ]
}

fn with_server(scene: fn()) { scenarios.run(main, settings: token_settings(), scene) }

fn client(name: Str) -> TestClient {
  as_user(name).with_header("authorization", "Bearer {token_of(name)}")
}

// A scene starts just after 09:00 UTC, which is minute 540 of its day.
fn at(minute: Int) -> Text { time.format(model.moment(minute)) }

data Place { lat: F64, lon: F64 }

const downtown = Place { lat: 1.2840, lon: 103.8510 }
const airport = Place { lat: 1.3570, lon: 103.9880 }

fn ask(
  app: Str,
  id: Str,
  rider: Str,
  minute: Int,
  place: Place = downtown,
  is_flagged: Bool = false,
) -> Reply {
  var body = json.object().put("request", id).put("rider", rider).put("at", at(minute))
  if is_flagged { body = body.put("reports_declines", true) }
  client(app).post("/requests", body.put("lat", place.lat).put("lon", place.lon).finish())
}

fn cancel(app: Str, id: Str, minute: Int) -> Reply {
  client(app)
    .post("/cancellations", json.object().put("request", id).put("at", at(minute)).finish())
}

fn pick_up(app: Str, id: Str, minute: Int) -> Reply {
  client(app).post("/pickups", json.object().put("request", id).put("at", at(minute)).finish())
}

fn decline(app: Str, id: Str, car: Str, minute: Int) -> Reply {
  body = json.object().put("request", id).put("car", car).put("at", at(minute))
  client(app).post("/declines", body.finish())
}

fn drive(
  car: Str,
  minute: Int,
  availability: Str,
  place: Place = downtown,
  fleet: Str = "taxis",
) -> Reply {
  body = json.object().put("car", car).put("at", at(minute)).put("availability", availability)
  client(fleet).post("/positions", body.put("lat", place.lat).put("lon", place.lon).finish())
}

fn report(name: Str, path: Str, from: Int = 0, to: Int = 1440) -> Reply {
  client(name).get("{path}?from={at(from)}&to={at(to)}")
}

// The served, abandoned and open trips at this path in a reply.
fn outcomes(reply: Reply, path: Str) -> (Int, Int, Int) {
  (reply.int_at("{path}.served"), reply.int_at("{path}.abandoned"), reply.int_at("{path}.open"))
}

// The idle minutes of each cell, from west to east.
fn idle_minutes(from: Int, to: Int) -> List<Text> {
  reply = report("planner", "/cells", from, to)
  List.filled_by(reply.int_at("cells.size"), i => reply.json_at("cells.{i}.idle_car_minutes"))
}

// Has this many riders ask for a car and give up.
fn strand(riders: Int, name: Str, minute: Int, place: Place = downtown) {
  for i in 0..riders {
    expect ask("red", "{name}{i}", "{name}{i}", minute, place).status() == 204
    expect cancel("red", "{name}{i}", minute + 3).status() == 204
  }
}

// The next tests are on 2026-12-01 in Singapore, and their times are to the second.
fn local(time_of_day: Str) -> Text { "2026-12-01T{time_of_day}+08:00" }

const across_town = Place { lat: 1.35, lon: 103.98 }

fn ask_at(
  time_of_day: Str,
  id: Str,
  rider: Str,
  place: Place = downtown,
  app: Str = "red",
  reports_declines: Bool? = none,
) {
  var body = json.object().put("request", id).put("rider", rider).put("at", local(time_of_day))
  if reports_declines is some(flag) { body = body.put("reports_declines", flag) }
  reply = client(app).post("/requests", body.put("lat", place.lat).put("lon", place.lon).finish())
  expect reply.status() == 204
}

fn end_at(time_of_day: Str, path: Str, id: Str, app: Str = "red", status: Int = 204) {
  body = json.object().put("request", id).put("at", local(time_of_day))
  expect client(app).post(path, body.finish()).status() == status
}

fn decline_at(time_of_day: Str, id: Str, car: Str, app: Str = "red", status: Int = 204) {
  body = json.object().put("request", id).put("car", car).put("at", local(time_of_day))
  expect client(app).post("/declines", body.finish()).status() == status
}

fn local_report(path: Str, name: Str = "planner") -> Reply {
  client(name).get("{path}?from=2026-11-30T16:00:00Z&to=2026-12-01T16:00:00Z")
}

data Counts { requests: Int, served: Int = 0, abandoned: Int = 0 }

// The day's counts in each cell, from west to east, so downtown's come first.
fn local_counts() -> List<Counts> {
  reply = local_report("/cells")
  List.filled_by(reply.int_at("cells.size"), i => {
    (served, abandoned, open) = outcomes(reply, "cells.{i}")
    expect open == 0
    Counts { requests: reply.int_at("cells.{i}.requests"), served, abandoned }
  })
}

fn expect_morning_shortage() {
  day = local_report("/shortages")
  expect day.int_at("areas.size") == 1 and day.text_at("areas.0.cause") == "lacking_cars"
  expect day.text_at("areas.0.from") == "2026-12-01T00:00:00.000Z"
  expect day.text_at("areas.0.to") == "2026-12-01T00:15:00.000Z"
}

const nowhere = Place { lat: 0.0, lon: 0.0 }

// The declined, no_car and unexplained trips at this path in a reply.
fn reasons(reply: Reply, path: Str) -> (Int, Int, Int) {
  (
    reply.int_at("{path}.declined"),
    reply.int_at("{path}.no_car"),
    reply.int_at("{path}.unexplained"),
  )
}

// Each cell's for the day, from west to east.
fn local_reasons() -> List<(Int, Int, Int)> {
  reply = local_report("/cells")
  List.filled_by(reply.int_at("cells.size"), i => reasons(reply, "cells.{i}"))
}

fn drive_at(time_of_day: Str, availability: Str, car: Str = "1", place: Place = downtown) {
  body =
    json.object().put("car", car).put("at", local(time_of_day)).put("availability", availability)
  reply =
    client("taxis").post("/positions", body.put("lat", place.lat).put("lon", place.lon).finish())
  expect reply.status() == 204
}

// The day has one area, which is downtown from 18:00 to 18:15.
fn expect_area(counts: (Int, Int, Int), cause: Str, basis: Str, cars: Int) {
  day = local_report("/shortages")
  expect day.int_at("areas.size") == 1
  expect day.text_at("areas.0.from") == "2026-12-01T10:00:00.000Z"
  expect day.text_at("areas.0.to") == "2026-12-01T10:15:00.000Z"
  expect reasons(day, "areas.0") == counts and reasons(day, "areas.0.cells.0") == counts
  expect day.text_at("areas.0.cause") == cause and day.text_at("areas.0.basis") == basis
  expect day.int_at("areas.0.declining_cars") == cars
}

// What the program saved under version 1 of the trips' rules, when it was given the posts of the
// tests above of a nightly sweep and of a rider who is in a car. It had no abandoned trips
// downtown.
const version_1_files: [(Str, [u8])] = embed "../test/version_1/"

fn expect_recounted(requests: Int) {
  expect local_counts()
    == [Counts { requests, served: 1, abandoned: 3 }, Counts { requests: 3, served: 3 }]
  expect_morning_shortage()
}

// What the program saved before it took declines, when ann, bo and cy had asked at 18:01 beside a
// car that was idle from 18:00 to 18:10.
const files_before_declines: [(Str, [u8])] = embed "../test/before_declines/"

// What the program saved under version 2 of the trips' rules. On December 1 it was given the posts
// of the tests above of a second cancellation, at 23:00, and of a pickup that's dated the next day.
const version_2_files: [(Str, [u8])] = embed "../test/version_2/"

// Has this many riders ask for a car and get no answer. Each one's id is also their request's.
fn crowd_at(time_of_day: Str, riders: Int, name: Str, place: Place = downtown) {
  for i in 0..riders { ask_at(time_of_day, "{name}{i}", "{name}{i}", place) }
}

// Each line of a list in a reply, as its local hour and its six figures.
fn lines(reply: Reply, list: Str) -> List<Text> {
  names = ["requests", "trips", "served", "abandoned", "open", "idle_car_minutes"]
  List.filled_by(reply.int_at("{list}.size"), i => {
    from = time.parse(reply.text_at("{list}.{i}.from")) else panic("that's a time")
    expect reply.text_at("{list}.{i}.to") == time.format(from + 1h)
    figures = names.map(name => reply.json_at("{list}.{i}.{name}")).join("/")
    "{time.format(from + 8h)[11..16]} {figures}"
  })
}

fn local_totals() -> Reply { local_report("/totals", "analyst") }

fn totals_between(from: Str, to: Str) -> Reply {
  client("analyst").get("/totals?from={from.percent_encode()}&to={to.percent_encode()}")
}

fn post_two_districts() {
  crowd_at("18:01:00", 10, "a")
  for i in 0..4 { end_at("18:10:00", "/pickups", "a{i}") }
  crowd_at("18:40:00", 12, "b", across_town)
  ask_at("18:45:00", "retry", "b0", across_town, app: "blue")
}

fn set_up_customer(name: Str) -> Customer {
  _ = ask("red", name, name, 0)
  _ = ask("blue", name, name, 5)
  _ = decline("red", name, name, 2)
  _ = cancel("red", name, 4)
  _ = pick_up("blue", name, 9)
  for minute in [0, 2] { _ = drive(name, minute, "idle") }
  for path in ["/cells", "/shortages", "/totals"] { _ = report("planner", path) }
  Customer { people: ["red", "blue", "taxis", "planner", "analyst"].map(client) }
}

// The rest of this file makes up whole days. Few values are drawn, so that ties and exact deadlines
// happen.
type Few = Int where 0 <= it <= 12

// The early times reach from two published hours into one that isn't, and the late ones to the time
// when trips are still open.
data When { is_early: Bool, step: Few }

fn When.minute(self) -> Int {
  (if @is_early { 328 } else { 420 }) + @step * 8
}

// The sizes lie around the 3 trips that make a shortage, and the 10 riders that a district needs.
table Crowd | riders: Int {
  one       | 1
  two       | 2
  three     | 3
  nine      | 9
  ten       | 10
}

// Riders who all do the same thing. Groups share their riders, so many of them retry.
data Group {
  crowd: Crowd,
  skips_first_rider: Bool,
  is_red: Bool,
  spot: Spot,
  when: When,
  canceled_after: Few?,
  cancels_late: Bool,  // This moves the cancellation to around an hour after the request.
  picked_up_after: Few?,
  canceled_again_after: Few? = none,  // This is in steps of 8 minutes, and may be the earlier one.

  // This moves the request back by 190 minutes, and leaves its pickup where it was.
  is_backdated: Bool = false,
  refusals: Refusals = [],
  is_flagged: Bool = false,
}

// A car that declines some of a group's riders, from just before their request, or around an hour
// after it.
data Refusal { is_first_car: Bool, skips_riders: Bool, after: Few, is_late: Bool }
type Refusals = List<Refusal> where it.size <= 2

fn Refusal.of_request_at(self, asked: Int) -> Decline {
  from = if @is_late { min(asked + 54, 516) } else { asked - 2 }
  Decline { car: if @is_first_car { "1" } else { "2" }, minute: from + @after * 2 }
}

type Groups = List<Group> where it.size <= 10

fn rides_of(groups: [Group]) -> List<Ride> {
  var rides = List<Ride>()
  for group in groups {
    asked = group.when.minute() - if group.is_backdated { 190 } else { 0 }
    cancels_from = if group.cancels_late { min(asked + 54, 516) } else { asked }
    cancellations = [
      group.canceled_after.map(steps => cancels_from + steps * 2),
      group.canceled_again_after.map(steps => min(asked + steps * 8, 540)),
    ].filter_map(it => it)

    for n in 0..group.crowd.riders {
      rides.push(Ride {
        app: if group.is_red { "red" } else { "blue" },
        id: "{rides.size}",
        rider: "rider{if group.skips_first_rider { n + 1 } else { n }}",
        spot: group.spot,
        asked,
        cancellations,
        picked_up: group.picked_up_after.map(steps => group.when.minute() + steps * 2),
        declines: group.refusals
          .filter(it => n % 2 == 0 or not it.skips_riders)
          .map(it => it.of_request_at(asked)),
        is_flagged: group.is_flagged,
      })
    }
  }

  rides
}

// One car's reports, each some minutes after the one before. Two shifts of a car may be out of
// order.
type Gap = Int where 0 <= it <= 6
data Stop { gap: Gap, spot: Spot, is_idle: Bool }
type Stops = List<Stop> where it.size <= 5
data Shift { is_taxi: Bool, is_first_car: Bool, when: When, stops: Stops }
type Shifts = List<Shift> where it.size <= 4

fn sightings_of(shifts: [Shift]) -> List<Sighting> {
  var sightings = List<Sighting>()
  for shift in shifts {
    var minute = min(shift.when.minute(), 510)
    for i, stop in shift.stops {
      minute += stop.gap
      sightings.push(Sighting {
        car: (
          if shift.is_taxi { "taxis" } else { "vans" },
          if shift.is_first_car { "1" } else { "2" },
        ),
        minute,
        spot: stop.spot,
        availability: if stop.is_idle { "idle" } else if i % 2 == 0 { "busy" } else { "offline" },
      })
    }
  }

  sightings
}

// Two cars that wait where a group asks, since drawn shifts seldom do.
fn waiting_beside(group: Group) -> List<Sighting> {
  List.filled_by(6, i => Sighting {
    car: ("taxis", "waiting {i % 2}"),
    minute: group.when.minute() + i / 2 * 5,
    spot: group.spot,
    availability: "idle",
  })
}

fn Spot.place(self) -> Place { Place { lat: @lat, lon: @lon } }

fn post_sighting(seen: Sighting) -> Reply {
  drive(seen.car.1, seen.minute, seen.availability, seen.spot.place(), fleet: seen.car.0)
}

// A flagged request is also posted without its flag.
fn post_in_any_order(rides: [Ride]) {
  var unsent = List.filled_by(rides.size * 7, i => i)
  while not unsent.is_empty() {
    next = Sim.below(unsent.size)
    (ride, kind) = (rides[unsent[next] / 7], unsent[next] % 7)
    if Sim.below(5) < 4 { _ = unsent.swap_remove(next) }
    reply = match kind {
      0 => ask(ride.app, ride.id, ride.rider, ride.asked, ride.spot.place())
      1 | 2 => cancel(ride.app, ride.id, ride.cancellations.get(kind - 1) else continue)
      3 => pick_up(ride.app, ride.id, ride.picked_up else continue)
      4 => {
        if not ride.is_flagged { continue }
        ask(ride.app, ride.id, ride.rider, ride.asked, ride.spot.place(), is_flagged: true)
      }
      else => {
        Decline { car, minute } = ride.declines.get(kind - 5) else continue
        decline(ride.app, ride.id, car, minute)
      }
    }

    expect reply.status() is 202 | 204
  }
}

fn expect_reports_of(groups: [Group], shifts: [Shift]) {
  rides = rides_of(groups)
  var day = Day.of(rides)
  for seen in sightings_of(shifts) + groups.first_items(1).flat_map(waiting_beside) {
    expect post_sighting(seen).status() == day.hear(seen)
  }

  post_in_any_order(rides)
  for slot in 135..555 by 15 {
    expect report("planner", "/cells", slot, slot + 15).body == day.cells(slot, slot + 15)
  }

  for (from, to) in [(0, 1440), (300, 360), (360, 480)] {
    expect report("planner", "/cells", from, to).body == day.cells(from, to)
    expect report("planner", "/shortages", from, to).body == day.shortages(from, to)
    expect report("analyst", "/totals", from, to).body == day.totals(from, to)
  }
}

test "in any order and with repeats, every report agrees with the model's" (
  groups: Groups,
  shifts: Shifts,
) {
  set_time_limit(120s)
  with_server(() => expect_reports_of(groups, shifts))
}

// Whether analysts get nothing of this spot at this minute, even if each of these rides is a trip.
fn is_withheld(rides: [Ride], spot: Spot, minute: Int) -> Bool {
  there =
    rides.filter(ride => ride.spot.district == spot.district and ride.asked / 60 == minute / 60)
  minute >= 420 or Set.of(there.map(ride => ride.rider)).size < 10
}

// Gives these rides riders of their own. A rider's requests join across districts and hours.
fn named(prefix: Str, rides: [Ride]) -> List<Ride> {
  rides.map(ride => Ride { ..ride, id: "{prefix} {ride.id}", rider: "{prefix} {ride.rider}" })
}

fn post_ride(ride: Ride) {
  expect ask(ride.app, ride.id, ride.rider, ride.asked, ride.spot.place(), ride.is_flagged).status()
    == 204
  for it in ride.declines {
    expect decline(ride.app, ride.id, it.car, it.minute).status() == 204
  }

  for minute in ride.cancellations { expect cancel(ride.app, ride.id, minute).status() == 204 }
  if ride.picked_up is some(minute) { expect pick_up(ride.app, ride.id, minute).status() == 204 }
}

// What's posted in the open, and what happens only where analysts get nothing.
data SplitDay { public: List<Ride>, hidden: List<Ride>, hidden_sightings: List<Sighting> }

// Besides what's passed, one district is always shown, and its neighbor is one rider short.
fn split_day(known: [Group], secret: [Group], shifts: [Shift]) -> SplitDay {
  crowd = Group {
    crowd: :ten,
    skips_first_rider: false,
    is_red: true,
    spot: :marina,
    when: When { is_early: true, step: 0 },
    canceled_after: 1,
    cancels_late: false,
    picked_up_after: none,
  }

  neighbors = Group { ..crowd, crowd: :nine, spot: :gardens }
  too_recent = Group { ..crowd, when: When { is_early: false, step: 0 } }
  public = named("crowd", rides_of([crowd])) + rides_of(known)
  var hidden = named("recent", rides_of([too_recent]))
  for ride in named("hidden", rides_of([neighbors] + secret)) {
    if is_withheld(public + hidden + [ride], ride.spot, ride.asked) { hidden.push(ride) }
  }

  // An idle report can reach into the next hour.
  hidden_sightings = (waiting_beside(neighbors) + sightings_of(shifts)).filter(seen => {
    [0, 4].all(later => is_withheld(public + hidden, seen.spot, seen.minute + later))
  })

  SplitDay { public, hidden, hidden_sightings }
}

fn SplitDay.post_hidden(self) -> Reply {
  for seen in @hidden_sightings { expect post_sighting(seen).status() is 204 | 409 }
  for ride in @hidden { post_ride(ride) }
  report("planner", "/cells")
}

test "what happens in withheld districts and unpublished hours changes no total" (
  known: Groups,
  secret: Groups,
  shifts: Shifts,
) {
  set_time_limit(120s)
  day = split_day(known.first_items(3), secret, shifts)
  with_server(() => {
    for ride in day.public { post_ride(ride) }
    before = report("analyst", "/totals")
    expect before.int_at("districts.size") >= 1
    _ = day.post_hidden()
    expect report("analyst", "/totals").body == before.body
  })
}

// This one also compares headers, refusals and every other route. It's too slow for drawn days.
test "no route lets an analyst tell what was withheld" {
  set_time_limit(120s)
  day = split_day([], [], [])
  two_worlds.run(with_server, worlds => {
    for ride in day.public { post_ride(ride) }
    outsiders = [client("analyst"), anonymous()]
    _ = worlds.secretly(owner: client("planner"), outsiders: outsiders, () => day.post_hidden())
    for (from, to) in [(0, 1440), (300, 360), (360, 420), (420, 480), (315, 330)] {
      query = "from={at(from)}&to={at(to)}"
      worlds.also_get(["/cells?{query}", "/shortages?{query}", "/totals?{query}"])
    }
  })
}
