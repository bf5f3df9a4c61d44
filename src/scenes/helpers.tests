// What the scenes in this folder share. A scene runs the real server on a simulated network, disk
// and clock.
import json
import time
import server/scenarios { Reply, TestClient, as_user }
import ../main
import ./model { Spot }

pub fn token_of(name: Str) -> Text { "{name}-token-for-these-tests" }

// A setting's list of these callers and their tokens.
pub fn tokens_for(names: [Str]) -> Text { names.map(name => "{name}:{token_of(name)}").join(",") }

pub fn usual_callers() -> List<Text> {
  [
    "APP_TOKENS={tokens_for(["red", "blue"])}",
    "FLEET_TOKENS={tokens_for(["taxis", "vans"])}",
    "ANALYST_TOKENS={tokens_for(["analyst"])}",
    "PLANNER_TOKENS={tokens_for(["planner"])}",
  ]
}

// `files` are on the disk when the server starts.
pub fn with_server(settings: List<Text> = usual_callers(), files: [(Str, [u8])] = [], scene: fn()) {
  scenarios.run(main.main, settings: settings, files: files, scene)
}

pub fn client(name: Str) -> TestClient {
  as_user(name).with_header("authorization", "Bearer {token_of(name)}")
}

// The helpers below take any time in RFC 3339, and these two write one.

// A time in Singapore, on a day that's long over when a scene starts.
pub fn local(time_of_day: Str, on: Str = "2026-12-01") -> Text { "{on}T{time_of_day}+08:00" }

// A minute of the scene's own day, in UTC. A scene starts just after minute 540.
pub fn today(minute: Int) -> Text { time.format(model.moment(minute)) }

pub fn parsed(at: Str) -> Moment { time.parse(at) else panic("that's a time") }

// A post that hasn't been sent yet. Each field's value is JSON.
pub data Post { caller: Text, path: Text, fields: Map<Text, Text> = Map() }

pub fn request(id: Str, rider: Str, at: Str, spot: Spot = :downtown) -> Post {
  about_request("/requests", id, at).with_text("rider", rider).in_spot(spot)
}

pub fn cancellation(id: Str, at: Str) -> Post { about_request("/cancellations", id, at) }

pub fn pickup(id: Str, at: Str) -> Post { about_request("/pickups", id, at) }

pub fn decline(id: Str, car: Str, at: Str) -> Post {
  about_request("/declines", id, at).with_text("car", car)
}

pub fn position(car: Str, availability: Str, at: Str, spot: Spot = :downtown) -> Post {
  Post { caller: "taxis", path: "/positions" }
    .with_text("car", car)
    .with_text("at", at)
    .with_text("availability", availability)
    .in_spot(spot)
}

fn about_request(path: Str, id: Str, at: Str) -> Post {
  Post { caller: "red", path }.with_text("request", id).with_text("at", at)
}

// Otherwise it's from the app red, or the fleet taxis.
pub fn Post.from(self, caller: Str) -> Post { Post { ..self, caller } }

pub fn Post.reporting_declines(self, flag: Bool = true) -> Post {
  @with_json("reports_declines", "{flag}")
}

// The numbers are sent as they're spelled.
pub fn Post.at_coordinates(self, lat: Str, lon: Str) -> Post {
  @with_json("lat", lat).with_json("lon", lon)
}

pub fn Post.with_json(self, field: Str, value: Str) -> Post {
  var changed = self
  changed.fields[field] = value
  changed
}

pub fn Post.without(self, field: Str) -> Post {
  var changed = self
  changed.fields.retain((name, _) => name != field)
  changed
}

fn Post.with_text(self, field: Str, text: Str) -> Post { @with_json(field, json.quote(text)) }

fn Post.in_spot(self, spot: Spot) -> Post { @at_coordinates("{spot.lat}", "{spot.lon}") }

pub fn Post.body(self) -> Text {
  "\{" + @fields.map((name, value) => "{json.quote(name)}:{value}").join(",") + "}"
}

pub fn Post.send(self) -> Reply { client(@caller).post(@path, @body()) }

// Sends a post, which has to get this status.
pub fn post(it: Post, status: Int = 204) { expect it.send().status() == status }

// Has this many riders ask for a car and get no answer. Each one's id is also their request's.
pub fn post_crowd(riders: Int, name: Str, at: Str, spot: Spot = :downtown) {
  for i in 0..riders { post(request("{name}{i}", "{name}{i}", at, spot)) }
}

// The same, but they cancel 3 minutes later.
pub fn strand(riders: Int, name: Str, at: Str, spot: Spot = :downtown) {
  post_crowd(riders, name, at, spot)
  for i in 0..riders {
    post(cancellation("{name}{i}", time.format(parsed(at) + 3m)))
  }
}

// A reply's status and its error's code.
pub fn refusal(reply: Reply) -> (Int, Text) { (reply.status(), reply.text_at("error")) }

pub data Period { from: Text, to: Text }

pub fn local_day(on: Str = "2026-12-01") -> Period {
  midnight = parsed(local("00:00:00", on))
  Period { from: time.format(midnight), to: time.format(midnight + 24h) }
}

// Some minutes of the scene's own day.
pub fn minutes(from: Int, to: Int) -> Period { Period { from: today(from), to: today(to) } }

pub fn all_today() -> Period { minutes(0, 1440) }

pub fn Period.query(self) -> Text { "from={@from.percent_encode()}&to={@to.percent_encode()}" }

pub fn report(caller: Str, path: Str, period: Period = local_day()) -> Reply {
  client(caller).get("{path}?{period.query()}")
}

pub fn cells(period: Period = local_day()) -> Reply { report("planner", "/cells", period) }

pub fn shortages(period: Period = local_day()) -> Reply { report("planner", "/shortages", period) }

pub fn totals(period: Period = local_day()) -> Reply { report("analyst", "/totals", period) }

pub data Counts { requests: Int, served: Int = 0, abandoned: Int = 0, open: Int = 0 }

// The counts at this path in a reply.
pub fn counts(reply: Reply, path: Str) -> Counts {
  Counts {
    requests: reply.int_at("{path}.requests"),
    served: reply.int_at("{path}.served"),
    abandoned: reply.int_at("{path}.abandoned"),
    open: reply.int_at("{path}.open"),
  }
}

// Reads each cell, from west to east, so downtown comes first.
pub fn by_cell<T: Owned>(period: Period, read_cell: fn(Reply, Str) -> T) -> List<T> {
  reply = cells(period)
  List.filled_by(reply.int_at("cells.size"), i => read_cell(reply, "cells.{i}"))
}

pub fn counts_by_cell(period: Period = local_day()) -> List<Counts> { by_cell(period, counts) }

pub fn idle_minutes_by_cell(period: Period = local_day()) -> List<Text> {
  by_cell(period, (reply, path) => reply.json_at("{path}.idle_car_minutes"))
}

// Why trips were abandoned.
pub data Reasons { declined: Int = 0, no_car: Int = 0, unexplained: Int = 0 }

pub fn reasons(reply: Reply, path: Str) -> Reasons {
  Reasons {
    declined: reply.int_at("{path}.declined"),
    no_car: reply.int_at("{path}.no_car"),
    unexplained: reply.int_at("{path}.unexplained"),
  }
}

pub data Area { reasons: Reasons, cause: Text, basis: Text, declining_cars: Int }

pub fn Area.new(reasons: Reasons, cause: Str, basis: Str, cars: Int) -> Area {
  Area { reasons, cause, basis, declining_cars: cars }
}

// The day has to have just one area, in the quarter hour that starts then, and its first cell has
// to have all of its abandoned trips.
pub fn only_area_at(time_of_day: Str, on: Str = "2026-12-01") -> Area {
  day = shortages(local_day(on))
  from = parsed(local(time_of_day, on))
  expect day.int_at("areas.size") == 1
  expect day.text_at("areas.0.from") == time.format(from)
  expect day.text_at("areas.0.to") == time.format(from + 15m)
  expect reasons(day, "areas.0.cells.0") == reasons(day, "areas.0")
  Area {
    reasons: reasons(day, "areas.0"),
    cause: day.text_at("areas.0.cause"),
    basis: day.text_at("areas.0.basis"),
    declining_cars: day.int_at("areas.0.declining_cars"),
  }
}

// Each line of `districts` or `city`, as its hour in Singapore and its six totals.
pub fn lines(reply: Reply, list: Str) -> List<Text> {
  names = ["requests", "trips", "served", "abandoned", "open", "idle_car_minutes"]
  List.filled_by(reply.int_at("{list}.size"), i => {
    from = parsed(reply.text_at("{list}.{i}.from"))
    expect reply.text_at("{list}.{i}.to") == time.format(from + 1h)
    figures = names.map(name => reply.json_at("{list}.{i}.{name}")).join("/")
    "{time.format(from + 8h)[11..16]} {figures}"
  })
}
