// These tests run the real server on a simulated network, disk and clock.
import json
import time
import server/scenarios { Reply, TestClient, anonymous, as_user, kill, start }

with scenarios

fn token_of(name: Str) -> Text { "{name}-token-for-these-tests" }

fn listed(names: [Str]) -> Text { names.map(name => "{name}:{token_of(name)}").join(",") }

fn with_server(scene: fn()) {
  scenarios.run(main, settings: ["APP_TOKENS={listed(["red", "blue"])}"], scene)
}

fn client(name: Str) -> TestClient {
  as_user(name).with_header("authorization", "Bearer {token_of(name)}")
}

// A scene starts just after 09:00 UTC, which is minute 540 of its day.
fn at(minute: Int) -> Text {
  time.format((time.parse("2027-03-01T00:00:00Z") else panic("that's a time")) + minute * 1m)
}

data Place { lat: F64, lon: F64 }

const downtown = Place { lat: 1.2840, lon: 103.8510 }
const airport = Place { lat: 1.3570, lon: 103.9880 }

fn ask(app: Str, id: Str, rider: Str, minute: Int, place: Place = downtown) -> Reply {
  body = json.object().put("request", id).put("rider", rider).put("at", at(minute))
  client(app).post("/requests", body.put("lat", place.lat).put("lon", place.lon).finish())
}

fn cancel(app: Str, id: Str, minute: Int) -> Reply {
  client(app)
    .post("/cancellations", json.object().put("request", id).put("at", at(minute)).finish())
}

fn pick_up(app: Str, id: Str, minute: Int) -> Reply {
  client(app).post("/pickups", json.object().put("request", id).put("at", at(minute)).finish())
}

test "a request may be sent again, but its id can't be reused, even after a crash" {
  with_server(() => {
    expect ask("red", "1", "ann", 0).status() == 204
    kill()
    start([])
    expect ask("red", "1", "bo", 0).text_at("error") == "id_reused"
    expect ask("red", "1", "ann", 1).status() == 409
    expect ask("red", "1", "ann", 0, airport).status() == 409
    expect ask("red", "1", "ann", 0).status() == 204
    expect ask("blue", "1", "bo", 0).status() == 204  // Each app has its own ids.
  })
}

test "a request needs a token, a rider, a real place and a time that has come" {
  with_server(() => {
    expect anonymous().post("/requests", "\{}").status() == 401
    expect ask("nobody", "1", "ann", 0).status() == 401
    expect ask("red", "1", "", 0).status() == 400
    expect ask("red", "1", "ann", 0, Place { lat: 103.8, lon: 1.3 }).status() == 400
    expect ask("red", "1", "ann", 543).text_at("error") == "in_future"
    expect ask("red", "1", "ann", 542).status() == 204
  })
}

test "a cancellation or a pickup may arrive before its request" {
  with_server(() => {
    expect cancel("red", "1", 5).status() == 202 and pick_up("red", "2", 9).status() == 202
    expect ask("red", "1", "ann", 0).status() == 204
    expect cancel("red", "1", 5).status() == 204
    expect cancel("blue", "1", 5).status() == 202  // This isn't red's request.
    expect pick_up("red", "1", 543).text_at("error") == "in_future"
  })
}
