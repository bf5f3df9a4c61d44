// Which of an app's posts are taken, and which are refused.
import server/scenarios { Reply, anonymous, kill, start }
import ./helpers {
  Counts, Post, all_today, cancellation, cells, client, counts_by_cell, decline, local, pickup,
  position, post, refusal, request, today, token_of, with_server,
}

with scenarios

test "a request may be sent again, but its id can't be reused, even after a crash" {
  with_server(() => {
    post(request("1", "ann", today(0)))
    kill()
    start([])
    expect refusal(request("1", "bo", today(0)).send()) == (409, "id_reused")
    post(request("1", "ann", today(1)), status: 409)
    post(request("1", "ann", today(0), :across_town), status: 409)
    post(request("1", "ann", today(0)))
    post(request("1", "bo", today(0)).from("blue"))  // Each app has its own ids.
  })
}

test "a request is the same anywhere in its cell, and another in the next cell" {
  with_server(() => {
    ann = request("1", "ann", local("18:00:00"))
    post(ann)
    post(ann.at_coordinates("1.2841", "103.8511"))
    expect refusal(ann.at_coordinates("1.284", "103.8588").send()) == (409, "id_reused")
    expect cells().json_at("cells.0.cell") == `{"q":13239,"r":190}`
    expect counts_by_cell() == [Counts { requests: 1, abandoned: 1 }]
  })
}

test "a request needs a token, a rider, a real place and a time that has come" {
  with_server(() => {
    expect anonymous().post("/requests", "\{}").status() == 401
    post(request("1", "ann", today(0)).from("nobody"), status: 401)
    post(request("1", "", today(0)), status: 400)
    post(request("1", "ann", today(0)).at_coordinates("103.8", "1.3"), status: 400)
    expect refusal(request("1", "ann", today(543)).send()) == (400, "in_future")
    post(request("1", "ann", today(542)))
  })
}

fn send_padded(it: Post, bytes: Int) -> Reply {
  client(it.caller).post(it.path, it.body().pad_end(bytes))
}

test "nothing is saved of a request with an unknown field, too many bytes or no position" {
  with_server(() => {
    ann = request("1", "ann", local("18:00:00"))
    expect refusal(ann.with_json("fare", "12").send()) == (400, "unknown_name")
    expect refusal(send_padded(ann, 65_537)) == (413, "too_large")
    far_ahead = request("1", "ann", local("18:00:00", on: "2999-12-01"))
    expect refusal(far_ahead.at_coordinates("0", "0").send()) == (400, "no_position")
    expect counts_by_cell().is_empty()
    expect send_padded(ann, 65_536).status() == 204
  })
}

test "a request with no position is refused, and can be posted again with its place" {
  with_server(() => {
    for i in 0..10 {
      nowhere = request("{i}", "{i}", local("18:01:00")).at_coordinates("0", "0")
      expect refusal(nowhere.send()) == (400, "no_position")
      post(request("{i} again", "{i}", local("18:01:30")))
    }

    expect cells().json_at("cells.0.cell") == `{"q":13239,"r":190}`
    expect counts_by_cell() == [Counts { requests: 10, abandoned: 10 }]
    for i in 0..10 { post(request("{i}", "{i}", local("18:01:00"))) }
    expect counts_by_cell() == [Counts { requests: 20, abandoned: 10 }]

    post(request("on the equator", "ann", local("18:01:00")).at_coordinates("0", "103.851"))
    post(position("1", "idle", local("18:00:00")).at_coordinates("0", "0"))
  })
}

test "however its numbers are spelled, a request is refused just if both are zero" {
  zeros: List<Text> = ["0", "-0", "0.0", "-0.0", "0e5"]
  numbers = zeros + ["0.000001", "-1e-300", "90"]
  (lat, lon) = (each(numbers), each(numbers))
  with_server(() => {
    has_place = not (zeros.has(lat) and zeros.has(lon))
    spelled = request("1", "ann", today(0)).at_coordinates(lat, lon)
    post(spelled, status: if has_place { 204 } else { 400 })
    expect counts_by_cell(all_today()).size == if has_place { 1 } else { 0 }
  })
}

test "reports_declines is true or false, and a request may be sent again with either" {
  with_server(() => {
    ann = request("1", "ann", today(0))
    post(ann)
    for (value, status) in [("true", 204), ("false", 204), (`"yes"`, 400), ("null", 400)] {
      post(ann.with_json("reports_declines", value), status)
    }
  })
}

test "a cancellation or a pickup may arrive before its request" {
  with_server(() => {
    post(cancellation("1", today(5)), status: 202)
    post(pickup("2", today(9)), status: 202)
    post(request("1", "ann", today(0)))
    post(cancellation("1", today(5)))
    post(cancellation("1", today(5)).from("blue"), status: 202)  // This isn't red's request.
    expect refusal(pickup("1", today(543)).send()) == (400, "in_future")
  })
}

test "a decline may arrive before its request, and needs a car and a time that has come" {
  with_server(() => {
    declined = decline("1", "7", today(5))
    post(declined, status: 202)
    post(request("1", "ann", today(0)))
    post(declined)
    post(declined.from("blue"), status: 202)  // This isn't red's request.

    post(declined.without("car"), status: 400)
    post(decline("1", "", today(5)), status: 400)
    post(decline("1", "7".repeat(129), today(5)), status: 400)
    expect refusal(decline("1", "7", today(-31_000_000)).send()) == (400, "too_old")
    expect refusal(decline("1", "7", today(600)).send()) == (400, "in_future")
  })
}

fn send_with_key(it: Post, key: Str) -> Int {
  client(it.caller).with_header("idempotency-key", key).post(it.path, it.body()).status()
}

test "a pickup counts even if it has the same idempotency key as its request" {
  with_server(() => {
    expect send_with_key(request("1", "ann", today(0)), "ride-1") == 204
    expect send_with_key(pickup("1", today(5)), "ride-1") == 204
    expect counts_by_cell(all_today()) == [Counts { requests: 1, served: 1 }]
  })
}

test "an app and a fleet with one name don't use up each other's idempotency keys" {
  settings: List<Text> = ["APP_TOKENS=red:{token_of("app")}", "FLEET_TOKENS=red:{token_of("cars")}"]
  with_server(settings, () => {
    expect send_with_key(position("1", "idle", today(0)).from("cars"), "1") == 204
    expect send_with_key(pickup("1", today(5)).from("app"), "1") == 202
  })
}
