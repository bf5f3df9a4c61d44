// Who may call which route.
import server/scenarios
import server/scenarios { anonymous, start }
import ./helpers {
  Counts, Post, cancellation, counts_by_cell, local, pickup, post, refusal, report, request, today,
  token_of, tokens_for, with_server,
}

with scenarios

test "each route is open only to its own kind of caller" {
  with_server(() => {
    for name in ["red", "taxis", "planner", "analyst", "nobody"] {
      refused = if name == "nobody" { 401 } else { 403 }
      for path in ["/requests", "/cancellations", "/pickups", "/declines", "/positions"] {
        may_post = name == if path == "/positions" { "taxis" } else { "red" }
        post(Post { caller: name, path }, status: if may_post { 400 } else { refused })
      }

      for path in ["/cells", "/shortages", "/totals"] {
        may_read = name == "planner" or (name == "analyst" and path == "/totals")
        expect report(name, path).status() == if may_read { 200 } else { refused }
      }
    }
  })
}

test "a token that's listed for an analyst gives no more if it's also listed for a planner" {
  both = tokens_for(["analyst"])
  with_server(["PLANNER_TOKENS={both}", "APP_TOKENS={both}", "ANALYST_TOKENS={both}"], () => {
    expect report("analyst", "/totals").status() == 200
    expect report("analyst", "/cells").status() == 403
    post(request("1", "ann", today(0)).from("analyst"), status: 403)
  })
}

test "an app's requests go with its name, and not with its token" {
  with_server(() => {
    post(request("1", "ann", local("18:00:00")))
    start(["APP_TOKENS=red:{token_of("new")}"])
    post(pickup("1", local("18:05:00")), status: 401)
    expect refusal(request("1", "bo", local("18:00:00")).from("new").send()) == (409, "id_reused")
    post(pickup("1", local("18:05:00")).from("new"))
    expect counts_by_cell() == [Counts { requests: 1, served: 1 }]

    start(["APP_TOKENS=green:{token_of("new")}"])
    post(cancellation("1", local("18:02:00")).from("new"), status: 202)
    expect counts_by_cell() == [Counts { requests: 1, served: 1 }]
  })
}

test "anyone may ask whether the server is ready" {
  with_server(() => { expect anonymous().get("/healthz").status() == 200 })
}
