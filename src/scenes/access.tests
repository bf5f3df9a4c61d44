// Who may call which route.
import server/scenarios
import ./helpers { Post, post, report, request, today, tokens_for, with_server }

with scenarios

test "each route is open only to its own kind of caller" {
  with_server(() => {
    for name in ["red", "taxis", "planner", "analyst", "nobody"] {
      refused = if name == "nobody" { 401 } else { 403 }
      for path in ["/requests", "/cancellations", "/pickups", "/declines", "/positions"] {
        may_post = name == if path == "/positions" { "taxis" } else { "red" }
        post(Post { caller: name, path }, status: if may_post { 400 } else { refused })
      }

      for path in ["/cells", "/shortages", "/totals"] {
        may_read = name == "planner" or (name == "analyst" and path == "/totals")
        expect report(name, path).status() == if may_read { 200 } else { refused }
      }
    }
  })
}

test "a token that's listed for an analyst gives no more if it's also listed for a planner" {
  both = tokens_for(["analyst"])
  with_server(["PLANNER_TOKENS={both}", "APP_TOKENS={both}", "ANALYST_TOKENS={both}"], () => {
    expect report("analyst", "/totals").status() == 200
    expect report("analyst", "/cells").status() == 403
    post(request("1", "ann", today(0)).from("analyst"), status: 403)
  })
}
