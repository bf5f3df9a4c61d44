// Callers at the same moment, crashes, a failing disk, and requests that nobody planned for.
import tasks
import server/access_test { Customer }
import server/request_search
import server/scenarios
import ./helpers {
  Counts, Post, Reasons, all_today, cancellation, cells, client, counts_by_cell, decline,
  idle_minutes_by_cell, minutes, pickup, position, post, reasons, report, request, shortages,
  strand, today, with_server,
}

with scenarios

// Tries many orders of the server's tasks.
fn post_together(posts: [Post]) {
  replies = simulate(only: [], () => tasks.map_index(posts.size, i => posts[i].send()))
  expect replies.all(reply => reply.status() is 202 | 204)
}

test "apps and cars that post at the same moment are each counted once" {
  with_server(() => {
    post(position("1", "idle", today(0)))
    retry = request("1", "ann", today(20), :across_town).from("blue")
    fare = position("1", "busy", today(3))
    post_together([
      request("1", "ann", today(0)),
      retry,
      retry,
      pickup("1", today(25)).from("blue"),
      fare,
      fare,
    ])

    expect counts_by_cell(all_today()) == [Counts { requests: 2, served: 1 }]
    expect idle_minutes_by_cell(all_today()) == ["3.0"]
  })
}

test "declines that are posted at the same moment as their requests are each counted once" {
  with_server(() => {
    strand(2, "office", today(0))
    post_together([
      request("1", "ann", today(0)),
      request("1", "ann", today(0)).reporting_declines(),
      cancellation("1", today(5)),
      decline("1", "7", today(4)),
      decline("1", "7", today(6)),
      decline("1", "8", today(5)),
    ])

    day = shortages(all_today())
    expect reasons(day, "areas.0") == Reasons { declined: 1, unexplained: 2 }
    expect day.int_at("areas.0.declining_cars") == 2
  })
}

// These two run many times, with a crash, a power loss, a full disk or a failed sync at each write.
test "whatever fails, what was acknowledged is kept, and a retry isn't counted twice" {
  set_time_limit(120s)
  with_server(() => {
    post(request("1", "ann", today(20)))
    post(position("1", "idle", today(0)))
    posts = [
      request("1", "ann", today(0)).from("blue"),
      pickup("1", today(25)),
      position("1", "busy", today(3)),
    ]

    (earlier, picked_up, fare) = simulate(() => (posts[0].send(), posts[1].send(), posts[2].send()))
    saved = cells(all_today())
    expect saved.int_at("cells.0.trips") == 1
    if earlier.end is :status(204) { expect saved.int_at("cells.0.requests") == 2 }
    if picked_up.end is :status(204) { expect saved.int_at("cells.0.served") == 1 }
    if fare.end is :status(204) { expect idle_minutes_by_cell(all_today()) == ["3.0"] }

    for retry in posts { post(retry) }
    expect counts_by_cell(minutes(0, 15)) == [Counts { requests: 2, served: 1 }]
    expect idle_minutes_by_cell(all_today()) == ["3.0"]
    expect counts_by_cell(minutes(15, 1440)).is_empty()
  })
}

test "whatever fails, an acknowledged decline or reports_declines is kept" {
  set_time_limit(120s)
  with_server(() => {
    strand(3, "office", today(0))
    (declined, flagged) = simulate(
      () => (
        decline("office0", "7", today(1)).send(),
        request("office1", "office1", today(0)).reporting_declines().send(),
      )
    )

    day = shortages(all_today())
    expect day.int_at("areas.0.declining_cars") == day.int_at("areas.0.declined")
    if declined.end is :status(204) { expect day.int_at("areas.0.declined") == 1 }
    if flagged.end is :status(204) { expect day.int_at("areas.0.no_car") == 1 }
  })
}

fn set_up_customer(name: Str) -> Customer {
  post(request(name, name, today(0)))
  post(request(name, name, today(5)).from("blue"))
  post(decline(name, name, today(2)))
  post(cancellation(name, today(4)))
  post(pickup(name, today(9)).from("blue"))
  for minute in [0, 2] { post(position(name, "idle", today(minute))) }
  for path in ["/cells", "/shortages", "/totals"] { _ = report("planner", path, all_today()) }
  Customer { people: ["red", "blue", "taxis", "planner", "analyst"].map(client) }
}

test "no sequence of requests breaks a rule or gets a 500" (seed: request_search.Seed) {
  request_search.run(scene => with_server(scene), seed, set_up_customer)
}
