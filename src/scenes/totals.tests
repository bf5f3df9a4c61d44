// What analysts are told of the districts and the city, and what's withheld from them.
import server/scenarios { start, wait }
import ./model { Spot }
import ./helpers {
  Period, all_today, cells, decline, lines, local, local_day, minutes, pickup, position, post,
  post_crowd, refusal, report, request, strand, today, totals, with_server,
}

with scenarios

fn post_two_districts() {
  post_crowd(10, "a", local("18:01:00"))
  for i in 0..4 { post(pickup("a{i}", local("18:10:00"))) }
  post_crowd(12, "b", local("18:40:00"), :across_town)
  post(request("retry", "b0", local("18:45:00"), :across_town).from("blue"))
}

// Which hours are published.

test "analysts get whole hours, two hours after they end" {
  with_server(() => {
    strand(10, "rider", today(420))
    expect refusal(totals(minutes(420, 435))) == (400, "bad_period")
    wait(59m)
    expect totals(all_today()).text_at("published_until") == today(420)
    expect totals(all_today()).int_at("districts.size") == 0
    wait(1m)
    expect totals(all_today()).int_at("districts.size") == 1
  })
}

test "the city has no line for an hour until it's published" {
  with_server(() => {
    post_crowd(10, "recent", today(540 - 90))
    post_crowd(11, "earlier", today(540 - 240))
    expect lines(totals(all_today()), "city") == ["13:00 11/11/0/11/0/0.0"]
    wait(1h)
    expect lines(totals(all_today()), "city")
      == ["13:00 11/11/0/11/0/0.0", "15:00 10/10/0/10/0/0.0"]
  })
}

// What's withheld.

test "a district is withheld from analysts until it has ten different riders in the hour" {
  with_server(() => {
    for minute in [0, 5] { post(position("1", "idle", today(minute))) }
    nothing = totals(all_today()).body
    strand(9, "rider", today(1))
    strand(9, "next hour", today(60))
    strand(9, "far away", today(1), :across_town)
    post(request("second trip", "rider0", today(50)))
    expect cells(minutes(0, 60)).int_at("cells.0.trips") == 10
    expect totals(all_today()).body == nothing

    post(request("1", "tenth", today(59), :marina).from("blue"))
    post(pickup("1", today(65)).from("blue"))
    shown = totals(all_today())
    expect shown.text_at("districts.0.from") == today(0)
    expect lines(shown, "districts") == ["08:00 11/11/1/10/0/5.0"]
    expect not shown.contains("rider") and not shown.contains("cell")
  })
}

test "the city's lines leave out withheld districts, so subtracting shows nothing of them" {
  with_server(() => {
    post_crowd(10, "a", local("18:01:00"))
    before = totals()
    expect lines(before, "city") == ["18:00 10/10/0/10/0/0.0"]

    post(position("1", "idle", local("18:00:00"), :across_town))
    post(position("1", "busy", local("18:04:00"), :across_town))
    expect totals().body == before.body
    for riders in [1, 9] {
      post_crowd(riders, "b", local("18:01:00"), :across_town)
      post_crowd(riders, "alone in their hour", local("20:01:00"))
      expect report("planner", "/totals").body == before.body
      expect totals().body == before.body
    }

    post_crowd(10, "b", local("18:01:00"), :across_town)
    expect lines(totals(), "city") == ["18:00 20/20/0/20/0/4.0"]
  })
}

test "a line of the city says how many districts it adds up, and nothing of the withheld ones" {
  with_server(() => {
    post_crowd(10, "a", local("18:01:00"))
    for i in 0..10 { post(pickup("a{i}", local("18:05:00"))) }
    alone = totals()
    post_crowd(9, "b", local("18:01:00"), :across_town)
    expect totals().body == alone.body
    expect lines(alone, "city") == ["18:00 10/10/10/0/0/0.0"]
    expect alone.int_at("city.0.districts_counted") == 1

    post_crowd(10, "b", local("18:01:00"), :across_town)
    expect lines(totals(), "city") == ["18:00 20/20/10/10/0/0.0"]
    expect totals().int_at("city.0.districts_counted") == 2
  })
}

test "declines and reports_declines change nothing that an analyst sees" {
  with_server(() => {
    requests = List.filled_by(10, i => request("{i}", "rider{i}", local("18:01:00")))
    for it in requests { post(it) }
    before = totals()
    expect before.int_at("districts.size") == 1 and not before.contains("declined")
    for it in requests { post(it.reporting_declines()) }
    expect totals().body == before.body
    for i in 0..10 { post(decline("{i}", "7", local("18:02:00"))) }
    expect totals().body == before.body
  })
}

// What a line of the city adds up.

test "the city's line for an hour adds up its districts" {
  with_server(() => {
    post_two_districts()
    shown = totals()
    expect lines(shown, "districts") == ["18:00 10/10/4/6/0/0.0", "18:00 13/12/0/12/0/0.0"]
    expect shown.json_at("city")
      == `[{"from":"2026-12-01T10:00:00.000Z","to":"2026-12-01T11:00:00.000Z","requests":23,`
        + `"trips":22,"served":4,"abandoned":18,"open":0,"idle_car_minutes":0.0,`
        + `"districts_counted":2}]`
  })
}

test "the city has a line for each hour of the period in which trips began, earliest first" {
  with_server(() => {
    post_crowd(12, "late", local("21:30:00"), :across_town)
    post_crowd(10, "early", local("18:59:59"))
    for i in 0..10 { post(request("retry{i}", "early{i}", local("19:10:00"))) }
    post_crowd(11, "on the hour", local("19:00:00"))
    expect lines(totals(), "city")
      == ["18:00 20/10/0/10/0/0.0", "19:00 11/11/0/11/0/0.0", "21:00 12/12/0/12/0/0.0"]
    expect lines(totals(Period { from: local("19:00:00"), to: local("21:00:00") }), "city")
      == ["19:00 11/11/0/11/0/0.0"]
    expect totals(local_day("2026-11-30")).json_at("city") == "[]"
  })
}

test "a late pickup corrects the city's line, and declines and a restart leave it alone" {
  with_server(() => {
    post_two_districts()
    post(pickup("retry", local("18:50:00")).from("blue"))
    before = totals()
    expect lines(before, "city") == ["18:00 23/22/5/17/0/0.0"]
    for i in 1..12 { post(decline("b{i}", "7", local("18:41:00"))) }
    expect totals().json_at("city") == before.json_at("city")
    start([])
    expect totals().json_at("city") == before.json_at("city")
  })
}

test "a trip that's still open in a published hour is open in the city's line until it closes" {
  with_server(() => {
    strand(9, "rider", today(360))
    for minute in 360..=510 by 50 { post(request("{minute}", "ann", today(minute))) }
    expect lines(totals(all_today()), "city") == ["14:00 13/10/0/9/1/0.0"]
    wait(30m)
    expect lines(totals(all_today()), "city") == ["14:00 13/10/0/10/0/0.0"]
  })
}

test "the city's idle time is added up before it's rounded down" {
  with_server(() => {
    for (name, spot) in [("a", Spot.downtown), ("b", :across_town)] {
      post_crowd(10, name, local("18:01:00"), spot)
      post(position(name, "idle", local("18:00:00"), spot))
      post(position(name, "busy", local("18:01:03"), spot))
    }

    shown = totals()
    expect lines(shown, "districts") == ["18:00 10/10/0/10/0/1.0", "18:00 10/10/0/10/0/1.0"]
    expect lines(shown, "city") == ["18:00 20/20/0/20/0/2.1"]
  })
}

test "idle time that crosses the hour is split between the city's lines" {
  with_server(() => {
    post_crowd(10, "first", local("18:01:00"))
    post_crowd(10, "second", local("19:01:00"))
    post(position("1", "idle", local("18:58:00")))
    post(position("1", "busy", local("19:03:00")))
    expect lines(totals(), "city") == ["18:00 10/10/0/10/0/2.0", "19:00 10/10/0/10/0/3.0"]
  })
}

test "planners get the same city as analysts, and apps, fleets and broken hours get none" {
  with_server(() => {
    post_two_districts()
    expect report("planner", "/totals").body == totals().body
    for name in ["red", "taxis"] { expect report(name, "/totals").status() == 403 }
    broken_hour = Period { from: local("18:15:00"), to: local("19:15:00") }
    expect refusal(totals(broken_hour)) == (400, "bad_period")
  })
}
