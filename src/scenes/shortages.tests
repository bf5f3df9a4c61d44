// Which areas planners are shown, and the cause of each.
import server/scenarios
import ./helpers {
  Area, Counts, Reasons, all_today, cells, client, counts, decline, local, minutes, only_area_at,
  position, post, reasons, refusal, request, shortages, strand, today, with_server,
}

with scenarios

test "a report covers whole quarter hours, and a day at most" {
  with_server(() => {
    for (from, to) in [(1, 15), (0, 14), (15, 15), (30, 15), (0, 1455)] {
      expect refusal(cells(minutes(from, to))) == (400, "bad_period")
    }

    expect client("planner").get("/cells").status() == 400
  })
}

test "one rider's six requests aren't a shortage" {
  with_server(() => {
    for i in 0..6 { post(request("{i}", "ann", today(i))) }
    expect shortages(all_today()).int_at("areas.size") == 0
  })
}

test "shortage areas are listed through the day, each with its cause" {
  with_server(() => {
    strand(2, "office", today(1))
    strand(1, "next door", today(14), :marina)
    strand(4, "flight", today(31), :across_town)
    for minute in [30, 35, 40] { post(position("1", "idle", today(minute), :across_town)) }
    strand(5, "still waiting", today(530))

    day = shortages(all_today())
    expect day.int_at("areas.size") == 2
    expect day.text_at("areas.0.from") == today(0) and day.text_at("areas.0.to") == today(15)
    expect day.text_at("areas.0.cause") == "lacking_cars"
    expect day.int_at("areas.0.cells.size") == 2
    expect counts(day, "areas.0") == Counts { requests: 3, abandoned: 3 }
    expect day.text_at("areas.1.from") == today(30)
    expect day.text_at("areas.1.cause") == "cars_declined"
    expect day.json_at("areas.1.idle_car_minutes") == "10.0" and day.int_at("areas.1.requests") == 4
  })
}

test "an idle car isn't blamed once the app says that nobody declined" {
  with_server(() => {
    requests = ["ann", "bo", "cy"].map(rider => request(rider, rider, local("18:01:00")))
    for it in requests { post(it) }
    for at in ["18:00:00", "18:05:00", "18:10:00"] { post(position("1", "idle", local(at))) }
    expect shortages().json_at("areas.0.idle_car_minutes") == "10.0"
    expect only_area_at("18:00:00")
      == Area(Reasons { unexplained: 3 }, "cars_declined", "guessed", cars: 0)

    for flag in [true, false] {
      for it in requests { post(it.reporting_declines(flag)) }
      expect only_area_at("18:00:00")
        == Area(Reasons { no_car: 3 }, "lacking_cars", "reported", cars: 0)
    }
  })
}

test "an area's cause and its basis follow each piece of news" {
  with_server(() => {
    at = local("18:01:00")
    for n in 1..=6 {
      post(request("{n}", "{n}", at).reporting_declines(n is 3 | 4))
    }

    for (id, car) in [("1", "7"), ("2", "7"), ("2", "8")] {
      post(decline(id, car, local("18:02:00")))
    }

    even = Reasons { declined: 2, no_car: 2, unexplained: 2 }
    expect only_area_at("18:00:00") == Area(even, "lacking_cars", "guessed", cars: 2)
    post(position("1", "idle", local("18:00:00")))
    post(position("1", "busy", local("18:05:00")))
    expect only_area_at("18:00:00") == Area(even, "cars_declined", "guessed", cars: 2)
    post(request("5", "5", at).reporting_declines())
    expect only_area_at("18:00:00") == Area(
      Reasons { declined: 2, no_car: 3, unexplained: 1 },
      "cars_declined",
      "guessed",
      cars: 2,
    )
    post(request("6", "6", at).reporting_declines())
    expect only_area_at("18:00:00")
      == Area(Reasons { declined: 2, no_car: 4 }, "lacking_cars", "reported", cars: 2)
    post(decline("6", "9", local("18:03:00")))
    expect only_area_at("18:00:00")
      == Area(Reasons { declined: 3, no_car: 3 }, "cars_declined", "reported", cars: 3)
  })
}

test "two areas that one rider joins have one cause, and their cells still show the difference" {
  with_server(() => {
    at = local("18:01:00")
    for i in 0..4 {
      post(request("west{i}", "west{i}", at).reporting_declines())
      post(request("east{i}", "east{i}", at, :gardens).reporting_declines())
      post(decline("east{i}", "7", local("18:02:00")))
    }

    apart = shortages()
    expect apart.int_at("areas.size") == 2
    expect apart.json_at("areas.0.cells.0.cell") == `{"q":13239,"r":190}`
    expect apart.text_at("areas.0.cause") == "lacking_cars"
    expect apart.text_at("areas.1.cause") == "cars_declined"

    post(request("between", "between", at, :marina).reporting_declines())
    joined = shortages()
    expect joined.int_at("areas.size") == 1 and joined.int_at("areas.0.cells.size") == 3
    expect joined.text_at("areas.0.cause") == "lacking_cars"
    expect joined.text_at("areas.0.basis") == "reported"
    expect joined.int_at("areas.0.declining_cars") == 1
    expect List.filled_by(3, i => reasons(joined, "areas.0.cells.{i}"))
      == [Reasons { no_car: 4 }, Reasons { no_car: 1 }, Reasons { declined: 4 }]
  })
}
