// Which declines count, and why a trip was abandoned.
import server/scenarios
import ./helpers {
  Area, Counts, Period, Reasons, all_today, by_cell, cancellation, counts_by_cell, decline, local,
  local_day, only_area_at, pickup, post, reasons, request, shortages, today, with_server,
}

with scenarios

const declined = Reasons { declined: 1 }
const no_car = Reasons { no_car: 1 }
const unexplained = Reasons { unexplained: 1 }

fn reasons_by_cell(period: Period = local_day()) -> List<Reasons> { by_cell(period, reasons) }

// Which declines are in time.

test "a decline counts if it's dated no later than its request's cancellation" {
  (declines, expected): (List<Text>, Reasons) = each(
    (["18:05:00"], declined),
    (["17:59:00"], declined),
    (["18:05:01"], no_car),
    (["18:04:00", "18:06:00"], declined),
    (["18:06:00", "18:04:00"], declined),
  )

  with_server(() => {
    post(request("1", "ann", local("18:00:00")).reporting_declines())
    post(cancellation("1", local("18:05:00")))
    for at in declines { post(decline("1", "7", local(at))) }
    expect reasons_by_cell() == [expected]
  })
}

test "a request that got no answer can be declined for an hour, and not a second longer" {
  is_swept = each(false, true)
  (at, expected) = each(("19:00:00", declined), ("19:00:01", no_car))
  with_server(() => {
    post(request("1", "ann", local("18:00:00")).reporting_declines())
    if is_swept { post(cancellation("1", local("22:00:00"))) }
    post(decline("1", "7", local(at)))
    expect reasons_by_cell() == [expected]
  })
}

test "a decline that was too late stays so when a later cancellation arrives" {
  canceled = each("18:10:00", "22:00:00")
  with_server(() => {
    post(request("1", "ann", local("18:00:00")))
    post(cancellation("1", local("18:05:00")))
    post(decline("1", "7", local("18:10:00")))
    expect reasons_by_cell() == [unexplained]
    post(cancellation("1", local(canceled)))
    expect reasons_by_cell() == [unexplained]
  })
}

test "a second cancellation doesn't blame a car that declined after the rider had gone" {
  (cancellations, reasons, cause, cars): (List<Text>, Reasons, Text, Int) = each(
    (["08:02:00", "23:00:00"], Reasons { no_car: 3 }, "lacking_cars", 0),
    (["23:00:00", "08:02:00"], Reasons { no_car: 3 }, "lacking_cars", 0),
    (["23:00:00"], Reasons { declined: 3 }, "cars_declined", 1),
  )

  with_server(() => {
    for rider in ["ann", "bo", "cy"] {
      post(request(rider, rider, local("08:00:00")).reporting_declines())
      post(decline(rider, "7", local("08:20:00")))
      for canceled in cancellations { post(cancellation(rider, local(canceled))) }
    }

    expect only_area_at("08:00:00") == Area(reasons, cause, "reported", cars)
  })
}

// Which trip a decline counts for.

test "a retry's decline on another app counts for the trip, until a car comes" {
  with_server(() => {
    post(request("1", "di", local("18:00:00")).reporting_declines())
    post(cancellation("1", local("18:02:00")))
    post(request("1", "di", local("18:20:00"), :across_town).from("blue"))
    expect counts_by_cell() == [Counts { requests: 2, abandoned: 1 }]
    expect reasons_by_cell() == [unexplained]
    post(decline("1", "9", local("18:21:00")).from("blue"))
    expect reasons_by_cell() == [declined]
    post(pickup("1", local("18:30:00")).from("blue"))
    expect counts_by_cell() == [Counts { requests: 2, served: 1 }]
    expect reasons_by_cell() == [Reasons {}]
  })
}

test "a decline stays with its request when late news splits their trip" {
  with_server(() => {
    post(request("1", "ann", local("08:00:00")))
    post(request("2", "ann", local("08:50:00"), :across_town))
    post(decline("2", "7", local("08:51:00")))
    expect counts_by_cell() == [Counts { requests: 2, abandoned: 1 }]
    expect reasons_by_cell() == [declined]
    post(cancellation("1", local("08:05:00")))
    expect counts_by_cell() == List.filled(2, Counts { requests: 1, abandoned: 1 })
    expect reasons_by_cell() == [unexplained, declined]
  })
}

test "a trip that's still open isn't counted as declined" {
  with_server(() => {
    post(request("1", "ann", today(539)))
    post(decline("1", "7", today(539)))
    expect counts_by_cell(all_today()) == [Counts { requests: 1, open: 1 }]
    expect reasons_by_cell(all_today()) == [Reasons {}]
  })
}

// Which cars an area counts.

test "declines show that cars declined, with no positions and in any order" {
  is_declined_first = each(false, true)
  (cys_app, cars) = each(("red", 1), ("blue", 2))
  with_server(() => {
    for (rider, app) in [("ann", "red"), ("bo", "red"), ("cy", cys_app)] {
      by_car_7 = decline(rider, "7", local("18:02:00")).from(app)
      if is_declined_first {
        for _ in 0..2 { post(by_car_7, status: 202) }
      }

      post(request(rider, rider, local("18:01:00")).from(app))
      if not is_declined_first { post(by_car_7) }
    }

    expect counts_by_cell() == [Counts { requests: 3, abandoned: 3 }]
    expect reasons_by_cell() == [Reasons { declined: 3 }]
    expect only_area_at("18:00:00")
      == Area(Reasons { declined: 3 }, "cars_declined", "reported", cars)
  })
}

test "an area's declining cars are just those whose declines count in its declined trips" {
  with_server(() => {
    for rider in ["ann", "bo", "cy"] { post(request(rider, rider, local("18:01:00"))) }
    post(request("ann", "ann", local("18:40:00"), :across_town).from("blue"))
    post(decline("ann", "secret car", local("18:02:00")))
    post(decline("ann", "on the retry", local("18:41:00")).from("blue"))
    post(decline("ann", "too late", local("19:01:01")))
    for id in ["ann2", "ann\u{0}"] {
      post(decline(id, "no such request", local("18:02:00")), status: 202)
    }

    post(request("di", "di", local("18:01:00")))
    post(decline("di", "on a served trip", local("18:02:00")))
    post(pickup("di", local("18:05:00")))
    post(request("ed", "ed", local("18:01:00"), :across_town))
    post(decline("ed", "in another cell", local("18:02:00")))
    post(request("flo", "flo", local("18:15:00")))
    post(decline("flo", "in the next slot", local("18:14:00")))
    post(request("ann at night", "ann", local("21:00:00")))
    post(decline("ann at night", "on her next trip", local("21:00:00")))

    expect only_area_at("18:00:00")
      == Area(Reasons { declined: 1, unexplained: 2 }, "lacking_cars", "guessed", cars: 2)
    expect not shortages().contains("secret")
  })
}
