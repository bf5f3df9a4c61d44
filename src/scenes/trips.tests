// How a rider's requests, cancellations and pickups become trips.
import server/scenarios { wait }
import ./helpers {
  Counts, Period, all_today, cancellation, cells, counts_by_cell, local, minutes, only_area_at,
  pickup, post, request, today, with_server,
}

with scenarios

// Retries.

test "six requests on two apps are one trip, at the place and time of the first" {
  with_server(() => {
    for i in reverse 0..6 {
      asked =
        request("{i}", "ann", today(14 + i * 5), if i == 0 { :downtown } else { :across_town })
      post(asked.from(if i % 2 == 0 { "red" } else { "blue" }))
    }

    first_slot = cells(minutes(0, 15))
    expect first_slot.int_at("cells.size") == 1
    expect first_slot.json_at("cells.0.cell") == `{"q":13239,"r":190}`
    expect first_slot.int_at("cells.0.requests") == 6 and first_slot.int_at("cells.0.trips") == 1
    expect counts_by_cell(minutes(15, 1440)).is_empty()
  })
}

test "of requests at the same instant, the first is by app's name and then by id, as text" {
  (first_app, first_id, second_id) = each(("blue", "2", "1"), ("red", "10", "9"))
  is_posted_first = each(false, true)
  with_server(() => {
    first = request(first_id, "ann", local("18:00:00"), :across_town).from(first_app)
    second = request(second_id, "ann", local("18:00:00"))
    for it in if is_posted_first { [first, second] } else { [second, first] } { post(it) }
    expect cells().json_at("cells.0.cell") == `{"q":13251,"r":200}`
    expect counts_by_cell() == [Counts { requests: 2, abandoned: 1 }]
  })
}

test "a trip is open, then abandoned, and then served when its pickup is posted late" {
  with_server(() => {
    post(request("1", "ann", today(525)))
    post(cancellation("1", today(530)))
    wait(19m)
    expect counts_by_cell(all_today()) == [Counts { requests: 1, open: 1 }]
    wait(2m)
    expect counts_by_cell(all_today()) == [Counts { requests: 1, abandoned: 1 }]
    post(pickup("1", today(545)).from("blue"), status: 202)
    post(request("1", "ann", today(535)).from("blue"))
    expect counts_by_cell(all_today()) == [Counts { requests: 2, served: 1 }]
  })
}

test "trips are told apart by a microsecond, and riders by their last byte" {
  with_server(() => {
    for rider in ["a", "a\u{0}", "a\u{0}b", "a\u{10ffff}"] {
      // The one at 01:00 just meets its trip's deadline, and the one at 02:00 just misses the next.
      for time_of_day in ["02:00:00.000002", "00:00:00.000001", "01:00:00.000001"] {
        post(request("{rider} {time_of_day}", rider, "2027-03-01T{time_of_day}Z"))
      }
    }

    first_hours = cells(minutes(0, 120))
    expect first_hours.int_at("cells.0.trips") == 4 and first_hours.int_at("cells.0.requests") == 8
    expect cells(minutes(120, 135)).int_at("cells.0.trips") == 4
  })
}

// Cancellations.

test "a cancellation counts for an hour after its request, and not a second longer" {
  (canceled, abandoned) = each(("09:00:00", 0), ("09:00:01", 1))
  with_server(() => {
    post(request("1", "ann", local("08:00:00")))
    post(cancellation("1", local(canceled)))
    post(request("2", "ann", local("09:30:00")))
    post(pickup("2", local("09:35:00")))
    expect counts_by_cell() == [Counts { requests: 2, served: 1, abandoned }]
  })
}

test "a nightly sweep of stale requests leaves the morning's shortage as it was" {
  is_swept_first = each(false, true)
  with_server(() => {
    for rider in ["ann", "bo", "cy"] {
      sweep = cancellation("{rider} am", local("22:00:00"))
      if is_swept_first { post(sweep, status: 202) }
      post(request("{rider} am", rider, local("08:00:00")))
      post(request("{rider} pm", rider, local("17:00:00"), :across_town))
      post(pickup("{rider} pm", local("17:05:00")))
      if not is_swept_first { post(sweep) }
    }

    expect counts_by_cell()
      == [Counts { requests: 3, abandoned: 3 }, Counts { requests: 3, served: 3 }]
    expect only_area_at("08:00:00").cause == "lacking_cars"
  })
}

test "a request that's canceled both in time and too late was canceled in time" {
  cancellations = each(["08:05:00", "22:00:00"], ["22:00:00", "08:05:00"])
  (retried, picked_up, abandoned) =
    each(("08:35:00", "08:40:00", 0), ("08:50:00", "08:55:00", 1), ("09:10:00", "09:15:00", 1))

  with_server(() => {
    post(request("1", "ann", local("08:00:00")))
    for canceled in cancellations { post(cancellation("1", local(canceled))) }
    post(request("2", "ann", local(retried)))
    post(pickup("2", local(picked_up)))
    expect counts_by_cell() == [Counts { requests: 2, served: 1, abandoned }]
  })
}

type Step = ask | cancel | cancel_again | ask_again | pick_up

test "a second cancellation leaves a shortage as it was, in any order of posts" {
  again = each("23:00:00", "10:40:00")
  var unsent: List<Step> = Step.all
  with_server(() => {
    while not unsent.is_empty() {
      step = unsent.swap_remove(each(0..unsent.size))
      status = if unsent.has(if step is :pick_up { :ask_again } else { :ask }) { 202 } else { 204 }
      for rider in ["bo", "cy", "di"] {
        match step {
          :ask => post(request("{rider} 1", rider, local("10:00:00")))
          :cancel => post(cancellation("{rider} 1", local("10:02:00")), status)
          :cancel_again => post(cancellation("{rider} 1", local(again)), status)
          :ask_again => post(request("{rider} 2", rider, local("10:50:00"), :across_town))
          :pick_up => post(pickup("{rider} 2", local("10:55:00")), status)
        }
      }
    }

    expect counts_by_cell()
      == [Counts { requests: 3, abandoned: 3 }, Counts { requests: 3, served: 3 }]
    expect only_area_at("10:00:00").cause == "lacking_cars"
  })
}

// Pickups.

test "a served trip takes retries for ten minutes after its pickup, and they add no time" {
  with_server(() => {
    post(request("1", "ann", local("18:00:00")))
    post(pickup("1", local("18:05:00")))
    post(request("2", "ann", local("18:15:00"), :across_town))
    post(request("3", "ann", local("18:15:01"), :across_town))
    expect counts_by_cell()
      == [Counts { requests: 2, served: 1 }, Counts { requests: 1, abandoned: 1 }]
  })
}

test "a rider who is in a car isn't unmet because their other app tries again" {
  with_server(() => {
    post(request("1", "di", local("18:00:00")))
    post(pickup("1", local("18:05:00")))
    post(request("1", "di", local("18:08:00"), :across_town).from("blue"))
    post(cancellation("1", local("18:09:00")).from("blue"))
    expect counts_by_cell() == [Counts { requests: 2, served: 1 }]
  })
}

test "a pickup holds its trip open through a wait of hours" {
  with_server(() => {
    post(request("1", "ann", local("08:00:00")))
    post(pickup("1", local("10:30:00")))
    post(request("2", "ann", local("09:45:00")))
    expect counts_by_cell() == [Counts { requests: 2, served: 1 }]
  })
}

test "a pickup counts as coming 3 hours after its request at the latest" {
  (pickups, joined): (List<Text>, Int) = each(
    (["15:00:00"], 1),
    (["11:00:00"], 1),
    (["10:59:59"], 0),
    (["15:00:00", "08:05:00"], 1),
    (["08:05:00", "15:00:00"], 1),
  )

  with_server(() => {
    post(request("1", "ann", local("08:00:00")))
    for picked_up in pickups { post(pickup("1", local(picked_up))) }
    post(request("2", "ann", local("11:10:00"), :across_town))
    post(request("3", "ann", local("11:10:01"), :across_town))
    expect counts_by_cell()
      == [Counts { requests: 1 + joined, served: 1 }, Counts { requests: 2 - joined, abandoned: 1 }]
  })
}

test "a pickup that's dated the next day serves only its own trip" {
  with_server(() => {
    post(request("1", "ann", local("08:00:00")))
    post(request("2", "ann", local("18:00:00")))
    post(pickup("1", local("09:05:00", on: "2026-12-02")))
    expect counts_by_cell() == [Counts { requests: 2, served: 1, abandoned: 1 }]
  })
}

test "a request from an unset clock that's picked up today swallows none of its rider's trips" {
  with_server(() => {
    for asked in ["08:00:00", "13:00:00", "18:00:00"] { post(request(asked, "ann", local(asked))) }
    post(request("4", "ann", "1970-01-01T00:00:00Z"))
    post(pickup("4", local("20:00:00")))
    expect counts_by_cell() == [Counts { requests: 3, abandoned: 3 }]

    for zone in ["Z", "+08:00"] {
      first_day = Period { from: "1970-01-01T00:00:00{zone}", to: "1970-01-02T00:00:00{zone}" }
      expect counts_by_cell(first_day) == [Counts { requests: 1, served: 1 }]
    }
  })
}
