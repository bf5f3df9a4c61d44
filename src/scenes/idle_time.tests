// How the positions of cars become idle time.
import server/scenarios
import ./helpers {
  Counts, all_today, counts_by_cell, idle_minutes_by_cell, local, minutes, only_area_at, position,
  post, refusal, strand, today, with_server,
}

with scenarios

test "a car is idle where it last was until its next report, for five minutes at most" {
  with_server(() => {
    post(position("1", "idle", today(13)))
    post(position("1", "idle", today(16), :across_town))
    post(position("1", "busy", today(60)))
    post(position("1", "offline", today(62)))
    post(position("1", "idle", today(64)))
    expect idle_minutes_by_cell(minutes(0, 15)) == ["2.0"]
    expect idle_minutes_by_cell(minutes(15, 30)) == ["1.0", "5.0"]
    expect idle_minutes_by_cell(all_today()) == ["3.0", "5.0"]
  })
}

test "two fleets' cars with one id each count, and miss the time past five minutes" {
  with_server(() => {
    for at in ["18:00:00", "18:10:00", "18:20:00"] {
      for fleet in ["taxis", "vans"] { post(position("7", "idle", local(at)).from(fleet)) }
    }

    expect idle_minutes_by_cell() == ["20.0"]
    expect counts_by_cell() == [Counts { requests: 0 }]
  })
}

test "a repeated or late report adds no idle time" {
  with_server(() => {
    for minute in [0, 0, 4, 4] { post(position("1", "idle", today(minute))) }
    expect refusal(position("1", "idle", today(2)).send()) == (409, "out_of_order")
    post(position("1", "idle", today(4), :across_town), status: 409)
    post(position("1", "parked", today(5)), status: 400)
    expect refusal(position("2", "idle", today(-31_000_000)).send()) == (400, "too_old")
    expect refusal(position("1", "idle", today(543)).send()) == (400, "in_future")
    post(position("1", "idle", today(2)).from("vans"))  // This is another car.
    expect idle_minutes_by_cell(all_today()) == ["4.0"]
  })
}

test "a car that takes a fare the moment it's free isn't idle, and hasn't declined" {
  with_server(() => {
    strand(3, "office", local("18:01:00"))
    for car in ["1", "2"] {
      free = position(car, "idle", local("18:00:00"))
      post(free)
      post(position(car, "busy", local("18:00:00")))
      post(free, status: 409)
      post(position(car, "idle", local("18:20:00")))
    }

    expect idle_minutes_by_cell() == ["0.0"]
    expect only_area_at("18:00:00").cause == "lacking_cars"
  })
}
