// Starting on saved data: that of earlier releases, which is in the folders of test/, and a backup.
import server/scenarios { Checkpoint, main_host, send_sigterm, start }
import ./helpers {
  Area, Counts, Period, Reasons, cancellation, cells, counts_by_cell, decline, lines, local,
  only_area_at, pickup, post, post_crowd, refusal, request, shortages, totals, usual_callers,
  with_server,
}

with scenarios

// Saved under version 1 of the trips' rules, from the posts of trips.tests on a nightly sweep and
// on a rider who is in a car. It had no abandoned trips downtown.
const version_1: [(Str, [u8])] = embed "../../test/version_1/"

fn expect_recounted(requests: Int) {
  expect counts_by_cell()
    == [Counts { requests, served: 1, abandoned: 3 }, Counts { requests: 3, served: 3 }]
  expect only_area_at("08:00:00").cause == "lacking_cars"
}

test "trips that older rules saved are counted by today's, and take more posts" {
  with_server(files: version_1, () => {
    expect Checkpoint {}.was_logged("recounting")
    expect_recounted(requests: 5)
    post(request("di again", "di", local("18:12:00")))
    expect_recounted(requests: 6)
    start([])
    expect_recounted(requests: 6)
  })
}

test "whatever fails during a recount, the first report is by today's rules" {
  set_time_limit(120s)

  // `simulate` needs a server that's running, so the first one starts on another folder.
  with_server(usual_callers() + ["DATA=empty"], files: version_1, () => {
    simulate(() => start(["DATA=data"]))
    expect_recounted(requests: 5)
  })
}

// Saved before there were declines, when ann, bo and cy had asked at 18:01 beside a car that was
// idle from 18:00 to 18:10.
const before_declines: [(Str, [u8])] = embed "../../test/before_declines/"

test "data from before declines keeps its causes until apps post more" {
  with_server(files: before_declines, () => {
    expect only_area_at("18:00:00")
      == Area(Reasons { unexplained: 3 }, "cars_declined", "guessed", cars: 0)
    for id in ["ann", "bo"] { post(decline(id, "7", local("18:02:00"))) }
    expect only_area_at("18:00:00")
      == Area(Reasons { declined: 2, unexplained: 1 }, "cars_declined", "reported", cars: 1)
    before = shortages()
    start([])
    expect shortages().body == before.body
  })
}

test "trips and idle time that an older release saved count in the city's lines" {
  with_server(files: before_declines, () => {
    expect totals().json_at("city") == "[]"
    post_crowd(7, "new", local("18:30:00"))
    expect lines(totals(), "city") == ["18:00 10/10/0/10/0/10.0"]
  })
}

// Saved under version 2 of the trips' rules. Each test says what it has on that test's day.
const version_2: [(Str, [u8])] = embed "../../test/version_2/"

// It has the posts of trips.tests on a second cancellation, at 23:00, and on a pickup that's dated
// the next day.
test "a saved far-off pickup is recounted, and a saved sweep gives way to an earlier cancellation" {
  with_server(files: version_2, () => {
    expect counts_by_cell() == [Counts { requests: 8, served: 4, abandoned: 1 }]
    for rider in ["bo", "cy", "di"] { post(cancellation("{rider} 1", local("10:02:00"))) }
    mended: List<Counts> = [
      Counts { requests: 5, served: 1, abandoned: 4 },
      Counts { requests: 3, served: 3 },
    ]
    expect counts_by_cell() == mended
    start([])
    expect counts_by_cell() == mended
  })
}

// Three riders canceled at 18:05. Car 7 had declined each, car 8 had declined ed, and another was
// too late. Car 9's decline of "ed again" was still waiting for its request.
test "declines that an older release saved count from the first report on, and take more posts" {
  on = "2026-12-03"
  with_server(files: version_2, () => {
    expect only_area_at("18:00:00", on).declining_cars == 2
    post(request("ed again", "ed", local("18:10:00", on)))
    expect only_area_at("18:00:00", on).declining_cars == 3
    post(cancellation("ed", local("18:03:00", on)))
    expect only_area_at("18:00:00", on).declining_cars == 2
  })
}

// Hal asked at 0, 0.
test "a request that an older release saved with no position stays where it is" {
  on = "2026-12-04"
  with_server(files: version_2, () => {
    hal = request("hal", "hal", local("18:01:00", on))
    expect refusal(hal.at_coordinates("0", "0").send()) == (400, "no_position")
    expect refusal(hal.send()) == (409, "id_reused")

    hour = Period { from: local("18:00:00", on), to: local("19:00:00", on) }
    expect cells(hour).json_at("cells.0.cell") == `{"q":0,"r":0}`
    expect counts_by_cell(hour) == [Counts { requests: 1, abandoned: 1 }]
  })
}

fn post_three_declined() {
  for rider in ["ann", "bo", "cy"] {
    post(request(rider, rider, local("18:01:00")))
    post(decline(rider, "7", local("18:02:00")))
  }
}

fn expect_three_declined_until_a_pickup() {
  expect only_area_at("18:00:00")
    == Area(Reasons { declined: 3 }, "cars_declined", "reported", cars: 1)
  post(pickup("ann", local("18:05:00")))
  expect counts_by_cell() == [Counts { requests: 3, served: 1, abandoned: 2 }]
  expect shortages().int_at("areas.size") == 0
}

// Saved under version 4 of the trips' rules, from the posts of `post_three_declined`.
const version_4: [(Str, [u8])] = embed "../../test/version_4/"

test "data that was saved under today's rules opens with no recount" {
  with_server(files: version_4, () => {
    expect not Checkpoint {}.was_logged("recounting")
    expect_three_declined_until_a_pickup()
  })
}

test "a copy of a stopped server's data folder is a backup" {
  with_server(() => {
    post_three_declined()
    before = (cells().body, shortages().body)
    send_sigterm()
    main_host().edit_disk(disk => {
      for path in disk.files.keys() {
        name = path.strip_prefix("data/") else continue
        disk.files["copy/{name}"] = copy disk.files[path]
      }
    })

    start(["DATA=copy"])
    expect (cells().body, shortages().body) == before
    expect_three_declined_until_a_pickup()
  })
}
