// A plain model of the three reports, written from README.md and NOTES.md. It works in whole
// minutes of a scene's day, keeps nothing between reports, and calls none of the server's code.
import format { Flat }
import json { Json }
import time

// A scene's clock is just past this minute.
const now = 540

pub fn moment(minute: Int) -> Moment {
  (time.parse("2027-03-01T00:00:00Z") else panic("that's a time")) + minute * 1m
}

// The first three are cells in a row, and a district's border runs between the second and third.
pub table Spot | lat: F64 | lon: F64 | cell: (Int, Int) | district: (Int, Int) {
  downtown     | 1.284    | 103.851  | (13239, 190)     | (13238, 192)
  marina       | 1.284    | 103.8588 | (13240, 190)     | (13238, 192)
  gardens      | 1.284    | 103.8666 | (13241, 190)     | (13243, 190)
  across_town  | 1.35     | 103.98   | (13251, 200)     | (13251, 202)
}

pub data Ride {
  app: Text,
  id: Text,
  rider: Text,
  spot: Spot,
  asked: Int,
  cancellations: List<Int>,
  picked_up: Int?,
  declines: List<Decline>,
  is_flagged: Bool,
}

pub data Decline { car: Text, minute: Int }

// `car` is a fleet and its id for the car.
pub data Sighting { car: (Text, Text), minute: Int, spot: Spot, availability: Text }

// Each trip is the list of its rides.
pub type Day { trips: List<List<Ride>>, sightings: List<Sighting> = [] }

pub fn Day.of(rides: [Ride]) -> Day {
  var trips = List<List<Ride>>()
  for ride in rides.sorted_by(it => (it.asked, it.app[..], it.id[..])) {
    match trips.find_where(trip => trip[0].rider == ride.rider and ride.asked <= deadline(trip)) {
      some(i) => trips[i].push(ride)
      none => trips.push([ride])
    }
  }

  Day { trips }
}

fn deadline(trip: [Ride]) -> Int {
  pickups = trip.filter_map(ride => ride.picked_up.map(minute => min(minute, ride.asked + 180)))
  if pickups.max() is some(pickup) { return pickup + 10 }
  ends = trip.map(ride => match ride.cancellations.min() {
    some(minute) if minute - ride.asked <= 60 => minute + 30
    else => ride.asked + 60
  })

  ends.max() else panic("it has a ride")
}

// Returns the status that the server should give.
pub fn Day.hear(edit self, sighting: Sighting) -> Int {
  if @sightings.last_where(it => it.car == sighting.car) is some(latest) {
    if sighting == latest { return 204 }
    if sighting.minute < latest.minute { return 409 }
    stops_being_idle = latest.availability == "idle" and sighting.availability != "idle"
    if sighting.minute == latest.minute and not stops_being_idle { return 409 }
  }

  @sightings.push(sighting)
  204
}

// Counts one minute at a time.
fn Day.idle_minutes(self, spots: [Spot], from: Int, to: Int) -> Int {
  var total = 0
  for i, seen in @sightings {
    next = @sightings[i + 1..].first_where(it => it.car == seen.car) else continue
    if seen.availability != "idle" or not spots.has(seen.spot) { continue }
    for minute in seen.minute..seen.minute + 5 {
      if minute < next.minute and from <= minute < to { total += 1 }
    }
  }

  total
}

fn Day.trips_in(self, spots: [Spot], from: Int, to: Int) -> List<List<Ride>> {
  @trips.filter(trip => spots.has(trip[0].spot) and from <= trip[0].asked < to)
}

type Tenths = Decimal(1)

data Figures is Json {
  requests: Int,
  trips: Int,
  served: Int,
  abandoned: Int,
  open: Int,
  idle_car_minutes: Tenths,
}

fn Day.figures(self, spots: [Spot], from: Int, to: Int) -> Figures {
  trips = @trips_in(spots, from, to)
  unserved = trips.filter(trip => trip.all(ride => ride.picked_up is none))
  Figures {
    requests: trips.sum(trip => trip.size),
    trips: trips.size,
    served: trips.size - unserved.size,
    abandoned: unserved.count(trip => deadline(trip) <= now),
    open: unserved.count(trip => deadline(trip) > now),
    idle_car_minutes: Tenths.units(@idle_minutes(spots, from, to) * 10),
  }
}

// The cars whose declines of this ride count, each with its app.
fn Ride.declining_cars(self) -> List<(Text, Text)> {
  var limit = @asked + 60
  if @cancellations.min() is some(minute) and minute < limit { limit = minute }
  @declines.filter(it => it.minute <= limit or it.minute <= @asked).map(it => (@app, it.car))
}

fn Day.abandoned_in(self, spots: [Spot], from: Int, to: Int) -> List<List<Ride>> {
  @trips_in(spots, from, to)
    .filter(trip => trip.all(ride => ride.picked_up is none) and deadline(trip) <= now)
}

data Why is Json { declined: Int = 0, no_car: Int = 0, unexplained: Int = 0 }

fn Day.why(self, spots: [Spot], from: Int, to: Int) -> Why {
  var why = Why {}
  for trip in @abandoned_in(spots, from, to) {
    if trip.any(ride => not ride.declining_cars().is_empty()) {
      why.declined += 1
    } else if trip.all(ride => ride.is_flagged) {
      why.no_car += 1
    } else {
      why.unexplained += 1
    }
  }

  why
}

data Hexagon is Json { q: Int, r: Int }
data Center is Json { lat: F64, lon: F64 }

fn hexagon(cell: (Int, Int)) -> Hexagon { Hexagon { q: cell.0, r: cell.1 } }

fn center(cell: (Int, Int)) -> Center {
  (q, r) = (F64(cell.0), F64(cell.1))
  Center { lat: r * (750.0 / 111_195.0), lon: (q + r / 2.0) * (F64(3).sqrt() * 500.0 / 111_195.0) }
}

data CellRow is Json { cell: Hexagon, center: Center, figures: Flat<Figures>, why: Flat<Why> }

fn Day.cell_rows(self, spots: [Spot], from: Int, to: Int) -> List<CellRow> {
  spots
    .filter(spot => @figures([spot], from, to).trips > 0 or @idle_minutes([spot], from, to) > 0)
    .map(spot => CellRow {
      cell: hexagon(spot.cell),
      center: center(spot.cell),
      figures: Flat(@figures([spot], from, to)),
      why: Flat(@why([spot], from, to)),
    })
}

// The body of the reply to GET /cells.
pub fn Day.cells(self, from: Int, to: Int) -> Text {
  json.object().put("cells", @cell_rows(Spot.all, from, to)).finish()
}

data AreaRow is Json {
  from: Moment,
  to: Moment,
  cause: Text,
  basis: Text,
  figures: Flat<Figures>,
  why: Flat<Why>,
  declining_cars: Int,
  cells: List<CellRow>,
}

// The runs of short cells that touch, with the most abandoned trips first.
fn Day.short_runs(self, slot: Int) -> List<List<Spot>> {
  var runs = List<List<Spot>>()
  for spot in Spot.all {
    figures = @figures([spot], slot, slot + 15)
    if figures.abandoned == 0 or figures.abandoned * 5 < figures.trips { continue }
    match runs.find_where(run => run.any(west => spot.cell == (west.cell.0 + 1, west.cell.1))) {
      some(i) => runs[i].push(spot)
      none => runs.push([spot])
    }
  }

  runs.sorted_by(run => -@figures(run, slot, slot + 15).abandoned)
}

// The body of the reply to GET /shortages.
pub fn Day.shortages(self, from: Int, to: Int) -> Text {
  var rows = List<AreaRow>()
  for slot in from..to by 15 {
    for run in @short_runs(slot) {
      figures = @figures(run, slot, slot + 15)
      if figures.abandoned < 3 { continue }
      why = @why(run, slot, slot + 15)
      had_car = why.declined + run.sum(spot => {
        min(@why([spot], slot, slot + 15).unexplained, @idle_minutes([spot], slot, slot + 15) / 5)
      })

      unmet = @abandoned_in(run, slot, slot + 15).flat_map(trip => trip)
      rows.push(AreaRow {
        from: moment(slot),
        to: moment(slot + 15),
        cause: if had_car >= figures.abandoned - had_car {
          "cars_declined"
        } else {
          "lacking_cars"
        },
        basis: if why.declined >= why.no_car + why.unexplained
            or why.no_car > why.declined + why.unexplained {
          "reported"
        } else {
          "guessed"
        },
        figures: Flat(figures),
        why: Flat(why),
        declining_cars: Set.of(unmet.flat_map(ride => ride.declining_cars())).size,
        cells: @cell_rows(run, slot, slot + 15),
      })
    }
  }

  json.object().put("areas", rows).finish()
}

data DistrictRow is Json {
  from: Moment,
  to: Moment,
  district: Hexagon,
  center: Center,
  figures: Flat<Figures>,
}

data CityRow is Json { from: Moment, to: Moment, figures: Flat<Figures>, districts_counted: Int }

// The body of the reply to GET /totals.
pub fn Day.totals(self, from: Int, to: Int) -> Text {
  var rows = List<DistrictRow>(), city = List<CityRow>()
  for hour in from..min(to, now - 120) by 60 {
    var listed = List<Spot>()
    for district, spots in Spot.all.group_by(spot => spot.district) {
      if Set.of(@trips_in(spots, hour, hour + 60).map(trip => trip[0].rider)).size < 10 { continue }
      listed.extend(spots)
      rows.push(DistrictRow {
        from: moment(hour),
        to: moment(hour + 60),
        district: hexagon(district),
        center: center(district),
        figures: Flat(@figures(spots, hour, hour + 60)),
      })
    }

    figures = @figures(listed, hour, hour + 60)
    if figures.trips == 0 { continue }
    city.push(CityRow {
      from: moment(hour),
      to: moment(hour + 60),
      figures: Flat(figures),
      districts_counted: rows.count(row => row.from == moment(hour)),
    })
  }

  json.object()
    .put("published_until", moment(now - 120))
    .put("districts", rows)
    .put("city", city)
    .finish()
}
