type Millionths = Int where 0 <= it <= 1_000_000

fn meters_between(a: Point, b: Point) -> F64 {
  ((a.lat - b.lat).powi(2) + (a.lon - b.lon).powi(2)).sqrt() * 111_195.0
}

fn expect_in_nearest_cell(lat: Latitude, lon: Longitude) {
  (place, cell) = (Point { lat, lon }, cell_at(lat, lon))
  distance = meters_between(place, cell.center())
  expect distance <= 500.001
  expect cell.neighbors().all(other => meters_between(place, other.center()) >= distance - 0.001)
}

test "a place anywhere is in the cell with the nearest center" (
  north: Millionths,
  east: Millionths,
) {
  expect_in_nearest_cell(F64(north) * 180.0 / 1e6 - 90.0, F64(east) * 360.0 / 1e6 - 180.0)
}

test "so is every 20th meter of downtown Singapore" {
  for north in 0..100 {
    for east in 0..100 {
      expect_in_nearest_cell(1.28 + F64(north) * 0.00018, 103.84 + F64(east) * 0.00018)
    }
  }
}

test "a cell has six neighbors, each 866 meters away" {
  cell = cell_at(1.3, 103.8)
  expect Set.of(cell.neighbors()).size == 6
  expect cell.neighbors()
    .all(other => meters_between(cell.center(), other.center()).round() == 866.0)
}

test "all 19 cells around a district's middle are in that district" (q: i16, r: i16) {
  district = Cell { q, r }.district()
  around = Set.of(district.middle.neighbors().flat_map(cell => cell.neighbors()))
  expect around.size == 19 and around.has(Cell { q, r })
  expect around.all(cell => cell.district() == district)
}
