// The hexagonal grid. It's laid over plain latitude and longitude, so its cells are regular near
// the equator, as in Singapore, and narrower from east to west further away.
import json { Json }

pub type Latitude = F64 where -90.0 <= it <= 90.0
pub type Longitude = F64 where -180.0 <= it <= 180.0

// A hexagon with a corner at the top, in axial coordinates: q grows to the east, and r to the
// north-east. Cells are stored, so the grid can't be moved or resized without a migration.
pub data Cell is Json { q: Int, r: Int }
pub Cell is Ordered

const edge_meters = 500.0
const meters_per_degree = 111_195.0

// The distances between the centers of cells in one row, and between rows, in degrees.
const column_width = F64(3).sqrt() * edge_meters / meters_per_degree
const row_height = 1.5 * edge_meters / meters_per_degree

// Returns the cell whose center is nearest.
pub fn cell_at(lat: Latitude, lon: Longitude) -> Cell {
  r = lat / row_height
  q = lon / column_width - r / 2.0
  s = -q - r

  // The three coordinates add up to 0, so the one that rounds worst is found from the other two.
  (q_error, r_error, s_error) = (rounding_error(q), rounding_error(r), rounding_error(s))
  if q_error > r_error and q_error > s_error {
    Cell { q: -nearest(r) - nearest(s), r: nearest(r) }
  } else if r_error > s_error {
    Cell { q: nearest(q), r: -nearest(q) - nearest(s) }
  } else {
    Cell { q: nearest(q), r: nearest(r) }
  }
}

fn nearest(x: F64) -> Int {
  x.round().to_int() else panic("a coordinate is a small number")
}

fn rounding_error(x: F64) -> F64 { (x.round() - x).abs() }

pub data Point is Json { lat: F64, lon: F64 }

pub fn Cell.center(self) -> Point {
  Point { lat: F64(@r) * row_height, lon: (F64(@q) + F64(@r) / 2.0) * column_width }
}

pub fn Cell.neighbors(self) -> List<Cell> {
  [(1, 0), (0, 1), (-1, 1), (-1, 0), (0, -1), (1, -1)].map(((dq, dr)) => Cell {
    q: @q + dq,
    r: @r + dr,
  })
}

// How many steps from one cell to its neighbor it takes to reach the other.
pub fn Cell.steps_to(self, other: Cell) -> Int {
  (dq, dr) = (other.q - @q, other.r - @r)
  (dq.abs() + dr.abs() + (dq + dr).abs()) / 2
}

// The 19 cells within two steps of `middle`. Districts tile the grid, and are about 4 km across.
pub data District { middle: Cell }
pub District is Ordered

// Any 19 cells in the shape of a district have a different `(q + 12r) mod 19`, which is 0 for a
// middle. This gives a cell's offset from its middle for each of those remainders.
const offsets_in_district: [(Int, Int); 19] = [
  (0, 0),
  (1, 0),
  (2, 0),
  (-2, 2),
  (-1, 2),
  (0, 2),
  (-1, -1),
  (0, -1),
  (1, -1),
  (2, -1),
  (-2, 1),
  (-1, 1),
  (0, 1),
  (1, 1),
  (0, -2),
  (1, -2),
  (2, -2),
  (-2, 0),
  (-1, 0),
]

pub fn Cell.district(self) -> District {
  claim @steps_to(result.middle) <= 2
  claim (result.middle.q + 12 * result.middle.r).floor_mod(19) == 0

  (dq, dr) = offsets_in_district[(@q + 12 * @r).floor_mod(19)]
  District { middle: Cell { q: @q - dq, r: @r - dr } }
}

// No two middles are within two steps of one cell. So a district is always whole, and an analyst's
// totals are never for just a few cells.
pub proof fn districts_are_whole(cell: Cell, other: Cell) {
  claim if cell.district() returns first and other.district() returns second {
    (dq, dr) = (first.middle.q - other.q, first.middle.r - other.r)
    if -2 <= dq <= 2 and -2 <= dr <= 2 and -2 <= dq + dr <= 2 { first == second }
  }

  if cell.district() returns first and other.district() returns second {
    middles_are_apart(first.middle.q - second.middle.q, first.middle.r - second.middle.r)
  }
}

proof fn middles_are_apart(dq: Int, dr: Int) {
  claim if -4 <= dq <= 4
      and -4 <= dr <= 4
      and -4 <= dq + dr <= 4
      and (dq + 12 * dr).floor_mod(19) == 0 {
    dq == 0 and dr == 0
  }
}
