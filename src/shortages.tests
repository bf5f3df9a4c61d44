fn gave_up(abandoned: Int, served: Int = 0, idle: Duration = 0s) -> Tally {
  Tally { abandoned, served, idle }
}

// The areas of cells that lie side by side from west to east.
fn in_a_row(cells: [Tally]) -> List<(List<Int>, Cause)> {
  by_cell = Map.of_pairs(List.filled_by(cells.size, q => (Cell { q, r: 0 }, cells[q])))
  areas(by_cell).map(area => (area.by_cell.keys().map(cell => cell.q).sorted(), area.cause))
}

test "short cells that touch are one area, and the worst area comes first" {
  expect in_a_row([gave_up(1), gave_up(2), gave_up(0, served: 9), gave_up(4, idle: 20m)])
    == [([3], :cars_declined), ([0, 1], :lacking_cars)]
}

test "an area needs three abandoned trips, and one in five of each cell's" {
  expect in_a_row([gave_up(2)]).is_empty()
  expect in_a_row([gave_up(3, served: 12)]).size == 1
  expect in_a_row([gave_up(3, served: 13)]).is_empty()
  expect in_a_row([Tally { open: 50 }, Tally { idle: 1h }]).is_empty()
}

test "cars declined if they stood idle for half of the abandoned trips" {
  expect in_a_row([gave_up(4, idle: 10m)]) == [([0], :cars_declined)]
  expect in_a_row([gave_up(4, idle: 10m - 1s)]) == [([0], :lacking_cars)]
}

test "a full taxi rank doesn't hide that the cells around it had no cars" {
  expect in_a_row([gave_up(5), gave_up(1, idle: 10h), gave_up(5)]) == [([0, 1, 2], :lacking_cars)]
}

test "a declined trip had a car with no idle time, and a no_car trip had none with any" {
  expect in_a_row([Tally { abandoned: 4, declined: 2 }]) == [([0], :cars_declined)]
  expect in_a_row([Tally { abandoned: 5, declined: 2 }]) == [([0], :lacking_cars)]
  expect in_a_row([Tally { abandoned: 5, no_car: 3, idle: 10h }]) == [([0], :lacking_cars)]
  expect in_a_row([Tally { abandoned: 4, no_car: 2, idle: 10m }]) == [([0], :cars_declined)]
}

test "a cell's idle time stands only for its own unexplained trips" {
  declined = Tally { abandoned: 1, declined: 1, idle: 10h }
  expect in_a_row([declined, gave_up(2)]) == [([0, 1], :lacking_cars)]
  expect in_a_row([declined, gave_up(2, idle: 5m)]) == [([0, 1], :cars_declined)]
}

test "a cause is reported just if no amount of idle time could change it" {
  cell = Tally { abandoned: each(6, 7), declined: each(0..=4), no_car: each(0..=4) }
  if cell.unexplained() < 0 { return }
  is_settled = cause_of([cell]) == cause_of([Tally { ..cell, idle: 10h }])
  expect (basis_of(cell) is :reported) == is_settled
}

fn touch(a: Cell, b: Cell) -> Bool {
  max((a.q - b.q).abs(), max((a.r - b.r).abs(), (a.q + a.r - b.q - b.r).abs())) == 1
}

test "on every map of 3 by 4 cells, the areas are the groups of short cells that touch" {
  for pattern in 0..(1 << 12) {
    short = List
      .filled_by(12, i => i)
      .filter(i => ((pattern >> i) & 1) == 1)
      .map(i => Cell { q: i % 4, r: i / 4 })

    // Each cell takes the lowest label beside it, until the labels have had time to settle.
    var labels = List.filled_by(short.size, i => i)
    for _ in short {
      for i, a in short {
        for j, b in short {
          if touch(a, b) { labels[i] = min(labels[i], labels[j]) }
        }
      }
    }

    expected = Set.of(labels).map(
      label => short
        .filter(cell => labels[short.find(cell) else panic("it's there")] == label)
        .sorted()
    )
    found = areas(Map.of(short, cell => (cell, gave_up(3))))
    expect found.map(area => area.by_cell.keys().sorted()).sorted() == expected.sorted()
  }
}
