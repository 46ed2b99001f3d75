test "stones that sink in one cell pile up" {
  (east, west) = (Cell { q: 1, r: 0 }, Cell { q: -1, r: 0 })
  sea = Sea { stones: [east, east], buoys: [west] }
  expect sea.surface(east) == :island(2)
  expect sea.surface(west) == :buoy
  expect sea.surface(grid.middle) == :water
  expect sea.surface(Cell { q: 5, r: 0 }) == :land
}

test "a new sea has its islands and buoys in different cells, and off the shores" (seed: Int) {
  var rng = random.new(seed)
  sea = Sea(edit rng)
  expect grid.sea_cells().count(cell => sea.surface(cell) == :island(1)) == 12
  expect grid.sea_cells().count(cell => sea.surface(cell) is :buoy) == 6
  expect not sea.stones.any(stone => Shore.all.any(shore => shore.touches(stone)))
}

test "rung buoys drift to open water, and the others stay" (seed: Int) {
  var rng = random.new(seed)
  before = Sea(edit rng)
  var sea = copy before
  sea.drift_buoys(before.buoys[..2], edit rng)
  expect sea.buoys[..2].all(buoy => before.surface(buoy) is :water)
  expect sea.buoys[0] != sea.buoys[1]
  expect sea.buoys[2..] == before.buoys[2..]
}

test "a buoy may drift to any open cell" {
  var rng = random.new(1), sea = Sea { buoys: [grid.middle] }, visited = Set<Cell>()
  for _ in 0..1000 {
    sea.drift_buoys(sea.buoys, edit rng)
    visited.add(sea.buoys[0])
  }

  expect visited.size == 85
}

test "in a crowded sea, buoys drift to the last open cells, one to each" (seed: Int) {
  var rng = random.new(seed)
  cells = grid.sea_cells()
  var sea = Sea { stones: cells[5..], buoys: cells[..3] }
  sea.drift_buoys(cells[..2], edit rng)
  expect Set.of(sea.buoys) == Set.of(cells[2..5])
}
