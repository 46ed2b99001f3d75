import random

expect cell_name(Cell { q: 1, r: -5 }) == "A1"
expect cell_name(grid.middle) == "F5"
expect Set.of(grid.sea_cells().map(cell_name)).size == 85

test "a chart shows the sea, the giants and a stone's path" {
  sea = Sea {
    stones: [grid.middle, grid.middle, Cell { q: 1, r: -5 }],
    buoys: [Cell { q: -4, r: 0 }],
  }

  hops = flight.plot(sea, :south, flight.Throw { strength: 4, angle: 3, spin: 5, spot: 3 })
  expect Chart { sea, viewer: :south, giants: [:north, :south], hops }.draw() == """
                   ^   n   n   @   n   n   ^
    A            nw  ^   #   .   .   .   ^   ne
    B          nw  .   .   .   .   .   .   .   ne
    C        nw  .   .   .   .   .   .   .   .   ne
    D      nw  .   .   .   .   .   .   .   .   .   ne
    E    nw  .   .   .   .   .   .   .   .   .   .   ne
    F  ^   ^   *   .   .   .   #2 (2) (3)  .   .   ^   ^
    G    sw  .   .   .   .   .   .   .   .   .   .   se
    H      sw  .   .   .   .  (1)  .   .   .   .   se
    I        sw  .   .   .   .   .   .   .   .   se
    J          sw  .   .   .   .   .   .   .   se
    K            sw  ^   .   .   .   .   ^   se
                   ^   1   2   3   4   5   ^
    """
}

test "a cell where the stone comes down twice shows both hops" {
  sea = Sea { stones: List.filled(3, Cell { q: 0, r: -1 }) }
  hops = flight.plot(sea, :south, flight.Throw { strength: 4, angle: 1, spin: 3, spot: 3 })
  expect hops[0].cell == hops[3].cell
  expect Chart { sea, viewer: :south, giants: [], hops }.draw().contains(" 1+4 ")
}

test "a pile of any height stays apart from the hop that's drawn next to it" {
  height = each(2..=33)  // A game has at most 32 throws.
  sea = Sea { stones: List.filled(height, Cell { q: -2, r: 2 }) }
  hops = flight.plot(sea, :south, flight.Throw { strength: 4, angle: 3, spin: 4, spot: 3 })
  expect Chart { sea, viewer: :south, giants: [], hops }.draw().contains(" #{height} (1) ")
}

test "every hop that comes down on the chart has its number there, once" (seed: u64, shore: Shore) {
  var rng = random.new(seed)
  cells = grid.sea_cells()
  sea = Sea { stones: List.filled_by(120, _ => cells[rng.below(cells.size)]) }
  for _ in 0..50 {
    (strength, angle, spin) = (rng.between(1, 6), rng.between(1, 6), rng.between(1, 6))
    hops = flight.plot(sea, shore, flight.Throw { strength, angle, spin, spot: rng.between(1, 5) })
    drawn = Chart { sea, viewer: shore, giants: [], hops }.draw()
    marks = drawn.words().filter(mark => mark.has('(') or mark.has('+')).join(" ")
    for index, hop in hops {
      expect marks.count("{index + 1}") == Int(grid.distance(hop.cell, grid.middle) <= 6)
    }
  }
}
