import random

// Throws from the middle of the south shore, whose beach is at (-3, 6).
fn from_south(sea: Sea, strength: Die, angle: Die, spin: Die) -> List<Hop> {
  plot(sea, :south, Throw { strength, angle, spin, spot: 3 })
}

fn cells(hops: [Hop]) -> List<(Int, Int)> { hops.map(hop => (hop.cell.q, hop.cell.r)) }

fn lengths(strength: Die, angle: Die) -> List<Size> {
  from_south(Sea {}, strength, angle, 3).map(hop => hop.length)
}

test "strength sets the first hop, and angle how quickly the hops shrink" {
  expect lengths(4, each(1, 2)) == [4, 3, 2, 1]
  expect lengths(5, each(3, 4)) == [5, 3, 1]
  expect lengths(6, each(5, 6)) == [6, 3, 1]
  expect lengths(2, 6) == [2, 1]
  expect lengths(1, 1) == [1]
}

test "spin curves the stone after its first hop" {
  expect cells(from_south(Sea {}, 4, 3, 1)) == [(-1, 2), (-2, 1), (-3, 2)]
  expect cells(from_south(Sea {}, 4, 3, 2)) == [(-1, 2), (-1, 0), (-2, 0)]
  expect cells(from_south(Sea {}, 4, 3, 3)) == [(-1, 2), (0, 0), (0, -1)]
  expect cells(from_south(Sea {}, 4, 3, 4)) == [(-1, 2), (0, 0), (1, -1)]
  expect cells(from_south(Sea {}, 4, 3, 5)) == [(-1, 2), (1, 0), (2, 0)]
  expect cells(from_south(Sea {}, 4, 3, 6)) == [(-1, 2), (1, 1), (1, 2)]
}

test "a taller island turns the stone further, toward its spin" {
  (height, spin, end) =
    each([(1, 4, (0, 2)), (1, 3, (-2, 2)), (2, 4, (-1, 3)), (3, 4, (-2, 3)), (4, 4, (-2, 3))])
  sea = Sea { stones: List.filled(height, Cell { q: -1, r: 2 }) }
  expect cells(from_south(sea, 4, 6, spin)) == [(-1, 2), end]
}

test "a glance adds to the spin's own curve" {
  (height, spin, end) = each([(1, 1, (-2, 3)), (1, 6, (-1, 3)), (3, 1, (0, 2)), (3, 6, (-2, 2))])
  sea = Sea { stones: List.filled(height, Cell { q: -1, r: 2 }) }
  expect cells(from_south(sea, 4, 6, spin)) == [(-1, 2), end]
}

test "a stone flies over islands, and a buoy doesn't turn it" {
  sea = Sea { stones: [Cell { q: -2, r: 4 }], buoys: [Cell { q: -1, r: 2 }] }
  hops = from_south(sea, 4, 3, 4)
  expect cells(hops) == cells(from_south(Sea {}, 4, 3, 4))
  expect hops.map(hop => hop.surface) == [:buoy, :water, :water]
}

test "a stone that comes down on land stops there" {
  expect from_south(Sea {}, 6, 1, 3).map(hop => hop.surface) == [:water, :water, :land]
}

fn rotated(cell: Cell) -> Cell { Cell { q: -cell.r, r: cell.q + cell.r } }

test "a throw goes the same way from every shore" (seed: Int, shore: Shore, throw: Throw) {
  var rng = random.new(seed)
  sea = Sea(edit rng)
  turned = Sea { stones: sea.stones.map(rotated), buoys: sea.buoys.map(rotated) }
  expected = plot(sea, shore, throw).map(hop => Hop { ..hop, cell: rotated(hop.cell) })
  expect plot(turned, Shore.all[(Int(shore) + 1) % 6], throw) == expected
}
