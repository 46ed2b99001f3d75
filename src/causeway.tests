import random

fn islands(places: [(Int, Int)]) -> List<Cell> { places.map(((q, r)) => Cell { q, r }) }

// Three islands around the headland between the north and north-east shores.
fn around_headland() -> List<Cell> { islands([(4, -5), (4, -4), (5, -4)]) }

fn north_to_south() -> List<Cell> { List.filled_by(11, i => Cell { q: 2 - i / 2, r: i - 5 }) }

test "a chain of islands joins the two shores at its ends, and no others" {
  expect find_route(around_headland(), :north, :north_east) == around_headland()
  expect find_route(around_headland(), :north, :south_east) is none
  expect find_route(north_to_south().reversed(), :north, :south) == north_to_south()
  expect find_route([], :north, :south) is none
}

test "a gap anywhere breaks a causeway" {
  var stones = north_to_south()
  _ = stones.remove(each(0..11))
  expect find_route(stones, :north, :south) is none
}

// A slow model, which spreads out from the beach itself and counts the islands that it crosses.
fn islands_between(stones: [Cell], from: Shore, to: Shore) -> Int? {
  spots: List<grid.Spot> = [1, 2, 3, 4, 5]
  var edge = spots.map(spot => from.beach(spot))
  for count in 1..=stones.size {
    edge = stones.filter(stone => edge.any(cell => grid.distance(cell, stone) <= 1))
    if edge.any(cell => spots.any(spot => grid.distance(cell, to.beach(spot)) == 1)) {
      return count
    }
  }

  none
}

test "a route is as short as the slow model's" (seed: Int, from: Shore, to: Shore) {
  var rng = random.new(seed)
  stones = rng.sample(grid.sea_cells(), 45)
  expect find_route(stones, from, to)?.size == islands_between(stones, from, to)
}

fn scored(stones: [Cell], sunk: Cell) -> List<(Shore, Shore, Int)> {
  completed_by(stones, sunk).map(found => (found.from, found.to, found.points()))
}

test "the stone that closes the gap scores, and a stone on top of it doesn't" {
  var stones = north_to_south()
  gap = stones.remove(each(0..11))
  expect scored(stones, gap) == [(:north, :south, 7)]
  expect scored(north_to_south(), gap) == []
}

test "a stone that joins a third shore scores for each new pair" {
  stones = north_to_south() + islands([(3, -4), (4, -4)])
  expect scored(stones, Cell { q: 5, r: -4 })
    == [(:north, :north_east, 3), (:north_east, :south, 5)]
}

test "the north and north-west shores are next to each other too" {
  expect scored(islands([(1, -5), (0, -4)]), Cell { q: -1, r: -4 }) == [(:north, :north_west, 3)]
}

test "a causeway is worth the same from every shore, whichever way around the coast it goes" {
  from = each(Shore.all)
  clockwise = List.filled_by(5, i => Shore.all[(Int(from) + i + 1) % 6])
  expect clockwise.map(to => Causeway { from, to, route: [] }.points()) == [3, 5, 7, 5, 3]
}
