expect sea_cells().size == 85
expect List.filled_by(11, i => sea_row(i - 5).size) == [4, 7, 8, 9, 10, 9, 10, 9, 8, 7, 4]

expect turn(0, :left, 1) == 11
expect turn(11, :right, 2) == 1

test "a hop due north falls to its lean only when it would land on a line" {
  expect middle.hop(0, 2, each(Side.all)) == Cell { q: 1, r: -2 }
  expect middle.hop(0, 3, :left) == Cell { q: 1, r: -3 }
  expect middle.hop(0, 3, :right) == Cell { q: 2, r: -3 }
}

test "a shore touches just the sea cells that are next to its beach" {
  shore = each(Shore.all)
  for cell in sea_cells() {
    is_by_beach = [1, 2, 3, 4, 5].any(spot => distance(cell, shore.beach(spot)) == 1)
    expect shore.touches(cell) == is_by_beach
  }
}

test "no cell touches two shores" {
  for cell in sea_cells() { expect Shore.all.count(shore => shore.touches(cell)) <= 1 }
}

test "every shore faces the middle, and its spots run from left to right" {
  shore = each(Shore.all)
  expect shore.beach(3).hop(shore.facing, 6, :left) == middle
  expect shore.beach(1).walk(turn(shore.facing, :right, 3), 4) == shore.beach(5)
}
