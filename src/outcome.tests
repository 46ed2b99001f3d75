// From the south shore of an empty sea, this comes down at (-1, 2), (0, 0) and (1, -1).
const straight = Throw { strength: 4, angle: 3, spin: 4, spot: 3 }

test "each bell scores the number of the hop that rang it" {
  rung = [Cell { q: -1, r: 2 }, Cell { q: 1, r: -1 }]
  flown_over = Cell { q: -2, r: 4 }
  outcome = Outcome(Sea { buoys: [rung[0], flown_over, rung[1]] }, :south, straight)
  expect outcome.rung_buoys() == rung
  expect outcome.points() == 1 + 3
  expect outcome.resting_place() == rung[1]
}

test "a stone that runs aground keeps its bells, and makes no island" {
  outcome =
    Outcome(Sea { buoys: [grid.middle] }, :south, Throw { ..straight, strength: 6, angle: 1 })
  expect outcome.points() == 1
  expect outcome.resting_place() is none
}

test "a stone has to sink in a gap to close it, and not just bounce there" {
  sea = Sea { stones: [Cell { q: 4, r: -4 }, Cell { q: 5, r: -4 }] }
  expect Outcome(sea, :north, Throw { strength: 1, angle: 1, spin: 4, spot: 1 }).points() == 3

  open_middle = Sea { stones: [Cell { q: 4, r: -5 }, Cell { q: 5, r: -4 }] }
  bounced = Outcome(open_middle, :north, Throw { strength: 2, angle: 1, spin: 4, spot: 1 })
  expect bounced.hops[0].cell == Cell { q: 4, r: -4 }
  expect bounced.points() == 0
}

test "a stone rests where its last hop comes down, even on an island" {
  end = Cell { q: 1, r: -1 }
  sea = Sea { stones: List.filled(each(0..=4), end) }
  expect Outcome(sea, :south, straight).resting_place() == end
}
