import random { Rng }

// A slow model, which handles the dice one at a time and previews each throw by itself.

// Every hand that this one can grow into.
fn full_hands(hand: [Die], roll: [Die]) -> Set<List<Die>> {
  if hand.size == 3 { return Set.of([hand.sorted()]) }
  var hands = Set<List<Die>>()
  for at, die in roll { hands.add_all(full_hands(hand + [die], roll[at + 1..])) }
  hands
}

fn model_best_first(take choices: List<RatedThrow>) -> List<RatedThrow> {
  // The sorts are stable, so the last one matters most.
  choices.sort_by(choice => choice.throw.spot)
  choices.sort_by(choice => choice.throw.spin)
  choices.sort_by(choice => choice.throw.angle)
  choices.sort_by(choice => choice.throw.strength)
  choices.sort_by(choice => if choice.runs_aground { 1 } else { 0 })
  choices.sort_by(choice => -choice.points)
  choices
}

fn model_throws(sea: Sea, shore: Shore, hand: [Die]) -> List<RatedThrow> {
  orders = [(0, 1, 2), (0, 2, 1), (1, 0, 2), (1, 2, 0), (2, 0, 1), (2, 1, 0)].map(
    ((a, b, c)) => (hand[a], hand[b], hand[c])
  )
  var lines = List<RatedThrow>()
  for (strength, angle, spin) in Set.of(orders) {
    from_each_spot = grid.spots.map(spot => {
      throw = Throw { strength, angle, spin, spot }
      previewed = Outcome(sea, shore, throw)
      runs_aground = previewed.hops.any(hop => hop.surface is :land)
      RatedThrow { throw, points: previewed.points(), runs_aground }
    })

    lines.push(model_best_first(from_each_spot)[0])
  }

  model_best_first(lines)
}

fn model_picks(sea: Sea, giant: Giant, roll: [Die]) -> List<Pick> {
  var lines = List<Pick>()
  for at, die in roll {
    if roll[..at].has(die) { continue }
    hands = full_hands(giant.hand + [die], roll[..at] + roll[at + 1..]).keys()
    choices = hands.flat_map(hand => model_throws(sea, giant.shore, hand))
    lines.push(Pick { die, best: model_best_first(choices)[0] })
  }

  lines.sort_by(line => -line.die)
  lines.sort_by(line => roll.count(die => die == line.die))
  lines.sort_by(line => -line.best.points)
  lines
}

// A sea from any stage of a game, with piles, and islands by the shores.
fn random_sea(edit rng: Rng) -> Sea {
  cells = grid.sea_cells()
  stones = List.filled_by(rng.between(12, 44), _ => cells[rng.below(cells.size)])
  Sea { stones, buoys: rng.sample(cells.filter(cell => not stones.has(cell)), 6) }
}

fn random_dice(count: Size, edit rng: Rng) -> List<Die> {
  List.filled_by(count, _ => rng.between(1, 6))
}

test "the picks are the slow model's" (seed: u64, shore: Shore) {
  var rng = random.new(seed)
  sea = random_sea(edit rng)
  giant = Giant { name: "ann", shore, hand: random_dice(rng.below(3), edit rng) }
  roll = random_dice(rng.between(2, 5) * (3 - giant.hand.size), edit rng)
  expect picks(sea, giant, roll) == model_picks(sea, giant, roll)
}

test "the throws are the slow model's" (seed: u64, shore: Shore) {
  var rng = random.new(seed)
  (sea, hand) = (random_sea(edit rng), random_dice(3, edit rng))
  expect throws(sea, Giant { name: "ann", shore, hand }) == model_throws(sea, shore, hand)
}

test "when points are equal, a scarcer number comes first, and then a higher one" {
  lines = picks(Sea {}, Giant { name: "ann", shore: :north }, [1, 2, 2, 4, 6, 6, 6])
  expect lines.map(line => line.die) == [4, 1, 2, 6]
}

test "a die isn't used twice, even if that would make a better throw" {
  giant = Giant { name: "ann", shore: :north, hand: [1] }
  expect picks(Sea {}, giant, [2, 3]).all(line => line.best.throw.dice() == [1, 2, 3])
}

fn count_orders(hand: List<Die>) -> Int {
  throws(Sea {}, Giant { name: "ann", shore: :north, hand }).size
}

test count_orders {
  [4, 4, 4] => 1
  [4, 1, 4] => 3
  [4, 1, 6] => 6
}
