import ./grid

const everyone: List<Text> = ["ann", "bob", "cy", "di", "ed"]

fn seating(giant_count: Size) -> Text {
  Game(everyone[..giant_count], 1).giants
    .map(giant => "{giant.name} {giant.shore.initials}")
    .join(", ")
}

test seating {
  2 => "ann n, bob s"
  3 => "ann n, bob se, cy sw"
  4 => "ann ne, bob se, cy sw, di nw"
  5 => "ann n, bob ne, cy se, di sw, ed nw"
}

// Of 9,600 fair dice, 1,600 should show each face, with a standard deviation of 37.
test "the six faces come up about equally often" (seed: u64) {
  var rng = random.new(seed), dice = List<Die>()
  for _ in 0..600 { dice.append(roll_dice(5, edit rng)) }
  for face in 1..=6 { expect 1350 < dice.count(die => die == face) < 1850 }
}

fn Game.mover_name(self) -> Text { @mover()?.name else panic("the game is over") }

// A legal move that takes no thought: the lowest die, or a throw from the middle spot.
pub fn simple_move(game: Game) -> Move {
  if game.phase is :drafting { return :draft(game.roll[0]) }
  hand = game.giant(game.mover_name()).hand
  :throw(Throw { strength: hand[2], angle: hand[0], spin: hand[1], spot: 3 })
}

pub fn make_simple_move(edit game: Game) {
  match simple_move(game) {
    :draft(die) => game.draft(game.mover_name(), die)
    :throw(throw) => _ = game.throw_stone(game.mover_name(), throw)
  }
}

// Has each giant take the lowest dice, and returns who moved, in order.
fn Game.finish_draft(edit self) -> List<Text> {
  var movers = List<Text>()
  while @phase is :drafting {
    movers.push(@mover_name())
    @draft(@mover_name(), @roll[0])
  }

  movers
}

test "the draft goes around three times, and leaves one die" {
  names = copy everyone[..each(2..=5)]
  var game = Game(names, 1)
  expect Set.of(game.giants.map(giant => giant.shore)).size == names.size
  expect game.finish_draft() == names + names + names
  expect game.roll.size == 1
  expect game.draft("ann", game.roll[0]) fails :draft_is_over
}

test "a die can't be taken out of turn, or once it has gone" {
  var game = Game { ..Game(everyone[..2], 1), roll: [1, 2, 2, 2, 2, 2, 2] }
  expect game.draft("bob", 1) fails :not_your_turn
  game.draft("ann", 1)
  expect game.draft("bob", 1) fails :not_in_roll
}

// A throw of the mover's own dice.
fn Game.any_throw(self, edit rng: Rng) -> Throw {
  var dice = copy @giant(@mover_name()).hand
  rng.shuffle(edit dice)
  Throw { strength: dice[0], angle: dice[1], spin: dice[2], spot: rng.between(1, 5) }
}

fn Game.make_any_move(edit self, edit rng: Rng) {
  if @phase is :drafting {
    @draft(@mover_name(), @roll[rng.below(@roll.size)])
  } else {
    _ = @throw_stone(@mover_name(), @any_throw(edit rng))
  }
}

test "a giant throws once, in turn, with the dice that they drafted" {
  var game = Game { ..Game(everyone[..2], 1), roll: [1, 1, 2, 2, 2, 2, 6] }
  throw = Throw { strength: 2, angle: 1, spin: 2, spot: 3 }
  expect game.throw_stone("ann", throw) fails :still_drafting

  _ = game.finish_draft()
  expect game.throw_stone("bob", throw) fails :not_your_turn
  expect game.throw_stone("ann", Throw { ..throw, spin: each(1, 6) }) fails :not_your_dice
  previewed = game.preview("ann", throw)
  expect game.throw_stone("ann", throw) == previewed
  expect game.throw_stone("ann", throw) fails :not_your_turn
}

test "in a whole game, all lead equally often and score what their previews showed" (seed: u64) {
  names = copy everyone[..2 + Int(seed % 4)]
  var game = Game(names, seed), rng = random.new(seed)
  var leads = Map<Text, Int>(), scores = Map<Text, Int>()
  while game.phase is not :over {
    leads.increment(game.finish_draft()[0])
    for _ in names {
      (name, throw) = (game.mover_name(), game.any_throw(edit rng))
      scores.get_or_insert(name, 0) += game.preview(name, throw).points()
      _ = game.throw_stone(name, throw)
      expect grid.sea_cells().count(cell => game.sea.surface(cell) is :buoy) == 6
    }
  }

  for giant in game.giants {
    expect leads.get(giant.name) == game.last_round / names.size
    expect scores.get(giant.name) == giant.score
  }
}

// Plays a whole game, and counts the first giant's throws.
fn rounds_played(giant_count: Size) -> Int {
  var game = Game(everyone[..giant_count], 1), rng = random.new(1), throws = 0
  while game.phase is not :over {
    if game.phase is :throwing and game.mover_name() == "ann" { throws += 1 }
    game.make_any_move(edit rng)
  }

  throws
}

test rounds_played {
  2 => 12
  3 => 9
  4 => 8
  5 => 5
}

test "each round has a new roll, of three dice for each giant who is left and one spare" {
  var game = Game(everyone, 1), rng = random.new(1)
  first_roll = copy game.roll
  while game.round == 1 { game.make_any_move(edit rng) }
  expect game.roll.size == 16 and game.roll != first_roll

  game.withdraw("cy")
  while game.round == 2 { game.make_any_move(edit rng) }
  expect game.roll.size == 13
}

// Nothing but the rolls draws random numbers here, since there's no buoy to drift.
test "no round repeats an earlier roll" {
  var game = Game { ..Game(everyone, 1), sea: Sea {} }, rng = random.new(1)
  var rolls = Set<List<Die>>()
  while game.phase is not :over {
    if game.roll.size == 16 { rolls.add(game.roll) }
    game.make_any_move(edit rng)
  }

  expect rolls.size == 5
}

test "a game reaches its end, whoever leaves and whenever" (seed: u64) {
  var game = Game(everyone, seed), rng = random.new(seed)
  while game.phase is not :over {
    if rng.below(30) == 0 {
      game.withdraw(game.giants[rng.below(game.giants.size)].name)
    } else {
      game.make_any_move(edit rng)
    }
  }

  expect game.giants.size == 1 or game.round == 5
  expect not game.winners().is_empty()
}

test "those who stay keep their shores, dice and scores, at any point in a round" {
  var game = Game(everyone[..3], 1), rng = random.new(1)
  for place in 0..3 { game.giants[place].score = 10 + place }
  for _ in 0..each(0..12) { game.make_any_move(edit rng) }

  var stayers = copy game.giants
  game.withdraw(stayers.remove(each(0..3)).name)
  expect game.giants.sorted_by(giant => giant.name[..]) == stayers
}

test "the lead passes clockwise each round, and the throws go in the order of the draft" {
  var game = Game(everyone[..3], 1), rng = random.new(1)
  for order in ["ann bob cy ", "bob cy ann ", "cy ann bob ", "ann bob cy "] {
    var movers = ""
    for _ in 0..12 {
      movers.add("{game.mover_name()} ")
      game.make_any_move(edit rng)
    }

    expect movers == order.repeat(4)
  }
}

test "when the leader leaves, the next giant still leads the next round" {
  var game = Game(everyone[..3], 1), rng = random.new(1)
  _ = game.finish_draft()
  game.withdraw("ann")
  while game.round == 1 { game.make_any_move(edit rng) }
  expect game.mover_name() == "bob"
}

test "when the leader leaves without a pick, the next giant leads that round and not the next" {
  var game = Game(everyone[..3], 1), rng = random.new(1)
  game.withdraw("ann")
  expect game.mover_name() == "bob"
  while game.round == 1 { game.make_any_move(edit rng) }
  expect game.mover_name() == "cy"
}

// The shore of the first giant that a clockwise walk from this shore comes to.
fn Game.shore_after(self, shore: Shore) -> Shore? {
  @giants.min_by(giant => (Int(giant.shore) - Int(shore) - 1).floor_mod(6))?.shore
}

test "the first pick passes clockwise each round, whoever leaves and whenever" (seed: u64) {
  var game = Game(everyone, seed), rng = random.new(seed), first_picks = List<Shore>()
  while game.mover()?.shore is some(shore) {
    is_first_pick = first_picks.size < game.round
    if rng.below(if is_first_pick { 3 } else { 30 }) == 0 {
      game.withdraw(game.giants[rng.below(game.giants.size)].name)
      continue
    }

    if is_first_pick {
      if first_picks.last() is some(previous) { expect game.shore_after(previous) == shore }
      first_picks.push(shore)
    }

    game.make_any_move(edit rng)
  }
}

test "giants who tie for the highest score all win" {
  var game = Game(everyone[..3], 1)
  game.giants[0].score = 4
  game.giants[2].score = 4
  expect game.winners().map(giant => giant.name) == ["ann", "cy"]
}
