const everyone: List<Text> = ["ann", "bob", "cy", "di", "ed"]

fn Game.mover_name(self) -> Text { @mover()?.name else panic("the game is over") }

// Has each giant take the lowest dice, and returns who moved, in order.
fn Game.finish_draft(edit self) -> List<Text> {
  var movers = List<Text>()
  while @phase is :drafting {
    movers.push(@mover_name())
    @draft(@mover_name(), @roll[0])
  }

  movers
}

test "the draft goes around three times, and leaves one die" {
  names = copy everyone[..each(2..=5)]
  var game = Game(names, 1)
  expect Set.of(game.giants.map(giant => giant.shore)).size == names.size
  expect game.finish_draft() == names + names + names
  expect game.roll.size == 1
  expect game.draft("ann", game.roll[0]) fails :draft_is_over
}

test "a die can't be taken out of turn, or once it has gone" {
  var game = Game { ..Game(everyone[..2], 1), roll: [1, 2, 2, 2, 2, 2, 2] }
  expect game.draft("bob", 1) fails :not_your_turn
  game.draft("ann", 1)
  expect game.draft("bob", 1) fails :not_in_roll
}
