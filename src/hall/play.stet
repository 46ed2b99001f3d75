// A table's game: its start, what players may ask about it, and each move, whoever makes it.
part of hall

fn Hall.start(edit self, edit tx: Tx, name: Str) {
  table_name = @table_name(name)
  edit party = @parties.at_to_edit(table_name)
  if party.game is not none { fail Refusal.game_in_progress }
  if party.players.size < min_giants { fail Refusal.too_few_players }

  party.game = Game(party.names(), @seeds.next())
  @tell_table(edit tx, table_name, "{name} starts the game.")
  @play_on(edit tx, table_name)
}

fn Hall.game_at(self, table_name: Str) -> read Game {
  @parties.at(table_name).game else fail Refusal.no_game
}

fn Hall.game_to_edit(edit self, table_name: Str) -> edit Game fails Refusal {
  @parties.at_to_edit(table_name).game else fail Refusal.no_game
}

// Tells one player something about their game.
fn Hall.show(edit self, edit tx: Tx, name: Str, describe: fn(Game) -> Text) {
  current = @game_at(@table_name(name))
  @outboxes.tell(edit tx, name, describe(current))
}

fn Hall.give_hint(edit self, edit tx: Tx, name: Str) {
  current = @game_at(@table_name(name))
  if current.mover()?.name != name { fail IllegalMove.not_your_turn }
  @outboxes.tell(edit tx, name, report.hint_for_mover(current))
}

fn Hall.take_turn(edit self, edit tx: Tx, name: Str, move: Move) {
  table_name = @table_name(name)
  @make_move(edit tx, table_name, name, move)
  @play_on(edit tx, table_name)
}

// People and computer giants both move through here, so the same rules and words apply to each.
fn Hall.make_move(edit self, edit tx: Tx, table_name: Str, name: Str, move: Move) {
  claim @keeps_other_tables(old self, table_name)

  match move {
    :draft(die) => @draft(edit tx, table_name, name, die)
    :throw(throw) => @throw_stone(edit tx, table_name, name, throw)
  }
}

fn Hall.draft(edit self, edit tx: Tx, table_name: Str, name: Str, die: Die) {
  claim before Game.draft(_, taker, taken) { taker == name and taken == die }

  @game_to_edit(table_name).draft(name, die)
  @tell_table(edit tx, table_name, "{name} takes a {die}.")
}

fn Hall.throw_stone(edit self, edit tx: Tx, table_name: Str, name: Str, throw: Throw) {
  claim before Game.throw_stone(_, thrower, chosen) { thrower == name and chosen == throw }

  // Any path that's drawn is the real throw's, on the sea that it crossed.
  claim before report.plotted(state, _, shown) {
    last Game.throw_stone returned real and shown == real and state.preview(name, throw) == real
  }

  before = copy @game_at(table_name)  // The path is drawn on the sea that the stone crossed.
  thrown = @game_to_edit(table_name).throw_stone(name, throw)
  @tell_table(edit tx, table_name, "\n{name} throws {report.describe_throw(throw)}")
  for person in @parties.at(table_name).people() {
    @outboxes.tell(edit tx, person, report.plotted(before, person, thrown))
  }
}

// Follows a game's start, a person's move or a departure, and makes the computer giants' moves
// until it's a person's turn or the game is over.
fn Hall.play_on(edit self, edit tx: Tx, table_name: Str) {
  claim if succeeds {
    @parties.get(table_name) is some(party) and not party.waits_for_bot()
  }

  claim @keeps_other_tables(old self, table_name)

  loop {
    @announce_turn(edit tx, table_name)
    (name, level) = @parties.at(table_name).bot_to_move() else return
    @make_move(edit tx, table_name, name, bot.choose_move(level, @game_at(table_name))) catch _ {
      panic("a computer giant's move was refused")
    }
  }
}

// Tells the table what comes next, and clears a finished game.
fn Hall.announce_turn(edit self, edit tx: Tx, table_name: Str) {
  claim @keeps_other_tables(old self, table_name)

  edit party = @parties.at_to_edit(table_name)
  current = party.game else panic("only a table with a game has turns")
  for person in party.people() {
    @outboxes.tell(edit tx, person, report.next_turn(current, person))
  }

  party.begin_turn()
}
