// The state that all connections share: who is here, and the tables where they play. A change runs
// on a draft, so if it fails or panics, the hall stays as it was and nobody is told anything.
import random { Rng }
import shared_state { SharedState, Table, Tx, Visitor }
import tasks
import ./bot { Level }
import ./command { Command }
import ./flight { Die, Throw }
import ./game { Game, IllegalMove, Move, max_giants, min_giants }
import ./help
import ./outboxes { Outboxes }
import ./party { Party }
import ./refusal { Refusal }
import ./report

const max_tables_listed = 50

pub shared port SharedHall = SharedState<Hall>

pub type Hall {
  pub outboxes: Outboxes = Outboxes(),
  parties: Table<Text, Party> = Table(),  // by the table's name
  table_of: Table<Text, Text> = Table(),  // the name of each seated person's table
  seeds: Rng,                             // gives each game its own dice
}

spec fn Hall.waits_only_for_people(self) -> Bool {
  every table_name: Text {
    if @parties.get(table_name) is some(party) { not party.waits_for_bot() }
  }
}

spec fn Hall.keeps_other_tables(self, before: Hall, table_name: Str) -> Bool {
  every other: Text {
    if other != table_name { identical(@parties.get(other), before.parties.get(other)) }
  }
}

// Every seat, game and deadline is as it was, and so are the dice of games to come.
spec fn Hall.differs_only_in_talk(self, before: Hall) -> Bool {
  identical(self, Hall { ..before, outboxes: @outboxes, parties: @parties })
    and every table_name: Text {
      match (@parties.get(table_name), before.parties.get(table_name)) {
        (some(now), some(was)) => now.differs_only_in_talk(was)
        (none, none) => true
        else => false
      }
    }
}

spec fn Hall.sits_with(self, name: Str, other: Str) -> Bool {
  @table_of.get(name) is some(table_name)
    and @parties.get(table_name) is some(party)
    and any player in party.players { player.name == other and player.level is none }
}

fn Hall.visit_tables(edit self, edit visitor: Visitor) {
  @outboxes.visit(edit visitor)
  @parties.visit(edit visitor)
  @table_of.visit(edit visitor)
}

pub fn new(seed: u64) -> SharedState<Hall> {
  shared_state.new(Hall { seeds: random.new(seed) }, Hall.visit_tables)
}

// Returns false if the name is taken.
pub fn Hall.enter(edit self, edit tx: Tx, name: Str) -> Bool {
  if not @outboxes.open(name) { return false }
  @outboxes.tell(edit tx, name, "Welcome, {name}. Try: join, rules or help")
  true
}

pub fn Hall.exit(edit self, edit tx: Tx, name: Str) {
  claim if succeeds and (old self).waits_only_for_people() { @waits_only_for_people() }

  if @table_of.get(name) is some(table_name) { @unseat(edit tx, copy table_name, name) }
  @outboxes.close(name)
}

pub fn Hall.obey(edit self, edit tx: Tx, name: Str, order: Command) {
  claim if succeeds and (old self).waits_only_for_people() { @waits_only_for_people() }
  claim if order is :say(_) { @differs_only_in_talk(old self) }

  match order {
    :tables => @outboxes.tell(edit tx, name, @list_tables())
    :join(table_name) => @join(edit tx, name, table_name)
    :leave => @leave(edit tx, name)
    :bot(level) => @seat_bot(edit tx, name, level)
    :dismiss(bot_name) => @dismiss(edit tx, name, bot_name)
    :start => @start(edit tx, name)
    :look => @show(edit tx, name, current => report.overview(current, name))
    :hint => @give_hint(edit tx, name)
    :move(move) => @take_turn(edit tx, name, move)
    :preview(throw) => @show(edit tx, name, current => report.preview(current, name, throw))
    :compare(throws) => @show(edit tx, name, current => report.comparison(current, name, throws))
    :say(remark) => @say(edit tx, name, remark)
    :rules => @outboxes.tell(edit tx, name, help.rules)
    :help => @outboxes.tell(edit tx, name, help.commands)
    :quit => @outboxes.say_goodbye(edit tx, name)
  }
}

fn Hall.list_tables(self) -> Text {
  open = @parties.keys_where((_, party) => party.refusal_to_join() is none).sorted()
  if open.is_empty() {
    return "Nobody is waiting for a game. To make a table: join TABLE"
  }

  var lines = open.first_items(max_tables_listed).map(table_name => @describe_table(table_name))
  if open.size > lines.size { lines.push("and {open.size - lines.size} more") }
  lines.join("\n")
}

fn Hall.describe_table(self, table_name: Str) -> Text {
  "At {table_name}: {@parties.at(table_name).names().join(", ")}."
}

fn Hall.tell_table(edit self, edit tx: Tx, table_name: Str, message: Str) {
  for person in @parties.at(table_name).people() { @outboxes.tell(edit tx, person, message) }
}

fn Hall.say(edit self, edit tx: Tx, name: Str, remark: Str) {
  claim @differs_only_in_talk(old self)
  claim if fails { identical(@outboxes, old @outboxes) }
  claim before Outboxes.tell(_, _, listener, message) {
    (old self).sits_with(name, listener) and message == "{name} says: {remark}"
  }

  table_name = @table_name(name)
  line = "{name} says: {remark}"
  @parties.at_to_edit(table_name).count_talk(name, line)
  @tell_table(edit tx, table_name, line)
}

fn Hall.join(edit self, edit tx: Tx, name: Str, table_name: Str) {
  claim if succeeds and (old self).waits_only_for_people() { @waits_only_for_people() }

  if @table_of.has(name) { fail Refusal.already_seated }
  if @parties.get(table_name) is some(party) {
    if party.refusal_to_join() is some(refusal) { fail refusal }

    // If the table is then too busy for the newcomer, this is undone with the rest of the draft.
    if party.bot_to_displace() is some(displaced) { @remove_player(edit tx, table_name, displaced) }
    @parties.at_to_edit(table_name).add_player(name)
    prove @parties.get(table_name)?.game is none  // This keeps the proof quick.
  } else {
    @parties.put(table_name, Party(name))
  }

  prove @keeps_other_tables(old self, table_name)  // This keeps the proof quick.
  @table_of.put(name, table_name)
  @announce_arrival(edit tx, table_name, name)
}

fn Hall.seat_bot(edit self, edit tx: Tx, name: Str, level: Level) {
  table_name = @table_name(name)
  edit party = @parties.at_to_edit(table_name)
  if party.game is not none { fail Refusal.seats_are_fixed }
  if party.players.size >= max_giants { fail Refusal.no_seat_for_bot }

  bot_name = party.name_for_bot(level)
  party.add_player(bot_name, level)
  @announce_arrival(edit tx, table_name, bot_name)
}

fn Hall.dismiss(edit self, edit tx: Tx, name: Str, bot_name: Str) {
  table_name = @table_name(name)
  party = @parties.at(table_name)
  if party.game is not none { fail Refusal.seats_are_fixed }
  if party.player(bot_name)?.level is none { fail Refusal.no_such_bot }
  @remove_player(edit tx, table_name, bot_name)
}

fn Hall.announce_arrival(edit self, edit tx: Tx, table_name: Str, name: Str) {
  advice = if @parties.at(table_name).players.size < min_giants {
    "Waiting for more. To seat a computer giant: bot easy or bot hard"
  } else {
    "When all are here: start"
  }

  @tell_table(edit tx, table_name, "{name} sits down. {@describe_table(table_name)} {advice}")
}

fn Hall.leave(edit self, edit tx: Tx, name: Str) { @unseat(edit tx, @table_name(name), name) }

fn Hall.unseat(edit self, edit tx: Tx, table_name: Str, name: Str) {
  @table_of.remove(name)
  @remove_player(edit tx, table_name, name)
}

// A table vanishes with its last person, and so does its game.
fn Hall.remove_player(edit self, edit tx: Tx, table_name: Str, name: Str) {
  claim if succeeds and (old self).waits_only_for_people() { @waits_only_for_people() }
  claim @keeps_other_tables(old self, table_name)
  claim if (old @parties).get(table_name)?.game is none { @parties.get(table_name)?.game is none }

  @tell_table(edit tx, table_name, "{name} leaves the table.")
  edit party = @parties.at_to_edit(table_name)
  if not party.remove_player(name) { return @parties.remove(table_name) }
  if party.game is not none { @play_on(edit tx, table_name) }
}

fn Hall.table_name(self, player: Str) -> Text { @table_of.get(player) else fail Refusal.not_seated }

fn Hall.game_at(self, table_name: Str) -> read Game {
  @parties.at(table_name).game else fail Refusal.no_game
}

fn Hall.game_to_edit(edit self, table_name: Str) -> edit Game fails Refusal {
  @parties.at_to_edit(table_name).game else fail Refusal.no_game
}

fn Hall.start(edit self, edit tx: Tx, name: Str) {
  table_name = @table_name(name)
  edit party = @parties.at_to_edit(table_name)
  if party.game is not none { fail Refusal.game_in_progress }
  if party.players.size < min_giants { fail Refusal.too_few_players }

  party.game = Game(party.names(), @seeds.next())
  @tell_table(edit tx, table_name, "{name} starts the game.")
  @play_on(edit tx, table_name)
}

// Tells one player something about their game.
fn Hall.show(edit self, edit tx: Tx, name: Str, describe: fn(Game) -> Text) {
  current = @game_at(@table_name(name))
  @outboxes.tell(edit tx, name, describe(current))
}

fn Hall.give_hint(edit self, edit tx: Tx, name: Str) {
  current = @game_at(@table_name(name))
  if current.mover()?.name != name { fail IllegalMove.not_your_turn }
  @outboxes.tell(edit tx, name, report.hint_for_mover(current))
}

fn Hall.take_turn(edit self, edit tx: Tx, name: Str, move: Move) {
  table_name = @table_name(name)
  @make_move(edit tx, table_name, name, move)
  @play_on(edit tx, table_name)
}

// People and computer giants both move through here, so the same rules and words apply to each.
fn Hall.make_move(edit self, edit tx: Tx, table_name: Str, name: Str, move: Move) {
  claim @keeps_other_tables(old self, table_name)

  match move {
    :draft(die) => @draft(edit tx, table_name, name, die)
    :throw(throw) => @throw_stone(edit tx, table_name, name, throw)
  }
}

fn Hall.draft(edit self, edit tx: Tx, table_name: Str, name: Str, die: Die) {
  claim before Game.draft(_, taker, taken) { taker == name and taken == die }

  @game_to_edit(table_name).draft(name, die)
  @tell_table(edit tx, table_name, "{name} takes a {die}.")
}

fn Hall.throw_stone(edit self, edit tx: Tx, table_name: Str, name: Str, throw: Throw) {
  claim before Game.throw_stone(_, thrower, chosen) { thrower == name and chosen == throw }

  // Any path that's drawn is the real throw's, on the sea that it crossed.
  claim before report.plotted(state, _, shown) {
    last Game.throw_stone returned real and shown == real and state.preview(name, throw) == real
  }

  before = copy @game_at(table_name)  // The path is drawn on the sea that the stone crossed.
  thrown = @game_to_edit(table_name).throw_stone(name, throw)
  @tell_table(edit tx, table_name, "\n{name} throws {report.describe_throw(throw)}")
  for person in @parties.at(table_name).people() {
    @outboxes.tell(edit tx, person, report.plotted(before, person, thrown))
  }
}

// Follows a game's start, a person's move or a departure, and makes the computer giants' moves
// until it's a person's turn or the game is over.
fn Hall.play_on(edit self, edit tx: Tx, table_name: Str) {
  claim if succeeds {
    @parties.get(table_name) is some(party) and not party.waits_for_bot()
  }

  claim @keeps_other_tables(old self, table_name)

  loop {
    @announce_turn(edit tx, table_name)
    (name, level) = @parties.at(table_name).bot_to_move() else return
    @make_move(edit tx, table_name, name, bot.choose_move(level, @game_at(table_name))) catch _ {
      panic("a computer giant's move was refused")
    }
  }
}

// Tells the table what comes next, and clears a finished game.
fn Hall.announce_turn(edit self, edit tx: Tx, table_name: Str) {
  claim @keeps_other_tables(old self, table_name)

  edit party = @parties.at_to_edit(table_name)
  current = party.game else panic("only a table with a game has turns")
  for person in party.people() {
    @outboxes.tell(edit tx, person, report.next_turn(current, person))
  }

  party.begin_turn()
}

fn Hall.overdue_tables(self, now: MonotonicTime) -> List<Text> {
  @parties.keys_where((_, party) => party.is_overdue(now))
}

// Unseats the table's mover, if they have run out of time for their turn.
fn Hall.unseat_sleeper(edit self, edit tx: Tx, table_name: Str) {
  claim if succeeds and (old self).waits_only_for_people() { @waits_only_for_people() }

  party = @parties.get(table_name) else return
  if not party.is_overdue(Clock.monotonic()) { return }

  mover = party.game?.mover() else panic("only a turn has a deadline")
  sleeper = copy mover.name
  @tell_table(edit tx, table_name, "{sleeper} has fallen asleep.")
  @unseat(edit tx, table_name, sleeper)
}

// Computer giants may move after each sleeper, so other players get to act between tables.
pub fn watch_for_sleepers() {
  while tasks.sleep(5s) is :woke {
    now = Clock.monotonic()
    for table_name in shared_state.read(SharedHall, state => state.overdue_tables(now)) {
      tasks.isolated(
        () => shared_state.change(
          SharedHall,
          (state, tx) => state.unseat_sleeper(edit tx, table_name),
        )
      ) catch why {
        Log.line("couldn't unseat a sleeper: {why}")
      }

      if not tasks.yield_now() { return }
    }
  }
}
