// Finding a table, and how people and computer giants come to it and go.
part of hall

const max_tables_listed = 50

fn Hall.list_tables(self) -> Text {
  open = @parties.keys_where((_, party) => party.refusal_to_join() is none).sorted()
  if open.is_empty() {
    return "Nobody is waiting for a game. To make a table: join TABLE"
  }

  var lines = open.first_items(max_tables_listed).map(table_name => @describe_table(table_name))
  if open.size > lines.size { lines.push("and {open.size - lines.size} more") }
  lines.join("\n")
}

fn Hall.describe_table(self, table_name: Str) -> Text {
  "At {table_name}: {@parties.at(table_name).names().join(", ")}."
}

fn Hall.join(edit self, edit tx: Tx, name: Str, table_name: Str) {
  claim if succeeds and (old self).waits_only_for_people() { @waits_only_for_people() }

  if @table_of.has(name) { fail Refusal.already_seated }
  if @parties.get(table_name) is some(party) {
    if party.refusal_to_join() is some(refusal) { fail refusal }

    // If the table is then too busy for the newcomer, this is undone with the rest of the draft.
    if party.bot_to_displace() is some(displaced) { @remove_player(edit tx, table_name, displaced) }
    @parties.at_to_edit(table_name).add_player(name)
    prove @parties.get(table_name)?.game is none  // This keeps the proof quick.
  } else {
    @parties.put(table_name, Party(name))
  }

  prove @keeps_other_tables(old self, table_name)  // This keeps the proof quick.
  @table_of.put(name, table_name)
  @announce_arrival(edit tx, table_name, name)
}

fn Hall.seat_bot(edit self, edit tx: Tx, name: Str, level: Level) {
  table_name = @table_name(name)
  edit party = @parties.at_to_edit(table_name)
  if party.game is not none { fail Refusal.seats_are_fixed }
  if party.players.size >= max_giants { fail Refusal.no_seat_for_bot }

  bot_name = party.name_for_bot(level)
  party.add_player(bot_name, level)
  @announce_arrival(edit tx, table_name, bot_name)
}

fn Hall.announce_arrival(edit self, edit tx: Tx, table_name: Str, name: Str) {
  advice = if @parties.at(table_name).players.size < min_giants {
    "Waiting for more. To seat a computer giant: bot easy or bot hard"
  } else {
    "When all are here: start"
  }

  @tell_table(edit tx, table_name, "{name} sits down. {@describe_table(table_name)} {advice}")
}

fn Hall.leave(edit self, edit tx: Tx, name: Str) { @unseat(edit tx, @table_name(name), name) }

fn Hall.dismiss(edit self, edit tx: Tx, name: Str, bot_name: Str) {
  table_name = @table_name(name)
  party = @parties.at(table_name)
  if party.game is not none { fail Refusal.seats_are_fixed }
  if party.player(bot_name)?.level is none { fail Refusal.no_such_bot }
  @remove_player(edit tx, table_name, bot_name)
}

fn Hall.unseat(edit self, edit tx: Tx, table_name: Str, name: Str) {
  @table_of.remove(name)
  @remove_player(edit tx, table_name, name)
}

// A table vanishes with its last person, and so does its game.
fn Hall.remove_player(edit self, edit tx: Tx, table_name: Str, name: Str) {
  claim if succeeds and (old self).waits_only_for_people() { @waits_only_for_people() }
  claim @keeps_other_tables(old self, table_name)
  claim if (old @parties).get(table_name)?.game is none { @parties.get(table_name)?.game is none }

  @tell_table(edit tx, table_name, "{name} leaves the table.")
  edit party = @parties.at_to_edit(table_name)
  if not party.remove_player(name) { return @parties.remove(table_name) }
  if party.game is not none { @play_on(edit tx, table_name) }
}
