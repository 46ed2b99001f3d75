// The state that all connections share: who is here, and the tables where they play. A change runs
// on a draft, so if it fails or panics, the hall stays as it was and nobody is told anything.
import shared_state { SharedState, Table, Tx, Visitor }
import ./command { Command }
import ./game { max_giants }
import ./help
import ./outboxes { Outboxes }

const max_tables_listed = 50

pub shared port SharedHall = SharedState<Hall>

// The players at one table, in the order that they sat down.
data Party { players: List<Text> = [] }

pub type Hall {
  pub outboxes: Outboxes = Outboxes(),
  parties: Table<Text, Party> = Table(),  // by the table's name. An empty table is removed.
  table_of: Table<Text, Text> = Table(),  // the name of each seated player's table
}

pub table Refusal | reason: Str {
  already_seated  | "you're already at a table. Try: leave"
  not_seated      | "you aren't at a table. Try: join"
  table_is_full   | "that table is full. Try: join TABLE, with another name"
}

fn Hall.visit_tables(edit self, edit visitor: Visitor) {
  @outboxes.visit(edit visitor)
  @parties.visit(edit visitor)
  @table_of.visit(edit visitor)
}

pub fn new() -> SharedState<Hall> { shared_state.new(Hall {}, Hall.visit_tables) }

// Returns false if the name is taken.
pub fn Hall.enter(edit self, edit tx: Tx, name: Str) -> Bool {
  if not @outboxes.open(name) { return false }
  @outboxes.tell(edit tx, name, "Welcome, {name}. Try: join, or help")
  true
}

pub fn Hall.exit(edit self, edit tx: Tx, name: Str) {
  if @table_of.has(name) { @unseat(edit tx, name) }
  @outboxes.close(name)
}

pub fn Hall.obey(edit self, edit tx: Tx, name: Str, order: Command) {
  match order {
    :tables => @outboxes.tell(edit tx, name, @list_tables())
    :join(table_name) => @join(edit tx, name, table_name)
    :leave => @leave(edit tx, name)
    :help => @outboxes.tell(edit tx, name, help.commands)
    :quit => @outboxes.say_goodbye(edit tx, name)
  }
}

fn Party.refusal_to_join(self) -> Refusal? {
  if @players.size >= max_giants { :table_is_full } else { none }
}

fn Hall.list_tables(self) -> Text {
  open = @parties.keys_where((_, party) => party.refusal_to_join() is none).sorted()
  if open.is_empty() {
    return "Nobody is waiting for a game. To make a table: join TABLE"
  }

  var lines = open.first_items(max_tables_listed).map(table_name => @describe_table(table_name))
  if open.size > lines.size { lines.push("and {open.size - lines.size} more") }
  lines.join("\n")
}

fn Hall.describe_table(self, table_name: Str) -> Text {
  "At {table_name}: {@parties.at(table_name).players.join(", ")}."
}

fn Hall.tell_table(edit self, edit tx: Tx, table_name: Str, message: Str) {
  for player in @parties.at(table_name).players { @outboxes.tell(edit tx, player, message) }
}

fn Hall.join(edit self, edit tx: Tx, name: Str, table_name: Str) {
  if @table_of.has(name) { fail Refusal.already_seated }
  edit party = @parties.get_or_insert(table_name, Party {})
  if party.refusal_to_join() is some(refusal) { fail refusal }

  party.players.push(name)
  @table_of.put(name, table_name)
  @tell_table(edit tx, table_name, "{name} sits down. {@describe_table(table_name)}")
}

fn Hall.leave(edit self, edit tx: Tx, name: Str) {
  if not @table_of.has(name) { fail Refusal.not_seated }
  @unseat(edit tx, name)
}

fn Hall.unseat(edit self, edit tx: Tx, name: Str) {
  table_name = copy @table_of.at(name)
  @tell_table(edit tx, table_name, "{name} leaves the table.")
  @table_of.remove(name)
  edit party = @parties.at_to_edit(table_name)
  party.players.retain(player => player != name)
  if party.players.is_empty() { @parties.remove(table_name) }
}
