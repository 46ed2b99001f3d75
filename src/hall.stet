// The state that all connections share: who is here, and the tables where they play. A change runs
// on a draft, so if it fails or panics, the hall stays as it was and nobody is told anything.
// This file hands each command to the part that carries it out.
part hall/seating, hall/talk, hall/play, hall/sleepers

import random { Rng }
import shared_state { SharedState, Table, Tx, Visitor }
import tasks
import ./bot { Level }
import ./command { Command }
import ./flight { Die, Throw }
import ./game { Game, IllegalMove, Move, max_giants, min_giants }
import ./help
import ./outboxes { Outboxes }
import ./party { Party }
import ./refusal { Refusal }
import ./report

pub shared port SharedHall = SharedState<Hall>

pub type Hall {
  pub outboxes: Outboxes = Outboxes(),
  parties: Table<Text, Party> = Table(),  // by the table's name
  table_of: Table<Text, Text> = Table(),  // the name of each seated person's table
  seeds: Rng,                             // gives each game its own dice
}

fn Hall.visit_tables(edit self, edit visitor: Visitor) {
  @outboxes.visit(edit visitor)
  @parties.visit(edit visitor)
  @table_of.visit(edit visitor)
}

pub fn new(seed: u64) -> SharedState<Hall> {
  shared_state.new(Hall { seeds: random.new(seed) }, Hall.visit_tables)
}

// Returns false if the name is taken.
pub fn Hall.enter(edit self, edit tx: Tx, name: Str) -> Bool {
  if not @outboxes.open(name) { return false }
  @outboxes.tell(edit tx, name, "Welcome, {name}. Try: join, rules or help")
  true
}

pub fn Hall.exit(edit self, edit tx: Tx, name: Str) {
  claim if succeeds and (old self).waits_only_for_people() { @waits_only_for_people() }

  if @table_of.get(name) is some(table_name) { @unseat(edit tx, copy table_name, name) }
  @outboxes.close(name)
}

pub fn Hall.obey(edit self, edit tx: Tx, name: Str, order: Command) {
  claim if succeeds and (old self).waits_only_for_people() { @waits_only_for_people() }
  claim if order is :say(_) { @differs_only_in_talk(old self) }

  match order {
    :tables => @outboxes.tell(edit tx, name, @list_tables())
    :join(table_name) => @join(edit tx, name, table_name)
    :leave => @leave(edit tx, name)
    :bot(level) => @seat_bot(edit tx, name, level)
    :dismiss(bot_name) => @dismiss(edit tx, name, bot_name)
    :start => @start(edit tx, name)
    :look => @show(edit tx, name, current => report.overview(current, name))
    :hint => @give_hint(edit tx, name)
    :move(move) => @take_turn(edit tx, name, move)
    :preview(throw) => @show(edit tx, name, current => report.preview(current, name, throw))
    :compare(throws) => @show(edit tx, name, current => report.comparison(current, name, throws))
    :say(remark) => @say(edit tx, name, remark)
    :rules => @outboxes.tell(edit tx, name, help.rules)
    :help => @outboxes.tell(edit tx, name, help.commands)
    :quit => @outboxes.say_goodbye(edit tx, name)
  }
}

fn Hall.table_name(self, player: Str) -> Text { @table_of.get(player) else fail Refusal.not_seated }

fn Hall.tell_table(edit self, edit tx: Tx, table_name: Str, message: Str) {
  for person in @parties.at(table_name).people() { @outboxes.tell(edit tx, person, message) }
}

spec fn Hall.waits_only_for_people(self) -> Bool {
  every table_name: Text {
    if @parties.get(table_name) is some(party) { not party.waits_for_bot() }
  }
}

spec fn Hall.keeps_other_tables(self, before: Hall, table_name: Str) -> Bool {
  every other: Text {
    if other != table_name { identical(@parties.get(other), before.parties.get(other)) }
  }
}
