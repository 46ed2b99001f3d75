// What a player says to their table.
part of hall

fn Hall.say(edit self, edit tx: Tx, name: Str, remark: Str) {
  claim @differs_only_in_talk(old self)
  claim if fails { identical(@outboxes, old @outboxes) }
  claim before Outboxes.tell(_, _, listener, message) {
    (old self).sits_with(name, listener) and message == "{name} says: {remark}"
  }

  table_name = @table_name(name)
  line = "{name} says: {remark}"
  @parties.at_to_edit(table_name).count_talk(name, line)
  @tell_table(edit tx, table_name, line)
}

// Every seat, game and deadline is as it was, and so are the dice of games to come.
spec fn Hall.differs_only_in_talk(self, before: Hall) -> Bool {
  identical(self, Hall { ..before, outboxes: @outboxes, parties: @parties })
    and every table_name: Text {
      match (@parties.get(table_name), before.parties.get(table_name)) {
        (some(now), some(was)) => now.differs_only_in_talk(was)
        (none, none) => true
        else => false
      }
    }
}

spec fn Hall.sits_with(self, name: Str, other: Str) -> Bool {
  @table_of.get(name) is some(table_name)
    and @parties.get(table_name) is some(party)
    and any player in party.players { player.name == other and player.level is none }
}
