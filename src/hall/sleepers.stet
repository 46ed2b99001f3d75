// The watch for players who have run out of time for their turn.
part of hall

// Computer giants may move after each sleeper, so other players get to act between tables.
pub fn watch_for_sleepers() {
  while tasks.sleep(5s) is :woke {
    now = Clock.monotonic()
    for table_name in shared_state.read(SharedHall, state => state.overdue_tables(now)) {
      tasks.isolated(
        () => shared_state.change(
          SharedHall,
          (state, tx) => state.unseat_sleeper(edit tx, table_name),
        )
      ) catch why {
        Log.line("couldn't unseat a sleeper: {why}")
      }

      if not tasks.yield_now() { return }
    }
  }
}

fn Hall.overdue_tables(self, now: MonotonicTime) -> List<Text> {
  @parties.keys_where((_, party) => party.is_overdue(now))
}

// Unseats the table's mover, if they have run out of time for their turn.
fn Hall.unseat_sleeper(edit self, edit tx: Tx, table_name: Str) {
  claim if succeeds and (old self).waits_only_for_people() { @waits_only_for_people() }

  party = @parties.get(table_name) else return
  if not party.is_overdue(Clock.monotonic()) { return }

  mover = party.game?.mover() else panic("only a turn has a deadline")
  sleeper = copy mover.name
  @tell_table(edit tx, table_name, "{sleeper} has fallen asleep.")
  @unseat(edit tx, table_name, sleeper)
}
