import ./game { simple_move }

const guests: List<Text> = ["ann", "bob", "cy", "di", "ed", "flo", "gus", "hal"]
const table_names: List<Text> = ["cove", "fjord"]

// A hall that these people have entered. They sit down in order, if they're given a table.
fn hall_with(people: [Text], seed: u64, table_name: Str? = none) -> Hall {
  var hall = Hall { seeds: random.new(seed) }, tx = Tx.for_test()
  for name in people {
    expect hall.enter(edit tx, name)
    if table_name is some(chosen) { hall.obey(edit tx, name, :join(chosen)) }
  }

  hall
}

// Returns false if the command is refused, and then undoes it, as the server does by dropping its
// draft. A test calls `obey` itself where it knows what the answer has to be.
fn Hall.attempt(edit self, edit tx: Tx, name: Str, order: Command) -> Bool {
  before = copy self
  @obey(edit tx, name, order) catch _ {
    self = before
    return false
  }

  true
}

// Says a remark this many times, or until it's refused. A refused remark spends nothing and tells
// nobody, so there's nothing to undo, and `attempt` would only slow a flood down with its copies.
fn Hall.flood(edit self, edit tx: Tx, name: Str, remark: Str, times: Int) {
  for _ in 0..times {
    @obey(edit tx, name, :say(remark)) catch _ { return }
  }
}

// The move that the mover at this player's table could make. It may not be this player's turn.
fn Hall.next_move(self, name: Str) -> Command { :move(simple_move(@game_at(@table_name(name)))) }

// How a random guest behaves.
type Habit =
  | plays      // mostly moves, so that games get somewhere
  | pesters    // mostly comes, goes and starts, which makes the most news at fjord
  | uses_bots  // seats and dismisses computer giants, and asks for hints

// What a random guest may do, and its weight in each habit.
table Action     | plays: Int | pesters: Int | uses_bots: Int {
  join_cove      | 6          | 6            | 0
  join_fjord     | 6          | 56           | 0
  leave          | 1          | 51           | 0
  reconnect      | 1          | 51           | 0
  start          | 2          | 52           | 0
  look           | 2          | 2            | 0
  preview        | 2          | 2            | 0
  move           | 30         | 30           | 0
  hint           | 0          | 0            | 1
  seat_bot       | 0          | 0            | 4
  dismiss_bot    | 0          | 0            | 2
  dismiss_person | 0          | 0            | 1
}

fn Habit.weight(self, action: Action) -> Int {
  match self {
    :plays => action.plays
    :pesters => action.pesters
    :uses_bots => action.uses_bots
  }
}

fn Habit.draw(self, edit rng: Rng) -> Action {
  var ticket = rng.below(Action.all.sum(action => @weight(action)))
  for action in Action.all {
    ticket -= @weight(action)
    if ticket < 0 { return action }
  }

  panic("a ticket is less than the sum of the weights")
}

fn Hall.act_at_random(edit self, edit tx: Tx, name: Str, habit: Habit, edit rng: Rng) {
  level = Level.all[rng.below(2)]
  order: Command = match habit.draw(edit rng) {
    :join_cove => :join("cove")
    :join_fjord => :join("fjord")
    :leave => :leave
    :reconnect => {
      @exit(edit tx, name)
      expect @enter(edit tx, name)
      return
    }
    :start => :start
    :look => :look
    :preview => :preview(Throw { strength: 4, angle: 1, spin: 2, spot: 3 })
    :move => @next_move(name) catch _ { return }  // They have no game.
    :hint => :hint
    :seat_bot => :bot(level)
    :dismiss_bot => :dismiss("{level.name}-{rng.between(1, 2)}")
    :dismiss_person => :dismiss(guests[rng.below(guests.size)])
  }

  _ = @attempt(edit tx, name, order)
}

fn Hall.expect_seats_to_agree(self) {
  for table_name in table_names {
    seated = guests.filter(name => @table_of.get(name) == table_name)
    expect @parties.has(table_name) == not seated.is_empty()
    party = @parties.get(table_name) else continue
    names = party.names().sorted()
    expect party.people().sorted() == seated and names.size <= 5
    expect Set.of(names).size == names.size
    expect (party.turn_deadline is none) == (party.game is none)
    if party.game is some(current) {
      // Only a giant who has made their last throw can be in a game without a seat.
      are_last_throws = current.round == current.last_round and current.phase is :throwing
      playing = current.giants.filter(
        giant => names.has(giant.name) or not (are_last_throws and giant.hand.is_empty())
      )
      expect playing.map(giant => giant.name).sorted() == names and current.giants.size >= 2
      expect current.mover() is some(mover) and seated.has(mover.name)
    }
  }
}

// A move changes the giants, a departure changes the seats, and nothing else gives a turn more
// time.
fn expect_fair_deadline(before: Party, after: Party) {
  if after.game?.giants == before.game?.giants and after.names() == before.names() {
    expect after.turn_deadline == before.turn_deadline
  } else if after.game is not none {
    is_anyone_waiting = after.players.count(player => player.level is none) > 1
    expect after.turn_deadline == Clock.monotonic() + (if is_anyone_waiting { 10m } else { 24h })
  }
}

test "whatever players do, seats and games agree, and other tables are left alone" (seed: u64) {
  has_bots = each(false, true)
  var hall = hall_with(guests, seed), tx = Tx.for_test(), rng = random.new(seed)
  for _ in 0..200 {
    _ = tasks.sleep(1s)
    for name in guests { _ = hall.outboxes.collect(name) }
    before = copy hall
    actor = guests[rng.below(guests.size)]
    habit: Habit = if has_bots and rng.below(5) == 0 { :uses_bots } else { :plays }
    hall.act_at_random(edit tx, actor, habit, edit rng)

    hall.expect_seats_to_agree()
    for table_name in table_names {
      was = before.parties.get(table_name) else continue
      now = hall.parties.get(table_name) else continue
      expect_fair_deadline(was, now)
      if not was.people().has(actor) and not now.people().has(actor) {
        expect now.players == was.players and now.game?.giants == was.game?.giants
        expect not now.people().any(name => hall.outboxes.has_output(name))
      }
    }
  }
}

test "whatever has gone before, talk reaches just the speaker's table, once each" (seed: u64) {
  var hall = hall_with(guests, seed), tx = Tx.for_test(), rng = random.new(seed)
  for _ in 0..100 {
    _ = tasks.sleep(1s)
    actor = guests[rng.below(guests.size)]
    hall.act_at_random(edit tx, actor, :plays, edit rng)
    if rng.below(10) == 0 { _ = hall.attempt(edit tx, actor, :bot(:easy)) }
    for name in guests { _ = hall.outboxes.collect(name) }

    speaker = guests[rng.below(guests.size)]
    if hall.table_of.has(speaker) {
      hall.obey(edit tx, speaker, :say("Hello"))
    } else {
      expect hall.obey(edit tx, speaker, :say("Hello")) fails Refusal.not_seated
    }

    for name in guests {
      hears = hall.table_of.has(name) and hall.table_of.get(name) == hall.table_of.get(speaker)
      expect hall.outboxes.collect(name).text == if hears { "{speaker} says: Hello\n" } else { "" }
    }
  }
}

// A remark for which each listener is sent this many bytes.
fn remark_of_size(speaker: Str, bytes: Int) -> Text {
  "x".repeat(bytes - "{speaker} says: \n".size)
}

test "whoever comes, goes or floods, only a person's own talk uses up their allowance" (seed: u64) {
  var hall = hall_with(guests, seed), tx = Tx.for_test(), rng = random.new(seed)

  // The least that each person has of their own. Someone who has just sat down may have none.
  var allowances = Map.of(guests, name => (name, 0))
  for _ in 0..60 {
    seconds = rng.below(4)
    _ = tasks.sleep(1s * seconds)
    for name in guests {
      allowance = min((allowances.get(name) else panic("each guest has one")) + 100 * seconds, 1000)
      allowances[name] = if hall.table_of.has(name) { allowance } else { 0 }
    }

    actor = guests[rng.below(5)]
    match rng.below(4) {
      0 => _ = hall.attempt(edit tx, actor, :join("fjord"))
      1 => hall.act_at_random(edit tx, actor, :uses_bots, edit rng)
      else => hall.act_at_random(edit tx, actor, :pesters, edit rng)
    }

    // The actor floods, so that the others have only their own allowances to talk with.
    allowances[actor] = 0
    for bytes in [1000, 50] {
      hall.flood(edit tx, actor, remark_of_size(actor, bytes), times: 21)
    }

    for name, allowance in allowances {
      _ = hall.outboxes.collect(name)
      if allowance > 0 {
        var trial = copy hall
        trial.obey(edit tx, name, :say(remark_of_size(name, allowance)))
      }
    }
  }
}

// Seats the people at fjord, perhaps with a computer giant, and plays up to the last round.
fn hall_in_last_round(people: [Text], has_bot: Bool, seed: u64) -> Hall {
  var hall = hall_with(people, seed), tx = Tx.for_test()
  for name in people {
    hall.obey(edit tx, name, :join("fjord"))
    if has_bot and name == people[0] { hall.obey(edit tx, name, :bot(:easy)) }
  }

  hall.obey(edit tx, people[0], :start)
  while hall.game_at("fjord").round < hall.game_at("fjord").last_round {
    mover = hall.mover_name()
    hall.obey(edit tx, mover, hall.next_move(mover))
    for name in people { _ = hall.outboxes.collect(name) }
  }

  hall
}

fn Hall.mover_name(self) -> Text {
  @game_at("fjord").mover()?.name else panic("the game is over")
}

test "whoever goes in the last round, all who made their last throw are in the final scores" (
  seed: u64,
) {
  var tx = Tx.for_test(), rng = random.new(seed)
  var seated = copy guests[..rng.between(2, 5)]
  has_bot = seated.size < 5 and rng.below(4) == 0
  var hall = hall_in_last_round(seated, has_bot, seed)
  var finished = Map<Text, Int>()  // the score of each person who has made their last throw
  while hall.parties.get("fjord")?.game is some(current) {
    before = copy hall.parties.at("fjord")
    _ = tasks.sleep(1s)
    if rng.below(if current.phase is :throwing { 2 } else { 20 }) == 0 {
      leaver = seated.remove(rng.below(seated.size))
      if rng.below(2) == 0 {
        hall.obey(edit tx, leaver, :leave)
      } else {
        hall.exit(edit tx, leaver)
      }
    } else {
      mover = hall.mover_name()
      order = hall.next_move(mover)
      if order is :move(:throw(throw)) {
        finished[mover] = current.giant(mover).score + current.preview(mover, throw).points()
      }

      hall.obey(edit tx, mover, order)
    }

    hall.expect_seats_to_agree()
    if hall.parties.get("fjord") is some(after) { expect_fair_deadline(before, after) }
  }

  expect hall.parties.has("fjord") == not seated.is_empty()
  for name in seated {
    told = hall.outboxes.collect(name).text
    ending = told.cut_text("The game is over").1 else panic("the game didn't end")
    scores = ending.lines().filter(line => line.starts_with("  "))
    expect scores.size == Set.of(seated + finished.keys()).size + Int(has_bot)
    expect finished.has(name) or scores.size == 1
    for giant, score in finished {
      expect scores.any(
        line => line.starts_with("  {giant} (") and line.contains(": {score} point")
      )
    }
  }
}

test "whatever the others do, a player who reads 4 KB a second never falls far behind" (seed: u64) {
  has_bots = each(false, true)
  var hall = hall_with(guests, seed), tx = Tx.for_test(), rng = random.new(seed)
  hall.obey(edit tx, "ann", :join("fjord"))

  pest_count = rng.between(1, guests.size - 1)
  var unread = 0
  for _ in 0..20 {
    for _ in 0..100 {
      pest = guests[rng.between(1, pest_count)]
      hall.act_at_random(edit tx, pest, :pesters, edit rng)
      if has_bots { hall.act_at_random(edit tx, pest, :uses_bots, edit rng) }
    }

    unread += hall.outboxes.collect("ann").text.size
    expect unread < 32_000

    _ = tasks.sleep(250ms)
    unread = max(unread - 1000, 0)
  }
}

// Each leaver and each start has the sea drawn again, which is the most news that an arrival buys.
fn Hall.make_most_noise(edit self, edit tx: Tx, pests: [Text], remark: Str) {
  for pest in pests { @flood(edit tx, pest, remark, times: 100) }
  _ = @attempt(edit tx, pests[0], :start)
  for order in [Command.leave, :join("fjord")] {
    for pest in pests { _ = @attempt(edit tx, pest, order) }
  }
}

test "the most talk and the most news together leave room in a slow reader's outbox" {
  pest_count = each(1..=4)
  remark = each("x".repeat(252), "\u{fffd}".repeat(252))
  names = List.filled_by(1 + pest_count, i => "giant{i.zero_pad(11)}")
  var hall = hall_with(names, seed: 1, table_name: "fjord"), tx = Tx.for_test()
  _ = tasks.sleep(1m)
  var unread = 0
  for _ in 0..30 {
    for _ in 0..25 { hall.make_most_noise(edit tx, names[1..], remark) }
    for pest in names[1..] { _ = hall.outboxes.collect(pest) }
    unread += hall.outboxes.collect(names[0]).text.size
    expect unread < 56_000

    _ = tasks.sleep(4s)
    unread = max(unread - 16_000, 0)
  }
}

test "nobody is unseated at an overdue table that moves on, or vanishes, before it's reached" {
  var hall = hall_with(["ann"], seed: 1, table_name: "fjord"), tx = Tx.for_test()
  for order in [Command.bot(:easy), :start] { hall.obey(edit tx, "ann", order) }
  _ = tasks.sleep(24h)
  expect hall.overdue_tables(Clock.monotonic()) == ["fjord"]

  hall.obey(edit tx, "ann", each(hall.next_move("ann"), :leave))
  _ = hall.outboxes.collect("ann")
  hall.unseat_sleeper(edit tx, "fjord")
  expect not hall.outboxes.has_output("ann")
}
