import ./game { simple_move }

const guests: List<Text> = ["ann", "bob", "cy", "di", "ed", "flo", "gus", "hal"]
const table_names: List<Text> = ["cove", "fjord"]

// The move that the mover at this player's table could make. It may not be this player's turn.
fn Hall.next_move(self, name: Str) -> Command { :move(simple_move(@game_at(@table_name(name)))) }

fn Hall.act_at_random(edit self, edit tx: Tx, name: Str, edit rng: Rng) {
  match rng.below(50) {
    0 => @obey(edit tx, name, :leave)
    1 => {
      @exit(edit tx, name)
      expect @enter(edit tx, name)
    }
    2..=3 => @obey(edit tx, name, :start)
    4..=5 => @obey(edit tx, name, :look)
    6..=7 => @obey(edit tx, name, :preview(Throw { strength: 4, angle: 1, spin: 2, spot: 3 }))
    8..=19 => @obey(edit tx, name, :join(table_names[rng.below(2)]))
    else => @obey(edit tx, name, @next_move(name))
  }
}

fn random_bot_command(edit rng: Rng) -> Command {
  level = Level.all[rng.below(2)]
  match rng.below(8) {
    0 => :hint
    1 => :dismiss(guests[rng.below(guests.size)])
    2..=3 => :dismiss("{level.name}-{rng.between(1, 2)}")
    else => :bot(level)
  }
}

fn Hall.expect_seats_to_agree(self) {
  for table_name in table_names {
    seated = guests.filter(name => @table_of.get(name) == table_name)
    expect @parties.has(table_name) == not seated.is_empty()
    party = @parties.get(table_name) else continue
    names = party.names().sorted()
    expect party.people().sorted() == seated and names.size <= 5
    expect Set.of(names).size == names.size
    expect (party.turn_deadline is none) == (party.game is none)
    if party.game is some(current) {
      // Only a giant who has made their last throw can be in a game without a seat.
      are_last_throws = current.round == current.last_round and current.phase is :throwing
      playing = current.giants.filter(
        giant => names.has(giant.name) or not (are_last_throws and giant.hand.is_empty())
      )
      expect playing.map(giant => giant.name).sorted() == names and current.giants.size >= 2
      expect current.mover() is some(mover) and seated.has(mover.name)
    }
  }
}

// A move changes the giants, a departure changes the seats, and nothing else gives a turn more
// time.
fn expect_fair_deadline(before: Party, after: Party) {
  if after.game?.giants == before.game?.giants and after.names() == before.names() {
    expect after.turn_deadline == before.turn_deadline
  } else if after.game is not none {
    is_anyone_waiting = after.players.count(player => player.level is none) > 1
    expect after.turn_deadline == Clock.monotonic() + (if is_anyone_waiting { 10m } else { 24h })
  }
}

test "whatever players do, seats and games agree, and other tables are left alone" (seed: u64) {
  has_bots = each(false, true)
  var hall = Hall { seeds: random.new(seed) }, tx = Tx.for_test(), rng = random.new(seed)
  for name in guests { expect hall.enter(edit tx, name) }
  for _ in 0..200 {
    _ = tasks.sleep(1s)
    for name in guests { _ = hall.outboxes.collect(name) }
    before = copy hall
    actor = guests[rng.below(guests.size)]
    (if has_bots and rng.below(5) == 0 {
      hall.obey(edit tx, actor, random_bot_command(edit rng))
    } else {
      hall.act_at_random(edit tx, actor, edit rng)
    }) catch _ {
      hall = copy before  // The server drops a refused command's draft.
    }

    hall.expect_seats_to_agree()
    for table_name in table_names {
      was = before.parties.get(table_name) else continue
      now = hall.parties.get(table_name) else continue
      expect_fair_deadline(was, now)
      if not was.people().has(actor) and not now.people().has(actor) {
        expect now.players == was.players and now.game?.giants == was.game?.giants
        expect not now.people().any(name => hall.outboxes.has_output(name))
      }
    }
  }
}

test "whatever has gone before, talk reaches just the speaker's table, once each" (seed: u64) {
  var hall = Hall { seeds: random.new(seed) }, tx = Tx.for_test(), rng = random.new(seed)
  for name in guests { expect hall.enter(edit tx, name) }
  for _ in 0..100 {
    _ = tasks.sleep(1s)
    actor = guests[rng.below(guests.size)]
    hall.act_at_random(edit tx, actor, edit rng) catch _ {}
    if rng.below(10) == 0 {
      hall.obey(edit tx, actor, :bot(:easy)) catch _ {}
    }

    for name in guests { _ = hall.outboxes.collect(name) }

    speaker = guests[rng.below(guests.size)]
    if hall.table_of.has(speaker) {
      hall.obey(edit tx, speaker, :say("Hello"))
    } else {
      expect hall.obey(edit tx, speaker, :say("Hello")) fails Refusal.not_seated
    }

    for name in guests {
      hears = hall.table_of.has(name) and hall.table_of.get(name) == hall.table_of.get(speaker)
      expect hall.outboxes.collect(name).text == if hears { "{speaker} says: Hello\n" } else { "" }
    }
  }
}

// A remark for which each listener is sent this many bytes.
fn remark_of_size(speaker: Str, bytes: Int) -> Command {
  :say("x".repeat(bytes - "{speaker} says: \n".size))
}

test "whoever comes, goes or floods, only a person's own talk uses up their allowance" (seed: u64) {
  var hall = Hall { seeds: random.new(seed) }, tx = Tx.for_test(), rng = random.new(seed)
  for name in guests { expect hall.enter(edit tx, name) }

  // The least that each person has of their own. Someone who has just sat down may have none.
  var allowances = Map.of(guests, name => (name, 0))
  for _ in 0..60 {
    seconds = rng.below(4)
    _ = tasks.sleep(1s * seconds)
    for name in guests {
      allowance = min((allowances.get(name) else panic("each guest has one")) + 100 * seconds, 1000)
      allowances[name] = if hall.table_of.has(name) { allowance } else { 0 }
    }

    actor = guests[rng.below(5)]
    before = copy hall
    match rng.below(4) {
      0 => hall.obey(edit tx, actor, :join("fjord"))
      1 => hall.obey(edit tx, actor, random_bot_command(edit rng))
      else => hall.pester(edit tx, actor, edit rng)
    } catch _ {
      hall = copy before  // The server drops a refused command's draft.
    }

    // The actor floods, so that the others have only their own allowances to talk with.
    allowances[actor] = 0
    for bytes in [1000, 50] {
      for _ in 0..21 {
        hall.obey(edit tx, actor, remark_of_size(actor, bytes)) catch _ { break }
      }
    }

    for name, allowance in allowances {
      _ = hall.outboxes.collect(name)
      if allowance > 0 {
        var trial = copy hall
        trial.obey(edit tx, name, remark_of_size(name, allowance))
      }
    }
  }
}

// Seats the people at fjord, perhaps with a computer giant, and plays up to the last round.
fn hall_in_last_round(people: [Text], has_bot: Bool, seed: u64) -> Hall {
  var hall = Hall { seeds: random.new(seed) }, tx = Tx.for_test()
  for name in people {
    expect hall.enter(edit tx, name)
    hall.obey(edit tx, name, :join("fjord"))
    if has_bot and name == people[0] { hall.obey(edit tx, name, :bot(:easy)) }
  }

  hall.obey(edit tx, people[0], :start)
  while hall.game_at("fjord").round < hall.game_at("fjord").last_round {
    mover = hall.mover_name()
    hall.obey(edit tx, mover, hall.next_move(mover))
    for name in people { _ = hall.outboxes.collect(name) }
  }

  hall
}

fn Hall.mover_name(self) -> Text {
  @game_at("fjord").mover()?.name else panic("the game is over")
}

test "whoever goes in the last round, all who made their last throw are in the final scores" (
  seed: u64,
) {
  var tx = Tx.for_test(), rng = random.new(seed)
  var seated = copy guests[..rng.between(2, 5)]
  has_bot = seated.size < 5 and rng.below(4) == 0
  var hall = hall_in_last_round(seated, has_bot, seed)
  var finished = Map<Text, Int>()  // the score of each person who has made their last throw
  while hall.parties.get("fjord")?.game is some(current) {
    before = copy hall.parties.at("fjord")
    _ = tasks.sleep(1s)
    if rng.below(if current.phase is :throwing { 2 } else { 20 }) == 0 {
      leaver = seated.remove(rng.below(seated.size))
      if rng.below(2) == 0 {
        hall.obey(edit tx, leaver, :leave)
      } else {
        hall.exit(edit tx, leaver)
      }
    } else {
      mover = hall.mover_name()
      order = hall.next_move(mover)
      if order is :move(:throw(throw)) {
        finished[mover] = current.giant(mover).score + current.preview(mover, throw).points()
      }

      hall.obey(edit tx, mover, order)
    }

    hall.expect_seats_to_agree()
    if hall.parties.get("fjord") is some(after) { expect_fair_deadline(before, after) }
  }

  expect hall.parties.has("fjord") == not seated.is_empty()
  for name in seated {
    told = hall.outboxes.collect(name).text
    ending = told.cut_text("The game is over").1 else panic("the game didn't end")
    scores = ending.lines().filter(line => line.starts_with("  "))
    expect scores.size == Set.of(seated + finished.keys()).size + Int(has_bot)
    expect finished.has(name) or scores.size == 1
    for giant, score in finished {
      expect scores.any(
        line => line.starts_with("  {giant} (") and line.contains(": {score} point")
      )
    }
  }
}

fn Hall.pester(edit self, edit tx: Tx, name: Str, edit rng: Rng) {
  match rng.below(5) {
    0 => {
      @exit(edit tx, name)
      expect @enter(edit tx, name)
    }
    1 => @obey(edit tx, name, :leave)
    2 => @obey(edit tx, name, :join("fjord"))
    3 => @obey(edit tx, name, :start)
    else => @act_at_random(edit tx, name, edit rng)
  }
}

test "whatever the others do, a player who reads 4 KB a second never falls far behind" (seed: u64) {
  has_bots = each(false, true)
  var hall = Hall { seeds: random.new(seed) }, tx = Tx.for_test(), rng = random.new(seed)
  for name in guests { expect hall.enter(edit tx, name) }
  hall.obey(edit tx, "ann", :join("fjord"))

  pest_count = rng.between(1, guests.size - 1)
  var unread = 0
  for _ in 0..20 {
    for _ in 0..100 {
      pest = guests[rng.between(1, pest_count)]
      hall.pester(edit tx, pest, edit rng) catch _ {}
      if has_bots {
        hall.obey(edit tx, pest, random_bot_command(edit rng)) catch _ {}
      }
    }

    unread += hall.outboxes.collect("ann").text.size
    expect unread < 32_000

    _ = tasks.sleep(250ms)
    unread = max(unread - 1000, 0)
  }
}

// Each leaver and each start has the sea drawn again, which is the most news that an arrival buys.
fn Hall.make_most_noise(edit self, edit tx: Tx, pests: [Text], remark: Str) {
  for pest in pests {
    for _ in 0..100 {
      @obey(edit tx, pest, :say(remark)) catch _ { break }
    }
  }

  @obey(edit tx, pests[0], :start) catch _ {}
  for order in [Command.leave, :join("fjord")] {
    for pest in pests {
      @obey(edit tx, pest, order) catch _ {}
    }
  }
}

test "the most talk and the most news together leave room in a slow reader's outbox" {
  pest_count = each(1..=4)
  remark = each("x".repeat(252), "\u{fffd}".repeat(252))
  var hall = Hall { seeds: random.new(1) }, tx = Tx.for_test()
  names = List.filled_by(1 + pest_count, i => "giant{i.zero_pad(11)}")
  for name in names {
    expect hall.enter(edit tx, name)
    hall.obey(edit tx, name, :join("fjord"))
  }

  _ = tasks.sleep(1m)
  var unread = 0
  for _ in 0..30 {
    for _ in 0..25 { hall.make_most_noise(edit tx, names[1..], remark) }
    for pest in names[1..] { _ = hall.outboxes.collect(pest) }
    unread += hall.outboxes.collect(names[0]).text.size
    expect unread < 56_000

    _ = tasks.sleep(4s)
    unread = max(unread - 16_000, 0)
  }
}

test "nobody is unseated at an overdue table that moves on, or vanishes, before it's reached" {
  var hall = Hall { seeds: random.new(1) }, tx = Tx.for_test()
  expect hall.enter(edit tx, "ann")
  for order in [Command.join("fjord"), :bot(:easy), :start] { hall.obey(edit tx, "ann", order) }
  _ = tasks.sleep(24h)
  expect hall.overdue_tables(Clock.monotonic()) == ["fjord"]

  hall.obey(edit tx, "ann", each(hall.next_move("ann"), :leave))
  _ = hall.outboxes.collect("ann")
  hall.unseat_sleeper(edit tx, "fjord")
  expect not hall.outboxes.has_output("ann")
}
