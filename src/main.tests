// These tests run the real main on a simulated network and clock.
import tasks
import server/scenarios { checkpoint, close, send_sigterm, wait, write_bytes }
import ./scenes/client { dice_after, draft_all, enter, receive, seat, send, start_game }

// With no seed, each start of the server has its own seas and dice.
pub fn with_server(seed: Int?, scenario: fn()) {
  var settings: List<Text> = ["--listen", "127.0.0.1:8090"]
  if seed is some(number) { settings.append(["--seed", "{number}"]) }
  scenarios.run(main, settings: settings, scenario)
}

// Hangs up these connections, and starts the server again with the same settings.
pub fn restart_server(connections: [Str]) {
  for name in connections { close(name) }
  send_sigterm()
  scenarios.start([])
}

test "a name is held until its player quits or hangs up" with scenarios {
  with_server(seed: 1, () => {
    enter("ann")
    expect send("second", "ANN\r").ends_with("Sorry, that name is taken. What is your name?\n")

    reply = write_bytes("ann", "quit\n", 1s)
    expect reply.bytes() == "Goodbye.\n" and reply.is_closed()
    expect send("second", "ann").starts_with("Welcome, ann.")

    close("second")
    enter("ann")
  })
}

test "of several clients that ask for a name at once, one gets it" with scenarios {
  with_server(seed: 1, () => {
    replies = simulate(only: [], () => tasks.map_index(3, i => send("client{i}", "ann")))
    expect replies.count(reply => reply.contains("Welcome, ann.")) == 1
    expect replies.count(reply => reply.contains("that name is taken")) == 2
  })
}

test "a bad first line closes the connection, but a player's typo doesn't" with scenarios {
  with_server(seed: 1, () => {
    reply = write_bytes("mailer", "EHLO there\nann\n", 1s)
    expect reply.bytes().ends_with("Sorry, a name is 1 to 16 letters or digits. Goodbye.\n")
    expect reply.is_closed()

    enter("ann")
    expect send("ann", "\nhlep") == "Sorry, that isn't a command. Try: help\n"
    expect send("ann", "help").starts_with("Commands:\n")
  })
}

test "a shutdown tells the players, and doesn't wait for them" with scenarios {
  with_server(seed: 1, () => {
    enter("ann")
    since = checkpoint()
    send_sigterm()
    expect since.exit_codes() == [0]
    expect checkpoint().at - since.at < 1000
    expect receive("ann") == "The server is shutting down. Goodbye.\n"
  })
}

test "players hear who comes to and goes from their own table" with scenarios {
  with_server(seed: 1, () => {
    seat(["ann", "bob"])
    enter("cy")
    expect send("cy", "leave") == "Sorry, you aren't at a table. Try: join\n"
    _ = send("cy", "join cove")
    expect send("cy", "join") == "Sorry, you're already at a table. Try: leave\n"
    expect send("cy", "tables") == "At cove: cy.\nAt fjord: ann, bob.\n"

    close("bob")
    expect receive("ann") == "bob leaves the table.\n"
    expect send("cy", "leave\ntables") == "cy leaves the table.\nAt fjord: ann.\n"
  })
}

test "when several players go for the fifth seat at once, one gets it" with scenarios {
  with_server(seed: 1, () => {
    seat(["ann", "bob", "cy", "di"])
    for i in 0..3 { enter("late{i}") }
    replies = simulate(only: [], () => tasks.map_index(3, i => send("late{i}", "join")))
    expect replies.count(reply => reply.contains("sits down")) == 1
    expect replies.count(reply => reply.starts_with("Sorry, that table is full.")) == 2
  })
}

test "a game needs two players, and then its table is closed" with scenarios {
  with_server(seed: 1, () => {
    seat(["cy"])
    expect send("cy", "start") == "Sorry, a game needs at least two giants.\n"
    expect send("cy", "take 1") == "Sorry, the game hasn't begun. Try: start\n"
    _ = send("cy", "leave")

    expect start_game(["ann", "bob"]).ends_with(send("ann", "look"))
    expect send("bob", "start") == "Sorry, the game has already begun.\n"
    expect send("cy", "join fjord")
      == "Sorry, that table has begun its game. Try: join TABLE, with another name\n"
    expect send("cy", "tables").starts_with("Nobody is waiting")
  })
}

test "everyone sees a die taken, and nobody takes one out of turn" with scenarios {
  with_server(seed: 1, () => {
    roll = dice_after("The roll: ", start_game(["ann", "bob"]))
    (die, rest) = (roll[..1], roll[2..])
    expect send("bob", "take {die}") == "Sorry, it isn't your turn.\n"

    news = "ann takes a {die}.\nThe roll: {rest}."
    expect send("ann", "take {die}") == "{news} Waiting for bob to take a die.\n"
    expect receive("bob") == "{news} Your turn: take DIE\n"

    _ = send("bob", "take {rest[..1]}")
    expect receive("ann").ends_with("You hold {die}. Your turn: take DIE\n")
  })
}

test "through a whole game, each throw prints just what its preview did" with scenarios {
  with_server(seed: 1, () => {
    var names: List<Str> = ["ann", "bob"], last_reply = ""
    _ = start_game(names)
    for _ in 0..12 {
      draft_all(names)
      for index, name in names {
        numbers = "{dice_after("You hold ", send(name, "look"))} {index + 2}"
        path = copy (send(name, "preview {numbers}").cut_text("A preview of ").1 else "no preview")
        last_reply = send(name, "throw {numbers}")
        expect last_reply.starts_with("\n{name} throws {path}")
      }

      names.reverse()
    }

    expect last_reply.contains("The game is over")
    expect send("bob", "start").contains("Round 1 of 12")
  })
}

// The words and symbols of a plotted throw, without the marks on the beaches, which differ by
// viewer.
fn path_in(message: Str) -> Text {
  plotted = message.cut_text(", from spot ").1 else panic("the message has no throw")
  lines = plotted.lines()
  end = lines.find_where(line => line.starts_with("That's")) else panic("the points are missing")
  marks = lines[1..14].join(" ").words().map(mark => if "(.*#".has(mark[0]) { mark } else { "^" })
  "{marks.join(" ")}\n{lines[14..end + 1].join("\n")}"
}

test "everyone at the table sees the thrower's path, and the scores add up to what they saw"
    with scenarios {
  with_server(seed: 1, () => {
    var names: List<Str> = ["ann", "bob", "cy"], scores = Map<Text, Int>()
    _ = start_game(names)
    for _ in 0..4 {
      draft_all(names)
      for name in names {
        own = send(name, "throw {dice_after("You hold ", send(name, "look"))} 3")
        own_path = path_in(own.cut_text("{name} throws").1 else "")
        for other in names.filter(other => other != name) {
          expect path_in(receive(other)) == own_path
        }

        points = own_path.cut_text("That's ").1?.cut(' ').0.to_int()
        scores.get_or_insert(name, 0) += points else panic("the points aren't a number")
      }

      names.push(names.remove(0))
    }

    standings = send("ann", "look")
    expect scores.any((_, score) => score > 0)
    for name, score in scores {
      expect standings.lines()
        .any(line => line.starts_with("  {name} (") and line.contains(": {score} point"))
    }
  })
}

test "an onlooker's chart of a throw numbers their own spots" with scenarios {
  with_server(seed: 1, () => {
    _ = start_game(["ann", "bob"])
    draft_all(["ann", "bob"])
    _ = send("ann", "throw {dice_after("You hold ", receive("ann"))} 3")
    shown = receive("bob").cut_text("That's").0
    expect shown.contains("^   n   n   @   n   n   ^")
      and shown.contains("^   1   2   3   4   5   ^")
  })
}

test "a seed gives the sea that README.md shows" with scenarios {
  with_server(seed: 7, () => {
    _ = start_game(["ann", "bob"])
    expect send("ann", "preview 5 1 1").contains("  spot 4: 3 points   E5* G8* E10 aground\n")
  })
}

test "with no seed, a restarted server has a different first game" with scenarios {
  with_server(seed: none, () => {
    opening = start_game(["ann", "bob"])
    restart_server(["ann", "bob"])
    expect start_game(["ann", "bob"]) != opening
  })
}

test "the next game on one server has a new sea and roll" with scenarios {
  with_server(seed: 1, () => {
    first = start_game(["ann", "bob"])
    _ = send("bob", "leave\njoin")
    _ = receive("ann")
    second = send("ann", "start")
    expect second.cut_text("The roll").0 != first.cut_text("The roll").0
    expect dice_after("The roll: ", second) != dice_after("The roll: ", first)
  })
}

test "a preview is private, changes nothing, and may be out of turn" with scenarios {
  with_server(seed: 1, () => {
    _ = start_game(["ann", "bob"])
    before = send("bob", "look")
    expect send("bob", "preview 6 1 6 1").starts_with("\nA preview of strength 6, angle 1")
    expect send("bob", "preview 1 1 4").starts_with("  spot 1: 0 points   K1\n")
    expect send("bob", "preview 1 1 4").ends_with("  spot 5: 0 points   aground\n")
    expect send("bob", "look") == before
    expect receive("ann") == ""
  })
}

test "a stranger who keeps coming and going can't get a waiting player disconnected"
    with scenarios {
  with_server(seed: 1, () => {
    seat(["ann"])
    enter("pest")
    for _ in 0..4 { _ = send("pest", "join\nleave\n".repeat(500)) }
    expect not write_bytes("ann", "", 1s).is_closed()

    wait(1s)
    expect send("bob", "bob\njoin").contains("At fjord: ann, bob.")
  })
}

test "a table seats 20 arrivals at once, and then one a second" with scenarios {
  with_server(seed: 1, () => {
    seat(["ann"])
    enter("bob")
    wait(1m)
    replies = send("bob", "join\nleave\n".repeat(20) + "join")
    expect replies.count("bob sits down") == 20
    expect replies.ends_with("at that table. Try again in a second.\n")
    expect send("bob", "join cove\nleave").starts_with("bob sits down.")

    wait(1s)
    expect send("bob", "join\nleave\njoin").count("bob sits down") == 1
  })
}

const busy_refusal =
  "Sorry, too many have just come and gone at that table. Try again in a second.\n"

test "computer giants count toward a table's limit on arrivals" with scenarios {
  with_server(seed: 7, () => {
    replies = send("ann", "ann\njoin\n" + "bot\ndismiss easy-1\n".repeat(19) + "bot")
    expect replies.count("easy-1 sits down") == 19 and replies.count("easy-1 leaves") == 19
    expect replies.ends_with(busy_refusal)

    wait(1s)
    expect send("ann", "bot").starts_with("easy-1 sits down.")
  })
}

test "a join that's refused for coming too soon unseats no computer giant" with scenarios {
  with_server(seed: 1, () => {
    seat(["ann"])
    wait(1m)
    _ = send("ann", "bot\ndismiss easy-1\n".repeat(16) + "bot\n".repeat(4))
    expect send("bob", "bob\njoin").ends_with(busy_refusal)
    expect send("ann", "tables") == "At fjord: ann, easy-1, easy-2, easy-3, easy-4.\n"
  })
}
