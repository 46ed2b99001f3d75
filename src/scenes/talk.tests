// What players say to their table, and the limits on how much.
import tasks
import server/scenarios { wait, write_bytes }
import ../main { restart_server, with_server }
import ./client {
  enter, expect_talk, long_line_refusal, play_by_hints, receive, seat, send, start_game,
}

test "talk reaches just those who are at the speaker's table" with scenarios {
  with_server(seed: 7, () => {
    seat(["ann", "bob"])
    _ = send("cy", "cy\njoin cove")
    enter("di")
    expect send("ann", "SAY   Wait for Di,  OK?  \r") == "ann says: Wait for Di,  OK?\n"
    expect receive("bob") == "ann says: Wait for Di,  OK?\n"
    expect receive("cy") == "" and receive("di") == ""
    expect send("di", "join") == "di sits down. At fjord: ann, bob, di. When all are here: start\n"
    expect send("di", "help").contains("\n  say TEXT ")
  })
}

test "only the speaker hears that their talk is refused" with scenarios {
  with_server(seed: 7, () => {
    seat(["ann", "bob"])
    enter("di")
    expect send("di", "say hello") == "Sorry, you aren't at a table. Try: join\n"
    for line in ["say", "say   "] {
      expect send("ann", line) == "Sorry, give something to say, as in: say hello\n"
    }

    for remark in ["a\tb", "a\rbob takes a 6.", "\u{1b}[2J", "a\u{9b}", "a\r\r"] {
      expect send("ann", "say {remark}")
        == "Sorry, you can't say a tab or another control character. Try plain text.\n"
    }

    expect send("ann", "sayhello") == "Sorry, that isn't a command. Try: help\n"
    expect receive("bob") == ""
    expect send("ann", "tables") == "At fjord: ann, bob.\n"
  })
}

test "talk may be in any language, and fill a whole line" with scenarios {
  with_server(seed: 7, () => {
    seat(["ann", "bob"])
    expect_talk("ann", "say Skål, 巨人!", "bob", "ann says: Skål, 巨人!")
    expect_talk("bob", concat(["say sk", [0xe5], "l"]), "ann", "bob says: sk\u{fffd}l")

    longest = "x".repeat(252)
    expect_talk("ann", "say {longest}", "bob", "ann says: {longest}")
    expect_talk("ann", "say {longest}\r", "bob", "ann says: {longest}")
    garbage = concat(["say ", List.filled(252, u8(0x9b))])
    expect_talk("ann", garbage, "bob", "ann says: {"\u{fffd}".repeat(252)}")

    expect send("ann", "say {longest}x") == long_line_refusal
    expect receive("bob") == ""
  })
}

test "a remark can't hold a line separator or turn text around, but may join or mark it"
    with scenarios {
  with_server(seed: 7, () => {
    seat(["ann", "bob"])
    separators = "\u{2028}\u{2029}"
    turners = "\u{202a}\u{202b}\u{202c}\u{202d}\u{202e}\u{2066}\u{2067}\u{2068}\u{2069}"
    for char in (separators + turners).char_list() {
      expect send("ann", "say a{char}b")
        == "Sorry, you can't say a tab or another control character. Try plain text.\n"
      expect receive("bob") == ""
    }

    for char in "\u{200c}\u{200d}\u{200e}\u{200f}\u{2027}\u{202f}".chars {
      expect_talk("ann", "say a{char}b", "bob", "ann says: a{char}b")
    }
  })
}

test "talk is never a move, on anyone's turn" with scenarios {
  with_server(seed: 7, () => {
    _ = send("ann", "ann\njoin\nbot hard")
    _ = send("bob", "bob\njoin")
    _ = send("ann", "start")
    _ = receive("bob")
    before = send("ann", "look\nhint")
    expect_talk("bob", "say your go", "ann", "bob says: your go")
    expect_talk("ann", "say take 5", "bob", "ann says: take 5")
    expect send("ann", "look\nhint") == before
  })
}

test "a game with talk reads just like one without, apart from the talk" with scenarios {
  with_server(seed: 7, () => {
    silent = send("ann", "ann\njoin\nbot hard\nstart") + play_by_hints(["ann"])
    restart_server(["ann"])

    var story = send("ann", "ann\njoin\nbot hard\nstart")
    for _ in 0..12 {
      wait(3s)
      expect send("ann", "say here goes") == "ann says: here goes\n"
      story.add(play_by_hints(["ann"], moves: 4))
    }

    expect story == silent
    expect story.contains("ann wins!\n  ann (north): 42 points\n  hard-1 (south): 39 points\n")
    expect send("ann", "say again?") == "ann says: again?\n"
  })
}

test "people who talk at once all hear the same talk, in the same order" with scenarios {
  with_server(seed: 1, () => {
    names: List<Str> = ["ann", "bob", "cy"]
    seat(names)
    replies = simulate(only: [], () => tasks.map(names, name => send(name, "say 1\nsay 2\nsay 3")))
    heard = List.filled_by(3, i => replies[i] + receive(names[i]))
    expect heard[1] == heard[0] and heard[2] == heard[0]
    for name in names {
      expect heard[0].lines().filter(line => line.starts_with(name))
        == ["{name} says: 1", "{name} says: 2", "{name} says: 3"]
    }
  })
}

test "talk doesn't disturb a line that a listener is partway through typing" with scenarios {
  with_server(seed: 1, () => {
    seat(["ann", "bob"])
    _ = write_bytes("bob", concat(["say sk", [0xc3]]), 1s)
    expect_talk("ann", "say well?", "bob", "ann says: well?")
    expect_talk("bob", concat([[0xa5], "l"]), "ann", "bob says: skål")
  })
}

test "nonstop talk can't disconnect a listener who reads 4 KB a second" with scenarios {
  with_server(seed: 1, () => {
    seat(["ann", "pest"])
    for _ in 0..4 {
      // Ann leaves her connection alone for as long as it takes to read what she was last sent.
      for _ in 0..10 { _ = send("pest", "say {"x".repeat(252)}\n".repeat(100)) }
      reply = write_bytes("ann", "", 1s)
      expect not reply.is_closed()
      wait(Duration.from_ms(reply.bytes().size / 4))
    }

    expect send("ann", "tables") == "At fjord: ann, pest.\n"
  })
}

const talk_refusal =
  "Sorry, that's more talk than your table can follow. Try again in a few seconds.\n"

test "a flood of talk is cut short, but silences nobody else and delays no move" with scenarios {
  with_server(seed: 7, () => {
    _ = start_game(["ann", "bob"])
    line = "say {"x".repeat(239)}\n"  // Each listener is sent 250 bytes.
    heard = "ann says: {"x".repeat(239)}\n".repeat(84)
    reply = send("ann", line.repeat(100) + "take 5")
    expect reply.starts_with(heard + talk_refusal.repeat(16) + "ann takes a 5.\n")
    expect receive("bob").starts_with(heard + "ann takes a 5.\n")

    _ = write_bytes("ann", line.repeat(10), 0s)
    expect send("bob", line.repeat(4)).count("bob says: ") == 4
    wait(1s)
    expect send("ann", "say sorry").ends_with("ann says: sorry\n")
  })
}

test "leaving and coming back buys no more talk" with scenarios {
  with_server(seed: 1, () => {
    seat(["ann", "bob"])
    visit = "say {"x".repeat(239)}\n".repeat(20) + "leave\njoin\n"
    expect send("bob", visit.repeat(10)).count("bob says: ") == 84
  })
}

test "talk has no limit when no other person hears it" with scenarios {
  with_server(seed: 1, () => {
    _ = send("ann", "ann\njoin\nbot")
    remark = "x".repeat(252)
    expect send("ann", "say {remark}\n".repeat(200).trim()) == "ann says: {remark}\n".repeat(200)
  })
}

// Sends two floods with these lines between them, and leaves no time for the table to recover.
fn flood_twice(name: Str, between: Str) {
  flood = "say {"x".repeat(238)}\n".repeat(100) + "say x\n".repeat(50)
  _ = write_bytes(name, "{flood}{between}\n{flood}", 0s)
  wait(1ms)
}

test "a player who floods, leaves, rejoins and floods again silences nobody" with scenarios {
  with_server(seed: 7, () => {
    seat(["pest", "ann"])
    flood_twice("pest", "leave\njoin")
    expect send("ann", "say please stop that").ends_with("ann says: please stop that\n")
    expect receive("pest").ends_with("{talk_refusal}ann says: please stop that\n")
  })
}

test "a player who dismisses a computer giant between two floods silences nobody" with scenarios {
  with_server(seed: 7, () => {
    _ = send("bob", "bob\njoin\nbot")
    seat(["cy", "di"])
    flood_twice("cy", "dismiss easy-1")
    expect send("di", "say please stop that").ends_with("di says: please stop that\n")
    expect receive("bob").ends_with("di says: please stop that\n")
    expect receive("cy").ends_with("{talk_refusal}di says: please stop that\n")
  })
}
