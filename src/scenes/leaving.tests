// Leaving a game, before a giant's last throw or after it.
import tasks
import server/scenarios { close, wait, write_bytes }
import ../main { with_server }
import ./client { dice_after, enter, play_to_last_throws, receive, seat, send, start_game }

test "nothing that a player sends after quit is obeyed" with scenarios {
  with_server(seed: 7, () => {
    seat(["ann", "bob"])
    reply = write_bytes("ann", "say bye\nquit\nsay again\nstart\n", 1s)
    expect reply.bytes() == "ann says: bye\nGoodbye.\n" and reply.is_closed()
    expect receive("bob") == "ann says: bye\nann leaves the table.\n"
  })
}

test "the turn passes on when its player hangs up, and the last giant wins" with scenarios {
  with_server(seed: 1, () => {
    _ = start_game(["ann", "bob", "cy"])
    close("ann")
    expect receive("bob").ends_with("Your turn: take DIE\n")
    expect send("bob", "leave") == "bob leaves the table.\n"
    expect receive("cy").contains("The game is over: cy wins!")
    expect send("bob", "join\nstart").contains("Round 1 of 12")
  })
}

test "when players take a die, leave and hang up at once, the rest play on" with scenarios {
  with_server(seed: 1, () => {
    roll = dice_after("The roll: ", start_game(["ann", "bob", "cy", "di"]))
    (die, rest) = (roll[..1], roll[2..])
    _ = simulate(
      only: [],
      () => tasks.all(
        () => send("ann", "take {die}\ntake {rest[..1]}"),
        () => send("bob", "leave"),
        () => close("cy"),
      ),
    )

    expect send("di", "look").ends_with("""
        ann (north-east): 0 points, holding {die}
        di (north-west): 0 points
      The roll: {rest}. Your turn: take DIE\n
      """)
  })
}

test "a player who stops reading doesn't delay the others, and is dropped" with scenarios {
  with_server(seed: 1, () => {
    die = dice_after("The roll: ", start_game(["ann", "bob", "cy"])).first_bytes(1)
    _ = write_bytes("cy", "rules\n".repeat(500), 0s)
    expect send("ann", "take {die}").starts_with("ann takes")
    expect receive("bob").ends_with("Your turn: take DIE\n")
    wait(5m)
    expect receive("ann").starts_with("cy leaves the table.\n")
  })
}

type Departure = leaves | quits | hangs_up | falls_asleep

test "a computer giant moves at once when the person before it goes" with scenarios {
  departure = each(Departure.all)
  with_server(seed: 7, () => {
    _ = send("ann", "ann\njoin\nbot hard")
    _ = send("bob", "bob\njoin")
    _ = send("ann", "start")
    _ = receive("bob")
    expect send("bob", "hint") == "Sorry, it isn't your turn.\n"
    expect send("bob", "bot\ndismiss hard-1")
      == "Sorry, computer giants come and go between games. Try again after this one.\n".repeat(2)

    match departure {
      :leaves => _ = send("ann", "leave")
      :quits => _ = send("ann", "quit")
      :hangs_up => close("ann")
      :falls_asleep => {
        wait(530s)
        expect send("ann", "hint").starts_with("  take ")
        wait(50s)
        expect receive("bob") == ""
        wait(25s)
      }
    }

    news = receive("bob")
    expect news.contains("\nhard-1 takes a ") and news.ends_with("Your turn: take DIE\n")

    wait(24h - 20s)
    expect receive("bob") == ""
    wait(25s)
    expect receive("bob") == "bob has fallen asleep.\nbob leaves the table.\n"
    expect send("bob", "tables").starts_with("Nobody is waiting")
    expect send("bob", "join").starts_with("bob sits down. At fjord: bob. ")
  })
}

test "when two people go at once, the computer giants between them both move" with scenarios {
  with_server(seed: 1, () => {
    for name in ["ann", "bob"] { _ = send(name, "{name}\njoin\nbot") }
    _ = send("cy", "cy\njoin\nstart")
    _ = simulate(only: [], () => tasks.all(() => send("ann", "leave"), () => close("bob")))
    news = receive("cy")
    expect news.count("easy-1 takes a ") == 1 and news.count("easy-2 takes a ") == 1
    expect news.ends_with("Your turn: take DIE\n")
  })
}

test "a table and its game vanish with the last person" with scenarios {
  with_server(seed: 7, () => {
    _ = send("ann", "ann\njoin\nbot\nbot\nbot\nstart")
    expect send("ann", "leave") == "ann leaves the table.\n"
    expect send("ann", "tables").starts_with("Nobody is waiting")
    expect send("ann", "join").starts_with("ann sits down. At fjord: ann. ")

    _ = send("ann", "bot")
    close("ann")
    expect send("bob", "bob\ntables").contains("Nobody is waiting")
  })
}

test "a giant who hangs up after their last throw still wins" with scenarios {
  with_server(seed: 7, () => {
    _ = start_game(["ann", "bob"])
    play_to_last_throws(["ann", "bob"], rounds: 12, careless: "ann")
    _ = send("bob", "throw 4 1 3 5")
    _ = receive("ann")
    close("bob")
    news = receive("ann")
    expect news.starts_with("bob leaves the table.\n") and news.contains("Your turn: preview")
    expect send("ann", "look").contains("  bob (south): 53 points\n")

    enter("bob")
    expect send("bob", "join").starts_with("Sorry, that table has begun its game.")
    expect send("ann", "throw 4 3 5 1")
      .contains("The game is over: bob wins!\n  bob (south): 53 points\n  ann (north): 4 points\n")
    expect receive("bob") == ""
    expect send("ann", "start") == "Sorry, a game needs at least two giants.\n"
  })
}

test "a giant who hangs up just before their last throw is out" with scenarios {
  with_server(seed: 7, () => {
    _ = start_game(["ann", "bob"])
    play_to_last_throws(["ann", "bob"], rounds: 12, careless: "ann")
    close("bob")
    news = receive("ann")
    expect news.starts_with("bob leaves the table.\n\nThe game is over: ann wins!\n")
    expect not news.contains("bob (south)")
  })
}

test "a giant who has finished and moved to another table can lose or share the win"
    with scenarios {
  (move, ending) = each(
    ("throw 5 5 6 1", "ann wins!\n  ann (north): 42 points\n  bob (south): 39 points\n"),
    ("throw 5 6 5 1", "share the win!\n  bob (south): 39 points\n  ann (north): 39 points\n"),
    ("leave", "ann leaves the table.\n"),
  )
  with_server(seed: 7, () => {
    _ = start_game(["ann", "bob"])
    play_to_last_throws(["ann", "bob"], rounds: 12)
    expect send("bob", "throw 6 1 5 1\nleave\njoin cove").contains("At cove: bob.")
    _ = receive("ann")
    expect send("ann", move).contains(ending)
    expect receive("bob") == ""
    expect send("bob", "tables")
      == "At cove: bob.\n{if move == "leave" { "" } else { "At fjord: ann.\n" }}"
  })
}

test "the only giant still seated gets their last throw, against one who has finished"
    with scenarios {
  with_server(seed: 7, () => {
    _ = start_game(["ann", "bob", "cy"])
    play_to_last_throws(["ann", "bob", "cy"], rounds: 9, careless: "ann")
    _ = send("cy", "throw 1 2 4 4")
    _ = simulate(only: [], () => tasks.all(() => send("cy", "quit"), () => send("ann", "leave")))
    expect receive("bob").ends_with("Your turn: preview or throw STRENGTH ANGLE SPIN SPOT\n")
    expect send("bob", "throw 3 6 5 1").ends_with("""
      The game is over: cy wins!
        cy (south-west): 36 points
        bob (south-east): 34 points
      To play again: start\n
      """)
  })
}

test "a giant who finished and left comes back as a newcomer" with scenarios {
  with_server(seed: 7, () => {
    seat(["ann", "bob"])
    _ = send("ann", "bot hard\nstart")
    play_to_last_throws(["ann", "bob"], rounds: 9)
    expect send("ann", "hint").starts_with("  throw 5 2 5 2:")
    expect send("ann", "throw 5 2 5 2\nleave").ends_with("ann leaves the table.\n")
    expect send("bob", "throw 6 3 5 2").ends_with("""
      That's 8 points.

      The game is over: bob wins!
        bob (south-east): 34 points
        ann (north): 32 points
        hard-1 (south-west): 24 points
      To play again: start\n
      """)

    expect send("ann", "join").contains("At fjord: bob, hard-1, ann.")
    expect send("ann", "start").contains(
      "  bob (north): 0 points\n  hard-1 (south-east): 0 points\n  ann (south-west): 0 points\n"
    )
  })
}
