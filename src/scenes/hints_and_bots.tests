// Hints, and the computer giants that play by them.
import tasks
import server/scenarios { close }
import ../main { restart_server, with_server }
import ./client { enter, play_by_hints, receive, seat, send, start_game }

// With seed 7, these are the first hint of a game for two, and the one after taking 5, 2 and 1.
const first_draft_hint = """
    take 5: 4 points with 5 3 2 4
    take 3: 4 points with 5 3 2 4
    take 2: 4 points with 5 3 2 4
    take 1: 3 points with 5 1 1 4\n
  """

const first_throw_hint = """
    throw 5 2 1 4: 3 points
    throw 2 5 1 2: 2 points
    throw 2 1 5 1: 1 point
    throw 5 1 2 4: 1 point
    throw 1 2 5 1: 0 points
    throw 1 5 2 2: 0 points\n
  """

test "a hint is private, changes nothing, and is only for the mover" with scenarios {
  with_server(seed: 7, () => {
    enter("cy")
    expect send("cy", "hint") == "Sorry, you aren't at a table. Try: join\n"
    expect send("cy", "join cove\nhint").ends_with("Sorry, the game hasn't begun. Try: start\n")

    opening = start_game(["ann", "bob"])
    expect send("ann", "hint") == first_draft_hint
    expect send("bob", "hint") == "Sorry, it isn't your turn.\n"
    expect opening.ends_with(send("ann", "look"))

    for (hers, his) in [(5, 3), (2, 2), (1, 1)] {
      _ = send("ann", "take {hers}")
      _ = send("bob", "take {his}")
    }

    _ = receive("ann")
    expect send("ann", "hint") == first_throw_hint
    expect send("bob", "hint") == "Sorry, it isn't your turn.\n"
  })
}

test "someone who sits down alone is told of bot, and can play against one" with scenarios {
  with_server(seed: 7, () => {
    enter("ann")
    expect send("ann", "bot") == "Sorry, you aren't at a table. Try: join\n"
    expect send("ann", "join").ends_with("To seat a computer giant: bot easy or bot hard\n")
    expect send("ann", "bot hard")
      == "hard-1 sits down. At fjord: ann, hard-1. When all are here: start\n"
    expect send("ann", "start").ends_with("""
        ann (north): 0 points
        hard-1 (south): 0 points
      The roll: 1 1 1 2 2 3 5. Your turn: take DIE\n
      """)

    expect send("ann", "hint") == first_draft_hint
    for (hers, its) in [(5, 3), (2, 2), (1, 1)] {
      expect send("ann", "take {hers}").contains("\nhard-1 takes a {its}.\n")
    }

    expect send("ann", "hint") == first_throw_hint
    reply = send("ann", "throw 5 2 1 4")
    expect reply.contains("\nhard-1 throws strength 3, angle 1 and spin 2, from spot 5:\n")
    expect reply.contains("That's 2 points.\n\nRound 2 of 12\n")
    expect reply.ends_with("""
      The roll: 1 1 1 4 4 5 5. Waiting for hard-1 to take a die.
      hard-1 takes a 4.
      The roll: 1 1 1 4 5 5. Your turn: take DIE\n
      """)
  })
}

test "following the hints beats a hard giant, who stays for the next game" with scenarios {
  with_server(seed: 7, () => {
    _ = send("ann", "ann\njoin\nbot hard\nstart")
    expect play_by_hints(["ann"])
      .contains("ann wins!\n  ann (north): 42 points\n  hard-1 (south): 39 points\n")
    expect send("ann", "start").contains("  ann (north): 0 points\n  hard-1 (south): 0 points\n")
  })
}

test "following the hints beats an easy giant by more" with scenarios {
  with_server(seed: 7, () => {
    _ = send("ann", "ann\njoin\nbot\nstart")
    story = play_by_hints(["ann"])
    first_round = story.cut_text("Round 2 of").0
    expect first_round.count("easy-1 takes a 1.") == 3
    expect first_round.contains("easy-1 throws strength 1, angle 1 and spin 1, from spot 2:")
    expect story.contains("ann wins!\n  ann (north): 37 points\n  easy-1 (south): 23 points\n")
    expect send("ann", "start").contains("  ann (north): 0 points\n  easy-1 (south): 0 points\n")
  })
}

test "a game against a hard giant reads just like one against a person who follows hints"
    with scenarios {
  with_server(seed: 3, () => {
    against_bob = start_game(["ann", "bob"]) + play_by_hints(["ann", "bob"]) + send("ann", "start")
    restart_server(["ann", "bob"])

    _ = send("ann", "ann\njoin\nbot hard")
    against_bot = send("ann", "start") + play_by_hints(["ann"]) + send("ann", "start")
    expect against_bot == against_bob.replace("bob", "hard-1")
  })
}

test "a computer giant in the first seat moves as the game starts" with scenarios {
  with_server(seed: 1, () => {
    _ = send("ann", "ann\njoin\nbot")
    _ = send("bob", "bob\njoin")
    close("ann")
    opening = send("bob", "start")
    expect opening.contains("\neasy-1 takes a ") and opening.ends_with("Your turn: take DIE\n")
  })
}

test "a computer giant gets the lowest free number, and belongs to its own table" with scenarios {
  with_server(seed: 7, () => {
    expect send("ann", "ann\njoin\nbot hard\nbot hard\ndismiss HARD-1\nbot hard")
      .contains("hard-1 leaves the table.\nhard-1 sits down. At fjord: ann, hard-2, hard-1. ")
    enter("bob")
    expect send("bob", "dismiss hard-1") == "Sorry, you aren't at a table. Try: join\n"
    expect send("bob", "join cove\nbot hard").contains("At cove: bob, hard-1. ")
    for line in ["dismiss hard-2", "dismiss bob", "dismiss ann", "dismiss", "bot clever", "hint"] {
      reply = send("bob", line)
      expect reply.starts_with("Sorry, ") and reply.lines().size == 1
    }

    expect send("bob", "dismiss hard-1") == "hard-1 leaves the table.\n"
    expect send("ann", "tables") == "At cove: bob.\nAt fjord: ann, hard-2, hard-1.\n"
  })
}

test "at a full table, the last computer giant to sit down makes way for a person" with scenarios {
  with_server(seed: 7, () => {
    _ = send("ann", "ann\njoin\nbot hard\nbot easy\nBOT HARD\nbot")
    expect send("ann", "bot") == "Sorry, your table is full. Try: start\n"
    enter("bob")
    expect send("bob", "tables") == "At fjord: ann, hard-1, easy-1, hard-2, easy-2.\n"

    arrival = send("bob", "join")
    expect arrival.starts_with("bob sits down. At fjord: ann, hard-1, easy-1, hard-2, bob. ")
    expect receive("ann") == "easy-2 leaves the table.\n{arrival}"

    _ = send("ann", "start")
    expect play_by_hints(["ann", "bob"]).ends_with("""
      The game is over: ann wins!
        ann (north): 21 points
        hard-1 (north-east): 20 points
        bob (north-west): 13 points
        hard-2 (south-west): 11 points
        easy-1 (south-east): 9 points
      To play again: start\n
      """)

    expect send("cy", "cy\njoin").contains("At fjord: ann, hard-1, easy-1, bob, cy. ")
    _ = send("cy", "start")
    _ = receive("ann")
    expect send("di", "di\njoin").contains("Sorry, that table has begun its game.")
    expect receive("ann") == ""
  })
}

test "when three people go for two computer giants' seats at once, two get them" with scenarios {
  with_server(seed: 1, () => {
    seat(["ann", "bob", "cy"])
    _ = send("ann", "bot\nbot")
    for i in 0..3 { enter("late{i}") }
    replies = simulate(only: [], () => tasks.map_index(3, i => send("late{i}", "join")))
    expect replies.count(reply => reply.contains("sits down")) == 2
    expect replies.count(reply => reply.starts_with("Sorry, that table is full.")) == 1
    expect receive("ann").lines().filter(line => line.contains("leaves"))
      == ["easy-2 leaves the table.", "easy-1 leaves the table."]
  })
}
