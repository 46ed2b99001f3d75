// How long a silent caller has, and how long a turn may take.
import server/scenarios { wait, write_bytes }
import ../main { with_server }
import ./client {
  dice_after, draft_all, enter, expect_talk, play_to_last_throws, receive, seat, send, start_game,
}

test "ten silent minutes close a connection before a name, or partway through a line"
    with scenarios {
  sent = each("", "ann\nhel", "ann\n{"x".repeat(each(256, 257, 258, 512, 100_000))}")
  with_server(seed: 1, () => {
    _ = write_bytes("slow", sent, 1s)
    wait(590s)
    expect not write_bytes("slow", "", 1s).is_closed()
    wait(20s)
    expect write_bytes("slow", "", 1s).is_closed()
    enter("ann")
  })
}

test "a player who stalls for ten minutes is unseated, and those who waited play on"
    with scenarios {
  with_server(seed: 1, () => {
    _ = start_game(["ann", "bob", "cy"])
    wait(9m)
    expect send("ann", "look").ends_with("Your turn: take DIE\n")  // This buys no more time.
    wait(70s)
    expect receive("ann") == "ann has fallen asleep.\nann leaves the table.\n"
    expect receive("bob").ends_with("Your turn: take DIE\n")

    wait(9m)
    expect receive("bob") == ""
    wait(70s)
    expect receive("cy").contains("cy wins!")

    wait(30m)
    expect send("cy", "tables") == "At fjord: cy.\n"
  })
}

test "each move starts a new ten minutes, and a thrower can fall asleep too" with scenarios {
  with_server(seed: 1, () => {
    _ = start_game(["ann", "bob", "cy"])
    wait(9m)
    draft_all(["ann", "bob", "cy"])
    wait(9m)
    dice = dice_after("You hold ", receive("ann"))
    expect send("ann", "throw {dice} 3").ends_with("Waiting for bob to throw.\n")

    wait(590s)
    expect send("bob", "take 1").ends_with("Sorry, the draft is over, and it's time to throw.\n")
    expect receive("ann") == ""
    wait(15s)
    expect receive("ann")
      == "bob has fallen asleep.\nbob leaves the table.\nWaiting for cy to throw.\n"
  })
}

test "players who stall at two tables are both unseated on time" with scenarios {
  with_server(seed: 1, () => {
    for name in ["cy", "di"] { _ = send(name, "{name}\njoin cove") }
    seat(["ann", "bob"])
    for name in ["bob", "di"] { _ = send(name, "start") }
    wait(605s)
    expect receive("bob").contains("bob wins!") and receive("di").contains("di wins!")
  })
}

test "the only person at a table has 24 hours for each turn" with scenarios {
  with_server(seed: 7, () => {
    _ = send("ann", "ann\njoin\nbot hard\nstart")
    wait(23h)
    reply = send("ann", "take 5")
    expect reply.starts_with("ann takes a 5.\n") and reply.contains("\nhard-1 takes a 3.\n")

    wait(24h - 10s)
    expect receive("ann") == ""
    wait(15s)
    expect receive("ann") == "ann has fallen asleep.\nann leaves the table.\n"
    expect send("ann", "tables").starts_with("Nobody is waiting")

    rules = send("ann", "rules")
    expect rules.contains("ten minutes") and rules.contains("24 hours")
  })
}

test "a turn has ten minutes while another person is there, and 24 hours once they go"
    with scenarios {
  bob_leaves = each(false, true)
  with_server(seed: 7, () => {
    seat(["ann", "bob"])
    _ = send("ann", "bot hard\nstart")
    wait(510s)
    if bob_leaves {
      _ = send("bob", "leave")
      expect receive("ann").starts_with("bob leaves the table.\n")
    }

    wait(if bob_leaves { 24h - 10s } else { 80s })
    expect send("ann", "hint").starts_with("  take ")
    wait(15s)
    expect receive("ann") == "ann has fallen asleep.\nann leaves the table.\n"
  })
}

test "a finished giant's going gives the turn fresh time, and they can still win" with scenarios {
  with_server(seed: 7, () => {
    _ = start_game(["ann", "bob", "cy"])
    play_to_last_throws(["ann", "bob", "cy"], rounds: 9, careless: "ann")
    _ = send("cy", "throw 1 2 4 4")
    wait(510s)
    _ = send("cy", "leave")
    wait(9m)
    expect receive("ann").ends_with("Your turn: preview or throw STRENGTH ANGLE SPIN SPOT\n")
    wait(2m)
    expect receive("ann") == "ann has fallen asleep.\nann leaves the table.\n"

    wait(23h)
    expect send("bob", "throw 3 6 5 1").ends_with("""
      The game is over: cy wins!
        cy (south-west): 36 points
        bob (south-east): 34 points
      To play again: start\n
      """)
  })
}

test "talk buys no time, and ends for a sleeper with their seat" with scenarios {
  with_server(seed: 7, () => {
    _ = start_game(["ann", "bob"])
    wait(510s)
    expect_talk("ann", "say thinking", "bob", "ann says: thinking")
    expect_talk("bob", "say hurry up", "ann", "bob says: hurry up")
    wait(80s)
    expect receive("ann") == ""
    wait(15s)
    expect receive("ann") == "ann has fallen asleep.\nann leaves the table.\n"
    expect receive("bob").contains("The game is over: bob wins!")

    expect send("bob", "say oh well") == "bob says: oh well\n"
    expect send("ann", "say sorry") == "Sorry, you aren't at a table. Try: join\n"
    expect receive("bob") == ""
  })
}
