// Coming to a table, and the limits on who may sit down and how often.
import tasks
import server/scenarios { close, wait, write_bytes }
import ../main { with_server }
import ./client { enter, receive, seat, send, start_game }

test "players hear who comes to and goes from their own table" with scenarios {
  with_server(seed: 1, () => {
    seat(["ann", "bob"])
    enter("cy")
    expect send("cy", "leave") == "Sorry, you aren't at a table. Try: join\n"
    _ = send("cy", "join cove")
    expect send("cy", "join") == "Sorry, you're already at a table. Try: leave\n"
    expect send("cy", "tables") == "At cove: cy.\nAt fjord: ann, bob.\n"

    close("bob")
    expect receive("ann") == "bob leaves the table.\n"
    expect send("cy", "leave\ntables") == "cy leaves the table.\nAt fjord: ann.\n"
  })
}

test "when several players go for the fifth seat at once, one gets it" with scenarios {
  with_server(seed: 1, () => {
    seat(["ann", "bob", "cy", "di"])
    for i in 0..3 { enter("late{i}") }
    replies = simulate(only: [], () => tasks.map_index(3, i => send("late{i}", "join")))
    expect replies.count(reply => reply.contains("sits down")) == 1
    expect replies.count(reply => reply.starts_with("Sorry, that table is full.")) == 2
  })
}

test "a game needs two players, and then its table is closed" with scenarios {
  with_server(seed: 1, () => {
    seat(["cy"])
    expect send("cy", "start") == "Sorry, a game needs at least two giants.\n"
    expect send("cy", "take 1") == "Sorry, the game hasn't begun. Try: start\n"
    _ = send("cy", "leave")

    expect start_game(["ann", "bob"]).ends_with(send("ann", "look"))
    expect send("bob", "start") == "Sorry, the game has already begun.\n"
    expect send("cy", "join fjord")
      == "Sorry, that table has begun its game. Try: join TABLE, with another name\n"
    expect send("cy", "tables").starts_with("Nobody is waiting")
  })
}

test "the first 50 open tables are listed by name, and the rest are counted" with scenarios {
  with_server(seed: 7, () => {
    for number in 1..=51 { _ = send("p{number}", "p{number}\njoin t{number}") }
    listed = send("p2", "tables")
    expect listed.starts_with("At t1: p1.\nAt t10: p10.\nAt t11: p11.\n")
    expect listed.ends_with("At t8: p8.\nand 1 more\n") and listed.lines().size == 51

    _ = send("p1", "bot\nstart")
    still_open = send("p2", "tables")
    expect still_open.starts_with("At t10: p10.\n") and still_open.ends_with("At t9: p9.\n")
    expect still_open.lines().size == 50
  })
}

const busy_refusal =
  "Sorry, too many have just come and gone at that table. Try again in a second.\n"

test "a table seats 20 arrivals at once, and then one a second" with scenarios {
  with_server(seed: 1, () => {
    seat(["ann"])
    enter("bob")
    wait(1m)
    replies = send("bob", "join\nleave\n".repeat(20) + "join")
    expect replies.count("bob sits down") == 20
    expect replies.ends_with("at that table. Try again in a second.\n")
    expect send("bob", "join cove\nleave").starts_with("bob sits down.")

    wait(1s)
    expect send("bob", "join\nleave\njoin").count("bob sits down") == 1
  })
}

test "a stranger who keeps coming and going can't get a waiting player disconnected"
    with scenarios {
  with_server(seed: 1, () => {
    seat(["ann"])
    enter("pest")
    for _ in 0..4 { _ = send("pest", "join\nleave\n".repeat(500)) }
    expect not write_bytes("ann", "", 1s).is_closed()

    wait(1s)
    expect send("bob", "bob\njoin").contains("At fjord: ann, bob.")
  })
}

test "computer giants count toward a table's limit on arrivals" with scenarios {
  with_server(seed: 7, () => {
    replies = send("ann", "ann\njoin\n" + "bot\ndismiss easy-1\n".repeat(19) + "bot")
    expect replies.count("easy-1 sits down") == 19 and replies.count("easy-1 leaves") == 19
    expect replies.ends_with(busy_refusal)

    wait(1s)
    expect send("ann", "bot").starts_with("easy-1 sits down.")
  })
}

test "a join that's refused for coming too soon unseats no computer giant" with scenarios {
  with_server(seed: 1, () => {
    seat(["ann"])
    wait(1m)
    _ = send("ann", "bot\ndismiss easy-1\n".repeat(16) + "bot\n".repeat(4))
    expect send("bob", "bob\njoin").ends_with(busy_refusal)
    expect send("ann", "tables") == "At fjord: ann, easy-1, easy-2, easy-3, easy-4.\n"
  })
}
