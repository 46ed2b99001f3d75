// Giving a name, and holding it.
import tasks
import server/scenarios { close, write_bytes }
import ../main { with_server }
import ./client { enter, send }

test "a name is held until its player quits or hangs up" with scenarios {
  with_server(seed: 1, () => {
    enter("ann")
    expect send("second", "ANN\r").ends_with("Sorry, that name is taken. What is your name?\n")

    reply = write_bytes("ann", "quit\n", 1s)
    expect reply.bytes() == "Goodbye.\n" and reply.is_closed()
    expect send("second", "ann").starts_with("Welcome, ann.")

    close("second")
    enter("ann")
  })
}

test "a name loses its capitals, and the spaces around it" with scenarios {
  with_server(seed: 7, () => {
    expect send("caller", "  Ann2  ").ends_with("name?\nWelcome, ann2. Try: join, rules or help\n")
  })
}

test "of several clients that ask for a name at once, one gets it" with scenarios {
  with_server(seed: 1, () => {
    replies = simulate(only: [], () => tasks.map_index(3, i => send("client{i}", "ann")))
    expect replies.count(reply => reply.contains("Welcome, ann.")) == 1
    expect replies.count(reply => reply.contains("that name is taken")) == 2
  })
}

test "a bad first line closes the connection, but a player's typo doesn't" with scenarios {
  with_server(seed: 1, () => {
    reply = write_bytes("mailer", "EHLO there\nann\n", 1s)
    expect reply.bytes().ends_with("Sorry, a name is 1 to 16 letters or digits. Goodbye.\n")
    expect reply.is_closed()

    enter("ann")
    expect send("ann", "\nhlep") == "Sorry, that isn't a command. Try: help\n"
    expect send("ann", "help").starts_with("Commands:\n")
  })
}
