// A scene runs the real main on a simulated network and clock. These are about starting and
// stopping it, and the rest are in scenes/, by subject.
import server/scenarios { checkpoint, close, run_command, send_sigterm }
import ./scenes/client { dice_after, enter, receive, send, start_game }

// With no seed, each start of the server has its own seas and dice.
pub fn with_server(seed: Int?, scenario: fn()) {
  var settings: List<Text> = ["--listen", "127.0.0.1:8090"]
  if seed is some(number) { settings.append(["--seed", "{number}"]) }
  scenarios.run(main, settings: settings, scenario)
}

// Hangs up these connections, and starts the server again with the same settings.
pub fn restart_server(connections: [Str]) {
  for name in connections { close(name) }
  send_sigterm()
  scenarios.start([])
}

test "a bad option exits with 2, and a port that's in use with 1" with scenarios {
  with_server(seed: 7, () => {
    for (arguments, exit_code, reason) in [
      ("", 2, "--listen is needed"),
      ("--listen 127.0.0.1:8091 --seed x", 2, "--seed has to be an integer"),
      ("--listen 127.0.0.1:8090", 1, "the address is already in use"),
    ] {
      ended = run_command(arguments)
      expect ended.exit_code == exit_code and ended.stderr.contains(reason) and ended.stdout == ""
    }
  })
}

test "a shutdown tells the players, and doesn't wait for them" with scenarios {
  with_server(seed: 1, () => {
    enter("ann")
    since = checkpoint()
    send_sigterm()
    expect since.exit_codes() == [0]
    expect checkpoint().at - since.at < 1000
    expect receive("ann") == "The server is shutting down. Goodbye.\n"
  })
}

const readme: [u8] = embed "../README.md"

// That's README.md's first fenced block, in which "> " marks each line that's typed.
test "the first game in README.md runs as shown" with scenarios {
  shown = readme.utf8_lossy().split_text("```\n").list()[1]
  with_server(seed: 7, () => {
    var played = receive("ann")
    for line in shown.lines() {
      if line.strip_prefix("> ") is some(typed) { played.add("{line}\n{send("ann", typed)}") }
    }

    expect played.cut_text("Waiting for hard-1 to throw.").0 == shown
    expect shown.contains("\nann throws ")
  })
}

test "a seed gives the sea that README.md shows" with scenarios {
  with_server(seed: 7, () => {
    _ = start_game(["ann", "bob"])
    expect send("ann", "preview 5 1 1").contains("  spot 4: 3 points   E5* G8* E10 aground\n")
  })
}

test "with one seed, a different throw leads to a different roll" with scenarios {
  (spot, points, roll) = each((4, 3, "1 1 1 4 4 5 5"), (1, 0, "1 1 3 4 5 5 6"))
  with_server(seed: 7, () => {
    _ = send("ann", "ann\njoin\nbot hard\nstart\ntake 5\ntake 2\ntake 1")
    reply = send("ann", "throw 5 2 1 {spot}")
    expect reply.contains("That's {points} points.\nWaiting for hard-1 to throw.\n")
    expect dice_after("The roll: ", reply) == roll
  })
}

test "with no seed, a restarted server has a different first game" with scenarios {
  with_server(seed: none, () => {
    opening = start_game(["ann", "bob"])
    restart_server(["ann", "bob"])
    expect start_game(["ann", "bob"]) != opening
  })
}

test "the next game on one server has a new sea and roll" with scenarios {
  with_server(seed: 1, () => {
    first = start_game(["ann", "bob"])
    _ = send("bob", "leave\njoin")
    _ = receive("ann")
    second = send("ann", "start")
    expect second.cut_text("The roll").0 != first.cut_text("The roll").0
    expect dice_after("The roll: ", second) != dice_after("The roll: ", first)
  })
}
