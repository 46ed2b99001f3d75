// What a scene's players do. Each has a connection of their own name, which stays open.
import server/scenarios { write_bytes }

pub const long_line_refusal = "Sorry, that line is too long. Try a shorter one.\n"

// Sends a line on the named connection, which stays open, and returns what arrives within a second.
pub fn send(connection: Str, line: Str) -> Text {
  write_bytes(connection, "{line}\n", 1s).bytes().utf8_lossy()
}

pub fn receive(connection: Str) -> Text { write_bytes(connection, "", 1s).bytes().utf8_lossy() }

// Connects a player, on a connection of the same name.
pub fn enter(name: Str) { expect send(name, name).contains("Welcome, {name}.") }

// Seats the players at the default table, and discards what they've been told.
pub fn seat(names: [Str]) {
  for name in names {
    enter(name)
    expect send(name, "join").starts_with("{name} sits down.")
  }

  for name in names { _ = receive(name) }
}

// Starts a game, and returns what its first player is told.
pub fn start_game(names: [Str]) -> Text {
  seat(names)
  opening = send(names[0], "start")
  for name in names[1..] {
    expect receive(name).ends_with("{names[0]} to take a die.\n")
  }

  opening
}

// The dice that follow a label such as "The roll: ".
pub fn dice_after(label: Str, text: Str) -> Text {
  rest = text.cut_text(label).1 else panic("the label is missing")
  rest.cut('.').0
}

// Has each player take the lowest die three times, in this order.
pub fn draft_all(names: [Str]) {
  for _ in 0..3 {
    for name in names {
      _ = receive(name)
      die = dice_after("The roll: ", send(name, "look")).first_bytes(1)
      expect send(name, "take {die}").starts_with("{name} takes a {die}.")
    }
  }
}

// Has the people follow their hints, for this many moves or else to the end of the game, and
// returns all that the first of them is told of it. Each makes the move on their hint's first line,
// but for the careless one, who makes the move on its last.
pub fn play_by_hints(people: [Str], moves: Int? = none, careless: Str = "") -> Text {
  var story = receive(people[0]), asked = 0, moves_made = 0
  while moves_made != moves and not story.contains("The game is over") {
    name = people[asked % people.size]
    asked += 1
    _ = receive(name)
    hint = send(name, "hint")
    if hint == "Sorry, it isn't your turn.\n" { continue }

    lines = hint.lines()
    news = send(name, lines[if name == careless { lines.size - 1 } else { 0 }].cut(':').0)
    story.add(if name == people[0] { news } else { receive(people[0]) })
    moves_made += 1
  }

  story
}

// Plays a game that has just started up to its last round's throws, and discards the news of it.
pub fn play_to_last_throws(people: [Str], rounds: Int, careless: Str = "") {
  _ = play_by_hints(people, moves: people.size * (4 * rounds - 1), careless: careless)
  for name in people { _ = receive(name) }
}

// Expects the speaker and the listener each to get exactly this line, byte for byte.
pub fn expect_talk(speaker: Str, typed: [u8], listener: Str, heard: Str) {
  expect write_bytes(speaker, concat([typed, "\n"]), 1s).bytes() == "{heard}\n"
  expect write_bytes(listener, "", 1s).bytes() == "{heard}\n"
}
