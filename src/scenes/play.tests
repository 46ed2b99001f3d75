// Drafting, previewing and throwing, from a game's start to its final scores.
import server/scenarios
import ../main { with_server }
import ./client { dice_after, draft_all, play_by_hints, receive, send, start_game }

test "everyone sees a die taken, and nobody takes one out of turn" with scenarios {
  with_server(seed: 1, () => {
    roll = dice_after("The roll: ", start_game(["ann", "bob"]))
    (die, rest) = (roll[..1], roll[2..])
    expect send("bob", "take {die}") == "Sorry, it isn't your turn.\n"

    news = "ann takes a {die}.\nThe roll: {rest}."
    expect send("ann", "take {die}") == "{news} Waiting for bob to take a die.\n"
    expect receive("bob") == "{news} Your turn: take DIE\n"

    _ = send("bob", "take {rest[..1]}")
    expect receive("ann").ends_with("You hold {die}. Your turn: take DIE\n")
  })
}

test "only its sender hears that a move is refused, and why" with scenarios {
  with_server(seed: 7, () => {
    _ = start_game(["ann", "bob"])
    for (line, reason) in [
      ("take 6", "that die isn't in the roll."),
      ("take 7", "a die is a number from 1 to 6."),
      ("preview 5 1 1 6", "a spot is a number from 1 to 5."),
      ("throw 1 2 3", "give the strength, angle, spin and spot, as in: preview 5 2 4 3"),
      ("throw 1 1 1 1", "nobody throws until everyone has three dice."),
    ] {
      expect send("ann", line) == "Sorry, {reason}\n" and receive("bob") == ""
    }

    _ = play_by_hints(["ann", "bob"], moves: 6)
    expect send("ann", "throw 6 6 6 1")
      == "Sorry, you have to throw the three dice that you hold, in any order.\n"
    expect receive("bob") == ""
  })
}

test "a preview is private, changes nothing, and may be out of turn" with scenarios {
  with_server(seed: 1, () => {
    _ = start_game(["ann", "bob"])
    before = send("bob", "look")
    expect send("bob", "preview 6 1 6 1").starts_with("\nA preview of strength 6, angle 1")
    expect send("bob", "preview 1 1 4").starts_with("  spot 1: 0 points   K1\n")
    expect send("bob", "preview 1 1 4").ends_with("  spot 5: 0 points   aground\n")
    expect send("bob", "look") == before
    expect receive("ann") == ""
  })
}

test "through a whole game, each throw prints just what its preview did" with scenarios {
  with_server(seed: 1, () => {
    var names: List<Str> = ["ann", "bob"], last_reply = ""
    _ = start_game(names)
    for _ in 0..12 {
      draft_all(names)
      for index, name in names {
        numbers = "{dice_after("You hold ", send(name, "look"))} {index + 2}"
        path = copy (send(name, "preview {numbers}").cut_text("A preview of ").1 else "no preview")
        last_reply = send(name, "throw {numbers}")
        expect last_reply.starts_with("\n{name} throws {path}")
      }

      names.reverse()
    }

    expect last_reply.contains("The game is over")
    expect send("bob", "start").contains("Round 1 of 12")
  })
}

// The words and symbols of a plotted throw, without the marks on the beaches, which differ by
// viewer.
fn path_in(message: Str) -> Text {
  plotted = message.cut_text(", from spot ").1 else panic("the message has no throw")
  lines = plotted.lines()
  end = lines.find_where(line => line.starts_with("That's")) else panic("the points are missing")
  marks = lines[1..14].join(" ").words().map(mark => if "(.*#".has(mark[0]) { mark } else { "^" })
  "{marks.join(" ")}\n{lines[14..end + 1].join("\n")}"
}

test "everyone at the table sees the thrower's path, and the scores add up to what they saw"
    with scenarios {
  with_server(seed: 1, () => {
    var names: List<Str> = ["ann", "bob", "cy"], scores = Map<Text, Int>()
    _ = start_game(names)
    for _ in 0..4 {
      draft_all(names)
      for name in names {
        own = send(name, "throw {dice_after("You hold ", send(name, "look"))} 3")
        own_path = path_in(own.cut_text("{name} throws").1 else "")
        for other in names.filter(other => other != name) {
          expect path_in(receive(other)) == own_path
        }

        points = own_path.cut_text("That's ").1?.cut(' ').0.to_int()
        scores.get_or_insert(name, 0) += points else panic("the points aren't a number")
      }

      names.push(names.remove(0))
    }

    standings = send("ann", "look")
    expect scores.any((_, score) => score > 0)
    for name, score in scores {
      expect standings.lines()
        .any(line => line.starts_with("  {name} (") and line.contains(": {score} point"))
    }
  })
}

test "an onlooker's chart of a throw numbers their own spots" with scenarios {
  with_server(seed: 1, () => {
    _ = start_game(["ann", "bob"])
    draft_all(["ann", "bob"])
    _ = send("ann", "throw {dice_after("You hold ", receive("ann"))} 3")
    shown = receive("bob").cut_text("That's").0
    expect shown.contains("^   n   n   @   n   n   ^")
      and shown.contains("^   1   2   3   4   5   ^")
  })
}

test "four giants play eight rounds, and a tie is listed in the last round's order" with scenarios {
  with_server(seed: 7, () => {
    names: List<Str> = ["ann", "bob", "cy", "di"]
    _ = start_game(names)
    story = play_by_hints(names)
    expect story.contains("Round 8 of 8") and story.ends_with("""
      The game is over: bob wins!
        bob (south-east): 39 points
        di (north-west): 32 points
        ann (north-east): 32 points
        cy (south-west): 28 points
      To play again: start\n
      """)
  })
}
