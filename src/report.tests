import ./command
import ./game { make_simple_move }
import ./grid { Cell }
import ./sea { Sea }

test "each hop and causeway is told with its points" {
  stones = [(3, -5), (3, -4), (3, -3), (5, -3)].map(((q, r)) => Cell { q, r })
  waters = Sea { stones, buoys: [Cell { q: 4, r: -3 }] }
  thrown = Outcome(waters, :north, Throw { strength: 3, angle: 3, spin: 3, spot: 2 })
  expect plotted(Game(["ann", "bob"], 1), "ann", thrown).ends_with("""
      (1) hops 3 and glances off the island at C6
      (2) hops 1 and rings the bell as it sinks at C7: +2
      A causeway joins north to north-east, by A3 B5 C6 C7 C8: +3
    That's 5 points.
    """)
}

test "a stone that ends on an island is said to pile onto it" {
  waters = Sea { stones: [Cell { q: 4, r: -5 }] }
  thrown = Outcome(waters, :north, Throw { strength: 1, angle: 1, spin: 4, spot: 1 })
  expect plotted(Game(["ann", "bob"], 1), "ann", thrown).contains("piles onto the island at A4\n")
}

// Turns a line such as "(1) hops 5 and rings the bell at E5: +1" into "E5*".
fn shorten_hop(line: Str) -> Text {
  place = line.cut_text(" at ").1 else return "aground"
  mark = if line.contains("bell") { "*" } else if line.contains("island") { "#" } else { "" }
  "{place.cut(':').0}{mark}"
}

test "a comparison gives the same cells and points as a full preview" (seed: u64, throw: Throw) {
  (state, viewer) = (Game(["ann", "bob"], seed), each("ann", "bob"))
  full = preview(state, viewer, throw)
  path = full.lines().filter(line => line.contains(") hops ")).map(shorten_hop).join(" ")
  points = (full.cut_text("That's ").1 else panic("the points are missing")).trim_suffix(".")
  expect comparison(state, viewer, [throw]) == "  spot {throw.spot}: {points.pad_end(10)} {path}"
}

test "a preview numbers the viewer's own spots, and starts from the one that they chose" {
  throw = Throw { strength: 1, angle: 1, spin: 4, spot: 2 }
  expect preview(Game(["ann", "bob"], 1), "bob", throw).ends_with("""
    K            sw  ^   .  (1)  .   .   ^   se
                   ^   1   2   3   4   5   ^
      (1) hops 1 and sinks at K2
    That's 0 points.
    """)
}

test "a tie is a shared win" {
  expect final_scores(Game(["ann", "bob"], 1)).contains("ann and bob share the win!")
}

test "a giant who is about to throw is shown the sea as it is now, with everyone on it" {
  var state = Game(["ann", "bob"], 1)
  while state.mover() is some(mover) {
    if state.phase is :throwing {
      drawn = Chart { sea: state.sea, viewer: mover.shore, giants: [:north, :south] }.draw()
      expect next_turn(state, mover.name).contains(drawn)
    }

    make_simple_move(edit state)
  }
}

test "the final scores name the winner, and are listed from the highest" {
  var state = Game(["ann", "bob"], 1)
  while state.phase is not :over { make_simple_move(edit state) }

  lead = state.giant("ann").score - state.giant("bob").score
  winner = if lead > 0 { "ann" } else { "bob" }
  expect lead != 0
  expect final_scores(state).starts_with("\nThe game is over: {winner} wins!\n  {winner} (")
}

test "through a whole game, each line of a hint has the points of its throw's preview" (seed: u64) {
  var state = Game(["ann", "bob", "cy"], seed)
  while state.mover() is some(mover) {
    for line in hint_for_mover(state).lines() {
      (move, some(rest)) = line.cut_text(": ") else panic("the line has no points")
      (points, numbers) = rest.cut_text(" with ")
      typed = "preview {numbers else move.trim_prefix("  throw ")}"
      :preview(throw) = command.parse(typed) else panic("the line has no throw")
      expect preview(state, mover.name, throw).ends_with("That's {points}.")
    }

    make_simple_move(edit state)
  }
}
