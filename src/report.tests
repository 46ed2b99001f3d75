import ./grid { Cell }
import ./sea { Sea }

test "each hop and causeway is told with its points" {
  stones = [(3, -5), (3, -4), (3, -3), (5, -3)].map(((q, r)) => Cell { q, r })
  waters = Sea { stones, buoys: [Cell { q: 4, r: -3 }] }
  thrown = Outcome(waters, :north, Throw { strength: 3, angle: 3, spin: 3, spot: 2 })
  expect plotted(Game(["ann", "bob"], 1), "ann", thrown).ends_with("""
      (1) hops 3 and glances off the island at C6
      (2) hops 1 and rings the bell as it sinks at C7: +2
      A causeway joins north to north-east, by A3 B5 C6 C7 C8: +3
    That's 5 points.
    """)
}

test "a tie is a shared win" {
  expect final_scores(Game(["ann", "bob"], 1)).contains("ann and bob share the win!")
}
