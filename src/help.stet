// What the server tells players about its commands and the game.

pub const commands = """
  Commands:
    tables              list the tables that have room for a person
    join [TABLE]        sit at a table, which is made if it's new
    bot [easy|hard]     seat a computer giant at your table, easy by default
    dismiss NAME        make a computer giant leave your table
    start               begin a game, once two to five are at your table
    look                show the sea, the scores and whose turn it is
    hint                on your turn, list your moves with the best one first
    take DIE            draft a die that shows this number
    preview S A P       compare a strength, angle and spin from all five spots
    preview S A P SPOT  plot that throw, with any dice and at any time
    throw S A P SPOT    throw it, with the three dice that you hold
    say TEXT            say something to everyone at your table, at any time
    leave               leave your table
    rules               explain the game
    help                show this list
    quit                hang up
  """

pub const rules = """
  Two to five giants stand on different shores. In each round they take turns to
  draft three dice from one roll. Then each skims a millstone straight out from
  one of five spots on their shore, with one die for each of these:
    strength  The first hop is this many cells long.
    angle     Each hop is shorter than the last, by 1 cell for a 1 or 2, by 2 for
              a 3 or 4, and by 3 for a 5 or 6, down to a last hop of one cell.
    spin      At each bounce, 1 turns the stone 60 degrees to the thrower's left,
              and 2 turns it 30. 5 turns it 30 to the right, and 6 turns it 60.
              3 and 4 go straight, and lean left (3) or right (4) between cells.
  A stone that bounces on an island glances off toward its spin, by 60 degrees
  more for each stone in the pile, up to 180. Where it stops, it makes an island
  or piles onto one. If it comes down on land, it's lost.

  A stone that comes down on a buoy rings it: 1 point on the first hop, 2 on the
  second, and so on. After the throw, that buoy drifts somewhere else.
  A stone that closes the last gap in a chain of islands between any two shores
  completes a causeway: 3 points for neighboring shores, 7 for opposite ones, and
  5 for the rest. Each pair of shores scores once, so don't leave a gap of one!
  The highest score after the last round wins. Once you've made your last throw,
  your score counts even if you leave. A giant who takes ten minutes over one
  turn falls asleep, and is out of the game. While you're the only person at your
  table, a turn may take 24 hours.

  On your turn, a hint shows you the best throw that each die could lead to, if
  nobody took the others that it needs, or the best spot for each order of your
  dice. The best throw scores most on the sea as it is now. Among equals, it's
  one that stays in the sea, and then the one with the lowest numbers. Only you
  see your hint, and it gives you no more time.

  Between games, bot seats a computer giant, and dismiss removes one. A hard one
  makes the first move in its own hint. An easy one takes the lowest die, and
  throws as a hard one does. They move at once, and stay for the next game. If a
  person joins a full table, the one that was seated last makes way. When the
  last person leaves a table, it vanishes with its game.
  """
