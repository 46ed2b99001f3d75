# Notes

## Open questions about the spec

- **What shape is the sea?** Five giants need five shores, so it is a hexagon of hexagonal cells, with six shores that are all alike. That also settles what a gap is, since no two cells meet only at a corner.
- **Does "angle" aim the stone?** It's read as the tilt of the stone, which sets how quickly the hops shrink. A giant aims by choosing a spot on their shore, and by spin.
- **Whose causeway is it?** Islands belong to nobody. Whoever sinks the stone that closes the gap scores, whichever two shores it joins.
- **Should a game's length change when a giant leaves?** It doesn't, so the rest may not lead equally often. If one of three leaves at once, the other two lead five rounds and four. The rounds that are left could be recounted instead.
- **May a player who loses their connection come back?** They can't: they're out of the game at once, even after their last throw, and anyone may take their name. Keeping their place would take a password or a token.
- **May a player wait at a table forever?** Only a turn has a time limit, so five silent players can keep a table full, even "fjord", and silent players who have given a name keep their connections when the server is full. They could be timed out, but so would someone who's waiting for friends.

## Rules that must always hold

1. Each hop of my stone is shorter than the one before, so my throw always ends.
2. My throw does exactly what its preview showed, for the same dice, spot and sea.
3. A causeway scores only when its islands join two shores without a gap. Then it does score, once.
4. Nobody moves out of turn, takes a die that isn't in the roll, or throws dice that they didn't draft.
5. A stone stays where it sank, and no island appears or vanishes in any other way.
6. A game starts with two to five giants, and no two ever share a shore.
7. A player who leaves, stalls or stops reading can't hold up my game for good.
8. If I can read 4 KB a second, nothing that other players type gets me disconnected.

## Other rules

The rules of play, with their numbers, are what the `rules` command prints (src/help.stet). Besides those:

- Two giants play 12 rounds, three play 9, four play 8 and five play 5, so that each leads equally often. A round's leader is whoever takes its first die. The lead passes clockwise from them each round, and the draft and the throws go in the same order.
- A roll has three fair six-sided dice for each giant who is still in the game, and one spare.
- Shores are given out clockwise, in the order that the players sat down.
- The sea has 85 cells. It starts with 12 islands and 6 buoys, none of them next to a shore.
- The six headlands belong to no shore, so the shortest causeway takes three islands. A shore counts whether or not a giant stands on it.
- A cell's name is its row's letter, and its place among that row's sea cells from the west.
- A stone flies over whatever lies between its bounces. If it runs aground, it keeps the bells that it has rung. If it comes down on one buoy twice, it scores both times.
- On a chart, a cell where the stone comes down twice has both hops' numbers, as in `1+4`. A hop that lands beyond the beaches is off the chart, and is only listed below it.
- Giants who tie for the highest score share the win.
- A player who leaves, hangs up or falls asleep is out of that game, with their dice and score. Their islands stay, the others keep their shores, dice and scores, the number of rounds doesn't change, and the current turn gets a fresh ten minutes. The last giant left wins.
- Anyone at a table may start its game, and nobody can join while it's under way. Afterward the players stay seated. A plain `join` goes to the table "fjord".
- A table lets 20 players sit down in a burst, and then one a second. A `join` beyond that is refused, with advice to try again.
- A player's or a table's name is 1 to 16 ASCII letters or digits. Case is ignored in names and commands.
- `tables` lists the first 50 by name, and counts the rest.
- A connection is closed after an invalid name, a line of over 256 bytes, or ten silent minutes before a name or partway through a line. So is one that falls 64 KB behind, or leaves the server unable to write for a minute.
