# Notes

## Open questions about the spec

None.

## Rules that must always hold

1. Each hop of my stone is shorter than the one before, so my throw always ends.
2. My throw does exactly what its preview showed, for the same dice, spot and sea.
3. A causeway scores only when its islands join two shores without a gap. Then it does score, once.
4. Nobody moves out of turn, takes a die that isn't in the roll, or throws dice that they didn't draft.
5. A stone stays where it sank, and no island appears or vanishes in any other way.
6. A game starts with two to five giants, and no two ever share a shore.
7. A player who leaves, stalls or stops reading can't hold up my game for good.
8. If I can read 4 KB a second, nothing that other players type gets me disconnected.
9. A hint shows the points that its throw's preview does, and no throw that its line allows scores more.
10. A computer giant makes only moves that a person in its seat could, and a game never stays waiting for one.
11. Every table has a person at it.
12. What I say reaches only my own table, on one line that begins with my name.
13. People who sit together see the same talk, in the same order.
14. Talk changes nothing in a game, not even anybody's deadline.
15. Once I've given my name, a line that's too long is never obeyed, and never costs me my connection or seat.
16. Once I've made my last throw, my score counts, whether or not I stay.
17. While I stay seated, nothing that others type uses up my own allowance of talk.

## Other rules

The `rules` command prints the rules of play (src/help.stet), and README.md gives those for rounds, leaving, time limits, talk, hints and computer giants. These are the rest.

### The sea

- The sea is a hexagon of 85 hexagonal cells, with six shores that are all alike. It starts with 12 islands and 6 buoys, none of them next to a shore.
- The six headlands belong to no shore, so the shortest causeway takes three islands. A shore counts whether or not a giant stands on it.
- Islands belong to nobody. Whoever sinks the stone that closes a gap scores, whichever two shores it joins.
- The angle is the stone's tilt, and doesn't aim it. A giant aims by spot and by spin.
- A stone flies over whatever lies between its bounces. If it runs aground, it keeps the bells that it has rung. If it comes down on one buoy twice, it scores both times.
- A cell's name is its row's letter, and its place among that row's sea cells from the west.
- On a chart, a cell where the stone comes down twice has both hops' numbers, as in `1+4`. A hop that lands beyond the beaches is off the chart, and is only listed below it.

### A game

- Shores are given out in the order that the players sat down.
- A round's leader is whoever takes its first die, and the lead passes clockwise from them. The number of rounds is fixed at the start, so after a departure the rest may not lead equally often.
- Whenever a player goes, even a giant who has finished, the current turn gets fresh time. They hear no more of that game, and nor does anyone who takes their name. A person who is the last giant left in the game wins.

### Tables and connections

- Nobody can join a table while its game is under way. Afterward the players stay seated.
- A table lets 20 giants sit down in a burst, and then one a second. A `join` or a `bot` beyond that is refused, with advice to try again. A refused command unseats nobody.
- `tables` lists the first 50 by name, and counts the rest.
- Talk is counted in the bytes that each listener is sent. An allowance belongs to a seat, and a newcomer gets a free seat's as it was left. Beyond their own allowances, the players share 20,000 bytes in a burst, and then 2,000 a second. A `say` that fits in neither is refused, with advice to try again. A person with nobody else to hear them has no limit.
- A player's or a table's name is 1 to 16 ASCII letters or digits, so no person can have a computer giant's name. Spaces around a name are ignored, and so is case, in names and commands.
- A connection is closed after an invalid name, a line of over 256 bytes in place of a name, or ten silent minutes before a name or partway through a line. So is one that falls 64 KB behind, or leaves the server unable to write for a minute.
