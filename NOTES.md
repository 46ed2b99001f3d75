# Notes

## Open questions about the spec

None.

## Rules that must always hold

1. Each hop of my stone is shorter than the one before, so my throw always ends.
2. My throw does exactly what its preview showed, for the same dice, spot and sea.
3. A causeway scores only when its islands join two shores without a gap. Then it does score, once.
4. Nobody moves out of turn, takes a die that isn't in the roll, or throws dice that they didn't draft.
5. A stone stays where it sank, and no island appears or vanishes in any other way.
6. A game starts with two to five giants, and no two ever share a shore.
7. A player who leaves, stalls or stops reading can't hold up my game for good.
8. If I can read 4 KB a second, nothing that other players type gets me disconnected.
9. A hint shows the points that its throw's preview does, and no throw that its line allows scores more.
10. A computer giant makes only moves that a person in its seat could, and a game never stays waiting for one.
11. Every table has a person at it.
12. What I say reaches only my own table, on one line that begins with my name.
13. People who sit together see the same talk, in the same order.
14. Talk changes nothing in a game, not even anybody's deadline.
15. Once I've given my name, a line that's too long is never obeyed, and never costs me my connection or seat.
16. Once I've made my last throw, my score counts, whether or not I stay.
17. While I stay seated, nothing that others type uses up my own allowance of talk.

## Other rules

The rules of play, with their numbers, are what the `rules` command prints (src/help.stet). README.md has those for talk, computer giants and hints. Besides those:

- Two giants play 12 rounds, three play 9, four play 8 and five play 5, so that each leads equally often. A round's leader is whoever takes its first die. The lead passes clockwise from them each round, and the draft and the throws go in the same order.
- A roll has three fair six-sided dice for each giant who is still in the game, and one spare.
- Shores are given out clockwise, in the order that the players sat down.
- The sea is a hexagon of 85 hexagonal cells, with six shores that are all alike. It starts with 12 islands and 6 buoys, none of them next to a shore.
- The six headlands belong to no shore, so the shortest causeway takes three islands. A shore counts whether or not a giant stands on it.
- Islands belong to nobody. Whoever sinks the stone that closes a gap scores, whichever two shores it joins.
- The angle is the stone's tilt, and doesn't aim it. A giant aims by spot and by spin.
- A cell's name is its row's letter, and its place among that row's sea cells from the west.
- A stone flies over whatever lies between its bounces. If it runs aground, it keeps the bells that it has rung. If it comes down on one buoy twice, it scores both times.
- On a chart, a cell where the stone comes down twice has both hops' numbers, as in `1+4`. A hop that lands beyond the beaches is off the chart, and is only listed below it.
- Giants who tie for the highest score share the win.
- A player who leaves, hangs up or falls asleep before their last throw is out of that game, with their dice and score. Their islands stay, the others keep their shores, dice and scores, and the current turn gets a fresh ten minutes, or 24 hours if only one person is left. The number of rounds doesn't change, so the rest may not lead equally often. A person who is the last giant left wins, but a giant who has finished and gone still counts as one.
- A player who goes after their last throw gives the current turn fresh time too, and hears no more of that game. Nor does anyone who takes their name.
- A player who loses their connection can't come back to their game, and anyone may take their name.
- Only a turn has a time limit. A silent player may wait at a table forever, and keeps their connection when the server is full.
- Anyone at a table may start its game, and nobody can join while it's under way. Afterward the players stay seated. A plain `join` goes to the table "fjord".
- A table lets 20 giants sit down in a burst, and then one a second. A `join` or a `bot` beyond that is refused, with advice to try again. A refused command unseats nobody.
- Talk is counted in the bytes that each listener is sent. Each seat has its own allowance, which README.md gives, and a newcomer gets a free seat's as it was left. Beyond that, the table shares 20,000 in a burst, and then 2,000 a second. A `say` that fits in neither is refused, with advice to try again. A person with nobody else to hear them has no limit.
- One player's nonstop hints don't noticeably slow other tables.
- A player's or a table's name is 1 to 16 ASCII letters or digits, so no person can have a computer giant's name. Case is ignored in names and commands.
- `tables` lists the first 50 by name, and counts the rest.
- A connection is closed after an invalid name, a line of over 256 bytes in place of a name, or ten silent minutes before a name or partway through a line. So is one that falls 64 KB behind, or leaves the server unable to write for a minute.
