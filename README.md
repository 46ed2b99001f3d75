# Giants Skimming Millstones

A dice-drafting game for two to five giants, played by people or the computer, and served over TCP to any line-by-line client.

Giants on different shores of a hexagonal sea draft three dice each from a common roll, and spend them on a millstone's strength, angle and spin. The stone skims in shrinking hops, rings bell buoys, glances off islands, and becomes an island where it sinks. Bells score, and so does the stone that completes a causeway between two shores. The highest score after the last round wins, and giants who tie for it share the win.

## Running it

    stet build
    tmp/main --listen 127.0.0.1:7000

Add `--seed 7`, or any other number, to get the same seas and dice on each run. They're the same only for the same moves: one different throw can change the rolls that follow.

## Playing

Each player connects with a client such as `nc 127.0.0.1 7000`, types a name, and types `join`, which seats them at a table named fjord. When everyone is there, any of them types `start`. To play alone, type `bot` first.

| Command | What it does |
|-|-|
| `rules`, `help` | Explain the game, and list the commands |
| `tables`, `join [TABLE]`, `leave` | Find a table, sit at one or make one, and get up |
| `bot [easy\|hard]`, `dismiss NAME` | Seat a computer giant at your table, and make one leave |
| `say TEXT` | Says something to everyone at your table |
| `start` | Begins a game at your table |
| `look` | Shows the sea, the scores and whose turn it is |
| `hint` | Lists your moves on your turn, with the best one first |
| `take DIE` | Drafts a die that shows that number |
| `preview STRENGTH ANGLE SPIN` | Compares that throw from the five spots on your shore |
| `preview STRENGTH ANGLE SPIN SPOT` | Plots it. You can preview any dice, even out of turn |
| `throw STRENGTH ANGLE SPIN SPOT` | Throws it, with the three dice that you hold |
| `quit` | Hangs up |

A line may have 256 bytes. Once you've given your name, a longer one is refused when you end it, however long it is, and no part of it is obeyed or said. You keep your connection, seat and deadline, and hear your table while you type it.

With `--seed 7`, the first player of the first game gets this from `preview 5 1 1 4`:

```
A preview of strength 5, angle 1 and spin 1, from spot 4:
               ^   5   4   3   2   1   ^
A            nw  ^   .   .   .   .   ^   ne
B          nw  .   .   .   .   .   *   .   ne
C        nw  .   #   .   #   .   #   .   .  (4)
D      nw  .   .   .   .   .   .   .   .   .   ne
E    nw  .   .   .   #  (1)  .   #   .   .  (3)  ne
F  ^   ^   .   #   .   .   .   .   #   .   .   ^   ^
G    sw  .   .   .   .   .   *   #  (2)  .   .   se
H      sw  .   .   #   .   *   .   *   .   .   se
I        sw  .   .   .   #   .   .   .   .   se
J          sw  .   #   .   .   .   #   .   se
K            sw  ^   .   .   .   .   ^   se
               ^   s   s   @   s   s   ^
  (1) hops 5 and rings the bell at E5: +1
  (2) hops 4 and rings the bell at G8: +2
  (3) hops 3 and skips at E10
  (4) hops 2 and runs aground
That's 3 points.
```

### Leaving a game

A turn may take ten minutes, or 24 hours while you're the only person at your table. After that you fall asleep, and lose your seat. When the last other person goes, the current turn gets a fresh 24 hours.

A giant who has thrown in the last round has *finished*. If you then leave, quit or lose your connection, you give up your seat, but still count as a giant in that game. You keep your shore and score, show in `look` and the final scores, and can win or share the win. The rest still get their throws, even if only one of them is seated. If you go before you've finished, you're out of the game. Either way, a table and its game vanish with the last person.

### Talk

`say Wait for Di, OK?` shows `ann says: Wait for Di, OK?` to every person at ann's table, including her. You can talk whenever you're seated, on anyone's turn, and it changes nothing in a game, not even anybody's deadline. Computer giants ignore it, and someone who sits down later doesn't see what was said before.

- TEXT is the rest of the line, without the spaces and tabs around it. It may be in any language, in UTF-8, and other bytes show as U+FFFD. The whole line may have 256 bytes, and as with any command, a longer one is refused.
- `say` is refused if you aren't seated, or if TEXT is empty or holds a control character, such as a tab or an escape. U+2028 to U+202E and U+2066 to U+2069 count as control characters, since they break a line or turn text around.
- A flood is refused too, so that it can't disconnect a slow reader. That takes about 20 KB of talk at once, or over 2 KB a second, and the others at the table can still talk at a typist's pace.
- While you stay seated, you have your own allowance of 1,000 bytes in a burst, and then 100 a second. Only your own talk uses it up, whoever comes or goes. If you've just sat down, you may have to wait a few seconds for yours, and up to ten for all of it.

### Hints

The *best* of some throws is the one that scores most from your shore, on the sea as it is now. Among equals, a stone that stays in the sea beats one that runs aground, and then the lowest strength wins, then the lowest angle, spin and spot. Only you see your hint, and it changes nothing, not even your deadline.

In the draft, a hint has a line for each different number in the roll. That gives the best throw that uses your dice, that die, and enough others from the roll to make three, as its strength, angle, spin and spot. The most points come first, then the number with fewer dice in the roll, then the higher number. The first hint in the game above is:

```
  take 5: 4 points with 5 3 2 4
  take 3: 4 points with 5 3 2 4
  take 2: 4 points with 5 3 2 4
  take 1: 3 points with 5 1 1 4
```

When it's time to throw, it has a line for each different order of your dice, from its best spot, with the best throw first, as in `throw 5 2 1 4: 3 points`.

### Computer giants

A hard giant makes the move on the first line of the hint that it would get. An easy one takes the lowest die, and throws as a hard one does. They move as soon as their turn comes, and with `--seed`, the seas and dice are the same as if people had made those moves.

- Anyone at a table can seat or dismiss one between games. A plain `bot` is easy.
- Each is named by its level and the lowest number that's free at its table, as in `hard-1`, and counts toward the two to five.
- People come first. If someone joins a full table between games, the computer giant that was seated last leaves, so `tables` lists such a table.
- They stay seated after a game. A game goes on while it has two giants, counting any who have finished, and a person at its table. When the last person leaves, hangs up or falls asleep, the table and its game vanish.

## Limits

- Games are kept in memory, so they end when the server stops. There are no passwords, and nothing is encrypted.
- Tables are open to all. A stranger can start your game, change its computer giants, or keep others out by repeating `join` and `leave`.
- Once a player has a name, only a turn or a half-typed line has a time limit. So silent players can hold seats, crowd the list in `tables` or fill the server, for as long as they like. A full server doesn't drop them to make room.
- A player who loses their connection can't return to their game, and anyone may take their name.
- A flood of talk can disconnect a listener who has stopped reading.
- A long remark can wrap on your screen, so that its end looks like a line of its own.

## What's proved

These hold for every sea, throw and game, in calls that don't panic. The proofs stop short of the connections, so it's only tested that names are unique, that each command reaches its sender's game, and that each message is printed correctly and reaches just the people it's meant for.

**A throw**

- The first hop covers as many cells as the strength die shows, each later hop covers fewer than the one before, and every throw ends within six hops, aground or with a hop of one cell. How much the hops shrink, and which way they curve or glance, is only tested.
- A throw has the same hops, bells and causeways as its preview on the same sea, and both start from that giant's own shore. Any path that's drawn for the table after a throw is that throw's.
- A throw adds just its own stone to the sea, where its last hop came down, or none if it runs aground. It moves the buoys that it rang, and no others. Nothing else changes a game's sea.

**Scoring**

- A causeway that a throw counts is a chain of islands with no gap, from one shore's beach to another's. Every pair of shores that a stone newly joins is counted, once, and a pair that was already joined isn't. That the search for a chain ends, and finds the shortest, is only tested.
- A bell is worth the number of its hop, and a causeway 3, 5 or 7, by how far apart its shores are. A throw is worth their sum.
- The thrower gains those points and spends their dice, and no other score or hand changes. Drafting changes no score.
- When a giant leaves, the others keep their shores, dice and scores.
- A giant who throws in the last round stays in that game with the same shore and score, even if they or anyone else leave afterward. That the final scores list them is only tested.
- The winners are the giants with the highest score, among those who are still in the game.

**Turns**

- Giants are seated clockwise, spread as evenly as six shores allow, and no two ever share a shore.
- Two, three, four and five giants get 12, 9, 8 and 5 rounds. Each round's roll has three six-sided dice for each giant who is still there, and one spare. That the dice are fair is only tested.
- The draft and the throws go around in the same order, and the lead passes on each round. Whoever takes a round's first die never starts the next round, even if others leave.
- A move is accepted exactly when it comes from the giant whose turn it is, in the right phase, with a die that's in the roll or the three that they hold. A drafted die goes from the roll to that giant's hand, and a refused move changes nothing.
- Until a game is over, somebody has a legal move. Each move brings the end one move closer. When a giant leaves, the others still get all their moves and no more, unless only one is left, which ends the game. A giant who has finished counts as one who is left. That a player who won't move is unseated, and when, is only tested.

**Hints and computer giants**

- Each throw in a hint shows the same points as its preview.
- In the draft, a hint lists every die that could lead to a throw, with the highest-scoring throw that it could lead to. The first line has the most points. The order of the rest, and the tie-breaks, are only tested.
- When it's time to throw, each line of a hint uses the dice that you hold, from a spot where that order of them scores most. That every order is listed, once and with the best first, is only tested.
- A computer giant chooses a die that's in the roll during the draft, and after it a throw of the three dice that it holds. That it always finds a move, and which move it chooses, are only tested.
- No command, hang-up or sleeper leaves a game waiting for a computer giant. That the computer giants' moves come to an end is only tested.
- Every table has a person in one of its seats. That they're still connected is only tested.

**Talk**

- A `say` itself changes no game, seat or deadline, nor the dice of later games. But a listener who falls too far behind in reading it is disconnected, and so is out of their game. That this never happens to someone who reads 4 KB a second is only tested.
- It's addressed only to people at the speaker's table, as `NAME says: TEXT`, and a refused one goes to nobody. That each of them gets it, once and in the same order, is only tested.
- TEXT is never empty, and has no control character, such as a line feed or a carriage return, nor any of U+2028 to U+202E or U+2066 to U+2069. That TEXT is what was typed, and that all other text is accepted, is only tested.

## What else is only tested

- Where the beaches are, the starting islands and buoys, and that two buoys never share a cell.
- Everything that players type and read, including that a throw prints just what its preview did, and that the comparison of five spots agrees with the full previews.
- That a line that's too long is only refused, whatever its size and however it arrives.
- Names and tables, under random commands: a table's players are its game's giants, apart from those who have finished and gone, and nothing that's done at one table reaches another.
- Seating, naming and dismissing computer giants, and that a game against one reads just like a game against a person.
- The limit on talk, that only your own talk uses up your allowance, and that the most talk and news together don't disconnect someone who reads 4 KB a second.
- That other tables are served during one player's nonstop hints. They wait for about one hint, which takes up to a few milliseconds.
- Players who act at once, stall, stop reading or flood a table, and shutting down. These run on a simulated network, and test/run.stet plays 60 full tables at once on the built server.

## What's checked as it runs

Each new game checks that it has two to five giants. That the hall turns away a lone start or a sixth giant before then is only tested.

The server isn't proved free of panics. A panic in a command ends only that player's connection, and the command has no effect.
