# Giants Skimming Millstones

This program is a server for a dice-drafting game. Two to five giants play at a table, and each is played by a person or by the computer. People connect over TCP, with any client that sends and shows lines of text.

The giants stand on different shores of a hexagonal sea. In each round they take turns to draft three dice each from a common roll, and then spend them on a millstone's strength, angle and spin. The stone skims in shrinking hops, rings bell buoys, glances off islands, and becomes an island where it sinks. Bells score, and so does the stone that completes a causeway, which is a chain of islands between two shores. The highest score after the last round wins, and giants who tie for it share the win.

## Running it

Build the server and start it from the project's top folder. It runs until you stop it with Ctrl-C.

    stet build
    tmp/main --listen 127.0.0.1:7000 --seed 7

You have to give `--listen`, which is the address that players connect to. Leave out `--seed` to get new seas and dice on each run. With it, you get the same seas and dice only for the same moves, since one different throw can change the rolls that follow.

If an option is missing or wrong, the program gives the reason and exits with 2. If it can't listen, as when its port is in use, it exits with 1.

## Your first game

Start a fresh server as above, with `--seed 7`, and connect to it from another terminal:

    nc 127.0.0.1 7000

In this game there are two giants at the table: you, as ann, and a hard computer giant. Type each line that's marked with `>`, without the mark.

```
Giants Skimming Millstones
What is your name?
> ann
Welcome, ann. Try: join, rules or help
> join
ann sits down. At fjord: ann. Waiting for more. To seat a computer giant: bot easy or bot hard
> bot hard
hard-1 sits down. At fjord: ann, hard-1. When all are here: start
> start
ann starts the game.

Round 1 of 12
               ^   5   4   3   2   1   ^
A            nw  ^   .   .   .   .   ^   ne
B          nw  .   .   .   .   .   *   .   ne
C        nw  .   #   .   #   .   #   .   .   ne
D      nw  .   .   .   .   .   .   .   .   .   ne
E    nw  .   .   .   #   *   .   #   .   .   .   ne
F  ^   ^   .   #   .   .   .   .   #   .   .   ^   ^
G    sw  .   .   .   .   .   *   #   *   .   .   se
H      sw  .   .   #   .   *   .   *   .   .   se
I        sw  .   .   .   #   .   .   .   .   se
J          sw  .   #   .   .   .   #   .   se
K            sw  ^   .   .   .   .   ^   se
               ^   s   s   @   s   s   ^
* buoy  # island  #2 pile of two  ne shore  ^ headland  @ giant  1-5 your spots
  ann (north): 0 points
  hard-1 (south): 0 points
The roll: 1 1 1 2 2 3 5. Your turn: take DIE
> hint
  take 5: 4 points with 5 3 2 4
  take 3: 4 points with 5 3 2 4
  take 2: 4 points with 5 3 2 4
  take 1: 3 points with 5 1 1 4
> take 5
ann takes a 5.
The roll: 1 1 1 2 2 3. Waiting for hard-1 to take a die.
hard-1 takes a 3.
The roll: 1 1 1 2 2. You hold 5. Your turn: take DIE
> take 2
ann takes a 2.
The roll: 1 1 1 2. Waiting for hard-1 to take a die.
hard-1 takes a 2.
The roll: 1 1 1. You hold 5 2. Your turn: take DIE
> take 1
ann takes a 1.
The roll: 1 1. Waiting for hard-1 to take a die.
hard-1 takes a 1.

Round 1 of 12
               ^   5   4   3   2   1   ^
A            nw  ^   .   .   .   .   ^   ne
B          nw  .   .   .   .   .   *   .   ne
C        nw  .   #   .   #   .   #   .   .   ne
D      nw  .   .   .   .   .   .   .   .   .   ne
E    nw  .   .   .   #   *   .   #   .   .   .   ne
F  ^   ^   .   #   .   .   .   .   #   .   .   ^   ^
G    sw  .   .   .   .   .   *   #   *   .   .   se
H      sw  .   .   #   .   *   .   *   .   .   se
I        sw  .   .   .   #   .   .   .   .   se
J          sw  .   #   .   .   .   #   .   se
K            sw  ^   .   .   .   .   ^   se
               ^   s   s   @   s   s   ^
* buoy  # island  #2 pile of two  ne shore  ^ headland  @ giant  1-5 your spots
  ann (north): 0 points, holding 5 2 1
  hard-1 (south): 0 points, holding 3 2 1
You hold 5 2 1. Your turn: preview or throw STRENGTH ANGLE SPIN SPOT
> hint
  throw 5 2 1 4: 3 points
  throw 2 5 1 2: 2 points
  throw 2 1 5 1: 1 point
  throw 5 1 2 4: 1 point
  throw 1 2 5 1: 0 points
  throw 1 5 2 2: 0 points
> preview 5 2 1
  spot 1: 0 points   E8 aground
  spot 2: 0 points   E7# aground
  spot 3: 0 points   E6 G9 aground
  spot 4: 3 points   E5* G8* E10 aground
  spot 5: 0 points   E4# C6# B3 C2# C3
> throw 5 2 1 4

ann throws strength 5, angle 2 and spin 1, from spot 4:
               ^   5   4   3   2   1   ^
A            nw  ^   .   .   .   .   ^   ne
B          nw  .   .   .   .   .   *   .   ne
C        nw  .   #   .   #   .   #   .   .  (4)
D      nw  .   .   .   .   .   .   .   .   .   ne
E    nw  .   .   .   #  (1)  .   #   .   .  (3)  ne
F  ^   ^   .   #   .   .   .   .   #   .   .   ^   ^
G    sw  .   .   .   .   .   *   #  (2)  .   .   se
H      sw  .   .   #   .   *   .   *   .   .   se
I        sw  .   .   .   #   .   .   .   .   se
J          sw  .   #   .   .   .   #   .   se
K            sw  ^   .   .   .   .   ^   se
               ^   s   s   @   s   s   ^
  (1) hops 5 and rings the bell at E5: +1
  (2) hops 4 and rings the bell at G8: +2
  (3) hops 3 and skips at E10
  (4) hops 2 and runs aground
That's 3 points.
```

You drafted a 5, a 2 and a 1, compared that throw from the five spots on your shore, and threw it from spot 4. The computer giant then throws at once, and the second of 12 rounds begins. Type `rules` to learn what each die does, and `quit` when you've had enough.

To play with friends, have each of them connect, give a name and type `join`, which seats them at a table named fjord. When everyone is there, any of you types `start`. For friends on other machines, listen on an address that they can reach, and read the limits below first.

## Playing

| Command | What it does |
|-|-|
| `rules`, `help` | These explain the game, and list the commands. |
| `tables` | It lists the tables that have room for you. |
| `join [TABLE]`, `leave` | These seat you at a table, which is made if it's new, and get you up again. |
| `bot [easy\|hard]`, `dismiss NAME` | These seat a computer giant at your table, and make one leave. |
| `say TEXT` | It says something to everyone at your table. |
| `start` | It begins a game at your table. |
| `look` | It shows the sea, the scores and whose turn it is. |
| `hint` | It lists your moves on your turn, with the best one first. |
| `take DIE` | It drafts a die that shows that number. |
| `preview STRENGTH ANGLE SPIN` | It compares that throw from the five spots on your shore. |
| `preview STRENGTH ANGLE SPIN SPOT` | It plots that throw. You can preview any dice, even out of turn. |
| `throw STRENGTH ANGLE SPIN SPOT` | It makes that throw, with the three dice that you hold. |
| `quit` | It hangs up. |

A line may have 256 bytes. Once you've given your name, a longer one is refused when you end it, however long it is, and no part of it is obeyed or said. You keep your connection, seat and deadline, and hear your table while you type it.

### Time limits and leaving

A turn may take ten minutes, or 24 hours while you're the only person at your table. After that you fall asleep, and lose your seat. When the last other person goes, the current turn gets a fresh 24 hours.

A giant who has thrown in the last round has *finished*. If you then leave, quit or lose your connection, you give up your seat, but still count as a giant in that game. You keep your shore and score, show in `look` and the final scores, and can win or share the win. The rest still get their throws, even if only one of them is seated. If you go before you've finished, you're out of the game. Either way, a table and its game vanish with the last person.

### Talk

`say Wait for Di, OK?` shows `ann says: Wait for Di, OK?` to every person at ann's table, including her. You can talk whenever you're seated, on anyone's turn, and it changes nothing in a game, not even anybody's deadline. Computer giants ignore it, and someone who sits down later doesn't see what was said before.

- TEXT is the rest of the line, without the spaces and tabs around it. It may be in any language, in UTF-8, and other bytes show as U+FFFD. The whole line may have 256 bytes, and as with any command, a longer one is refused.
- `say` is refused if you aren't seated, or if TEXT is empty or holds a control character, such as a tab or an escape. U+2028 to U+202E and U+2066 to U+2069 count as control characters, since they break a line or turn text around.
- A flood is refused too, so that it can't disconnect a slow reader. That takes about 20 KB of talk at once, or over 2 KB a second, and the others at the table can still talk at a typist's pace.
- While you stay seated, you have your own allowance of 1,000 bytes in a burst, and then 100 a second. Only your own talk uses it up, whoever comes or goes. If you've just sat down, you may have to wait a few seconds for yours, and up to ten for all of it.

### Hints

The *best* of some throws is the one that scores most from your shore, on the sea as it is now. Among equals, a stone that stays in the sea beats one that runs aground, and then the lowest strength wins, then the lowest angle, spin and spot. Only you see your hint, and it changes nothing, not even your deadline.

In the draft, a hint has a line for each different number in the roll. That gives the best throw that uses your dice, that die, and enough others from the roll to make three, as its strength, angle, spin and spot. The most points come first, then the number with fewer dice in the roll, then the higher number. So `take 5: 4 points with 5 3 2 4` means that a 5 could lead to a throw worth 4 points, if you also get the 3 and the 2.

When it's time to throw, it has a line for each different order of your dice, from its best spot, with the best throw first, as in `throw 5 2 1 4: 3 points`.

### Computer giants

A hard giant makes the move on the first line of the hint that it would get. An easy one takes the lowest die, and throws as a hard one does. They move as soon as their turn comes, and with `--seed`, the seas and dice are the same as if people had made those moves.

- Anyone at a table can seat or dismiss one between games. A plain `bot` is easy.
- Each is named by its level and the lowest number that's free at its table, as in `hard-1`, and counts toward the two to five.
- People come first. If someone joins a full table between games, the computer giant that was seated last leaves, so `tables` lists such a table.
- They stay seated after a game. A game goes on while it has two giants, counting any who have finished, and a person at its table. When the last person leaves, hangs up or falls asleep, the table and its game vanish.

## Limits

- Games are kept in memory, so they end when the server stops. There are no passwords, and nothing is encrypted.
- Tables are open to all. A stranger can start your game, change its computer giants, or keep others out by repeating `join` and `leave`.
- Once a player has a name, only a turn or a half-typed line has a time limit. So silent players can hold seats, crowd the list in `tables` or fill the server, for as long as they like. A full server doesn't drop them to make room.
- A player who loses their connection can't return to their game, and anyone may take their name.
- A flood of talk can disconnect a listener who has stopped reading.
- A long remark can wrap on your screen, so that its end looks like a line of its own.

## What's proved

A proved rule is one that `stet prove` has shown to hold for every sea, throw and game, in calls that don't panic, which is to stop at a bug. A tested rule has only been tried on examples and on random play, by `stet test --scripts`.

The proofs stop short of the connections, so it's only tested that names are unique, that each command reaches its sender's game, and that each message is printed correctly and reaches just the people it's meant for.

**A throw**

- The first hop covers as many cells as the strength die shows, each later hop covers fewer than the one before, and every throw ends within six hops, aground or with a hop of one cell. How much the hops shrink, and which way they curve or glance, is only tested.
- A throw has the same hops, bells and causeways as its preview on the same sea, and both start from that giant's own shore. Any path that's drawn for the table after a throw is that throw's.
- A throw adds just its own stone to the sea, where its last hop came down, or none if it runs aground. It moves the buoys that it rang, and no others. Nothing else changes a game's sea.

**Scoring**

- A causeway that a throw counts is a chain of islands with no gap, from one shore's beach to another's. Every pair of shores that a stone newly joins is counted, once, and a pair that was already joined isn't. That the search for a chain ends, and finds the shortest, is only tested.
- A bell is worth the number of its hop, and a causeway 3, 5 or 7, by how far apart its shores are. A throw is worth their sum.
- The thrower gains those points and spends their dice, and no other score or hand changes. Drafting changes no score.
- When a giant leaves, the others keep their shores, dice and scores.
- A giant who throws in the last round stays in that game with the same shore and score, even if they or anyone else leave afterward. That the final scores list them is only tested.
- The winners are the giants with the highest score, among those who are still in the game.

**Turns**

- Giants are seated clockwise, spread as evenly as six shores allow, and no two ever share a shore.
- Two, three, four and five giants get 12, 9, 8 and 5 rounds. Each round's roll has three six-sided dice for each giant who is still there, and one spare. That the dice are fair is only tested.
- The draft and the throws go around in the same order, and the lead passes on each round. Whoever takes a round's first die never starts the next round, even if others leave.
- A move is accepted exactly when it comes from the giant whose turn it is, in the right phase, with a die that's in the roll or the three that they hold. A drafted die goes from the roll to that giant's hand, and a refused move changes nothing.
- Until a game is over, somebody has a legal move. Each move brings the end one move closer. When a giant leaves, the others still get all their moves and no more, unless only one is left, which ends the game. A giant who has finished counts as one who is left. That a player who won't move is unseated, and when, is only tested.

**Hints and computer giants**

- Each throw in a hint shows the same points as its preview.
- In the draft, a hint lists every die that could lead to a throw, with the highest-scoring throw that it could lead to. The first line has the most points. The order of the rest, and the tie-breaks, are only tested.
- When it's time to throw, each line of a hint uses the dice that you hold, from a spot where that order of them scores most. That every order is listed, once and with the best first, is only tested.
- A computer giant chooses a die that's in the roll during the draft, and after it a throw of the three dice that it holds. That it always finds a move, and which move it chooses, are only tested.
- No command, hang-up or sleeper leaves a game waiting for a computer giant. That the computer giants' moves come to an end is only tested.
- Every table has a person in one of its seats. That they're still connected is only tested.

**Talk**

- A `say` itself changes no game, seat or deadline, nor the dice of later games. But a listener who falls too far behind in reading it is disconnected, and so is out of their game. That this never happens to someone who reads 4 KB a second is only tested.
- It's addressed only to people at the speaker's table, as `NAME says: TEXT`, and a refused one goes to nobody. That each of them gets it, once and in the same order, is only tested.
- TEXT is never empty, and has no control character, such as a line feed or a carriage return, nor any of U+2028 to U+202E or U+2066 to U+2069. That TEXT is what was typed, and that all other text is accepted, is only tested.

## What else is only tested

- The beaches and the starting islands and buoys are where they should be, and two buoys never share a cell.
- What players type is understood, and what they read is right. A throw prints just what its preview did, the comparison of five spots agrees with the full previews, and the first game above runs as shown.
- A line that's too long is only refused, whatever its size and however it arrives.
- Under random commands, a table's players are its game's giants, apart from those who have finished and gone, and nothing that's done at one table reaches another.
- Computer giants are seated, named and dismissed as described above, and a game against one reads just like a game against a person.
- Talk is limited, only your own talk uses up your allowance, and the most talk and news together don't disconnect someone who reads 4 KB a second.
- Other tables are served during one player's nonstop hints. They wait for about one hint, which takes up to a few milliseconds.
- The server copes with players who act at once, stall, stop reading or flood a table, and it tells the players when it shuts down. These tests run on a simulated network, and test/run.stet plays 60 full tables at once on the built server.

## What's checked as it runs

Each new game checks that it has two to five giants. That the hall turns away a lone start or a sixth giant before then is only tested.

The server isn't proved free of panics. A panic in a command ends only that player's connection, and the command has no effect.
