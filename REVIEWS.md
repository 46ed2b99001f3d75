# Reviews

## 2027-01-08, at c89f917

**No bug found.** Everything below was tried on the built server, over real sockets.

### What was tried

- **Play.** 360 whole games of two to five people, with 269 departures at random moments, against a separate model written from the `rules` text. It agreed on about 167,000 previewed paths, 33,000 hints with their order and tie-breaks, 8,200 throws with 874 causeways, and every score and winner. Each throw printed just what its preview did.
- **Odd text.** Names such as `GET`, `quit` and `hard-1`. Lines of 256 and 257 bytes, a line ending or a character split between packets, control characters, broken and overlong UTF-8, huge numbers, and commands sent after `quit` or just before hanging up.
- **Several at once.** Five people sent 200 remarks each at the same time, and all heard the same 1,000 in the same order.
- **Real time.** A mover fell asleep after ten minutes while another player talked throughout, and a half-typed line timed out. A reader of 4 KB a second stayed connected through ten minutes of the most talk allowed.
- **Load.** With 14,900 games under way, the server used 400 MB and a `look` took about a millisecond at most. One player's nonstop `hint` or `tables` delayed another table by 7 ms at most. A full server kept its silent players and those partway through a line.
- **Stopping.** A shutdown during a game told its player and exited with 0. After each restart, `--seed 7` gave the README's preview and hint.

### For the owner to decide

Each of these follows the rules as they're written, but could hurt a player. The worst is first.

1. **A dropped connection loses a game that's already won.** bob had made his last throw and led by 51 points to 15, with only ann's throw to come. He hung up, and ann was told `ann wins!`, with bob missing from the scores. Should a giant with no moves left keep their score?
2. **A long remark forfeits the game.** In a game, ann typed `say` and 85 Chinese characters, which comes to 259 bytes. She was disconnected, and bob won. The ticket sets the 256 bytes, but `say` is the first command that a person could overrun by accident. Should a long line just be refused?
3. **One stranger can keep people away from a table.** While ann waited at fjord, a stranger repeated `join` and `leave`, using up the table's one arrival a second. bob was refused 19 times out of 20, though he waited about a second each time, as advised. Nobody can remove the stranger, who can see any other table in `tables`.
4. **A remark can look like someone else's line.** `say hi`, 68 spaces and `bob says: I give up` is one line, but an 80-column terminal wraps it so that the second row reads `bob says: I give up`. The ticket asks for inner spaces to be kept. U+2028 and the right-to-left override U+202E are passed on too. And once ann had been disconnected, a stranger took her name, sat down with bob and talked as her.
5. **Talk can cost a paused player their game.** On ann's turn, bob's client stopped reading, and ann talked as fast as she was allowed. With a 4 KB receive buffer, bob was disconnected after three minutes. With the system's usual buffer, he lasted the whole ten. Rule 8 protects only those who keep reading, but the ticket says that talk changes nothing in a game.

## 2027-01-08, second review, at f65c2dc

**One small bug found.** This review looked where the first didn't, again on the built server, over real sockets.

### The bug

**One player's flood can get another player's first remark refused.**

- **Input.** pest types `join`, and then ann does. pest sends a flood (100 lines of `say` and 238 letters, and then 50 of `say x`), `leave`, `join`, and the same flood again. Straight afterward ann, who has said nothing and hasn't left her seat, types `say please stop that`.
- **The right answer.** Both get `ann says: please stop that`. README.md says that during a flood "the others at the table can still talk at a typist's pace", and NOTES.md gives each seat 1,000 bytes of its own. That is what happens if pest doesn't leave and come back.
- **What the program did.** It told ann `Sorry, that's more talk than your table can follow. Try again in a few seconds.`, in 10 runs out of 10. It soon passes: while pest kept flooding, that remark got through after one second, and one of 200 letters was refused after two seconds and accepted after three.

### What else was tried

- **Computer giants.** 791 games with three to five seats, including rematches and 263 departures, were each played on two servers with the same seed. One had computer giants, and the other had people who followed the README's rules for them. Through about 46,000 of those moves, every person read the same text on both.
- **Tables.** About 67,000 random `join`, `leave`, `bot`, `dismiss`, `start`, `say` and `tables` commands from seven people agreed with a separate model, on who heard what and which computer giant made way.
- **Long sessions.** Two connections played 4,600 games in a row, and one of them then made and left 200,000 tables. The server stayed at 4 MB. A name was free again at once after each of 3,000 hang-ups during a game.
- **Other floods.** Nonstop taken names, blank lines, bad commands, `rules`, hints, lone talk and games against four hard giants each delayed another table, or a new caller, by 3 ms at most.
- **Rule 8.** Four players talked as much as they could, while they started and left 65 games. A listener who read 4 KB a second through a small buffer got 3.7 KB a second for four minutes, and stayed connected.
- **Real time.** Hints, previews and refused moves bought no time, and hearing talk didn't keep a half-typed line alive. Computer giants moved on after a sleeper. An onlooker's departure gave the mover a fresh ten minutes, and so did a new game at a table of the same name. Nobody fell asleep after a game.
- **Stopping, and a full server.** In 40 shutdowns during a game between two people, both were told, and neither was called the winner. A full server dropped no player for a caller from another address.

### For the owner to decide

These are in addition to the five above. The worst is first.

1. **Silent strangers can shut others out, with no time limit.** Five silent connections at fjord got a plain `join` refused. Fifty at tables named `0` to `49` pushed ann's table, cove, off the list in `tables`. And 14,936 that only gave a name filled the server, so that it turned away other callers, apart from one at a new address. Should someone who is silent for hours lose their seat or connection?
2. **A ten-minute break ends a game that nobody else is waiting for.** A person who was playing alone against a computer giant fell asleep, and the game vanished. Should the limit apply only when another person is at the table?
3. **A passer-by can start your game and walk away.** While ann waited for bob, a stranger joined, dismissed her hard giant, seated an easy one, typed `start` and left. bob was refused, and ann was in a game that she hadn't chosen.
4. **With `--seed`, the dice depend on the play.** With `--seed 7`, ann and bob followed their hints, and round 2's roll was `1 1 1 4 4 5 5`. When ann made her throw from another spot, and rang no bell, it was `1 1 3 4 5 5 6`. README.md promises "the same seas and dice on each run", which could mislead someone who replays a game to try another move. Should it add "for the same moves"?
