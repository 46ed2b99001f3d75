# Reviews

## 2027-01-08, at c89f917

**No bug found.** Everything below was tried on the built server, over real sockets.

### What was tried

- **Play.** 360 whole games of two to five people, with 269 departures at random moments, against a separate model written from the `rules` text. It agreed on about 167,000 previewed paths, 33,000 hints with their order and tie-breaks, 8,200 throws with 874 causeways, and every score and winner. Each throw printed just what its preview did.
- **Odd text.** Names such as `GET`, `quit` and `hard-1`. Lines of 256 and 257 bytes, a line ending or a character split between packets, control characters, broken and overlong UTF-8, huge numbers, and commands sent after `quit` or just before hanging up.
- **Several at once.** Five people sent 200 remarks each at the same time, and all heard the same 1,000 in the same order.
- **Real time.** A mover fell asleep after ten minutes while another player talked throughout, and a half-typed line timed out. A reader of 4 KB a second stayed connected through ten minutes of the most talk allowed.
- **Load.** With 14,900 games under way, the server used 400 MB and a `look` took about a millisecond at most. One player's nonstop `hint` or `tables` delayed another table by 7 ms at most. A full server kept its silent players and those partway through a line.
- **Stopping.** A shutdown during a game told its player and exited with 0. After each restart, `--seed 7` gave the README's preview and hint.

### For the owner to decide

Each of these follows the rules as they're written, but could hurt a player. The worst is first.

1. **A dropped connection loses a game that's already won.** bob had made his last throw and led by 51 points to 15, with only ann's throw to come. He hung up, and ann was told `ann wins!`, with bob missing from the scores. Should a giant with no moves left keep their score?
2. **A long remark forfeits the game.** In a game, ann typed `say` and 85 Chinese characters, which comes to 259 bytes. She was disconnected, and bob won. The ticket sets the 256 bytes, but `say` is the first command that a person could overrun by accident. Should a long line just be refused?
3. **One stranger can keep people away from a table.** While ann waited at fjord, a stranger repeated `join` and `leave`, using up the table's one arrival a second. bob was refused 19 times out of 20, though he waited about a second each time, as advised. Nobody can remove the stranger, who can see any other table in `tables`.
4. **A remark can look like someone else's line.** `say hi`, 68 spaces and `bob says: I give up` is one line, but an 80-column terminal wraps it so that the second row reads `bob says: I give up`. The ticket asks for inner spaces to be kept. U+2028 and the right-to-left override U+202E are passed on too. And once ann had been disconnected, a stranger took her name, sat down with bob and talked as her.
5. **Talk can cost a paused player their game.** On ann's turn, bob's client stopped reading, and ann talked as fast as she was allowed. With a 4 KB receive buffer, bob was disconnected after three minutes. With the system's usual buffer, he lasted the whole ten. Rule 8 protects only those who keep reading, but the ticket says that talk changes nothing in a game.
