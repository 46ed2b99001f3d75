# Giants Skimming Millstones

A dice-drafting game for two to five players, served over TCP to any line-by-line client.

Giants on different shores of a hexagonal sea draft three dice each from a common roll, and spend them on a millstone's strength, angle and spin. The stone skims in shrinking hops, rings bell buoys, glances off islands, and becomes an island where it sinks. Bells score, and so does the stone that completes a causeway between two shores.

## Running it

    stet build
    tmp/main --listen 127.0.0.1:7000

Add `--seed 7`, or any other number, for the same seas and dice on each run. Games are kept in memory, there are no passwords, and nothing is encrypted.

## Playing

Each player connects with a client such as `nc 127.0.0.1 7000`, types a name, and types `join`. When everyone is there, one of them types `start`.

| Command | What it does |
|-|-|
| `rules`, `help` | Explain the game, and list the commands |
| `tables`, `join [TABLE]`, `leave` | Find a table, sit at one or make one, and get up |
| `start` | Begins a game at your table |
| `look` | Shows the sea, the scores and whose turn it is |
| `take DIE` | Drafts a die that shows that number |
| `preview STRENGTH ANGLE SPIN` | Compares that throw from the five spots on your shore |
| `preview STRENGTH ANGLE SPIN SPOT` | Plots it. You can preview any dice, even out of turn |
| `throw STRENGTH ANGLE SPIN SPOT` | Throws it, with the three dice that you hold |
| `quit` | Hangs up |

With `--seed 7`, the first player of the first game gets this from `preview 5 1 1 4`:

```
A preview of strength 5, angle 1 and spin 1, from spot 4:
               ^   5   4   3   2   1   ^
A            nw  ^   .   .   .   .   ^   ne
B          nw  .   .   .   .   .   *   .   ne
C        nw  .   #   .   #   .   #   .   .  (4)
D      nw  .   .   .   .   .   .   .   .   .   ne
E    nw  .   .   .   #  (1)  .   #   .   .  (3)  ne
F  ^   ^   .   #   .   .   .   .   #   .   .   ^   ^
G    sw  .   .   .   .   .   *   #  (2)  .   .   se
H      sw  .   .   #   .   *   .   *   .   .   se
I        sw  .   .   .   #   .   .   .   .   se
J          sw  .   #   .   .   .   #   .   se
K            sw  ^   .   .   .   .   ^   se
               ^   s   s   @   s   s   ^
  (1) hops 5 and rings the bell at E5: +1
  (2) hops 4 and rings the bell at G8: +2
  (3) hops 3 and skips at E10
  (4) hops 2 and runs aground
That's 3 points.
```

## What's proved

These hold for every sea and every throw, in calls that don't panic.

- The first hop covers as many cells as the strength die shows, each later hop covers fewer than the one before, and every throw ends within six hops.
- A throw has the same hops, bells and causeways as its preview on the same sea.
- A causeway that a throw counts is a chain of islands with no gap, from one shore's beach to another's. Every pair of shores that a stone newly joins is counted, once, and a pair that was already joined isn't.
- A throw's points go to the thrower, and no other score changes.
- A throw adds just its own stone to the sea, or none if it runs aground. Drafting and leaving don't change the sea.
- A move is accepted exactly when it comes from the giant whose turn it is, in the right phase, with a die that's in the roll or the three that they hold. A drafted die leaves the roll, and a refused move changes nothing.
- No two giants share a shore.

## What's only tested

- The exact shrinking, curving and glancing, where the stone comes to rest, the number of points, and the drifting of buoys.
- Whose turn it is, that a game starts with two to five giants, and that it reaches its end, whoever leaves.
- Everything that players type and read, including that a throw prints just what its preview did.
- Names and tables, players who act at once, stall or stop reading, and shutting down. These run on a simulated network, and test/run.stet plays 60 full tables at once on the built server.

A panic in a command ends only that player's connection, and the command has no effect.
