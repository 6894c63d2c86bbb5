# Live Ghost Runner Picker

A UDP broker that shows each player of a platform game a few live ghosts, chosen to make a close
race. Games publish their positions and checkpoint times. The broker picks rivals on the same branch
with a similar pace, keeps one just ahead when it can, forwards their frames, and says when each
should fade in and out. [PROTOCOL.md](PROTOCOL.md) is all that a game needs, and
[NOTES.md](NOTES.md) has the rules for picking.

## Running it
    stet build
    tmp/main --listen 127.0.0.1:7777 --levels examples/levels.json

Then race two stand-in games, from another terminal:

    examples/runner.py 7777 ann 100 8 & examples/runner.py 7777 bob 110 4; wait

Each prints that the other fades in, and Ann sees Bob fade out when he leaves.

| Option | Default | |
|-|-|-|
| `--min-stay` | 5s | How long a ghost is kept, at the least |
| `--max-players` | 1000 | How many games may play at once |
| `--max-per-address` | 64 | How many of them may share an IPv4 address or an IPv6 /64 |

It saves nothing, and games join again after a restart. With 1000 games in one level, each with 8
ghosts at 20 frames a second, it forwarded about 160,000 frames a second over loopback, in two thirds
of a core and 4 MB. The work of picking grows with the square of a level's players.

## Describing levels
The levels file is a JSON list, like [examples/levels.json](examples/levels.json). A level has:
- `id`, which games give when they join.
- `checkpoints`, each an `x` and a `y` in the units of your frames. They're numbered from 0.
- `legs`, each leading `from` one checkpoint `to` another. They may fork and merge, but not lead in a
  circle. `par_ms` is how long a typical run of the leg takes. If it isn't straight, `via` lists its
  bends.

A runner is placed at the nearest point on a leg out of its last checkpoint. So where a route doubles
back within a jump of itself, put a checkpoint at the turn.

## What's proved
Of the broker's state and the messages that it decides to send:
- No lineup holds its own player, and no frame is forwarded to the player who sent it.
- A player has exactly as many slots as the limit they joined with, and every notice and frame is for
  one of those. A slot never changes ghost without an exit.
- Once a ghost's entrance is acknowledged, nothing but its leaving ends its stay before the minimum.
- A frame is forwarded only to a game that has acknowledged that ghost's entrance and hasn't been
  given its exit, and only if its number is above all that were forwarded from that visit before.
- When no ghost is just ahead and an eligible rival is, the picker gives a free slot to one who is.
- A ticket or a refusal is no longer than any request that can cause one.

## What's only tested
- That frames and notices do go out, in order, to the right address and as the right bytes.
- Tickets, timeouts, quotas and the frame rate, and that a sender without a session gets nothing but
  a ticket or a refusal.
- Measuring branch, progress and pace, finding the rivals on a branch, and the rest of the picking,
  including swaps.
- The rules as a game sees them, in simulated crowds whose datagrams are lost, repeated and reordered
  (src/race.tests), and in the built broker at its full size (test/load.stet).

Lookups by ticket, level and checkpoint are checked at run time. No datagram is known to make one
fail, but if a bug did, the broker would stop.
