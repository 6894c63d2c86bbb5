# Live Ghost Runner Picker

A UDP broker that shows each player of a platform game a few live ghosts, chosen to make a close
race. Games publish their positions and checkpoint times. The broker picks rivals on the same branch
with a similar pace, keeps one just ahead when it can, forwards their frames, and says when each
should fade in and out. [PROTOCOL.md](PROTOCOL.md) is all that a game needs, and
[NOTES.md](NOTES.md) has the rules for picking.

## Running it
    stet build
    tmp/main --listen 127.0.0.1:7777 --levels examples/levels.json

Then race two stand-in games, from another terminal:

    examples/runner.py 7777 ann 100 8 & examples/runner.py 7777 bob 110 4; wait

Each prints that the other fades in, and Ann sees Bob fade out when he leaves.

| Option | Default | |
|-|-|-|
| `--min-stay` | 5s | How long a ghost is kept, at the least |
| `--max-players` | 1000 | How many games may play at once |
| `--max-per-address` | 64 | How many of them may share an IPv4 address or an IPv6 /64 |

It saves nothing, and games join again after a restart. With 1000 games in one level, each with 8
ghosts at 20 frames a second, it forwarded about 160,000 frames a second over loopback, in two thirds
of a core and 4 MB. The work of picking grows with the square of a level's players.

Know these limits before you open it to the public:
- **There are no accounts,** and no encryption. Anyone who can reach the broker can play, it believes
  what games report, and by default 16 addresses can fill it.
- **Names pass unfiltered,** even with control characters, so games should clean them before showing
  them.
- **Close branches can't be told apart.** Where two are within two jumps' height of each other, a
  player who keeps jumping gets ghosts from both.

## Describing levels
The levels file is a JSON list, like [examples/levels.json](examples/levels.json). A level has:
- `id`, which games give when they join.
- `checkpoints`, each an `x` and a `y` in the units of your frames. They're numbered from 0.
- `legs`, each leading `from` one checkpoint `to` another. They may fork and merge, but not lead in a
  circle. `par_ms` is how long a typical run of the leg takes. If it isn't straight, `via` lists its
  bends.

A runner is placed at the nearest point on a leg out of its last checkpoint. So where a route doubles
back within a jump of itself, put a checkpoint at the turn. Legs out of one checkpoint may overlap.
Where legs out of different ones meet, put a checkpoint there.

## What's proved
Lineups:
- No lineup holds its own player, or anyone twice, and no frame goes to the player who sent it.
- A player has exactly as many slots as the limit they joined with, and every notice and frame is for
  one of those. A slot never changes ghost without an exit.
- A join is welcomed only if the game then has the level and the limit that it asked for.
- A game's acknowledgment of an entrance starts that stay, timed from when the broker reads it, and
  its acknowledgment of an exit frees that slot. Nothing else does either, and nobody else can.
- Once a stay has started, nothing but the ghost's leaving ends it before the minimum.
- A player who says that they're leaving, or whose session times out, gets an exit in every lineup
  that had them.

Frames and notices:
- A frame is forwarded only to a game that has acknowledged that ghost's entrance and hasn't been
  given its exit, and only if its number is above all that were forwarded from that visit before.
- Every such game is sent it, unless it's late, over the frame rate or at an unknown checkpoint. Late
  frames don't count toward that rate.
- Each review sends every entrance and exit that hasn't been acknowledged, and no other.
- These are handed to the socket in order, addressed to the game that they're for. The network may
  still lose them. The server sends no other frame or notice.

Picking, at each review, going by the places and gaps that the broker has measured:
- A new ghost is a runner on the viewer's level and branch who isn't idle.
- If there's a free slot and such a runner who could take it, a slot is filled. If one of them is
  just ahead, the lineup then has a ghost that's just ahead.
- A full lineup gives an exit to make room for a runner who's just ahead, if no ghost is within a
  second of being so, and each has had its minimum stay and at least 2 seconds.
- A lineup doesn't lose its last ghost that's just ahead, unless a newcomer is just ahead too.

Strangers:
- A game starts playing only by sending a ticket that passes the check for its own address and port.
- A datagram from an address that isn't playing gets one reply at most, which is no longer than it
  was. Everything else goes to addresses that are playing.

No lookup, index, conversion or sum in this project's code can stop the broker, apart from what's
listed under "What's checked at run time".

## What's only tested
- That each datagram is taken from the socket whole, and is read and written as PROTOCOL.md says. The
  proofs start from the parsed request, and end at the encoder.
- Measuring a runner's leg, progress, pace and idleness, a level's table of routes, and the size of a
  gap. Routes and gaps are compared with a search of every way, on generated levels. Places and
  paces are compared with a map, on a level whose legs overlap.
- The rest of the picking: which rival is best, when a better one earns a swap, dropping a ghost on
  another branch, and the reason that a review gives for an exit.
- That reviews come five times a second and make one pick for each lineup, and that neither a frame
  nor a notice is listed twice for one game.
- That a ticket expires and is no good for another address, that a valid join is welcomed, and that
  frames keep a session alive.
- The frame rate and the quotas, including that an IPv6 /64 counts as one address. The tests make up
  the addresses for that, and test/ipv6.py runs the built broker on IPv6 loopback.
- The rules as a game sees them, in simulated crowds whose datagrams are lost, repeated and reordered
  (src/race.tests), and in the built broker at its full size (test/load.stet).

## What's checked at run time
The broker would stop if its socket had no port, a sender had no IP address, a runner's progress
weren't a finite number, or one lineup had 2^64 entrances. No datagram is known to cause any of those.
