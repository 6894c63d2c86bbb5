# Live Ghost Runner Picker

This is a UDP broker that makes a single-player platform game feel busy, by showing each player a few
other players as ghosts. Games send it their positions and checkpoint times. The broker picks rivals
who will make a close race, forwards their frames, and says when each should fade in and out. In a
quiet level, replays of recent runs can stand in, and a player can skip anyone whom they'd rather not
see.

[PROTOCOL.md](PROTOCOL.md) has all that you need to connect a game, and [NOTES.md](NOTES.md) has the
exact rules for picking and recording.

## Running it
Build the broker, and start it on the example level:

    stet build
    tmp/main --listen 127.0.0.1:7777 --levels examples/levels.json

Then race two stand-in games from another terminal. They need Python 3. Ann runs at 100 units a second
for 8 seconds, and Bob runs at 110 for 4.

    examples/runner.py 7777 ann 100 8 & examples/runner.py 7777 bob 110 4; wait

They print these lines, though the positions and the order of the first two vary:

    ann: bob fades in at x = 22
    bob: ann fades in at x = 20
    ann: bob fades out: left the level

Stop the broker with Ctrl-C. It saves nothing, and games join again after a restart. It also takes
these options:

| Option | Default | Meaning |
|-|-|-|
| `--min-stay` | 5s | How long a ghost is kept, at the least |
| `--max-players` | 1000 | How many games may play at once |
| `--max-per-address` | 64 | How many of them may share an IPv4 address or an IPv6 /64 |
| `--replays` | 0 | How many recent runs each level keeps to replay, up to 32. With 0, nothing is recorded |

## Describing levels
You list the levels in a JSON file, like [examples/levels.json](examples/levels.json). Games can't add
one. A level has three fields:
- `id` is the number that games give when they join.
- `checkpoints` each have an `x` and a `y`, in the units of your frames. They're numbered from 0.
- `legs` each lead `from` one checkpoint `to` another. They may fork and merge, but not lead in a
  circle. `par_ms` is how long a typical run of the leg takes. If it isn't straight, `via` lists its
  bends.

A runner is placed at the nearest point on a leg out of its last checkpoint. So where a route doubles
back within a jump of itself, put a checkpoint at the turn. Legs out of one checkpoint may overlap.
Where legs out of different ones meet, put a checkpoint there.

## How it picks
A *visit* lasts from a game's join until it leaves. The game asks for a number of slots, and those and
their ghosts are its *lineup*. Five times a second, in a *review*, the broker makes at most one pick
for each lineup. It fills a free slot if it can. Otherwise it drops a ghost that has taken another
branch, or else swaps a ghost for a clearly better rival.

It looks for rivals on the player's branch, with a small gap and a similar pace. When it can, it keeps
one *just ahead*, which means moving, and ahead by up to 5 seconds. A swap begins with a ghost's exit,
and the rival that it was made for is its *successor*. A lineup never shows one person twice. A replay
and its live player are each other's *doubles*, as are two runs by one player, and either can be
swapped for the other.

## Limits
### Players
- **There are no accounts,** and there's no encryption. Anyone who can reach the broker can play, and by
  default 16 addresses can fill it. It believes the times and positions that games report.
- **A player is known only by the number that their game gives.** Someone who changes it is a new
  person, even to a game that has skipped them.
- **Two live visits with one player number don't replace each other.** If a game restarts without
  leaving, its old ghost keeps the new one out of a lineup until the old one exits, as it does when it
  times out after 5 seconds.
- **Names pass unfiltered,** even with control characters, so games should clean them before showing
  them.
- **A ghost whose frames are all refused can stay, sending nothing.** Frames at an unknown checkpoint
  keep its session alive, so it only becomes idle, and keeps its slot until someone can replace it.

### Branches and gaps
- **Close branches can't always be told apart.** A player has left a branch after a second without
  being nearest to it. Then, or on joining partway, they're on every branch that they've been nearest
  to in the last second. So where two are within two jumps' height of each other, a player who keeps
  jumping may get ghosts from both. Someone who has spent a whole second nearest to the upper one, even
  in mid-air, is on that one alone for as long as they jump near it every second.
- **A player who never stops jumping between two close branches with different pars gets wrong gaps in
  mid-air.** With pars of 40 and 80 seconds, a ghost 2 seconds ahead was swapped for one 15 ahead.
  Sitting out one jump prevented that.
- **A jump where two legs to one checkpoint have met can give the wrong pace.** A checkpoint where they
  meet avoids it.
- **A warp that's drawn along a road spoils that road's gaps.** Runners on the road count as being on
  the warp too, so their gaps are measured by its short par.

### Replays
- **Games have to know the `p` entrance before you turn replays on.** One that ignores it has a slot
  tied up for 5 seconds by each replay that it's offered.
- **The broker can't tell a real run from a made-up one,** and replays either.
- **Runs that are too short to be offered still push out a level's replays.**
- **64 games that wait at a start stop all recording,** in every level, because each has begun one of
  the 64 runs that can be recorded at once.
- **The search for where a replay starts stops after 200 steps,** so that no run has to be declined for
  its frames. It then takes the earliest start that it has found, if any. The longest plain run needs
  about 35 steps. Simulated 5-minute runs, with jumps, deaths and changes of road, got their exact start
  in each of 6 million searches.

### Speed and memory
- **The work of picking grows with the square of a level's players.** With 1000 games in one level,
  each with 8 ghosts at 20 frames a second, the broker forwarded about 160,000 frames a second over
  loopback, in two thirds of a core and 4 MB.
- **A full level can cost other levels some frames.** With 990 games of limit 8 in one level, a pair in
  another lost 2% of their frames when the crowd sent 20 a second, and 31% when it sent 60. Each figure
  is from one try, with the crowd on the same machine.
- **Replays' frames can be late in a full level.** With 1000 games in one level, each showing 8 replays
  of 5-minute runs at 20 frames a second, every frame that was timed came within 45 ms. At 60 a second
  the broker didn't fall behind, but it missed its 50 ms target: the worst were 60 to 145 ms late, over
  several tries. slow/longest_runs.sh measures that.
- **Made-up runs can slow a review.** With 256 games and 32 runs that were made to be slow, picking took
  10 ms at a fork of three legs and 30 ms at one of eight, where plain runs took 2 to 4 ms.
- **Recorded runs take memory.** A frame takes up to about 310 bytes, plus 40 for each extra leg out of
  its checkpoint. That's 0.25 MB for a run of 40 seconds at 20 frames a second, and 5.6 MB for the
  longest, of 5 minutes at 60. Allow for `replays × levels + 130` runs: those that are kept, 64 that are
  being recorded, and the worth of 66 that are still in a lineup after their level has dropped them. A
  game can hold a dropped run only for the 5 seconds that it has to answer the entrance, plus the time
  that the run takes to play. With `--replays 32` and the longest runs, that's 730 MB, plus 180 MB for
  each level. Recording 64 such runs and then playing 32 of them to 1000 games took 240 MB.

## What's proved
`stet prove --thorough` proves the statements in this section for every input.

### Lineups
These hold whether a ghost is live or a replay.
- No lineup holds its own player, or anyone twice, and no frame goes to the player who sent it.
- A player has exactly as many slots as the limit they joined with, and every notice and frame is for
  one of those. A slot never changes ghost without an exit.
- A join is welcomed only if the game then has the level and the limit that it asked for.
- A ghost's stay starts when the broker reads the game's answer to its entrance, unless the game has
  skipped that person. Its slot is freed when the game answers its exit. Nothing else starts a stay or
  frees a slot, and nobody can answer for another game.
- Once a stay has started, nothing but a live ghost's leaving ends it before the minimum, not even a
  skip.
- A player who says that they're leaving, or whose session times out, gets an exit in every lineup
  that had them live.

### Frames and notices
- A live frame is forwarded only to a game that has answered that ghost's entrance and hasn't been
  given its exit, and only if its number is above all that were forwarded from that visit before.
- Every such game is sent it, unless it's late, over the frame rate or at an unknown checkpoint. Late
  frames don't count toward that rate.
- Each review sends every entrance and exit that hasn't been answered, and no other.
- Live frames and notices are handed to the socket in order, addressed to the game that they're for.
  The network may still lose them. Apart from replays' frames, the server sends no other frame or
  notice.

### Runs and replays
- A run holds only frames that one visit sent, in the order that they came, from checkpoint 0 to a
  finish within 5 minutes. It's kept under that visit's player, name and level.
- At most 64 runs are being recorded, and no level keeps more than `--replays`.
- A replay is of one run of the viewer's level, by another player. Its frames go only to a game that
  has answered its entrance and hasn't been given its exit.
- A replay sends only that run's frames, and never goes back to an earlier part of it.
- A replay's entrance that's still unanswered is withdrawn, and lets go of its run, at the first review
  that's 5 seconds or more after the one that picked it.

### Skips
- A visit remembers the last 32 different people that it skipped, starting with none. None of them is
  picked for it, live or as a replay.
- A skip counts if it comes from the game's own address, for an appearance that's still in one of its
  slots, and not otherwise. The skip itself changes nothing about any other game, and keeps no session
  alive.
- A ghost of one of those 32 gets its exit at the next review, if its entrance is unanswered or it has
  had its minimum stay. An exit that was already given keeps its reason.

### Picking
These hold at each review. They go by the branches and gaps that the broker has measured, and **the
measuring isn't proved, and can be wrong**, as "Branches and gaps" says above. An *available* runner is
another player who's live, moving and on the viewer's branch, and is neither skipped nor already in the
lineup.
- A new ghost is on the viewer's level and branch, and isn't idle. If it's a replay, it starts 2 to 5
  seconds ahead, with at least the minimum stay left.
- If there's a free slot and an available runner, a slot is filled. If such a runner is just ahead, the
  lineup then has a ghost that's just ahead, or within a second of that if a successor took the slot.
- A full lineup gives an exit to make room for an available runner who's just ahead, if no ghost is
  within a second of being just ahead, and each has had its minimum stay and at least 2 seconds. So it
  does if that runner's own replay is in the lineup. With a free slot, it then gives an exit or fills one.
- No pick takes away a lineup's last ghost that's just ahead, unless a live runner or a replay could be
  just ahead in its place.
- A lineup remembers a successor until the swap's exit has been answered. One who's an available runner
  gets a free slot, unless no ghost would then be within a second of being just ahead, and one that's
  just ahead gets it.
- A live ghost that's moving, on the viewer's branch and within 5 seconds is swapped out only if
  there's an available runner. The next pick is then live, if there still is one.

### Strangers
- A game starts playing only by sending a ticket that passes the check for its own address and port.
- A datagram from an address that isn't playing gets one reply at most, which is no longer than it
  was. Everything else goes to addresses that are playing.

### Crashes
No lookup, index, conversion or sum in this project's code can crash the broker, apart from what's
listed under "What's checked at run time". Nothing is proved about its time or memory.

## What's only tested
`stet test --thorough --scripts` tests these, and no proof covers them.
- Each datagram is taken from the socket whole, and is read and written as PROTOCOL.md says. The proofs
  start from the parsed request, and end at the encoder.
- The broker is given the minimum stay, quotas and number of runs that its options say.
- It measures a runner's leg, progress, pace and idleness, a level's table of routes, and the size of a
  gap as NOTES.md says. Routes and gaps are compared with a search of every way, on generated levels.
  Places and paces are compared with a map, on a level whose legs overlap.
- The rest of the picking follows NOTES.md too. That covers which rival is best, when a better one earns
  a swap, dropping a ghost on another branch, and the reason that the picker gives for an exit.
- The right newcomer is named as a successor, and one that's a replay gets its slot.
- A person and their replay replace each other just when two different people would.
- Later reviews give other games the same ghosts, whatever one game has skipped.
- Runs begin, are abandoned and are kept as NOTES.md says.
- A run is offered whenever it should be, from its first frame that's far enough ahead, and not for 10
  seconds after its exit. The search is compared with a look at every frame, on generated runs.
- Made-up runs don't hold up other players (test/made_up_runs.stet). slow/made_up_runs.py tries that
  over UDP, and has to be run by hand.
- A replay's frames are sent on time, those due together go in order with none missed or repeated, and
  it exits after the last.
- Reviews come five times a second and make at most one pick for each lineup, and neither a frame nor a
  notice is listed twice for one game.
- A ticket expires and is no good for another address, a valid join is welcomed, and frames keep a
  session alive.
- The frame rate and the quotas are enforced, and an IPv6 /64 counts as one address. The tests make up
  the addresses for that, and test/ipv6.py runs the built broker on IPv6 loopback.
- The rules hold as a game sees them, in simulated crowds whose datagrams are lost, repeated and
  reordered (src/race.tests), and in the built broker at its full size (test/load.stet).

## What's checked at run time
The broker would stop if its socket had no port, a sender had no IP address, a runner's progress
weren't a finite number, a run's index named a frame or a leg that it lacks, a burst of frames were
empty, or there were 2^64 runs, or entrances in one lineup. No datagram is known to cause any of those.

## Finding your way around the code
The modules are in src/, and each has its tests beside it.

| To change | Look in |
|-|-|
| Datagrams, sessions and quotas | server.stet, wire.stet, sessions.stet and tickets.stet |
| What the broker does with a request, or in a review | broker.stet, and its parts in broker/ |
| Who is picked | picker.stet, from `choose` down |
| A slot's cycle, skips, or a swap that's under way | lineups.stet |
| Where a runner is, and how far ahead of another | surveys.stet, runners.stet and levels.stet |
| Recording and replaying | recorder.stet, runs.stet, starts.stet and replays.stet |

The terms that the claims about reviews and picking use are in src/specs/, and their lemmas are in
src/proofs/. To test who sees whom, write a scene with src/scenes.tests, as swapping.tests,
branching.tests, replaying.tests and skipping.tests do. The tests' other shared helpers are in
samples.tests and sample_ghosts.tests.
