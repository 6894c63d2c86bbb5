# Reviews

Bugs 1 to 4 have since been fixed. Bug 5 is still open.

## 2027-01-08, of b75eb6c
I ran the built broker over UDP, and tried:
- The ticket's cases 1, 2, 3, 5, 6 and 7 (6 covers the skip of case 4), an early skip, and a skip that's
  forgotten during a long stay.
- A random crowd of 123 visits on both roads, with replays, skips and shared player numbers. Its 1,771
  entrances and 370,000 frames were checked against a separate model of the rules.
- Replays recorded in bursts, a broker that's paused for 3 seconds during one, and frames over the rate.
- Random, empty and oversized datagrams, extreme positions and times, odd names, and a stream of
  refused joins beside 992 games.
- Bad options and levels files, and a level of 5,000 checkpoints (0.35 s to start, and 228 MB).

Nothing stopped the broker. I didn't run the gate or slow/longest_runs.sh. There were two bugs.

### Bug 1: a stranger's runs stall the broker for everyone, in every level
**Input.** Use `--replays 32`, with the example level as level 1 and a copy of it as level 2. In level
1, 32 games with different player numbers each send these frames at 59 a second, and then leave. That
fits in one address's quota, and takes under 5 minutes. Each is (checkpoint, x, y):

    frames = [(0, 0, 0), (1, 1000, 0)]
    for offset in (0, 40):
        for y in range(200, 420):
            frames += [(1, 1510, 250), (1, 1000, y)]
            frames += [(1, 1000, y + offset + i) for i in range(1, 39)]
    frames = frames[:17000] + [(3, 3000, 0), (4, 4000, 0)]

Then 640 games with limit 8 and one player number join level 1, and send a frame a second. Some stand
at the fork, (1, 1000, 0), and the rest at the finish. In level 2, Bob shows Cy, who sends 20 frames a
second.

**Right answer.** Bob gets Cy's frames at once, since the load is within every limit. With 32 plain
runs of the same length, and 960 games at the fork, he got all of them, within 28 ms.

**What it did.** Over 20 seconds each:

| Games at the fork | Of Cy's 400 frames, Bob got | Median delay | Worst |
|-|-|-|-|
| 0 | all | 0 | 0.01 s |
| 8 | 396 | 0 | 0.16 s |
| 64 | 169 | 0.8 s | 1.3 s |
| 256 | 129 | 1.1 s | 4.0 s |

The runs' senders had left by then. In an earlier try with similar runs, 64 games at the fork and no
other crowd delayed Cy's frames by 0.5 s at the median, and 1.2 s at worst. So one address is enough.
I saw this only with made-up runs.

### Bug 2: a player who jumps between two close branches races people on a distant third
**Input.** This level has a floor, a ledge 100 units above it, and a shaft that goes straight down:

    [{"id": 1,
      "checkpoints": [{"x": 0, "y": 0}, {"x": 4000, "y": 0}, {"x": 4000, "y": 100}, {"x": 0, "y": -4000}],
      "legs": [{"from": 0, "to": 1, "par_ms": 40000},
               {"from": 0, "to": 2, "par_ms": 40000, "via": [{"x": 50, "y": 100}]},
               {"from": 0, "to": 3, "par_ms": 40000}]}]

Three games join in this order, and send 20 frames a second at checkpoint 0. After t seconds, Cy (limit
1) is at (0, -200 - 100t), and Dee is at (300 + 100t, 0). Bob (limit 1) is at x = 100t, and jumps 80
units high every 0.8 seconds.

**Right answer.** Cy exits with reason 2 when his minimum stay is up, and Bob gets Dee, who's 3 seconds
ahead on his own floor. That's what happens if Bob doesn't jump. SPEC.md asks for rivals on the same
branch, and README.md and NOTES.md excuse only the two close ones: Bob "races people on both".

**What it did.** Bob and Cy still showed each other when the try ended at 30 seconds, over 4,000 units
apart, and Bob never got Dee. NOTES.md's "until then it's on every branch" describes this, but I can't
see an owner wanting it for a whole leg.

In a like level whose third leg went up, Bob spent 2 seconds on that leg, and then dropped to the floor
and ran on, jumping. He kept his ghost from the third leg for the remaining 28 seconds.

### For the owner to decide
I saw each of these. All but the last follow from rules that are written down.
- **An early skip isn't prompt.** A skip 0.4 s after the entrance got its exit 4.6 s later, with frames
  until then. The ticket says "promptly", and a rude name is likeliest to be skipped at once. This is
  the open question in NOTES.md.
- **A skipped person can come straight back.** Cy rejoined with a new player number, which his game
  chooses, and Bob got him at the next review.
- **A skipped ghost may never exit.** With `--min-stay 30s` and limit 8, Bob skipped his first ghost
  once, and then over 32 other people. It was still there after its stay. A game that repeats its skip,
  as PROTOCOL.md says to, is safe.
- **Games that wait at the start stop all recording.** With 64 standing there, which is one address's
  quota, Ann's finished run wasn't kept, and nobody was told.
- **Names reach other games as sent,** including an escape sequence and a NUL.
- **A frame that NOTES.md calls late can be forwarded.** Frame 1081 was forwarded after frame 1098 had
  been dropped as over the rate. No ghost goes back in time by it, so the note may be what to change.

## 2027-01-08, a second review, of 340465e
I ran the built broker over UDP, where the first review hadn't looked. These showed nothing wrong:
- A broker that's stopped for 7 seconds, a game whose port changes, a second broker on the same port,
  and a levels file that's emptied while in use.
- Eight replays at once, with poses of mixed sizes. Every frame was exact, in order and within 6 ms.
- Memory. With 32 runs of 293 seconds and the longest poses, a frame took 257 bytes, or 388 with four
  legs out of each checkpoint, which is within README.md's figures. After 9,000 visits it had 3 MB.
- The minimum stay, for over 4 minutes each in crowds of 40 and 8 who jump, pause, die and restart. The
  smaller had replays, and lost a tenth of what it sent.

I didn't run the gate or slow/longest_runs.sh. There were three more bugs. In each, games send 20 frames
a second and answer notices at once, and a jump is 80 units high and takes 0.8 seconds.

### Bug 3: a replay that's far behind shuts out its own player, who's live and just ahead
**Input.** Use `--replays 4` and the example level. Ann runs the low road at half of par, 50 units a
second, and finishes. She goes back to checkpoint 0 and x = 0 in the same visit, just as Bob (limit 3)
joins there and runs the low road at par. She sets off a second after him, at 200 units a second until
she's 200 ahead, and then runs at par.

**Right answer.** Bob may get her replay first. Once he has left it behind and its stay is up, it exits,
and Ann enters live. Rule 6 of NOTES.md says that a ghost "is just ahead of me when that's possible
without breaking rule 9 or 10", and neither applies. With `--replays 0`, he races her throughout.

**What it did.** Bob got her replay, and passed it after 4 seconds. For the remaining 33 seconds of the
try he had two empty slots and no ghost ahead, while Ann ran 2 seconds ahead of him. The replay was by
then 16 seconds behind. It also stayed with limit 1, and when Ann left and rejoined. NOTES.md's "while a
lineup has either, the other isn't picked" keeps the two apart, but doesn't say that the replay stays.

It happens the other way round too. Ann finished ahead of Bob and stood at the finish, and he started
again. He kept her idle ghost, up to 40 seconds away, for all 30 seconds of the try, and never got her
replay. Eve, who joined as he restarted, got it at once.

### Bug 4: after a restart, a player who jumps under a close branch loses his ghost every 5 seconds
**Input.** Use bug 2's level without its shaft: only the floor and the ledge. Dee and Bob have limit 1,
and stay at checkpoint 0. After t seconds, Dee is at (300 + 100t, 0). Bob is at x = 100t, and keeps
jumping from the floor. At 5 seconds, kill the broker and start it again. Both games get refusal 1 and
join again where they are, as PROTOCOL.md says to.

**Right answer.** They get each other again, and keep each other. They do if Bob doesn't jump, or if
there's no restart. SPEC.md says "without constant swapping", and NOTES.md says that such a player
"races people on both".

**What it did.** Each got an exit for the other with reason 2 as soon as the minimum stay was up, and an
entrance for the same person about half a second later. The exits came at 10.6, 16.2, 21.9, 27.5 and
33.1 seconds, in both of two tries of 36 seconds.

### Bug 5: one jump or a step back where two roads have met gives a player the wrong pace
**Input.** This level has a floor, and a high road that comes down to it at x = 800:

    [{"id": 1,
      "checkpoints": [{"x": 0, "y": 0}, {"x": 1000, "y": 0}, {"x": 5000, "y": 0}],
      "legs": [{"from": 0, "to": 1, "par_ms": 10000},
               {"from": 0, "to": 1, "par_ms": 30000,
                "via": [{"x": 0, "y": 500}, {"x": 800, "y": 500}, {"x": 800, "y": 0}]},
               {"from": 1, "to": 2, "par_ms": 40000}]}]

Everyone moves at 100 units a second. Bob (limit 1) runs along the floor from x = 0. At x = 830 he waits
for 1.5 seconds, jumps once on the spot, and runs on, so his time at checkpoint 1 is 12,300 ms. At 13
seconds, Cy and then Dee join, and each sends a frame at (500, 0) and checkpoint 0. They then run on at
checkpoint 1: Cy from x = 1500 with a time of 4,100 ms, and Dee from x = 1200 with 12,300 ms.

**Right answer.** Bob gets Dee, at the latest when Cy's stay is up. She's 1.3 seconds ahead, with just
his time on the same road. Cy is 4.3 seconds ahead, with three times his pace. That's what happens if Bob
stands still in place of the jump. By NOTES.md, changing leg takes a second, so a jump shouldn't count.

**What it did.** Bob kept Cy for all 30 seconds of the try, as if he had run the high road.

It happens the other way round too. Bob ran the high road, waited 1.5 seconds at (800, 0), and stepped 5
units left for 0.1 seconds. He then got a rival with a third of his pace, in place of a nearer one with
just his pace, whom he got without that step.

### For the owner to decide
I saw each of these, and none breaks a rule that's written down.
- **A stranger can wipe a level's replays at once.** With 32 real runs kept, 32 games at one address each
  sent four frames, at checkpoints 0, 1, 3 and 4, all within a millisecond. Those runs are too short
  ever to be offered, but they pushed out all 32, and the next player got no replay.
- **A full level costs other levels their frames.** With 990 games of limit 8 in one level, a pair in
  another lost 2% of theirs when the crowd sent 20 a second, 5% at 30, and 31% at the 60 that
  PROTOCOL.md allows. At 20, with eight overlapping legs, they lost 14%. Each was one try of 300
  frames, with the load on the same machine. README.md gives live figures only for 20, and no loss.
- **A warp that's drawn along a road spoils that road's races.** I gave a straight leg of 40 seconds a
  second leg with the same ends, no `via` and a par of 1,000 ms. Bob kept a ghost 25 seconds ahead in
  place of one 2 seconds ahead. With 900 ms, he also kept one from another branch for all 30 seconds.
- **A ghost that's replaced may come straight back.** In the crowd of 40, 47 of 2,149 exits with reason
  3 were followed within a second by the same person's entrance. The median stay was 9 seconds.
- **A ghost whose frames are all refused stays, and sends nothing.** Cy went on to an unknown
  checkpoint, and Bob, who had no other ghost, heard nothing for 23 seconds. PROTOCOL.md tells his game
  to take 10 such seconds for a stopped broker and join again, which would forget his skips.
