# Reviews

## 2027-01-08, of b75eb6c
I ran the built broker over UDP, and tried:
- The ticket's cases 1, 2, 3, 5, 6 and 7 (6 covers the skip of case 4), an early skip, and a skip that's
  forgotten during a long stay.
- A random crowd of 123 visits on both roads, with replays, skips and shared player numbers. Its 1,771
  entrances and 370,000 frames were checked against a separate model of the rules.
- Replays recorded in bursts, a broker that's paused for 3 seconds during one, and frames over the rate.
- Random, empty and oversized datagrams, extreme positions and times, odd names, and a stream of
  refused joins beside 992 games.
- Bad options and levels files, and a level of 5,000 checkpoints (0.35 s to start, and 228 MB).

Nothing stopped the broker. I didn't run the gate or slow/longest_runs.sh. There were two bugs.

### Bug 1: a stranger's runs stall the broker for everyone, in every level
**Input.** Use `--replays 32`, with the example level as level 1 and a copy of it as level 2. In level
1, 32 games with different player numbers each send these frames at 59 a second, and then leave. That
fits in one address's quota, and takes under 5 minutes. Each is (checkpoint, x, y):

    frames = [(0, 0, 0), (1, 1000, 0)]
    for offset in (0, 40):
        for y in range(200, 420):
            frames += [(1, 1510, 250), (1, 1000, y)]
            frames += [(1, 1000, y + offset + i) for i in range(1, 39)]
    frames = frames[:17000] + [(3, 3000, 0), (4, 4000, 0)]

Then 640 games with limit 8 and one player number join level 1, and send a frame a second. Some stand
at the fork, (1, 1000, 0), and the rest at the finish. In level 2, Bob shows Cy, who sends 20 frames a
second.

**Right answer.** Bob gets Cy's frames at once, since the load is within every limit. With 32 plain
runs of the same length, and 960 games at the fork, he got all of them, within 28 ms.

**What it did.** Over 20 seconds each:

| Games at the fork | Of Cy's 400 frames, Bob got | Median delay | Worst |
|-|-|-|-|
| 0 | all | 0 | 0.01 s |
| 8 | 396 | 0 | 0.16 s |
| 64 | 169 | 0.8 s | 1.3 s |
| 256 | 129 | 1.1 s | 4.0 s |

The runs' senders had left by then. In an earlier try with similar runs, 64 games at the fork and no
other crowd delayed Cy's frames by 0.5 s at the median, and 1.2 s at worst. So one address is enough.
I saw this only with made-up runs.

### Bug 2: a player who jumps between two close branches races people on a distant third
**Input.** This level has a floor, a ledge 100 units above it, and a shaft that goes straight down:

    [{"id": 1,
      "checkpoints": [{"x": 0, "y": 0}, {"x": 4000, "y": 0}, {"x": 4000, "y": 100}, {"x": 0, "y": -4000}],
      "legs": [{"from": 0, "to": 1, "par_ms": 40000},
               {"from": 0, "to": 2, "par_ms": 40000, "via": [{"x": 50, "y": 100}]},
               {"from": 0, "to": 3, "par_ms": 40000}]}]

Three games join in this order, and send 20 frames a second at checkpoint 0. After t seconds, Cy (limit
1) is at (0, -200 - 100t), and Dee is at (300 + 100t, 0). Bob (limit 1) is at x = 100t, and jumps 80
units high every 0.8 seconds.

**Right answer.** Cy exits with reason 2 when his minimum stay is up, and Bob gets Dee, who's 3 seconds
ahead on his own floor. That's what happens if Bob doesn't jump. SPEC.md asks for rivals on the same
branch, and README.md and NOTES.md excuse only the two close ones: Bob "races people on both".

**What it did.** Bob and Cy still showed each other when the try ended at 30 seconds, over 4,000 units
apart, and Bob never got Dee. NOTES.md's "until then it's on every branch" describes this, but I can't
see an owner wanting it for a whole leg.

In a like level whose third leg went up, Bob spent 2 seconds on that leg, and then dropped to the floor
and ran on, jumping. He kept his ghost from the third leg for the remaining 28 seconds.

### For the owner to decide
I saw each of these. All but the last follow from rules that are written down.
- **An early skip isn't prompt.** A skip 0.4 s after the entrance got its exit 4.6 s later, with frames
  until then. The ticket says "promptly", and a rude name is likeliest to be skipped at once. This is
  the open question in NOTES.md.
- **A skipped person can come straight back.** Cy rejoined with a new player number, which his game
  chooses, and Bob got him at the next review.
- **A skipped ghost may never exit.** With `--min-stay 30s` and limit 8, Bob skipped his first ghost
  once, and then over 32 other people. It was still there after its stay. A game that repeats its skip,
  as PROTOCOL.md says to, is safe.
- **Games that wait at the start stop all recording.** With 64 standing there, which is one address's
  quota, Ann's finished run wasn't kept, and nobody was told.
- **Names reach other games as sent,** including an escape sequence and a NUL.
- **A frame that NOTES.md calls late can be forwarded.** Frame 1081 was forwarded after frame 1098 had
  been dropped as over the rate. No ghost goes back in time by it, so the note may be what to change.
