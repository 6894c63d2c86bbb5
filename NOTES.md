# Notes
These are the rules that must always hold, and the others that neither SPEC.md nor README.md gives.
README.md explains the terms, under "How it picks".

## Rules that must always hold
A ghost is either live or a replay, and these hold for both.

1. I never get my own ghost, or a replay of my own run, even after restarting my game.
2. I never have more ghosts than the limit that I asked for.
3. A ghost that has faded in stays for the minimum time, unless it's live and its player leaves.
4. I get a ghost's frames only between its entrance notice and its exit notice.
5. A ghost never jumps back in time, because late frames are dropped. A frame is late if its number
   isn't above every number that the broker has accepted from that visit, however long it took to
   come. A frame that's over the rate or refused isn't accepted, so it makes no other late.
6. A new ghost is on my branch of my level, and one is just ahead of me when that's possible without
   breaking rule 9 or 10. For this, a ghost that's shown and a successor have a second of slack at
   each end of "just ahead".
7. Nobody can use the broker to flood an address that didn't ask for ghosts.
8. A replay shows only frames that its player really sent, in one finished run of my level, in order
   and each once.
9. A close live ghost never exits for a replay's sake, even if only a replay is just ahead. It's
   compared only with live newcomers, and once it has made way for one, the next ghost to enter is live
   if any live runner can be picked. "Close" is moving, on my branch and within 5 seconds either way,
   inclusive.
10. None of the last 32 people that I skipped in this visit is picked for me again, live or as a
    replay.
11. My skips change nobody else's lineup, and nobody can skip for me.
12. Nobody can hold up my ghosts' frames by what they put in a recorded run.
13. A swap's successor takes the first slot that's free, unless they can no longer be picked or rule 6
    needs it for someone else. If they're passed over at a review when no exit with reason 3 is
    unanswered, the slot is filled like any other, and they have no claim on a later one.
14. Someone who's just ahead of me isn't kept out by their own double for longer than by any other
    ghost. One is swapped for the other by the usual rules, even if there are free slots, and enters
    once the exit has been answered.

## Frames and sessions
- A game gets no ghosts, and is nobody's ghost, until its first frame.
- Frames beyond 60 a second, after a burst of 30, are dropped. A late frame keeps a session alive.
- A game that has left counts toward the quotas until 5 seconds after its last frame or its join.
  Replays don't count toward them.

## Measuring
- Gaps are in par time, along the quickest route from one runner to the other. Two runners are on the
  same branch if there is such a route, so someone before a fork can race people on either side.
- Runners who came by different checkpoints aren't rivals until one reaches the next, even side by
  side.
- A runner has taken a leg once it's a second of par along it and has been nearest to it for a
  second. Until then it's on every branch from its checkpoint that it hasn't left, by README.md's rule
  for close branches. It changes leg in the same way.
- A game that joins partway along a leg is on that leg from its first frame. Until it has taken one,
  it's on each that it has been nearest to in the last second.
- Legs out of one checkpoint that are equally near, to within a unit, are taken together. A runner on
  such a stretch races people on any of those legs, and on no other.
- Pace is par time over actual time, and the latest leg counts for half. It's par until a leg has
  been finished, and a restart doesn't reset it.
- A runner who hasn't moved for 3 seconds is idle. An idle ghost is the first to be replaced.

## Picking
- The best rival has the smallest mismatch, which is the gap now plus the gap that the difference in
  pace would open in 10 seconds. There's no greatest distance: a far ghost is better than none.
- A replay is picked and swapped like a live ghost, but its mismatch has 5 seconds added. In a tie,
  for a slot or to keep one, live wins, and then the newer run.
- Unless it's idle or rule 6 needs its slot, a ghost is swapped only if its mismatch is over one and a
  half times the newcomer's, plus a second. The only ghost that's ahead gives way only for another
  that's ahead.
- A lineup changes by at most one pick every 200 ms, and has no swap for 2 seconds after an entrance.
- A ghost on another branch fades out when its minimum stay is up, even with nobody to replace it.

## Recording runs
- A run begins with a visit's first frame at checkpoint 0, and afresh whenever its checkpoint returns
  to 0. It finishes with its first frame at a checkpoint that has no leg out. Frames that are late,
  over the rate or at an unknown checkpoint aren't part of it.
- It's abandoned if its player leaves first, it lasts over 5 minutes, or its checkpoint changes to one
  that no leg leads to from the last. Which leg the runner seemed to be on doesn't matter.
- A run that begins while 64 are being recorded, over all levels, isn't recorded, even if room comes
  up later.
- A level keeps its most recently finished runs, with only the latest from each player.

## Replays
- Each viewer has its own playback. It starts from the run's first frame that's 2 to 5 seconds ahead
  of the viewer, inclusive, on the viewer's branch, when it's picked. A run isn't offered if it has
  no such frame, or less than the minimum stay remains from there.
- A replay has the place, pace and idleness that its runner had at the frame that was sent last, or
  until then at the one that it starts from.
- Playback begins when the entrance is acknowledged. Frames keep their numbers, positions and poses,
  and the timing with which they arrived, to within 50 ms. An overloaded broker sends them late, and
  skips none.
- After its last frame, a replay exits with reason 1. It plays on if its player leaves, or if the
  level stops keeping that run.
- A replay's entrance is withdrawn by an exit with reason 3. A live entrance is never withdrawn.
- After a replay's exit is first sent, that run isn't offered to that visit for 10 seconds.

## Skips
- A skipped ghost exits with reason 4, even if nobody can replace it. If it's within its minimum stay,
  it exits when that's up or its player leaves, and its frames go on until then.
- A skip may take the place of the answer to an entrance. That ghost has no stay and no frames, even
  if the entrance is answered afterward.
- A skip doesn't change an exit that's due because the player had left.
- A skip is of the person, by their player number, whatever their name or visit.
- A repeated skip takes no more room, but makes that person the latest of the 32. Someone who's
  forgotten while their exit waits for a long minimum stay keeps their slot, until the skip is repeated.
- A skipped ghost's slot is filled like any free one, so a replay may follow a close live ghost.
- A skip from any address but the game's own gets refusal 1.
