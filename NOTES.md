# Notes

## Open questions
- **What is a late frame?** Here it's one whose number isn't above every number that the broker has
  had from that game: a repeat, or one that was overtaken. A frame that's slow but in order is still
  forwarded, since it's the newest position that anyone has.
- **Who knows a level's routes?** The spec doesn't say, so the operator lists them in a file. Games
  can't add a level.
- **May anyone play?** Yes. There are no accounts or encryption, and the broker believes the times
  and positions that a game reports. By default 16 addresses can fill it, and a name reaches other
  games as it was sent, even with control characters.
- **Can branches be within two jumps' height of each other?** If so, a player who jumps every second
  is never nearest to one for long enough to have taken it, and gets ghosts from both. Going by the
  branch that's nearest most often would put a high jumper on the wrong one. Games could settle it
  by saying in each frame whether the player is on the ground.
- **Do routes from different checkpoints meet before the next one?** Runners who came by different
  ones aren't rivals until one reaches the next checkpoint, even side by side. The levels file could
  instead list junctions that aren't checkpoints.
- **Should the minimum stay run from a ghost's first frame?** It runs from the game's acknowledgment,
  so a ghost is on screen for less, by the wait for its next frame. The alternative would let a ghost
  that has gone silent hold a slot for longer.

## Rules that must always hold
1. I never get my own ghost, even if I restart the game while the broker still remembers my last run.
2. I never have more ghosts than the limit that I asked for.
3. A ghost that has faded in stays for the minimum time, unless its player leaves the level.
4. I get a ghost's frames only between its entrance notice and its exit notice.
5. A ghost never jumps back in time: late frames are dropped.
6. A new ghost is on my branch of my level, and one is just ahead of me when that's possible.
7. Nobody can use the broker to flood an address that didn't ask for ghosts.

## Other rules
- Gaps are in par time, along the quickest route from one runner to the other. Two runners are on the
  same branch if there is such a route. So someone before a fork can race people on either side.
- A runner has taken a leg once it's a second of par along it and has been nearest to it for a
  second. Until then it's on every branch from its checkpoint. It changes leg in the same way.
- A game that joins partway along a leg is on that leg from its first frame.
- Legs out of one checkpoint that are equally near, to within a unit, are taken together. A runner on
  such a stretch races people on any of those legs, and on no other.
- Pace is par time over actual time, and the latest leg counts for half. It's par until a leg has
  been finished, and a restart doesn't reset it.
- The best rival has the smallest sum of the gap now and the gap that the difference in pace would
  open in 10 seconds. There's no greatest distance: a far ghost is better than none.
- "Just ahead" is up to 5 seconds ahead. A ghost that's already shown gets a second of slack at each
  end before it's swapped for that reason.
- A ghost is otherwise swapped only if its sum is over one and a half times the newcomer's, plus a
  second. The only ghost that's ahead gives way only for another that's ahead.
- A lineup changes by at most one pick every 200 ms, and has no swap for 2 seconds after an entrance.
- A ghost on another branch fades out when its minimum stay is up, even with nobody to replace it.
- A runner who hasn't moved for 3 seconds isn't picked, and as a ghost is the first to be replaced.
- A game gets no ghosts, and is nobody's ghost, until its first frame. Nobody is shown twice at once.
- Frames beyond 60 a second, after a burst of 30, are dropped. Late frames don't count toward that,
  but they do keep a session alive.
- A game that has left counts toward the quotas until 5 seconds after its last frame or its join.
