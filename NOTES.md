# Notes

## Open questions
- **Should two live visits with one player number replace each other,** as a person and their replay
  do? They don't, so after a game restarts, its old ghost keeps out the new one until it times out.

## Rules that must always hold
A ghost is either live or a replay, and these hold for both.

1. I never get my own ghost, or a replay of my own run, even after restarting my game.
2. I never have more ghosts than the limit that I asked for.
3. A ghost that has faded in stays for the minimum time, unless it's live and its player leaves.
4. I get a ghost's frames only between its entrance notice and its exit notice.
5. A ghost never jumps back in time: late frames are dropped.
6. A new ghost is on my branch of my level, and one is just ahead of me when that's possible
   without breaking rule 9 or 10. A ghost that's shown, or that a swap was made for, has a second of
   slack at each end.
7. Nobody can use the broker to flood an address that didn't ask for ghosts.
8. A replay shows only frames that its player really sent, in one finished run of my level, in order
   and each once.
9. A close live ghost never exits for a replay's sake, even if nobody is ahead. "Close" is moving, on
   my branch and within 5 seconds either way, inclusive.
10. None of the last 32 people that I skipped in this visit is picked for me again, live or as a
    replay.
11. My skips change nobody else's lineup, and nobody can skip for me.
12. Nobody can hold up my ghosts' frames by what they put in a recorded run.
13. A ghost that exits to make way is followed by the one that it made way for, unless that one can no
    longer be picked, or would leave no ghost within a second of being just ahead while someone else
    who can be picked is just ahead.
14. Someone who's just ahead of me isn't kept out by their own replay, or their replay by them, for
    longer than by any other ghost.

## Other rules
- A frame is late if its number isn't above every number that the broker has had from that game. One
  that's slow but in order is still forwarded.
- The operator lists the levels and their routes in a file. Games can't add one.
- Anyone may play. There are no accounts or encryption, the broker believes the times and positions
  that a game reports, and a name reaches other games as it was sent.
- The minimum stay runs from the game's acknowledgment of the entrance, not the ghost's first frame.
- Gaps are in par time, along the quickest route from one runner to the other. Two runners are on the
  same branch if there is such a route. So someone before a fork can race people on either side.
- A runner has taken a leg once it's a second of par along it and has been nearest to it for a
  second. Until then it's on every branch from its checkpoint that it hasn't left, by README.md's rule
  for close branches. It changes leg in the same way.
- Runners who came by different checkpoints aren't rivals until one reaches the next, even side by
  side.
- A game that joins partway along a leg is on that leg from its first frame. Until it has taken one,
  it's on each that it has been nearest to in the last second.
- Legs out of one checkpoint that are equally near, to within a unit, are taken together. A runner on
  such a stretch races people on any of those legs, and on no other.
- Pace is par time over actual time, and the latest leg counts for half. It's par until a leg has
  been finished, and a restart doesn't reset it.
- The best rival has the smallest sum of the gap now and the gap that the difference in pace would
  open in 10 seconds. There's no greatest distance: a far ghost is better than none.
- "Just ahead" is up to 5 seconds ahead. A ghost that's already shown gets a second of slack at each
  end before it's swapped for that reason.
- A ghost is otherwise swapped only if its sum is over one and a half times the newcomer's, plus a
  second. The only ghost that's ahead gives way only for another that's ahead.
- A swap's newcomer takes the first slot that comes free. If rule 13 passes them over at the review
  after the exit is answered, the slot is filled like any other, and they have no claim on a later one.
- A lineup changes by at most one pick every 200 ms, and has no swap for 2 seconds after an entrance.
- A ghost on another branch fades out when its minimum stay is up, even with nobody to replace it.
- A runner who hasn't moved for 3 seconds isn't picked, and as a ghost is the first to be replaced.
- A game gets no ghosts, and is nobody's ghost, until its first frame. Nobody is shown twice at once.
- Frames beyond 60 a second, after a burst of 30, are dropped. Late frames don't count toward that,
  but they do keep a session alive.
- A game that has left counts toward the quotas until 5 seconds after its last frame or its join.

## Recording runs
- `--replays` is how many runs each level keeps, from 0 to 32. With 0, nothing is recorded.
- A run begins with a visit's first frame at checkpoint 0, and afresh whenever its checkpoint returns
  to 0. It finishes with its first frame at a checkpoint that has no leg out. Frames that are late,
  over the rate or at an unknown checkpoint aren't part of it.
- It's abandoned if its player leaves first, it lasts over 5 minutes, or its checkpoint changes to one
  that no leg leads to from the last. Which leg the runner seemed to be on doesn't matter.
- At most 64 runs are recorded at once, over all levels. One that begins beyond that isn't recorded,
  even if room comes up later.
- A level keeps its most recently finished runs, with only the latest from each player.

## Replays
- Each viewer has its own playback. It starts from the run's first frame that's 2 to 5 seconds ahead
  of the viewer, inclusive, on the viewer's branch, when it's picked. A run isn't offered if it has
  no such frame, or less than the minimum stay remains from there. README.md gives the search's limit.
- A replay has the place, pace and idleness that its runner had at the frame that was sent last, or
  until then at the one that it starts from.
- It's picked and swapped like a live ghost, but its sum has 5 seconds added. In a tie, for a slot or
  to keep one, live wins, and then the newer run.
- A close live ghost is compared only with live newcomers. Once it has made way for one, the next
  pick is live if any live runner can be picked, even if only a replay is just ahead.
- A player and their replay are one person, so a lineup has only one of them. Either is swapped for the
  other by the usual rules, even if there are free slots. It enters once the exit has been answered.
  A player's newer run replaces their older one in the same way.
- After a replay's exit is first sent, that run isn't offered to that visit for 10 seconds.
- Playback begins when the entrance is acknowledged. Frames keep their numbers, positions and poses,
  and the timing with which they arrived, to within 50 ms. An overloaded broker sends them late, and
  skips none.
- An entrance that's still unanswered 5 seconds after it was first sent is withdrawn at the next
  review, by an exit with reason 3, and lets go of its run. A live entrance is never withdrawn.
- After its last frame, a replay exits with reason 1. It plays on if its player leaves, or if the
  level stops keeping that run.
- Replays don't count toward the quotas.

## Skips
- A skipped ghost exits with reason 4 at the next review, even if nobody can replace it. If it's within
  its minimum stay, it exits when that's up or its player leaves, and its frames go on until then.
- A skip may take the place of the answer to an entrance. That ghost has no stay and no frames, even
  if the entrance is answered afterward.
- A skip counts until that appearance's exit has been answered, and a skip of any other appearance is
  ignored. It doesn't change an exit that was already sent, or that's due because the player had left.
- A skip is of the person, by their player number, whatever their name or visit.
- A visit remembers the last 32 people that it skipped, and a new visit starts with none. A repeated
  skip takes no more room, but makes that person the latest. Someone who's forgotten while their exit
  waits for a long minimum stay keeps their slot, until the skip is repeated.
- A skipped ghost's slot is filled like any free one, so a replay may follow a close live ghost.
- A skip doesn't keep a session alive. From any address but the game's own, it gets refusal 1.
