# Notes

## Open questions
- **What is a late frame?** Here it's one whose number isn't above every number that the broker has
  had from that game: a repeat, or one that was overtaken. A frame that's slow but in order is still
  forwarded, since it's the newest position that anyone has.
- **Who knows a level's routes?** The spec doesn't say, so the operator lists them in a file. Games
  can't add a level.
- **May anyone play?** Yes. There are no accounts or encryption, and the broker believes the times
  and positions that a game reports.

## Rules that must always hold
1. I never get my own ghost, even if I restart the game while the broker still remembers my last run.
2. I never have more ghosts than the limit that I asked for.
3. A ghost that has faded in stays for the minimum time, unless its player leaves the level.
4. I get a ghost's frames only between its entrance notice and its exit notice.
5. A ghost never jumps back in time: late frames are dropped.
6. A new ghost is on my branch of my level, and one is just ahead of me when that's possible.
7. Nobody can use the broker to flood an address that didn't ask for ghosts.
