# The protocol

Each message is one UDP datagram. Numbers are big-endian. Every message begins with the same 12
bytes: the text `GR1`, one letter for its kind, and a `u64` ticket. Games send capital letters, and
the broker sends small ones. The broker ignores a datagram that isn't exactly one of these, or has a
field out of range.

| Kind | From a game | Fields after the ticket |
|-|-|-|
| `H` | hello | `u64` nonce. The ticket is 0 |
| `J` | join | `u64` nonce, `u64` player, `u16` level, `u8` limit (0 to 8), name (0 to 32 bytes of UTF-8) |
| `F` | frame | `u32` number, `u16` checkpoint, `u32` checkpoint time in ms, `i32` x, `i32` y, pose (0 to 64 bytes) |
| `E` | entrance seen | `u64` appearance |
| `X` | exit seen | `u64` appearance |
| `S` | skip | `u64` appearance |
| `L` | leave | none |

| Kind | From the broker | Fields after the ticket |
|-|-|-|
| `t` | ticket | `u64` nonce, from the hello |
| `w` | welcome | none |
| `r` | refusal | `u8` reason: 1 no session, 2 unknown level, 3 unknown checkpoint, 4 full |
| `e` | entrance | `u8` slot, `u64` appearance, name |
| `p` | replay's entrance | the same as `e`, with the recorded player's name |
| `x` | exit | `u8` slot, `u64` appearance, `u8` reason: 1 left the level, 2 other branch, 3 replaced or withdrawn, 4 skipped |
| `f` | ghost's frame | `u8` slot, `u64` appearance, `u32` number, `i32` x, `i32` y, pose |

## Joining a level
1. Choose a new random nonce, and send a hello. Take the ticket from the reply that has your nonce.
2. Send a join with that ticket and nonce within 2 seconds, and wait for the welcome. From then on,
   ignore any datagram that has another ticket.

Repeat either message if its reply doesn't come. `player` is a random number that the game makes
once and saves. Others never see it, and it's how the broker knows your own ghost after a restart.
`limit` is how many ghosts you can show.

A ticket is for one visit to one level, from one address and port. To change level, send a leave,
fade out every ghost and start again. Do the same on refusal 1, which means that the ticket is too
old or was used for a different join, the session timed out, your address changed or the broker
restarted. Refusal 4 is worth another try in a few seconds. Refusals 2 and 3 mean that the game and
the levels file disagree.

## Playing
Send up to 60 frames a second, numbered from 1. Keep sending while the game is paused, since a game
that sends no frame for 5 seconds has left. A leave gets no reply, and if it's lost, that timeout
does its job.

Every frame repeats the last checkpoint that the player reached and what the run's clock read then,
so no checkpoint time is lost with a datagram. At the start, both are 0. The pose is yours to define,
for a sprite, a facing or a timestamp, and is passed on unchanged.

## Showing ghosts
Keep `limit` slots, numbered from 0. Each has an appearance number, which starts at 0, and may have a
ghost. The network can still repeat or reorder what the broker sends, so go by those numbers:

| On | If its appearance is | Then | Always answer |
|-|-|-|-|
| entrance | above the slot's | store that number, and fade the ghost in at its first frame | entrance seen |
| exit | the slot's, or above | store that number, and fade out the slot's ghost, if it has one | exit seen |
| ghost's frame | the slot's, and the slot has a ghost | draw it, unless you've drawn a higher frame number | nothing |

The broker repeats a notice five times a second until you answer it. A ghost's frames start when its
entrance has been answered, and stop before its exit is sent. Its slot is used again only when the
exit has been answered.

A broker that's run with `--replays` may also show a replay of another player's recent run. Its
entrance is a `p`, so that you can tint it. Otherwise treat that just as an `e`, and answer it with an
`E`, which starts the playback. Its frames have the numbers that they were recorded with, so they
begin partway through, and after the last it exits with reason 1. A `p` that's still unanswered 5
seconds after it was first sent is withdrawn, by an exit with reason 3.

If the broker stops, no exits come. So if you have ghosts and hear nothing for 10 seconds, fade them
out and join again.

## Skipping a ghost
To be rid of a ghost, live or replay, send a skip with its appearance. A skip has no reply of its own,
so repeat it until the exit comes, and answer that as usual. Its reason is 4, unless the ghost was
already on its way out.

- The exit comes within about 200 ms, except that a ghost still has the broker's minimum stay, which
  is 5 seconds by default. Its frames go on until then, so hide it if you like.
- You may skip in place of answering an entrance. That exit doesn't wait, and you get no frames.
- You skip the person. Neither they nor their replays are picked for you again in this visit, under
  any name, while they're among the last 32 that you've skipped.
- A skip counts until you've answered that appearance's exit. Any other is ignored.
- Like an `E`, it has to come from your own address and port, and doesn't keep your session alive.
