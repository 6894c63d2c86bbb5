# The protocol

Each message is one UDP datagram. Numbers are big-endian. Every message begins with the same 12
bytes: the text `GR1`, one letter for its kind, and a `u64` ticket. Games send capital letters, and
the broker sends small ones. The broker ignores a datagram that isn't exactly one of these, or has a
field out of range.

| Kind | From a game | Fields after the ticket |
|-|-|-|
| `H` | hello | `u64` nonce. The ticket is 0 |
| `J` | join | `u64` nonce, `u64` player, `u16` level, `u8` limit (0 to 8), name (0 to 32 bytes of UTF-8) |
| `F` | frame | `u32` number, `u16` checkpoint, `u32` checkpoint time in ms, `i32` x, `i32` y, pose (0 to 64 bytes) |
| `E` | entrance seen | `u64` appearance |
| `X` | exit seen | `u64` appearance |
| `L` | leave | none |

| Kind | From the broker | Fields after the ticket |
|-|-|-|
| `t` | ticket | `u64` nonce, from the hello |
| `w` | welcome | none |
| `r` | refusal | `u8` reason: 1 no session, 2 unknown level, 3 unknown checkpoint, 4 full |
| `e` | entrance | `u8` slot, `u64` appearance, name |
| `x` | exit | `u8` slot, `u64` appearance, `u8` reason: 1 left the level, 2 other branch, 3 replaced |
| `f` | ghost's frame | `u8` slot, `u64` appearance, `u32` number, `i32` x, `i32` y, pose |
