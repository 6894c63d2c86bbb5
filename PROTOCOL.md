# The protocol

Each message is one UDP datagram. Numbers are big-endian. Every message begins with the same 12
bytes: the text `GR1`, one letter for its kind, and a `u64` ticket. Games send capital letters, and
the broker sends small ones. The broker ignores a datagram that isn't exactly one of these.

| Kind | Message | Fields after the ticket |
|-|-|-|
| `H` | hello | `u64` nonce. The ticket is 0 |
| `t` | ticket | `u64` nonce, from the hello |
