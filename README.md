# Live Ghost Runner Picker

A UDP broker that shows each player of a platform game a few live ghosts, chosen to make a close
race. [PROTOCOL.md](PROTOCOL.md) says what a game sends and receives.
