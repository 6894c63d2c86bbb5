// What games and the broker say to each other. wire.stet turns these into bytes and back.
import ./levels { LevelId }
import ./lineups { ExitReason, Limit, PlayerId, SlotNumber }
import ./runners { Sighting }
import ./tickets { Ticket }

pub type Name = Text where it.size <= 32

// The game's own data, such as a sprite and which way it faces. The broker only passes it on.
pub type Pose = List<u8> where it.size <= 64

// `nonce` is the one from the hello that got the ticket.
pub data Join { nonce: u64, player: PlayerId, level: LevelId, limit: Limit, name: Name }

// A game numbers its frames from 1.
pub data Frame { number: u32, sighting: Sighting, pose: Pose }

// What a game sends.
pub type Request =
  | hello(nonce: u64)
  | join(Join)
  | frame(Frame)
  | entrance_seen(appearance: u64)
  | exit_seen(appearance: u64)
  | skip(appearance: u64)
  | leave

pub type Refusal = no_session | unknown_level | unknown_checkpoint | full

// What the broker sends.
pub type Reply =
  | ticket(nonce: u64)
  | welcome
  | refusal(Refusal)
  | entrance(slot: SlotNumber, appearance: u64, name: Name)
  | replay_entrance(slot: SlotNumber, appearance: u64, name: Name)
  | exit(slot: SlotNumber, appearance: u64, ExitReason)
  | ghost_frame(slot: SlotNumber, appearance: u64, Frame)

pub data Outgoing { to: Ticket, reply: Reply }
