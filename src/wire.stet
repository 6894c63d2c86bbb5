// Reads and writes the datagrams that PROTOCOL.md describes.
import cursor
import ./levels { Point }
import ./lineups { ExitReason, Limit, PlayerId, SlotNumber }
import ./messages { Frame, Join, Name, Outgoing, Pose, Refusal, Reply, Request }
import ./runners { Sighting }
import ./tickets { Ticket }

const prefix = "GR1"

// Any longer datagram is dropped unread.
pub const max_request_size = 128

// Anyone can get a ticket or a refusal sent to a forged address. Neither is longer than this, and
// no request that gets a reply is shorter, so the broker can't be used to multiply a flood.
const max_size_to_strangers = 20

type Malformed {}

// Returns none for anything but exactly one well-formed request.
pub fn parse(datagram: [u8]) -> (Ticket, Request)? {
  claim if result is some((_, request)) and request is not :leave {
    datagram.size >= max_size_to_strangers
  }

  var fields = cursor.new(try datagram.strip_prefix(prefix))
  message = read_message(edit fields) catch _ { return none }
  if fields.is_at_end() { message } else { none }
}

fn read_message(edit fields: cursor.Cursor) -> (Ticket, Request) {
  kind = fields.u8()
  ticket = Ticket(fields.be64())
  request: Request = match kind {
    'H' if ticket == Ticket(0) => :hello(fields.be64())
    'J' => :join(read_join(edit fields))
    'F' => :frame(read_frame(edit fields))
    'E' => :entrance_seen(fields.be64())
    'X' => :exit_seen(fields.be64())
    'S' => :skip(fields.be64())
    'L' => :leave
    else => fail Malformed {}
  }

  (ticket, request)
}

fn read_join(edit fields: cursor.Cursor) -> Join {
  nonce = fields.be64()
  player = PlayerId(fields.be64())
  level = fields.be16()
  limit = Limit.of(fields.u8()) else fail Malformed {}
  text = fields.bytes(fields.remaining()).utf8() else fail Malformed {}
  Join { nonce, player, level, limit, name: Name.of(text) else fail Malformed {} }
}

fn read_frame(edit fields: cursor.Cursor) -> Frame {
  number = fields.be32()
  checkpoint = fields.be16()
  checkpoint_ms = fields.be32()
  x = i32.wrap(fields.be32())
  y = i32.wrap(fields.be32())
  pose = Pose.of(copy fields.bytes(fields.remaining())) else fail Malformed {}
  Frame { number, sighting: Sighting { checkpoint, checkpoint_ms, position: Point { x, y } }, pose }
}

pub fn encode(ticket: Ticket, reply: Reply) -> List<u8> {
  claim if reply is :ticket(_) | :welcome | :refusal(_) { result.size <= max_size_to_strangers }

  var bytes = copy prefix.bytes
  bytes.push(kind_of(reply))
  bytes.put_be64(u64(ticket))
  match reply {
    :ticket(nonce) => bytes.put_be64(nonce)
    :welcome => {}
    :refusal(reason) => bytes.push(refusal_code(reason))
    :entrance(slot, appearance, name) | :replay_entrance(slot, appearance, name) => {
      put_stay(edit bytes, slot, appearance)
      bytes.extend(name)
    }
    :exit(slot, appearance, reason) => {
      put_stay(edit bytes, slot, appearance)
      bytes.push(exit_code(reason))
    }
    :ghost_frame(slot, appearance, frame) => {
      put_stay(edit bytes, slot, appearance)
      bytes.put_be32(frame.number)
      bytes.put_be32(u32.wrap(frame.sighting.position.x))
      bytes.put_be32(u32.wrap(frame.sighting.position.y))
      bytes.extend(frame.pose)
    }
  }

  bytes
}

// Returns the datagrams back to back, and the size of each.
pub fn encode_all(outgoing: [Outgoing]) -> (List<u8>, List<Int>) {
  var bytes = List<u8>(), sizes = List<Int>()
  for each in outgoing {
    datagram = encode(each.to, each.reply)
    bytes.extend(datagram)
    sizes.push(datagram.size)
  }

  (bytes, sizes)
}

fn put_stay(edit bytes: List<u8>, slot: SlotNumber, appearance: u64) {
  bytes.push(u8(slot))
  bytes.put_be64(appearance)
}

table kind_of(reply: Reply) -> u8 {
  :ticket(_)                => 't'
  :welcome                  => 'w'
  :refusal(_)               => 'r'
  :entrance(_, _, _)        => 'e'
  :replay_entrance(_, _, _) => 'p'
  :exit(_, _, _)            => 'x'
  :ghost_frame(_, _, _)     => 'f'
}

table refusal_code(reason: Refusal) -> u8 {
  :no_session         => 1
  :unknown_level      => 2
  :unknown_checkpoint => 3
  :full               => 4
}

table exit_code(reason: ExitReason) -> u8 {
  :left_level   => 1
  :other_branch => 2
  :replaced     => 3
  :withdrawn    => 3
  :skipped      => 4
}
