// Reads and writes the datagrams that PROTOCOL.md describes.
import cursor
import ./tickets { Ticket }

const prefix = "GR1"

// Any longer datagram is dropped unread.
pub const max_request_size = 128

// What a game sends.
pub type Request = hello(nonce: u64)

// What the broker sends. Every reply also carries the ticket of the game that it's for.
pub type Reply = ticket(nonce: u64)

type Malformed {}

// Returns none for anything but exactly one well-formed request.
pub fn parse(datagram: [u8]) -> Request? {
  var fields = cursor.new(try datagram.strip_prefix(prefix))
  request = read_request(edit fields) catch _ { return none }
  if fields.is_at_end() { request } else { none }
}

fn read_request(edit fields: cursor.Cursor) -> Request {
  match fields.u8() {
    'H' => {
      _ = fields.be64()  // This padding makes a hello as long as its reply.
      :hello(fields.be64())
    }
    else => fail Malformed {}
  }
}

pub fn encode(ticket: Ticket, reply: Reply) -> List<u8> {
  match reply {
    :ticket(nonce) => {
      var bytes = header('t', ticket)
      bytes.put_be64(nonce)
      bytes
    }
  }
}

fn header(kind: u8, ticket: Ticket) -> List<u8> {
  var bytes = copy prefix.bytes
  bytes.push(kind)
  bytes.put_be64(u64(ticket))
  bytes
}
