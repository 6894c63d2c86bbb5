// A sender's address can be forged, so a game has to show that it can hear us before it may join.
// It does that by sending back a ticket, which is a keyed hash of its address. Nothing is stored
// for a ticket, so forged requests for them can't fill any table.
import addr
import siphash

pub type Ticket = distinct u64

// A ticket is good in the period that it was issued in, and in the next.
const period = 2s
pub const max_age = period * 2

pub type Issuer { key: [u8; 16] }

pub fn Issuer.new() -> Issuer {
  var key = [u8(0); 16]
  key.copy_from(Random.bytes(16))
  Issuer { key }
}

// The game chooses `nonce`, so that each of its visits to a level gets a different ticket.
pub fn Issuer.issue(self, to: addr.Endpoint, nonce: u64, now: MonotonicTime) -> Ticket {
  var message = to.address.bytes()
  message.put_be16(to.port)
  message.put_be64(nonce)
  message.put_be64(u64((now - MonotonicTime.distant_past()) / period))
  Ticket(siphash.siphash(@key, message))
}

pub fn Issuer.accepts(
  self,
  ticket: Ticket,
  from: addr.Endpoint,
  nonce: u64,
  now: MonotonicTime,
) -> Bool {
  ticket == @issue(from, nonce, now) or ticket == @issue(from, nonce, now - period)
}
