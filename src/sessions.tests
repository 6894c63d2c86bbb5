import net { fake_sender }
import ./samples { start }

fn peer(address: Str, port: u16 = 5000) -> net.Peer {
  fake_sender((addr.parse(address) else panic("not an address")).bytes(), port)
}

// Whether a game at `second` may join, once one at `first` has used up its address's quota.
fn may_follow(first: net.Peer, second: net.Peer) -> Bool {
  var sessions = Sessions.new(Quotas { in_all: 10, per_address: 1 })
  sessions.begin(Ticket(1), first, start)
  sessions.has_room_for(second)
}

fn share_a_quota(a: Str, b: Str) -> Bool { not may_follow(peer(a), peer(b, port: 5001)) }

test share_a_quota {
  "192.0.2.1", "192.0.2.1"                          => true
  "192.0.2.1", "192.0.2.2"                          => false
  "2001:db8::1", "2001:db8::1"                      => true
  "2001:db8::", "2001:db8::ffff:ffff:ffff:ffff"     => true
  "2001:db8::ffff:ffff:ffff:ffff", "2001:db8:0:1::" => false
  "2001:db8::1", "a001:db8::1"                      => false
  "192.0.2.1", "::ffff:192.0.2.1"                   => true
  "::ffff:192.0.2.1", "::ffff:192.0.2.2"            => false
  "::ffff:192.0.2.1", "::1"                         => false
}

test "of an IPv6 address's 128 bits, the first 64 count toward its quota" {
  home = peer("2001:db8:1:2:3:4:5:6")
  for bit in 0..128 {
    var bytes = endpoint_of(home).address.bytes()
    bytes[bit / 8] ^= u8(0x80) >> (bit % 8)
    expect may_follow(home, fake_sender(bytes, 5000)) == (bit < 64)
  }
}

test "a /64 gets exactly its quota, and leaves the rest for others" {
  var sessions = Sessions.new(Quotas { in_all: 4, per_address: 3 })
  for n in u64(1)..=3 {
    expect sessions.has_room_for(peer("2001:db8::{n}"))
    sessions.begin(Ticket(n), peer("2001:db8::{n}"), start)
  }

  expect not sessions.has_room_for(peer("2001:db8::4"))
  expect sessions.has_room_for(peer("2001:db8:0:1::4"))
  sessions.begin(Ticket(4), peer("2001:db8:0:1::4"), start)
  expect not sessions.has_room_for(peer("192.0.2.1"))
}

test "a session belongs to one address and port, and not to its whole /64" {
  var sessions = Sessions.new(Quotas { in_all: 9, per_address: 9 })
  sessions.begin(Ticket(1), peer("2001:db8::1"), start)
  expect sessions.is_live(Ticket(1), peer("2001:db8::1"))
  expect not sessions.is_live(Ticket(1), each(peer("2001:db8::2"), peer("2001:db8::1", port: 5001)))
}

test "a game that has left holds its place until five seconds after its last frame" {
  var sessions = Sessions.new(Quotas { in_all: 9, per_address: 1 })
  home = peer("192.0.2.1")
  sessions.begin(Ticket(1), home, start)
  sessions.keep_alive(Ticket(1), start + 1s)
  sessions.end(Ticket(1))
  expect sessions.expire(start + 5.999s).is_empty() and not sessions.has_room_for(home)
  expect sessions.expire(start + 6s) == [Ticket(1)] and sessions.has_room_for(home)
}

test "a game may send a burst of 30 frames, and then 60 a second" {
  var sessions = Sessions.new(Quotas { in_all: 9, per_address: 9 })
  sessions.begin(Ticket(1), peer("192.0.2.1"), start)
  for _ in 0..30 { expect sessions.count_frame(Ticket(1), start) }
  expect not sessions.count_frame(Ticket(1), start)

  var counted = 0
  for ms in 1..=10_000 {
    if sessions.count_frame(Ticket(1), start + 1ms * ms) { counted += 1 }
  }

  expect counted == 600
}
