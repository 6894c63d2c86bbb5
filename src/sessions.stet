// The games that have joined: where each one is, and when it was last heard from.
import addr
import net
import rate_limit { Bucket, BucketLimit }
import ./tickets { Ticket }

const timeout = 5s

// A session outlasts its ticket, even if its game leaves at once. So a delayed copy of a join can't
// open it a second time, with its frame and appearance numbers back at the start.
claim timeout >= tickets.max_age

// Each frame may be copied to many games, so one game mustn't be able to send any number of them.
const frame_rate = BucketLimit { n: 60, per: 1s, burst: 30 }

pub data Quotas { in_all: Int, per_address: Int }

pub type Sessions { quotas: Quotas, open: Map<Ticket, Session> = Map() }

type Session { peer: net.Peer, heard_at: MonotonicTime, frames: Bucket, has_left: Bool = false }

pub fn Sessions.new(quotas: Quotas) -> Sessions { Sessions { quotas } }

// Whether this ticket has been used to join, even by a game that has left.
pub fn Sessions.has(self, ticket: Ticket) -> Bool { @open.has(ticket) }

// Whether `peer` is the game that joined with this ticket, and is still playing.
pub fn Sessions.is_live(self, ticket: Ticket, peer: net.Peer) -> Bool {
  @open.get(ticket) is some(session) and session.peer == peer and not session.has_left
}

// The address of the game that's playing with this ticket, if one is.
pub spec fn Sessions.player_at(self, ticket: Ticket) -> net.Peer? {
  if @open.get(ticket) is some(session) and not session.has_left { session.peer } else { none }
}

pub spec fn Sessions.is_quiet(self, ticket: Ticket, now: MonotonicTime) -> Bool {
  @open.get(ticket) is some(session) and now - session.heard_at >= 5s
}

pub fn Sessions.has_room_for(self, peer: net.Peer) -> Bool {
  network = network_of(peer)
  @open.size < @quotas.in_all
    and @open.count((_, session) => network_of(session.peer) == network) < @quotas.per_address
}

// One IPv6 customer has a whole /64, so that counts as one address.
fn network_of(peer: net.Peer) -> addr.Addr {
  match endpoint_of(peer).address.unmapped() {
    :v4(address) => :v4(address)
    :v6(high, _) => :v6(high, 0)
  }
}

pub fn endpoint_of(peer: net.Peer) -> addr.Endpoint {
  peer.endpoint() else panic("a UDP sender has an address")
}

pub fn Sessions.begin(edit self, ticket: Ticket, peer: net.Peer, now: MonotonicTime) {
  @open[ticket] = Session { peer, heard_at: now, frames: Bucket.full(frame_rate, now) }
}

pub fn Sessions.peer(self, ticket: Ticket) -> net.Peer {
  proved require @has(ticket)

  @open[ticket].peer
}

pub fn Sessions.end(edit self, ticket: Ticket) {
  proved require @has(ticket)

  @open[ticket].has_left = true
}

pub fn Sessions.keep_alive(edit self, ticket: Ticket, now: MonotonicTime) {
  proved require @has(ticket)

  @open[ticket].heard_at = now
}

// Returns false if this frame is over the game's rate.
pub fn Sessions.count_frame(edit self, ticket: Ticket, now: MonotonicTime) -> Bool {
  proved require @has(ticket)

  @open[ticket].frames.try_take(frame_rate, now) is :allowed
}

// Forgets the games that have gone quiet, and returns their tickets.
pub fn Sessions.expire(edit self, now: MonotonicTime) -> List<Ticket> {
  claim every ticket: Ticket { result.has(ticket) == (old self).is_quiet(ticket, now) }
  claim every ticket: Ticket {
    @open.get(ticket) == if result.has(ticket) { none } else { (old @open).get(ticket) }
  }

  expired = @open.keys().filter(ticket => now - @open[ticket].heard_at >= timeout)
  for ticket in expired { @open.swap_remove(ticket) }
  expired
}
