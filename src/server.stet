// The loop around the rules, which is the only code that uses the socket. One task does everything,
// so replies leave in the order that they were decided: no frame follows its ghost's exit.
import net
import tasks
import ./broker { Broker }
import ./messages { Join, Outgoing, Refusal, Reply, Request }
import ./sessions { Quotas, Sessions }
import ./tickets { Issuer, Ticket }
import ./wire

// How often lineups are reviewed, and unacknowledged notices are sent.
const review_period = 200ms

// How often replays' frames are sent, while any lineup has a replay.
const play_period = 5ms

pub type Server { socket: net.Socket, issuer: Issuer, sessions: Sessions, broker: Broker }
  // The broker's players are exactly the games that have joined, and haven't left or timed out.
  claim every ticket: Ticket {
    @broker.has(ticket) == (@sessions.player_at(ticket) is not none)
  }

pub fn Server.new(take socket: net.Socket, take broker: Broker, quotas: Quotas) -> Server {
  proved require every ticket: Ticket { not broker.has(ticket) }

  Server { socket, issuer: Issuer.new(), sessions: Sessions.new(quotas), broker }
}

// Returns true if it was canceled, and false if the socket failed.
pub fn Server.run(edit self) -> Bool {
  // A datagram is put down to its sender, and the time is read after it has arrived.
  claim before Server.handle(_, peer, _, now) {
    last Udp.receive returned :ok(_, sender)
      and sender == peer
      and last Clock.monotonic returned now
      and after Udp.receive returned _ { Clock.monotonic called }
  }

  claim before Server.review(_, now) { last Clock.monotonic returned now }
  claim before Server.play(_, now) { last Clock.monotonic returned now }

  var datagram = List<u8>(), next_review = Clock.monotonic(), next_round = next_review
  while not tasks.is_canceled() {
    time_left = next_round - Clock.monotonic()
    if time_left <= 0s {
      @play(Clock.monotonic())
      if next_review <= Clock.monotonic() {
        @review(Clock.monotonic())
        next_review = Clock.monotonic() + review_period
        @play(Clock.monotonic())  // A crowd's review takes long enough for more to come due.
      }

      next_round = if @broker.has_replays() {
        min(Clock.monotonic() + play_period, next_review)
      } else {
        next_review
      }

      continue
    }

    datagram.clear()
    received =
      tasks.limit_waits(time_left, () => Udp.receive(@socket, edit datagram, wire.max_request_size))
    match received {
      :ok(_, peer) => @handle(peer, datagram, Clock.monotonic())
      :refused | :timed_out | :canceled => {}
      :closed | :malformed => return false
    }
  }

  true
}

fn Server.review(edit self, now: MonotonicTime) {
  // A game that has gone quiet leaves, and no other does.
  claim every ticket: Ticket {
    @sessions.player_at(ticket)
      == if (old @sessions).is_quiet(ticket, now) {
        none
      } else {
        (old @sessions).player_at(ticket)
      }
  }

  claim never uses network except [Udp.reply]
  claim before Udp.reply(_, to, _) { (old self).has_player_at(to) }

  // The lineups are reviewed, and then every notice that's due is sent.
  claim Broker.notices called
  claim before Broker.review(_, at) { at == now }
  claim before Broker.end_stays(_, at) { at == now }
  claim before Broker.review(_, _) { Broker.end_stays(_, now) returned _ }
  claim before Broker.notices(_) { Broker.review(_, now) returned _ }
  claim after Broker.notices returned notices { Server.deliver(_, notices) returned _ }

  // They go out once, and nothing else does.
  claim never uses Udp.reply except [Server.deliver]
  claim before Server.deliver(_, notices) {
    last Broker.notices returned notices and not Server.deliver called
  }

  expired = @sessions.expire(now)
  for at, ticket in expired {
    invariant every other: Ticket {
      @broker.has(other) == ((old @broker).has(other) and not expired[..at].has(other))
    }

    @broker.leave(ticket)
  }

  @broker.end_stays(now)
  @broker.review(now)
  @deliver(@broker.notices())
}

fn Server.play(edit self, now: MonotonicTime) {
  claim never uses network except [Server.deliver_in_bursts]
  claim before Udp.reply_all(_, to, _, _) { (old self).has_player_at(to) }

  // The frames that have come due go out once, and nothing else does.
  claim Broker.play(_, now) called
  claim after Broker.play returned frames { Server.deliver_in_bursts(_, frames) returned _ }
  claim before Server.deliver_in_bursts(_, frames) {
    last Broker.play returned frames and not Server.deliver_in_bursts called
  }

  frames = @broker.play(now)
  @deliver_in_bursts(frames)
}

fn Server.handle(edit self, peer: net.Peer, datagram: [u8], now: MonotonicTime) {
  // A sender's address may be forged. Unless it's a player's, it gets one reply at most, which is
  // no longer than its request, and nobody else gets anything.
  claim never uses network except [Udp.reply]
  claim before Udp.reply(_, to, bytes) {
    if (old self).has_player_at(peer) {
      (old self).has_player_at(to)
    } else {
      to == peer and bytes.size <= datagram.size and not Udp.reply called
    }
  }

  // The broker's copies of a frame go out once. All else is a reply that says nothing of ghosts.
  claim never uses Udp.reply except [Server.deliver, Server.answer]
  claim before Server.deliver(_, copies) {
    Broker.publish returned copies and not Server.deliver called
  }

  // A game is welcomed only if the broker has agreed to this join's terms.
  claim before Server.send(_, _, _, reply) { reply is not :welcome or Broker.join returned _ }

  // Every request is acted on once, as it was sent.
  claim wire.parse(datagram) called
  claim after wire.parse returned parsed {
    if parsed is some((ticket, request)) { Server.obey(_, peer, ticket, request, now) called }
  }

  claim Server.obey.calls.size <= 1
  claim before Server.obey(_, sender, ticket, request, at) {
    sender == peer and at == now and wire.parse(datagram) returned some((ticket, request))
  }

  (ticket, request) = wire.parse(datagram) else return
  @obey(peer, ticket, request, now) catch reason { @answer(peer, ticket, :refusal(reason)) }
}

spec fn Server.has_player_at(self, peer: net.Peer) -> Bool {
  any ticket: Ticket { @sessions.player_at(ticket) == peer }
}

fn Server.obey(edit self, peer: net.Peer, ticket: Ticket, request: Request, now: MonotonicTime)
    fails Refusal {
  // Only a game itself can change anything about it, and it has to have joined.
  spec is_player = (old @sessions).player_at(ticket) == peer
  claim if not is_player and (fails or request is not :join(_)) { identical(self, old self) }
  claim every other: Ticket {
    other == ticket or @sessions.player_at(other) == (old @sessions).player_at(other)
  }

  // It starts playing only by sending back a ticket for its own address, and stops by saying so.
  claim match request {
    :join(join) if not is_player and succeeds => @sessions.player_at(ticket) == peer
      and not (old @sessions).has(ticket)
      and @issuer.accepts(ticket, sessions.endpoint_of(peer), join.nonce, now)
    :leave if is_player => @sessions.player_at(ticket) is none
    else => @sessions.player_at(ticket) == (old @sessions).player_at(ticket)
  }

  // The broker is told of every acknowledgment from a player, as it arrives, and of no others.
  claim before Broker.confirm_entrance(_, game, appearance, at) {
    is_player and game == ticket and request == :entrance_seen(appearance) and at == now
  }

  claim before Broker.confirm_exit(_, game, appearance) {
    is_player and game == ticket and request == :exit_seen(appearance)
  }

  claim if is_player and request is :entrance_seen(_) { Broker.confirm_entrance called }
  claim if is_player and request is :exit_seen(_) { Broker.confirm_exit called }

  // The same goes for skips, so nobody can skip for another game. They keep no session alive.
  claim before Broker.skip(_, game, appearance) {
    is_player and game == ticket and request == :skip(appearance)
  }

  claim if is_player and request is :skip(_) { Broker.skip called }
  claim if request is :skip(_) { identical(@sessions, old @sessions) }

  // A join or a frame reaches the broker as the game sent it.
  claim before Broker.join(_, game, join) { game == ticket and request == :join(join) }
  claim before Broker.publish(_, game, frame, at) {
    is_player and game == ticket and request == :frame(frame) and at == now
  }

  // Leaving cuts stays short, so no other request may do it, even to join again at once.
  claim before Broker.leave(_, game) { is_player and game == ticket and request is :leave }

  // A player's new frame is published unless it's over the rate, and all of its copies are sent.
  spec is_new_frame =
    request is :frame(sent) and sent.number > (old @broker).latest_frame_of(ticket)
  claim if is_player and is_new_frame {
    Sessions.count_frame returned false or Broker.publish called
  }

  claim after Broker.publish returned copies { Server.deliver(_, copies) returned _ }

  // Only a game's new frames count toward its rate, each of them once.
  claim before Sessions.count_frame(_, game, at) {
    is_player and is_new_frame and game == ticket and at == now and not Sessions.count_frame called
  }

  is_live = @sessions.is_live(ticket, peer)
  match request {
    :hello(nonce) =>
      @answer(peer, @issuer.issue(sessions.endpoint_of(peer), nonce, now), :ticket(nonce))
    :join(join) => {
      if is_live { @broker.join(ticket, join) } else { @admit(peer, ticket, join, now) }
      @answer(peer, ticket, :welcome)
    }
    :leave => if is_live {
      @sessions.end(ticket)
      @broker.leave(ticket)
    }
    :frame(_) | :entrance_seen(_) | :exit_seen(_) | :skip(_) if not is_live => fail :no_session
    :frame(frame) => {
      @sessions.keep_alive(ticket, now)
      if not @broker.is_late(ticket, frame) and @sessions.count_frame(ticket, now) {
        @deliver(@broker.publish(ticket, frame, now))
      }
    }
    :entrance_seen(appearance) => @broker.confirm_entrance(ticket, appearance, now)
    :exit_seen(appearance) => @broker.confirm_exit(ticket, appearance)
    :skip(appearance) => @broker.skip(ticket, appearance)
  }
}

fn Server.admit(edit self, peer: net.Peer, ticket: Ticket, join: Join, now: MonotonicTime)
    fails Refusal {
  is_genuine = @issuer.accepts(ticket, sessions.endpoint_of(peer), join.nonce, now)
  if not is_genuine or @sessions.has(ticket) { fail :no_session }
  if not @sessions.has_room_for(peer) { fail :full }
  @broker.join(ticket, join)
  @sessions.begin(ticket, peer, now)
}

fn Server.deliver(self, outgoing: [Outgoing]) {
  proved require every each in outgoing { @broker.has(each.to) }

  claim before Udp.reply(_, to, _) { @has_player_at(to) }

  // Each message is sent once, in order, to the address of the game that it's for.
  claim Udp.reply.calls.size == outgoing.size
  claim before Udp.reply(_, to, bytes) {
    outgoing.get(Udp.reply.calls.size) is some(each)
      and @sessions.player_at(each.to) == to
      and bytes == wire.encode(each.to, each.reply)
  }

  for each in outgoing { @send(@sessions.peer(each.to), each.to, each.reply) }
}

// Like `deliver`, but messages in a row for one game share a call, which is far less work.
fn Server.deliver_in_bursts(self, outgoing: [Outgoing]) {
  proved require every each in outgoing { @broker.has(each.to) }

  spec bursts = outgoing.chunks_by(each => each.to)
  claim never uses network except [Udp.reply_all]
  claim before Udp.reply_all(_, to, _, _) { @has_player_at(to) }
  claim Udp.reply_all.calls.size == bursts.size
  claim before Udp.reply_all(_, to, bytes, sizes) {
    bursts.get(Udp.reply_all.calls.size) is some(burst)
      and (every each in burst { @sessions.player_at(each.to) == to })
      and (bytes, sizes) == wire.encode_all(burst)
  }

  for burst in outgoing.chunks_by(each => each.to) {
    first = burst.first() else panic("no chunk is empty")
    (bytes, sizes) = wire.encode_all(burst)
    _ = Udp.reply_all(@socket, @sessions.peer(first.to), bytes, sizes)
  }
}

fn Server.answer(self, peer: net.Peer, ticket: Ticket, reply: Reply) {
  proved require reply is :ticket(_) | :welcome | :refusal(_)

  @send(peer, ticket, reply)
}

// A datagram that can't be sent is like one that's lost, which the protocol allows for.
fn Server.send(self, peer: net.Peer, ticket: Ticket, reply: Reply) {
  _ = Udp.reply(@socket, peer, wire.encode(ticket, reply))
}
