// These tests hand requests straight to the server, since main.tests' games can't send at the frame
// rate.
import fake_net
import ./levels { Level }
import ./lineups { Limit, PlayerId }
import ./runs { Capacity }
import ./samples { frame_at, start }

with fake_net

data Game { peer: net.Peer, ticket: Ticket }

// Returns the kind of each datagram that the server sends because of this request.
fn Server.hear(edit self, game: Game, request: Request, after: Duration = 0s) -> List<u8> {
  earlier = Udp.reply.calls.size
  @obey(game.peer, game.ticket, request, start + after)
  Udp.reply.calls[earlier..].map(call => call.args.bytes[3])
}

// A game that restarts has a new `nonce`.
fn Server.join(edit self, player: u8, limit: Limit, nonce: u64 = 7, after: Duration = 0s) -> Game {
  peer = net.fake_sender([127, 0, 0, player], 5000)
  game = Game { peer, ticket: @issuer.issue(sessions.endpoint_of(peer), nonce, start + after) }
  join = Join { nonce, player: PlayerId(player), level: 1, limit, name: "p{player}" }
  expect @hear(game, :join(join), after) == ['w']
  game
}

fn Server.add_game(edit self, player: u8) -> Game {
  game = @join(player, limit: 1)
  expect @hear(game, :frame(frame_at(1, 100))).is_empty()
  game
}

fn new_server(level: Level, runs_kept: Capacity = 0) -> Server {
  broker = Broker.new(Map.of_pairs([(1, level)]), 5s, runs_kept)
  Server.new(net.listen_udp("127.0.0.1", 8090), broker, Quotas { in_all: 3, per_address: 3 })
}

// Returns a server, and a game that one other is showing.
fn watched_game(runs_kept: Capacity = 0) -> (Server, Game) {
  var server = new_server(samples.forked_level(), runs_kept)
  ann = server.add_game(1)
  bob = server.add_game(2)
  server.review(start)
  expect server.hear(ann, :entrance_seen(1)).is_empty()
  (server, bob)
}

test "a network that repeats a game's frames doesn't use up its frame rate" {
  var (server, bob) = watched_game()
  for number in u32(2)..150 {
    expect server.hear(bob, :frame(frame_at(number - 1, 100)), 17ms * number).is_empty()
    expect server.hear(bob, :frame(frame_at(number, 100)), 17ms * number) == ['f']
  }
}

test "a frame that's over the rate or refused makes no other late" {
  var (server, bob) = watched_game()
  expect server.hear(bob, :frame(frame_at(98, 100, checkpoint: 9))) fails :unknown_checkpoint
  for number in 2..=29 {
    expect server.hear(bob, :frame(frame_at(number, 100))) == ['f']
  }

  expect server.hear(bob, :frame(frame_at(99, 100))).is_empty()
  expect server.hear(bob, :frame(frame_at(30, 100)), 1s) == ['f']
}

test "a restarted game's new visit waits for its old ghost to time out" {
  var server = new_server(samples.straight_level()), notices = List<(Duration, Reply)>()
  var cy = server.join(1, limit: 0)
  bob = server.join(2, limit: 3)
  for tick in 0..400 {
    after = 50ms * tick
    number = if after <= 8s { tick + 1 } else { tick - 160 }
    _ = server.hear(cy, :frame(frame_at(number, 300 + 5 * tick)), after)
    _ = server.hear(bob, :frame(frame_at(tick + 1, 5 * tick)), after)
    if after == 8s { cy = server.join(1, limit: 0, nonce: 8, after: after) }
    if tick % 4 != 0 { continue }

    server.review(start + after)
    for notice in server.broker.notices() {
      notices.push((after, notice.reply))
      match notice.reply {
        :entrance(_, appearance, _) => _ = server.hear(bob, :entrance_seen(appearance), after)
        :exit(_, appearance, _) => _ = server.hear(bob, :exit_seen(appearance), after)
        else => panic("not a live ghost's notice")
      }
    }
  }

  expect notices == [
    (0s, :entrance(0, 1, "p1")),
    (13s, :exit(0, 1, :left_level)),
    (13.2s, :entrance(0, 2, "p1")),
  ]
}

test "a late frame still keeps its session alive" {
  var (server, bob) = watched_game()
  expect server.hear(bob, :frame(frame_at(1, 100)), 4s).is_empty()
  server.review(start + 8.9s)
  expect server.sessions.is_live(bob.ticket, bob.peer)
}

test "a skip doesn't keep its session alive" {
  var (server, bob) = watched_game()
  expect server.hear(bob, :skip(1), 4s).is_empty()
  server.review(start + 5s)
  expect not server.sessions.is_live(bob.ticket, bob.peer)
}

test "frames that were over the rate aren't replayed" {
  var (server, bob) = watched_game(runs_kept: 1)
  for number in u32(2)..=40 { _ = server.hear(bob, :frame(frame_at(number, 300))) }
  for index, checkpoint in [u16(1), 3, 4] {
    _ = server.hear(bob, :frame(frame_at(41 + index, 300, 0, checkpoint)), 5s)
  }

  _ = server.hear(bob, :leave, 5s)
  ann = server.broker.notices()[0].to
  server.broker.confirm_exit(ann, 1)
  server.broker.review(start + 5s)
  server.broker.confirm_entrance(ann, 2, start + 5s)
  played = server.broker.play(start + 5s) + server.broker.play(start + 10s)
  expect played.filter_map(each => if each.reply is :ghost_frame(_, _, sent) {
    some(Int(sent.number))
  } else {
    none
  }) == List.filled_by(29, i => i + 2) + [41, 42, 43]
}
