// These tests hand requests straight to the server, since a scene can't send at the frame rate.
import fake_net
import ./lineups { PlayerId }
import ./runs { Capacity }
import ./samples { frame_at, start }

with fake_net

data Game { peer: net.Peer, ticket: Ticket }

// Returns the kind of each datagram that the server sends because of this request.
fn Server.hear(edit self, game: Game, request: Request, after: Duration = 0s) -> List<u8> {
  earlier = Udp.reply.calls.size
  @obey(game.peer, game.ticket, request, start + after)
  Udp.reply.calls[earlier..].map(call => call.args.bytes[3])
}

fn Server.add_game(edit self, player: u8) -> Game {
  peer = net.fake_sender([127, 0, 0, player], 5000)
  game = Game { peer, ticket: @issuer.issue(sessions.endpoint_of(peer), 7, start) }
  join = Join { nonce: 7, player: PlayerId(player), level: 1, limit: 1, name: "" }
  expect @hear(game, :join(join)) == ['w']
  expect @hear(game, :frame(frame_at(1, 100))).is_empty()
  game
}

// Returns a server, and a game that one other is showing.
fn watched_game(runs_kept: Capacity = 0) -> (Server, Game) {
  socket = net.listen_udp("127.0.0.1", 8090)
  quotas = Quotas { in_all: 2, per_address: 2 }
  var server = Server.new(socket, Broker.new(samples.all_levels(), 5s, runs_kept), quotas)
  ann = server.add_game(1)
  bob = server.add_game(2)
  server.review(start)
  expect server.hear(ann, :entrance_seen(1)).is_empty()
  (server, bob)
}

test "a network that repeats a game's frames doesn't use up its frame rate" {
  var (server, bob) = watched_game()
  for number in u32(2)..150 {
    expect server.hear(bob, :frame(frame_at(number - 1, 100)), 17ms * number).is_empty()
    expect server.hear(bob, :frame(frame_at(number, 100)), 17ms * number) == ['f']
  }
}

test "a late frame still keeps its session alive" {
  var (server, bob) = watched_game()
  expect server.hear(bob, :frame(frame_at(1, 100)), 4s).is_empty()
  server.review(start + 8.9s)
  expect server.sessions.is_live(bob.ticket, bob.peer)
}

test "a skip doesn't keep its session alive" {
  var (server, bob) = watched_game()
  expect server.hear(bob, :skip(1), 4s).is_empty()
  server.review(start + 5s)
  expect not server.sessions.is_live(bob.ticket, bob.peer)
}

test "frames that were over the rate aren't replayed" {
  var (server, bob) = watched_game(runs_kept: 1)
  for number in u32(2)..=40 { _ = server.hear(bob, :frame(frame_at(number, 300))) }
  for index, checkpoint in [u16(1), 3, 4] {
    _ = server.hear(bob, :frame(frame_at(41 + index, 300, 0, checkpoint)), 5s)
  }

  _ = server.hear(bob, :leave, 5s)
  ann = server.broker.notices()[0].to
  server.broker.confirm_exit(ann, 1)
  server.broker.review(start + 5s)
  server.broker.confirm_entrance(ann, 2, start + 5s)
  played = server.broker.play(start + 5s) + server.broker.play(start + 10s)
  expect played.filter_map(each => if each.reply is :ghost_frame(_, _, sent) {
    some(Int(sent.number))
  } else {
    none
  }) == List.filled_by(29, i => i + 2) + [41, 42, 43]
}
