// These tests run the real main on a simulated network and clock. They spell out the bytes from
// PROTOCOL.md, and don't use the broker's own codec.
import tasks
import server/scenarios { checkpoint, run_command, send_sigterm, udp_connect_to, wait, write_bytes }
import ./samples

with scenarios

const server_port: net.Port = 8090

fn with_server(option: Str = "--min-stay=5s", scenario: fn()) {
  scenarios.run(
    main,
    settings: ["--listen", "127.0.0.1:8090", "--levels", "levels.json", option],
    files: [("levels.json", samples.levels_file)],
    scenario,
  )
}

// Sends a datagram, unless it's empty, and returns the next one that arrives within the time limit.
fn send(client: Str, bytes: [u8], limit: Duration = 300ms) -> List<u8> {
  udp_connect_to(client, server_port)
  write_bytes(client, bytes, limit).bytes()
}

fn message(kind: Str, ticket: u64, fields: [u8] = []) -> List<u8> {
  concat(["GR1", kind, ticket.be_bytes(), fields])
}

fn hello(nonce: u64) -> List<u8> { message("H", 0, nonce.be_bytes()) }

fn ticket_for(client: Str) -> u64 { send(client, hello(7)).be64(4) else panic("no ticket") }

// The client's initial is its player id.
fn join(client: Str, ticket: u64, limit: u8 = 0, level: u8 = 1) -> List<u8> {
  player = u64(client[0]).be_bytes()
  message("J", ticket, concat([u64(7).be_bytes(), player, [0, level, limit], client]))
}

fn joined(client: Str, limit: u8 = 0) -> u64 {
  ticket = ticket_for(client)
  expect send(client, join(client, ticket, limit)) == message("w", ticket)
  ticket
}

fn frame_bytes(ticket: u64, number: u8, x: u8, checkpoint: u8 = 0) -> List<u8> {
  times = [0, 0, 0, number, 0, checkpoint, 0, 0, 0, 0]
  message("F", ticket, concat([times, [0, 0, 0, x, 0, 0, 0, 0], "pose"]))
}

fn refusal(ticket: u64, code: u8) -> List<u8> { message("r", ticket, [code]) }

// The first appearance in the first slot.
const first_stay: [u8; 9] = [0, 0, 0, 0, 0, 0, 0, 0, 1]

// Returns Ann's ticket and Bob's.
fn ann_watching_bob() -> (u64, u64) {
  ann = joined("ann", limit: 1)
  bob = joined("bob")
  _ = send("bob", frame_bytes(bob, 1, 200), 0s)
  expect send("ann", frame_bytes(ann, 1, 100)) == message("e", ann, concat([first_stay, "bob"]))
  _ = send("ann", message("E", ann, first_stay[1..]), 0s)
  (ann, bob)
}

test "a hello gets a ticket, in no more bytes than it had" {
  with_server(() => {
    reply = send("ann", hello(7))
    expect reply.starts_with("GR1t") and reply.be64(12) == 7
    expect reply.size == hello(7).size
    expect send("bob", hello(7)).be64(4) != reply.be64(4)
  })
}

test "a datagram that isn't a request gets no reply" {
  with_server(() => {
    reply = send("ann", hello(7))
    for bytes in [reply, copy hello(7)[..19], hello(7) + [0], copy "GET / HTTP/1.1".bytes] {
      expect send("ann", bytes).is_empty()
    }

    expect send("ann", message("H", 1, u64(7).be_bytes())).is_empty()
  })
}

test "a frame that's too long is dropped, and not cut short" {
  with_server(() => {
    (_, bob) = ann_watching_bob()
    for extra in [61, 99, 1400] {
      expect send("bob", frame_bytes(bob, 2, 210) + List.filled(extra, u8(0))).is_empty()
      expect send("ann", []).is_empty()
    }

    _ = send("bob", frame_bytes(bob, 2, 210) + List.filled(60, u8(0)), 0s)
    expect send("ann", []).size == 33 + 64
  })
}

test "a ghost fades in, runs and fades out" {
  with_server(() => {
    (ann, bob) = ann_watching_bob()
    for number in [u8(3), 2, 3] { expect send("bob", frame_bytes(bob, number, 210)).is_empty() }
    position: List<u8> = [0, 0, 0, 3, 0, 0, 0, 210, 0, 0, 0, 0]
    expect send("ann", []) == message("f", ann, concat([first_stay, position, "pose"]))
    expect send("ann", []).is_empty()

    _ = send("bob", message("L", bob), 0s)
    exit = message("x", ann, concat([first_stay, [1]]))
    expect send("ann", []) == exit
    expect send("ann", []) == exit
    expect send("ann", message("X", ann, first_stay[1..]), 1s).is_empty()
  })
}

test "a notice is repeated five times a second" {
  with_server(() => {
    ann = joined("ann", limit: 1)
    _ = send("bob", frame_bytes(joined("bob"), 1, 200), 0s)
    entrance = message("e", ann, concat([first_stay, "bob"]))
    expect send("ann", frame_bytes(ann, 1, 100)) == entrance
    since = checkpoint()
    for _ in 0..10 { expect send("ann", []) == entrance }
    expect 1950 <= checkpoint().at - since.at <= 2050
  })
}

test "a game that's silent for five seconds has left the level" {
  with_server(() => {
    (ann, bob) = ann_watching_bob()
    expect send("ann", frame_bytes(ann, 2, 110), 2s).is_empty()
    expect send("ann", frame_bytes(ann, 3, 120), 2.5s).is_empty()
    expect send("ann", [], 1s) == message("x", ann, concat([first_stay, [1]]))
    expect send("bob", frame_bytes(bob, 2, 210)) == refusal(bob, 1)
  })
}

test "--min-stay says how long a better rival has to wait" {
  with_server("--min-stay=8s", () => {
    (ann, bob) = ann_watching_bob()
    since = checkpoint()
    cat = joined("cat")
    exit = message("x", ann, concat([first_stay, [3]]))
    var number = u8(2)

    // Bob stands still, and Cat is just ahead of Ann.
    while send("ann", frame_bytes(ann, number, 100), 100ms) != exit {
      _ = send("bob", frame_bytes(bob, number, 200), 0s)
      _ = send("cat", frame_bytes(cat, number, 110 + number), 0s)
      while send("ann", [], 10ms).starts_with("GR1f") {}
      number += 1
    }

    expect 7800 <= checkpoint().at - since.at <= 8800
  })
}

fn skip(ticket: u64, appearance: u64) -> List<u8> { message("S", ticket, appearance.be_bytes()) }

// Returns their tickets, once Ann has shown Bob for 8 seconds and had 9 frames from each.
fn ann_after_bobs_stay() -> (u64, u64) {
  (ann, bob) = ann_watching_bob()
  for number in u8(2)..=9 {
    expect send("ann", frame_bytes(ann, number, 100), 1s).is_empty()
    _ = send("bob", frame_bytes(bob, number, 200 + number), 0s)
    expect send("ann", []).starts_with("GR1f")
  }

  (ann, bob)
}

// Bob has left, and Ann has yet to answer his exit. Returns what she gets when he comes back.
fn after_bob_rejoins(ann: u64, last_words: [List<u8>]) -> List<u8> {
  for bytes in last_words { _ = send("ann", bytes, 0s) }
  _ = send("bob", frame_bytes(joined("bob"), 1, 200), 0s)
  send("ann", frame_bytes(ann, 10, 100), 1s)
}

test "a skipped ghost's exit is repeated until it's answered, and no frames follow it" {
  with_server(() => {
    (ann, bob) = ann_after_bobs_stay()
    exit = message("x", ann, concat([first_stay, [4]]))
    expect send("ann", skip(ann, 1)) == exit
    _ = send("bob", frame_bytes(bob, 10, 210), 0s)
    expect send("ann", skip(ann, 1)) == exit
    expect send("ann", message("X", ann, first_stay[1..]), 1s).is_empty()
  })
}

test "a skip is ignored if it's for another appearance, malformed, forged or after the exit's answer" {
  with_server(() => {
    (ann, bob) = ann_after_bobs_stay()
    for bytes in [skip(ann, 0), skip(ann, 2), skip(ann, 1) + [0]] {
      expect send("ann", bytes).is_empty()
    }

    expect send("eve", skip(ann, 1)) == refusal(ann, 1)
    expect send("ann", []).is_empty()

    _ = send("bob", message("L", bob), 0s)
    expect send("ann", []) == message("x", ann, concat([first_stay, [1]]))
    expect after_bob_rejoins(ann, [message("X", ann, first_stay[1..]), skip(ann, 1)])
      == message("e", ann, concat([[0], u64(2).be_bytes(), "bob"]))
  })
}

test "a skip between an exit and its answer counts, but leaves its reason alone" {
  with_server(() => {
    (ann, bob) = ann_after_bobs_stay()
    exit = message("x", ann, concat([first_stay, [1]]))
    _ = send("bob", message("L", bob), 0s)
    expect send("ann", []) == exit
    expect send("ann", skip(ann, 1)) == exit
    expect after_bob_rejoins(ann, [message("X", ann, first_stay[1..])]).is_empty()
  })
}

test "a replay keeps its frames and their timing, though its viewer seldom sends" {
  with_server("--replays=4", () => {
    // A scene takes a while to hand over even an instant reply.
    asked = checkpoint().at
    _ = ticket_for("ann")
    scene_delay = checkpoint().at - asked

    ann = joined("ann")
    var sent_at = List<Int>()
    for index, (pause, reached) in [(0s, 0), (730ms, 0), (1270ms, 1), (2s, 3), (1.5s, 4)] {
      wait(pause)
      sent_at.push(checkpoint().at)
      _ = send("ann", frame_bytes(ann, u8(2 * index + 1), 200, u8(reached)), 0s)
    }

    _ = send("ann", message("L", ann), 0s)
    bob = joined("bob", limit: 1)
    entrance = message("p", bob, concat([first_stay, "ann"]))
    expect send("bob", frame_bytes(bob, 1, 0)) == entrance
    expect send("bob", frame_bytes(bob, 2, 0)) == entrance
    began = checkpoint().at
    for index, at in sent_at {
      request: List<u8> = match index {
        0 => message("E", bob, first_stay[1..])
        4 => frame_bytes(bob, 3, 0)  // Bob has to be heard from once in 5 seconds.
        else => []
      }

      position: List<u8> = [0, 0, 0, u8(2 * index + 1), 0, 0, 0, 200, 0, 0, 0, 0]
      expect send("bob", request, 3s) == message("f", bob, concat([first_stay, position, "pose"]))
      expect 0 <= (checkpoint().at - began - scene_delay) - (at - sent_at[0]) <= 50
    }

    expect send("bob", []) == message("x", bob, concat([first_stay, [1]]))
  })
}

test "the broker doesn't start with --replays out of range" {
  scenarios.run(main, autostart: false, files: [("levels.json", samples.levels_file)], () => {
    count = each("33", "-1", "many")
    ended = run_command("--listen 127.0.0.1:8090 --levels levels.json --replays={count}")
    expect ended.exit_code == 2 and ended.stderr.contains("--replays")
  })
}

test "someone else's ticket can't join, publish, acknowledge or leave" {
  with_server(() => {
    unused = ticket_for("cat")
    expect send("eve", join("eve", unused)) == refusal(unused, 1)

    (ann, bob) = ann_watching_bob()
    expect send("eve", join("bob", bob)) == refusal(bob, 1)
    expect send("eve", frame_bytes(bob, 9, 250)) == refusal(bob, 1)
    expect send("eve", message("X", ann, first_stay[1..])) == refusal(ann, 1)
    expect send("eve", message("L", bob)).is_empty()
    expect send("ann", []).is_empty()
  })
}

test "a join may be repeated, but doesn't bring back a game that has left" {
  with_server(() => {
    ann = joined("ann")
    expect send("ann", join("ann", ann)) == message("w", ann)
    _ = send("ann", message("L", ann), 0s)
    for _ in 0..8 {
      expect send("ann", join("ann", ann)) == refusal(ann, 1)
      expect send("ann", frame_bytes(ann, 1, 100)) == refusal(ann, 1)
      wait(1s)
    }
  })
}

test "a second join isn't welcomed if it asks for another limit or level" {
  with_server(() => {
    ann = joined("ann", limit: 2)
    other_terms = each(join("ann", ann, limit: 1), join("ann", ann, limit: 2, level: 2))
    expect send("ann", other_terms) == refusal(ann, 1)
    expect send("ann", join("ann", ann, limit: 2)) == message("w", ann)
  })
}

test "an unknown level or checkpoint is refused, and the game can carry on" {
  with_server(() => {
    ann = ticket_for("ann")
    expect send("ann", join("ann", ann, level: 2)) == refusal(ann, 2)
    expect send("ann", join("ann", ann)) == message("w", ann)
    expect send("ann", frame_bytes(ann, 1, 100, checkpoint: 5)) == refusal(ann, 3)
    expect send("ann", frame_bytes(ann, 2, 100)).is_empty()
  })
}

test "a full broker refuses a game until a session has timed out" {
  with_server(each("--max-players=1", "--max-per-address=1"), () => {
    _ = joined("ann")
    bob = ticket_for("bob")
    expect send("bob", join("bob", bob)) == refusal(bob, 4)
    wait(5.2s)
    _ = joined("bob")
  })
}

test "of the games that join at once, only as many as fit are welcomed" {
  with_server("--max-players=2", () => {
    clients = ["ann", "bob", "cat"]
    kinds = simulate(only: [], () => tasks.map_index(3, i => {
      send(clients[i], join(clients[i], ticket_for(clients[i])))[3]
    }))

    expect kinds.sorted() == ['r', 'w', 'w']
  })
}

test "a bad levels file stops the broker from starting" {
  files: [(Str, [u8]); 2] = [
    ("empty.json", `[{"id": 4, "checkpoints": [], "legs": []}]`),
    ("typo.json", `[{"idd": 4}]`),
  ]
  scenarios.run(main, autostart: false, files: files, () => {
    empty = run_command("--listen 127.0.0.1:8090 --levels empty.json")
    expect empty.exit_code == 2 and empty.stderr.contains("level 4 has no legs")
    expect run_command("--listen 127.0.0.1:8090 --levels typo.json").exit_code == 2
    expect run_command("--listen 127.0.0.1:8090 --levels missing.json").exit_code == 2
  })
}

test "the broker stops at once when it's told to" {
  with_server(() => {
    since = checkpoint()
    send_sigterm()
    expect since.exit_codes() == [0] and checkpoint().at - since.at < 1000
  })
}
