// These tests run the real main on a simulated network and clock. They spell out the bytes from
// PROTOCOL.md, and don't use the broker's own codec.
import server/scenarios { checkpoint, send_sigterm, udp_connect_to, write_bytes }

with scenarios

const server_port: net.Port = 8090

fn with_server(scenario: fn()) {
  scenarios.run(main, settings: ["--listen", "127.0.0.1:8090"], scenario)
}

// Sends a datagram, unless it's empty, and returns the next one that arrives within the time limit.
fn send(client: Str, bytes: [u8], limit: Duration = 300ms) -> List<u8> {
  udp_connect_to(client, server_port)
  write_bytes(client, bytes, limit).bytes()
}

fn hello(nonce: u64) -> List<u8> { concat(["GR1H", u64(0).be_bytes(), nonce.be_bytes()]) }

test "a hello gets a ticket, in no more bytes than it had" {
  with_server(() => {
    reply = send("ann", hello(7))
    expect reply.starts_with("GR1t") and reply.be64(12) == 7
    expect reply.size == hello(7).size
    expect send("bob", hello(7)).be64(4) != reply.be64(4)
  })
}

test "a datagram that isn't a request gets no reply" {
  with_server(() => {
    reply = send("ann", hello(7))
    for bytes in [reply, copy hello(7)[..19], hello(7) + [0], copy "GET / HTTP/1.1".bytes] {
      expect send("ann", bytes).is_empty()
    }
  })
}

test "the broker stops at once when it's told to" {
  with_server(() => {
    since = checkpoint()
    send_sigterm()
    expect since.exit_codes() == [0] and checkpoint().at - since.at < 1000
  })
}
