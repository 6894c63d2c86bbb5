// The loop around the rules, which is the only code that uses the socket.
import net
import tasks
import ./tickets { Issuer }
import ./wire

// Returns true if it was canceled, and false if the socket failed.
pub fn serve(socket: net.Socket) -> Bool {
  issuer = Issuer.new()
  var datagram = List<u8>()
  loop {
    datagram.clear()
    match Udp.receive(socket, edit datagram, wire.max_request_size) {
      :ok(_, peer) => {
        (_, :hello(nonce)) = wire.parse(datagram) else continue
        ticket = issuer.issue(peer.endpoint() else continue, nonce, Clock.monotonic())
        _ = Udp.reply(socket, peer, wire.encode(ticket, :ticket(nonce)))
      }
      :refused | :timed_out => {}
      :closed | :canceled | :malformed => return tasks.is_canceled()
    }
  }
}
