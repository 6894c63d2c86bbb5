// A UDP broker that shows each player of a platform game a few live ghosts to race against.
import cli
import io
import net
import serving
import tasks
import ./server

// Shows each player a few live ghosts, chosen to make a close race.
data Options is cli.Cli {
  listen: net.Address,  // where games send their datagrams
}

// The exit code is 2 for a bad option, and 1 for any other failure.
fn main() -> u8 {
  options = cli.read<Options>("ghosts") catch e { return cli.report(e) }
  _serving = serving.begin()
  socket = net.listen_udp(options.listen.host, options.listen.port)
  port = net.LocalPort.of_socket(socket) else panic("a listening socket has a port")
  Console.line("listening on {options.listen.line_with_port(port)}")
  was_told_to_stop =
    tasks.cancel_when(() => server.serve(socket), () => { _ = Signal.wait_for_term() })
  if was_told_to_stop { 0 } else { io.report(1, "ghosts: the socket failed") }
}
