// A UDP broker that shows each player of a platform game a few live ghosts to race against.
must only panic explicitly  // One task runs everything, so a guard that failed would stop it all.

import cli
import io
import net
import serving
import settings
import tasks
import ./broker { Broker }
import ./levels { LevelPlan }
import ./runs { Capacity }
import ./server { Server }
import ./sessions { Quotas }

// Every datagram goes out through the three functions whose claims say who may be sent what.
claim never uses network except [
  net.listen_udp,
  net.LocalPort,
  Udp.receive,
  Server.handle,
  Server.review,
  Server.play,
]

// What a game says reaches the broker only through the function that checks who said it.
claim never uses Broker.confirm_entrance except [Server.obey]
claim never uses Broker.confirm_exit except [Server.obey]
claim never uses Broker.join except [Server.obey]
claim never uses Broker.leave except [Server.obey, Server.review]
claim never uses Broker.publish except [Server.obey]
claim never uses Broker.skip except [Server.obey]

// A review given the wrong time could cut a stay short, and this one is given the clock's.
claim never uses Broker.review except [Server.review]
claim never uses Broker.end_stays except [Server.review]

// Frames that were taken from a playback anywhere else would never be sent.
claim never uses Broker.play except [Server.play]

type Stay = Duration where it >= 0s
type Quota = Int where it >= 1

// Shows each player a few live ghosts, chosen to make a close race.
data Options is cli.Cli {
  listen: net.Address,  // where games send their datagrams
  levels: cli.File,  // a JSON file of the levels' checkpoints and routes
  min_stay: Stay = 5s,  // how long a ghost is kept, at the least
  max_players: Quota = 1000,  // how many games may play at once
  max_per_address: Quota = 64,  // how many of them may share an IP address
  replays: Capacity = 0,  // how many recent runs each level keeps, to stand in for live ghosts
}

// The exit code is 2 for a bad option or levels file, and 1 for any other failure.
fn main() -> u8 {
  options = cli.read<Options>("ghosts") catch e { return cli.report(e) }
  plans = settings.json_file<List<LevelPlan>>(options.levels.path())
  all_levels = levels.build_all(plans) catch e { return io.report(2, "ghosts: {e}") }
  quotas = Quotas { in_all: options.max_players, per_address: options.max_per_address }

  _serving = serving.begin()
  socket = net.listen_udp(options.listen.host, options.listen.port)
  port = net.LocalPort.of_socket(socket) else panic("a listening socket has a port")
  Console.line("listening on {options.listen.line_with_port(port)}")
  var server = Server.new(socket, Broker.new(all_levels, options.min_stay, options.replays), quotas)
  was_told_to_stop = tasks.cancel_when(() => server.run(), () => { _ = Signal.wait_for_term() })
  if was_told_to_stop { 0 } else { io.report(1, "ghosts: the socket failed") }
}
