// Fills the built broker: 1000 games in one level, each with 8 ghosts, the longest name and pose,
// and 20 frames a second. Then one game floods it. A second broker is filled in the same way, but
// all of its ghosts are replays. RUN_SECONDS and RUN_FPS set their runs' length and frame rate.
// In a third, every game skips every entrance.
import exec
import io
import net
import settings
import tasks

const players = 1000
const limit = 8
const games_per_socket = 10
const frame_period = 50ms
const level = `
  [{
    "id": 1,
    "checkpoints": [{"x": 0, "y": 0}, {"x": 100000, "y": 0}],
    "legs": [{"from": 0, "to": 1, "par_ms": 1000000}]
  }]
  `

type View { appearance: u64 = 0, ghost: Int? = none, frame: u32 = 0, replay: Replay? = none }

// When its entrance was acknowledged, and when its first frame was recorded.
type Replay { began_ms: Int, recorded_ms: Int? = none }

type Game {
  ticket: u64,
  start_x: Int,
  checkpoint: u16 = 0,
  frames: u32 = 0,
  views: [View; limit] = [View {}; limit],
  skipped: List<Int> = [],
}

type Crowd {
  started: MonotonicTime,
  skips: Bool = false,
  sockets: List<net.Socket> = [],
  games: List<Game> = [],
  by_ticket: Map<u64, Int> = Map(),
  delays_ms: List<Int> = [],  // one for each ghost's frame that has arrived
  lags_ms: List<Int> = [],    // how far off its time each replay's frame was, on the first socket
}

fn check(is_true: Bool, problem: Str) {
  if not is_true {
    Log.line("{problem}")
    panic("a check failed")
  }
}

fn message(kind: Str, ticket: u64, fields: [u8]) -> List<u8> {
  concat(["GR1", kind, ticket.be_bytes(), fields])
}

fn ask(socket: net.Socket, request: [u8]) -> List<u8> {
  var reply = List<u8>()
  _ = Udp.write(socket, request)
  _ = tasks.limit_waits(5s, () => Udp.receive(socket, edit reply, 200))
  reply
}

// Returns the broker's answer to the join.
fn join(socket: net.Socket, game: Int, player: Int) -> List<u8> {
  (nonce, id) = (u64(game).be_bytes(), u64(player).be_bytes())
  ticket = ask(socket, message("H", 0, nonce)).be64(4) else panic("no ticket")
  ask(socket, message("J", ticket, concat([nonce, id, [0, 1, limit], game.zero_pad(32)])))
}

fn Crowd.elapsed_ms(self) -> Int { (Clock.monotonic() - @started).ms() }

// The pose says who sent the frame, and when.
fn Crowd.send_frame(edit self, player: Int) {
  @games[player].frames += 1
  var bytes = message("F", @games[player].ticket, @games[player].frames.be_bytes())
  bytes.put_be16(@games[player].checkpoint)
  bytes.put_be32(0)
  bytes.put_be32(u32(@games[player].start_x + @elapsed_ms() / 10))
  bytes.put_be32(0)
  bytes.put_be32(u32(player))
  bytes.put_be32(u32(@elapsed_ms()))
  bytes.grow_by(56, 0)
  _ = Udp.write(@sockets[player / games_per_socket], bytes)
}

fn Crowd.read_replies(edit self, socket: Int) {
  var reply = List<u8>()
  while Udp.receive_now(@sockets[socket], edit reply, 200) is :ok(_, _) {
    check(reply[3] is 'e' | 'p' | 'x' | 'f', "a game was refused")
    ticket = reply.load_be64(4)
    player = @by_ticket[ticket]
    appearance = reply.load_be64(13)
    edit view = @games[player].views[reply[12]]
    if reply[3] == 'f' {
      check(
        view.appearance == appearance and view.ghost == Int(reply.load_be32(33)),
        "a stray frame",
      )
      check(reply.load_be32(21) > view.frame, "a late frame")
      if edit view.replay is some(replay) {
        first_ms = replay.recorded_ms else Int(reply.load_be32(37))
        replay.recorded_ms = first_ms
        due_ms = replay.began_ms + reply.load_be32(37) - first_ms
        if socket == 0 {
          @lags_ms.push(((Clock.monotonic() - @started).ms() - due_ms).abs())
        }
      }

      view.frame = reply.load_be32(21)
      @delays_ms.push(@elapsed_ms() - reply.load_be32(37))
    } else if reply[3] is 'e' | 'p' {
      ghost = reply[21..].to_int() else panic("a name is a number")
      check(reply[3] == 'p' or ghost != player, "a game got its own ghost")
      began_ms = (Clock.monotonic() - @started).ms()
      replay = if reply[3] == 'p' { some(Replay { began_ms }) } else { none }
      if appearance > view.appearance {
        view = View { appearance, ghost, replay }
        if @skips { @games[player].skipped.push(ghost) }
      }

      answer = if @skips { "S" } else { "E" }
      _ = Udp.write(@sockets[socket], message(answer, ticket, appearance.be_bytes()))
    } else {
      view = View { appearance }
      _ = Udp.write(@sockets[socket], message("X", ticket, appearance.be_bytes()))
    }

    reply.clear()
  }
}

// Every game sends one frame, spread over the frame period.
fn Crowd.play_round(edit self, period: Duration = frame_period) {
  began = Clock.monotonic()
  for socket in 0..@sockets.size {
    first = socket * games_per_socket
    for game in first..min(first + games_per_socket, @games.size) { @send_frame(game) }
    @read_replies(socket)
    @read_replies(0)  // This one is read often, so that its frames can be timed.
    time_left = began + period * (socket + 1) / @sockets.size - Clock.monotonic()
    if time_left > 0s { _ = tasks.sleep(time_left) }
  }
}

fn start_broker(port: net.Port) -> exec.Child {
  program = Env.get("PROGRAM") else panic("PROGRAM isn't set")
  command = exec.any_program(program, [
    "--listen",
    "127.0.0.1:{port}",
    "--levels",
    "levels.json",
    "--max-per-address",
    "2000",
    "--replays",
    "32",
  ])
  :started(server) = exec.start(command, exec.Start { output: :pipe, error: :inherit })
    else panic("the broker didn't start")
  if Exec.stream(server, :output)?.next() is none { panic("the broker didn't start") }
  server
}

// The games start at even steps from 0 to `width`. If `player` is given, they're all that player's.
fn gather(port: net.Port, games: Int, width: Int, player: Int? = none) -> Crowd {
  var crowd = Crowd { started: Clock.monotonic() }
  for game in 0..games {
    if game % games_per_socket == 0 {
      :ok(socket) = Udp.connect("127.0.0.1", port) else panic("no socket")
      crowd.sockets.push(socket)
    }

    welcome = join(crowd.sockets[game / games_per_socket], game, player else game)
    check(welcome.starts_with("GR1w"), "a game wasn't welcomed")
    crowd.games.push(Game { ticket: welcome.load_be64(4), start_x: game * width / games })
    crowd.by_ticket[welcome.load_be64(4)] = game
  }

  crowd
}

fn Crowd.fill_and_measure(edit self, ghosts_fps: Int) {
  while not @games.all(game => game.views.all(view => view.frame > 0)) {
    check(@elapsed_ms() < 30_000, "some games never got all their ghosts")
    @play_round()
  }

  filled_ms = @elapsed_ms()
  @delays_ms.clear()
  for _ in 0..100 { @play_round() }
  Console.print("every lineup was full after {filled_ms} ms")
  Console.print(
    "{@delays_ms.size} of {5 * ghosts_fps * players * limit} frames came in {@elapsed_ms() - filled_ms} ms"
  )
}

fn live_crowd(port: net.Port) {
  server = start_broker(port)
  var crowd = gather(port, players, width: 10_000)
  check(join(crowd.sockets[0], players, players).get(12) == 4, "a full broker didn't refuse a game")
  crowd.fill_and_measure(1s / frame_period)
  delays = crowd.delays_ms.sorted()
  Console.print("99% were read within {delays[delays.size * 99 / 100]} ms of being sent")

  // However many frames a game sends, each watcher gets a burst of 30 and then 60 a second.
  _ = tasks.sleep(500ms)
  for socket in 0..crowd.sockets.size { crowd.read_replies(socket) }
  flooder = crowd.games[500].views[0].ghost else panic("every slot is full")
  watchers = crowd.games.count(game => game.views.any(view => view.ghost == flooder))
  crowd.delays_ms.clear()
  flood_began = crowd.elapsed_ms()
  for _ in 0..100 {
    for _ in 0..200 { crowd.send_frame(flooder) }
    for socket in 0..crowd.sockets.size { crowd.read_replies(socket) }
  }

  allowed = watchers * (31 + (crowd.elapsed_ms() - flood_began) * 60 / 1000)
  check(0 < crowd.delays_ms.size <= allowed, "a flood was forwarded")
  check(exec.stop(server, :term, 10s) is :exited(0), "the broker didn't stop cleanly")
}

// As many runs as the broker will record.
fn record_runs(port: net.Port, length: Duration, fps: Int) {
  var crowd = gather(port, 64, width: 0)
  while crowd.elapsed_ms() < length.ms() { crowd.play_round(1s / fps) }
  for edit game in crowd.games { game.checkpoint = 1 }
  crowd.play_round()
  _ = tasks.sleep(6s)  // Their sessions have to time out, to make room.
}

fn replay_crowd(port: net.Port, run_length: Duration, fps: Int) {
  server = start_broker(port)
  record_runs(port, run_length, fps)

  // The viewers are all one player, so that none is another's live ghost.
  var crowd = gather(port, players, width: (run_length - 12s).ms() / 10, player: players)
  crowd.fill_and_measure(fps)
  lags = crowd.lags_ms.sorted()
  check(not lags.is_empty(), "the ghosts weren't replays")
  Console.print("99% of replays' frames were within {lags[lags.size * 99 / 100]} ms of their time")
  Console.print("all were within {lags[lags.size - 1]} ms")
  check(lags[lags.size / 2] <= 50, "the broker fell behind")  // A busy machine can delay a few.
  check(exec.stop(server, :term, 10s) is :exited(0), "the broker didn't stop cleanly")
}

fn skipping_crowd(port: net.Port) {
  server = start_broker(port)
  var crowd = gather(port, players, width: 10_000)
  crowd.skips = true
  while crowd.games.any(game => game.skipped.size < 33) {
    check(crowd.elapsed_ms() < 60_000, "some games ran out of ghosts to skip")
    crowd.play_round()
  }

  Console.print("every game had skipped 33 ghosts after {crowd.elapsed_ms()} ms")
  check(crowd.games.all(game => Set.of(game.skipped[..33]).size == 33), "a skipped ghost came back")
  check(crowd.delays_ms.is_empty(), "a skipped entrance got frames")
  check(exec.stop(server, :term, 10s) is :exited(0), "the broker didn't stop cleanly")
}

fn number(text: Str) -> Int { text.to_int() else panic("a setting isn't a number") }

fn main() {
  port = settings.port("PORT") else panic("PORT isn't set")
  io.save("levels.json", level)
  live_crowd(port)
  replay_crowd(
    port,
    1s * number(Env.get("RUN_SECONDS") else "15"),
    number(Env.get("RUN_FPS") else "20"),
  )
  skipping_crowd(port)
}
