// A crowd of games races through the sample level, over a network that loses, repeats and reorders
// datagrams. Each game behaves as PROTOCOL.md says, and checks the rules from its own side.
import random
import ./broker { Broker }
import ./levels { Point }
import ./lineups { Limit, PlayerId }
import ./messages { Frame, Join, Outgoing, Reply, Request }
import ./runners { Sighting }
import ./runs { Capacity }
import ./samples { start }
import ./tickets { Ticket }

const step = 50ms
const min_stay = 5s

type View {
  appearance: u64 = 0,
  ghost: Int? = none,
  since: MonotonicTime = start,
  is_unwanted: Bool = false,
}

// A game's name is its position in `Race.games`, so that a test can tell whose ghost it was given.
type Game {
  player: Int,
  views: List<View>,
  speed: Int,  // in units for each step
  takes_high_road: Bool,
  distance: Int = 0,
  frames: u32 = 0,
  checkpoint: u16 = 0,
  checkpoint_ms: u32 = 0,
  is_playing: Bool = true,
  published: List<(MonotonicTime, Frame)> = [],  // those that reached the broker, and weren't late
  announced: Map<u64, Int?> = Map(),  // each appearance's player, or none once its exit is answered
  skipped: Set<Int> = Set(),  // the players for whom a skip reached the broker in time
}

// What the broker has sent of one game's run. `delay` is how long after the run it's being played.
type Replay { game: Int, next: Int? = none, delay: Duration? = none }

type Packet = to_broker(game: Int, Request) | to_game(Outgoing)

type Race {
  rng: random.Rng,
  loss_percent: Int,
  skips: Bool,
  broker: Broker,
  now: MonotonicTime = start,
  games: List<Game> = [],
  in_broker: Set<Int> = Set(),
  network: List<(MonotonicTime, Packet)> = [],
  last_sent: Map<(Ticket, u64), u32?> = Map(),  // each stay's last frame, or none after its exit
  replays: Map<(Ticket, u64), Replay> = Map(),
  skipped_unseen: Set<(Ticket, u64)> = Set(),  // these never faded in, so they had no stay
  stays: List<Duration> = [],  // of replays, and of ghosts whose players were still in the level
  chances: Int = 0,  // how often a game had someone just ahead on its road
  chances_taken: Int = 0,  // and how often it was showing such a ghost
}

fn ticket_of(game: Int) -> Ticket { Ticket(u64(game)) }

// The checkpoint, x and y at a distance along each road.
table on_road(is_high: Bool, d: Int) -> (Int, Int, Int) {
  _     | 0..=999     => (0, d, 0)
  false | 1000..=2999 => (1, d, 0)
  false | _           => (3, d, 0)
  true  | 1000..=1499 => (1, 1000, d - 1000)
  true  | 1500..=2499 => (1, d - 500, 500)
  true  | 2500..=3499 => (2, d - 500, 500)
  true  | 3500..=3999 => (2, 3000, 4000 - d)
  true  | _           => (3, d - 1000, 0)
}

fn Game.checkpoint_and_position(self) -> (u16, Point) {
  (checkpoint, x, y) = on_road(@takes_high_road, @distance)
  jump = 12 * (10 - (Int(@frames) % 20 - 10).abs())
  (if x >= 4000 { 4 } else { u16(checkpoint) }, Point { x: i32(x), y: i32(y + jump) })
}

fn Race.add_game(edit self, player: Int, limit: Limit) {
  index = @games.size
  @games.push(Game {
    player,
    views: List.filled(limit, View {}),
    speed: 4 + @rng.below(4),
    takes_high_road: @rng.below(2) == 0,
  })

  join = Join { nonce: 0, player: PlayerId(u64(player)), level: 1, limit, name: "{index}" }
  @broker.join(ticket_of(index), join)
  @in_broker.add(index)
}

fn Race.transmit(edit self, packet: Packet, delay: Duration = 0s) {
  for _ in 0..(if @rng.below(100) < @loss_percent { @rng.below(2) * 2 } else { 1 }) {
    @network.push((@now + delay + 1ms * @rng.below(1 + 20 * @loss_percent), packet))
  }
}

fn Race.run_game(edit self, index: Int) {
  edit game = @games[index]
  game.frames += 1
  game.distance += game.speed
  (checkpoint, position) = game.checkpoint_and_position()
  if checkpoint != game.checkpoint { game.checkpoint_ms = game.frames * 50 }
  game.checkpoint = checkpoint
  sighting = Sighting { checkpoint, checkpoint_ms: game.checkpoint_ms, position }
  @transmit(:to_broker(index, :frame(Frame { number: game.frames, sighting, pose: [] })))

  // A game tires of a ghost after 10 seconds on average, and repeats its skip until the exit.
  for slot in 0..@games[index].views.size {
    edit view = @games[index].views[slot]
    if @skips and view.ghost is not none and @rng.below(200) == 0 { view.is_unwanted = true }
    if view.is_unwanted { @transmit(:to_broker(index, :skip(view.appearance))) }
  }

  // The player finishes or crashes, and starts again while the broker still has the old visit.
  if position.x >= 4000 or @rng.below(2000) == 0 {
    @games[index].is_playing = false
    @network.push((@now + 5s, :to_broker(index, :leave)))
    @add_game(@games[index].player, Limit(@games[index].views.size))
  }
}

fn Replay.check(edit self, frame: Frame, run: [(MonotonicTime, Frame)], now: MonotonicTime) {
  next = @next else run.find_where(((_, sent)) => sent == frame) else panic("it was never sent")
  (arrived, sent) = run[next]
  expect frame == sent and (@delay is none or @delay == now - arrived)
  @next = next + 1
  @delay = now - arrived
}

// A crowd has fewer than 32 players, so nobody who's skipped is ever forgotten.
fn Race.check_skips(edit self, sent: Outgoing) {
  viewer = Int(u64(sent.to))
  match sent.reply {
    :entrance(_, appearance, name) | :replay_entrance(_, appearance, name) => {
      player = @games[name.to_int() else panic("a name is a number")].player
      expect not @games[viewer].skipped.has(player)
      @games[viewer].announced[appearance] = player
    }
    :exit(_, appearance, :skipped) => {
      expect @games[viewer].announced[appearance] is some(player)
        and @games[viewer].skipped.has(player)
      if @last_sent[(sent.to, appearance)] == 0 { @skipped_unseen.add((sent.to, appearance)) }
    }
    else => {}
  }
}

fn Race.broker_sends(edit self, outgoing: [Outgoing]) {
  for each in outgoing {
    @check_skips(each)
    match each.reply {
      :entrance(_, appearance, _) => @last_sent[(each.to, appearance)] = 0
      :replay_entrance(_, appearance, name) => {
        @last_sent[(each.to, appearance)] = 0
        game = name.to_int() else panic("a name is a number")
        expect @games[game].published.last() is some((_, last)) and last.sighting.checkpoint == 4
        @replays[(each.to, appearance)] = Replay { game }
      }
      :exit(_, appearance, reason) => {
        @last_sent[(each.to, appearance)] = none
        if reason is :left_level and @replays.get((each.to, appearance)) is some(replay) {
          expect replay.next == @games[replay.game].published.size
        }
      }
      :ghost_frame(_, appearance, frame) => {
        expect @last_sent[(each.to, appearance)] is some(last) and last < frame.number
        @last_sent[(each.to, appearance)] = frame.number
        if edit @replays.get((each.to, appearance)) is some(replay) {
          replay.check(frame, @games[replay.game].published, @now)
        }
      }
      else => panic("only the server sends other replies")
    }

    @transmit(:to_game(each))
  }
}

fn Race.broker_receives(edit self, index: Int, request: Request) {
  if not @in_broker.has(index) { return }
  ticket = ticket_of(index)
  match request {
    :frame(frame) => {
      edit published = @games[index].published
      is_late = published.last() is some((_, last)) and frame.number <= last.number
      if not is_late { published.push((@now, frame)) }
      @broker_sends(@broker.publish(ticket, frame, @now))
    }
    :entrance_seen(appearance) => @broker.confirm_entrance(ticket, appearance, @now)
    :exit_seen(appearance) => {
      @games[index].announced[appearance] = none
      @broker.confirm_exit(ticket, appearance)
    }
    :skip(appearance) => {
      if @games[index].announced[appearance] is some(player) { @games[index].skipped.add(player) }
      @broker.skip(ticket, appearance)
    }
    :leave => {
      @broker.leave(ticket)
      @in_broker.swap_remove(index)
    }
    :hello(_) | :join(_) => panic("games join directly")
  }
}

// A slot beyond the game's limit would be out of range here.
fn Race.game_receives(edit self, index: Int, reply: Reply) {
  match reply {
    :entrance(slot, appearance, name) | :replay_entrance(slot, appearance, name) => {
      view = @games[index].views[slot]
      if appearance > view.appearance {
        ghost = name.to_int() else panic("a name is a number")
        expect view.ghost is none
        expect @games[ghost].player != @games[index].player
        expect not @games[index].views.any(
          other => other.ghost is some(shown) and @games[shown].player == @games[ghost].player
        )
        @games[index].views[slot] = View { appearance, ghost, since: @now }
      }

      @transmit(:to_broker(index, :entrance_seen(appearance)))
    }
    :exit(slot, appearance, _) => {
      view = @games[index].views[slot]
      if appearance >= view.appearance {
        is_replay = @replays.has((ticket_of(index), appearance))
        had_stay = not @skipped_unseen.has((ticket_of(index), appearance))
        if view.ghost is some(ghost) and had_stay and (is_replay or @in_broker.has(ghost)) {
          @stays.push(@now - view.since)
        }

        @games[index].views[slot] = View { appearance }
      }

      @transmit(:to_broker(index, :exit_seen(appearance)))
    }
    :ghost_frame(slot, appearance, _) => expect appearance <= @games[index].views[slot].appearance
    else => panic("only the server sends other replies")
  }
}

// Par is 100 units a second, so these are the picker's 5 s, and its second of slack.
fn Race.count_chances(edit self, index: Int) {
  me = @games[index]
  if me.views.is_empty() or me.frames < 40 { return }
  if @games.any(other => other.is_playing and me.lead_of(other) is some(1..=500)) {
    @chances += 1
    shown = me.views.filter_map(view => me.lead_of(@games[try view.ghost]))
    if shown.any(lead => -100 <= lead <= 600) { @chances_taken += 1 }
  }
}

fn Game.lead_of(self, other: Game) -> Int? {
  if @takes_high_road == other.takes_high_road { return other.distance - @distance }
  if @checkpoint == 0 and other.checkpoint == 0 { return other.distance - @distance }
  if @checkpoint != 3 or other.checkpoint != 3 { return none }
  Int(other.checkpoint_and_position().1.x) - @checkpoint_and_position().1.x
}

// A player arrives each second, until there's one for each limit.
fn race(
  seed: u64,
  limits: [Limit],
  loss_percent: Int,
  length: Duration,
  runs_kept: Capacity = 0,
  skips: Bool = false,
) -> Race {
  broker = Broker.new(samples.all_levels(), min_stay, runs_kept)
  var state = Race { rng: random.new(seed), loss_percent, skips, broker }
  for tick in 0..length / step {
    state.now += step
    if tick % 20 == 0 and limits.get(tick / 20) is some(limit) { state.add_game(tick / 20, limit) }
    for index in 0..state.games.size {
      if state.games[index].is_playing { state.run_game(index) }
      if state.games[index].is_playing and tick % 20 == 0 { state.count_chances(index) }
    }

    if tick % 4 == 0 {
      state.broker.end_stays(state.now)
      state.broker.review(state.now)
      state.broker_sends(state.broker.notices())
    }

    for (due, packet) in replace(edit state.network, []) {
      match packet {
        _ if due > state.now => state.network.push((due, packet))
        :to_broker(index, request) => state.broker_receives(index, request)
        :to_game(each) => state.game_receives(Int(u64(each.to)), each.reply)
      }
    }

    state.broker_sends(state.broker.play(state.now))
  }

  state
}

test "the rules hold in a crowd, on a bad network" {
  set_time_limit(120s)
  limits: List<Limit> = [1, 2, 3, 0, 8, 1, 2, 3, 1, 2, 3, 4]
  ended = race(u64(each(1..5)), limits, loss_percent: each(10, 50), length: 90s)
  expect ended.stays.size >= 20
  expect ended.stays.all(stay => stay >= min_stay)
}

test "they hold with replays too, which show just what their players sent" {
  set_time_limit(120s)
  limits: List<Limit> = [1, 8, 2, 3, 1]
  ended = race(u64(each(1..5)), limits, each(10, 50), length: 4m, runs_kept: Capacity(each(1, 4)))
  expect ended.replays.count((_, replay) => replay.next is not none) >= 5
  expect ended.stays.all(stay => stay >= min_stay)
}

test "they hold while games skip ghosts, and nobody who was skipped comes back" {
  set_time_limit(120s)
  limits: List<Limit> = [1, 8, 2, 3, 1, 2]
  ended = race(u64(each(1..5)), limits, each(10, 50), length: 3m, runs_kept: 4, skips: true)
  expect ended.games.sum(game => game.skipped.size) >= 50 and ended.replays.size >= 5
  expect ended.stays.size >= 50 and ended.stays.all(stay => stay >= min_stay)
}

// The fastest of these runners is 75% faster than the slowest, so leads don't last long.
test "a crowd's races are close, without constant swapping" {
  set_time_limit(120s)
  limit = Limit(each(1, 3))
  ended = race(1, List.filled(30, limit), loss_percent: 2, length: 120s)
  expect ended.chances > 2000 and 100 * ended.chances_taken >= 85 * ended.chances

  // The average player has played for 105 seconds.
  time_between_swaps = 105s * 30 * limit / ended.stays.size
  expect time_between_swaps >= min_stay * 2
}
