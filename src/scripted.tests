// Games that follow a script. Each sends 20 frames a second, and answers its notices at once.
import math
import ./broker { Broker }
import ./levels { LegPlan, Level, LevelPlan, Point }
import ./lineups { Limit, PlayerId }
import ./messages { Frame, Join }
import ./runners { Sighting }
import ./runs { Capacity }
import ./samples
import ./tickets { Ticket }

// A game's ticket is its position in `games`. The times in `notices` are in seconds.
type Game { name: Text, frames: u32 = 0, notices: List<Text> = [] }
type Scene { broker: Broker, ms: Int, games: List<Game> = [] }

fn Scene.new(level: Level, from: Duration = 0s, runs_kept: Capacity = 4) -> Scene {
  Scene { broker: Broker.new(Map.of_pairs([(1, level)]), 5s, runs_kept), ms: from.ms() }
}

// The name's initial is its player number.
fn Scene.join(edit self, name: Str, limit: Limit = 0) -> Int {
  game = @games.size
  @broker.join(Ticket(u64(game)), Join {
    nonce: 0,
    player: PlayerId(name[0]),
    level: 1,
    limit,
    name,
  })

  @games.push(Game { name })
  game
}

// `script` gives the frame that each game sends at a time in milliseconds, if it sends one.
fn Scene.play(edit self, until: Duration, script: fn(Int) -> List<Sighting?>) {
  while @ms <= until.ms() {
    now = MonotonicTime.distant_past() + 1h + 1ms * @ms
    for game, each in script(@ms) {
      sighting = each else continue
      @games[game].frames += 1
      _ = @broker.publish(
        Ticket(u64(game)),
        Frame { number: @games[game].frames, sighting, pose: [] },
        now,
      )
    }

    _ = @broker.play(now)
    if @ms % 200 == 0 { @review(now) }
    @ms += 50
  }
}

fn Scene.review(edit self, now: MonotonicTime) {
  @broker.end_stays(now)
  @broker.review(now)
  for each in @broker.notices() {
    notice = match each.reply {
      :entrance(_, number, name) | :replay_entrance(_, number, name) => {
        @broker.confirm_entrance(each.to, number, now)
        if each.reply is :entrance(_, _, _) { "e {name}" } else { "p {name}" }
      }
      :exit(_, number, reason) => {
        @broker.confirm_exit(each.to, number)
        "x {reason}"
      }
      else => panic("not a notice")
    }

    @games[Int(u64(each.to))].notices.push("{(1ms * @ms).float_seconds()}: {notice}")
  }
}

fn at(x: Int, y: Int = 0) -> Sighting? {
  Sighting { checkpoint: 0, checkpoint_ms: 0, position: Point { x: i32(x), y: i32(y) } }
}

fn straight_level() -> Level {
  checkpoints: List<Point> = [Point { x: 0, y: 0 }, Point { x: 9000, y: 0 }]
  levels.build_all([
    LevelPlan { id: 1, checkpoints, legs: [LegPlan { from: 0, to: 1, par_ms: 90_000 }] },
  ])[1]
}

// They join in that order.
fn cy_dee_and_bob() -> (Scene, Int) {
  var scene = Scene.new(straight_level())
  for name in ["cy", "dee"] { _ = scene.join(name) }
  bob = scene.join("bob", limit: 1)
  (scene, bob)
}

fn dee_dips(ms: Int) -> List<Sighting?> {
  [100, if 8000 <= ms < 8200 { 790 } else { 820 }, 300].map(x => at(x + ms / 10))
}

test "a swap brings in its newcomer, who was just ahead for only a moment" {
  var (scene, bob) = cy_dee_and_bob()
  scene.play(30s, dee_dips)
  expect scene.games[bob].notices == ["0: e cy", "8: x replaced", "8.2: e dee"]
}

test "a ghost comes back if the one that it made way for has left" {
  var (scene, bob) = cy_dee_and_bob()
  scene.play(8s, dee_dips)
  scene.broker.leave(Ticket(1))
  scene.play(30s, ms => [at(100 + ms / 10), none, at(300 + ms / 10)])
  expect scene.games[bob].notices == ["0: e cy", "8: x replaced", "8.2: e cy"]
}

test "a runner who hovers at 5 seconds ahead causes one swap" {
  var (scene, bob) = cy_dee_and_bob()
  scene.play(30s, ms => {
    sway = (30.0 * (math.tau * F64(ms) / 700.0).cos()).round().to_int_clamped(-30, 30)
    [100, 810 + sway, 300].map(x => at(x + ms / 10))
  })

  expect scene.games[bob].notices == ["0: e cy", "5.2: x replaced", "5.4: e dee"]
}

test "a swap brings in its newcomer, though another ghost was ahead for only a moment" {
  var scene = Scene.new(straight_level())
  for name in ["cy", "dee", "eve"] { _ = scene.join(name) }
  bob = scene.join("bob", limit: 2)
  scene.play(30s, ms => {
    [750, 250, if 8000 <= ms < 8200 { 310 } else { 290 }, 300].map(x => at(x + ms / 10))
  })

  expect scene.games[bob].notices == ["0: e cy", "0.2: e eve", "8: x replaced", "8.2: e dee"]
}

// On the sample level. Its checkpoint times are those of a runner who takes `slowness` times par.
fn low_road(x: Int, slowness: u32 = 1) -> Sighting? {
  var sighting = samples.on_low_road(min(x, 4000))
  sighting.checkpoint_ms *= slowness
  sighting
}

test "a slow replay makes way for its own player, who's just ahead" {
  var scene = Scene.new(samples.forked_level(), from: -81s)
  _ = scene.join("ann")
  scene.play(-1ms, ms => [low_road((ms + 81_000) / 20, slowness: 2)])
  bob = scene.join("bob", Limit(each(3, 1)))
  scene.play(30s, ms => [low_road(((ms - 1000) / 5).clamp(0, 200 + ms / 10)), low_road(ms / 10)])
  expect scene.games[bob].notices == ["0: p ann", "6: x replaced", "6.2: e ann"]
}

test "a ghost who stands at the finish makes way for her own replay" {
  var scene = Scene.new(samples.forked_level())
  _ = scene.join("ann")
  bob = scene.join("bob", Limit(each(1, 3)))
  scene.play(69s, ms => [low_road(200 + ms / 10), low_road(ms % 39_000 / 10)])
  expect scene.games[bob].notices == ["0: e ann", "39: x replaced", "39.2: p ann"]
}

// Ann has finished a run at `recorded` units a second. Bob then runs at par, while `runner` goes
// at `speed` from `x`. Returns his notices, with the runner's name changed to Ann's.
fn race_beside_replay(runner: Str, limit: Limit, recorded: Int, x: Int, speed: Int) -> List<Text> {
  // If the runner finishes, that run pushes out Ann's, whoever they are.
  var scene = Scene.new(samples.forked_level(), from: -81s, runs_kept: 1)
  _ = scene.join("ann")
  scene.play(-1ms, ms => [low_road((ms + 81_000) * recorded / 1000)])
  scene.broker.leave(Ticket(0))
  _ = scene.join(runner)
  bob = scene.join("bob", limit)
  scene.play(35s, ms => [none, low_road(x + ms * speed / 1000), low_road(ms / 10)])
  scene.games[bob].notices.map(notice => notice.replace(runner, "ann"))
}

test "a person and their replay replace each other just when two people would, in one slot" (
  recorded: u8,
  x: u8,
  speed: u8,
  limit: Limit,
) {
  expect race_beside_replay("ann", max(limit, 1), 50 + Int(recorded), 5 * Int(x), speed)
    == race_beside_replay("cy", 1, 50 + Int(recorded), 5 * Int(x), speed)
}

test "a replay that's far behind makes way for its player's newer run" {
  expect race_beside_replay("ann", 3, recorded: 50, x: 0, speed: 400)
    == ["0: p ann", "10: x replaced", "10.2: p ann", "17.2: x left_level"]
}

// A floor, a ledge 100 units above it and a shaft that goes straight down, or just the first two.
fn floor_and_ledge(has_shaft: Bool) -> Level {
  ends: [(i32, i32); 4] = [(0, 0), (4000, 0), (4000, 100), (0, -4000)]
  var legs: List<LegPlan> = [
    LegPlan { from: 0, to: 1, par_ms: 40_000 },
    LegPlan { from: 0, to: 2, par_ms: 40_000, via: [Point { x: 50, y: 100 }] },
  ]

  if has_shaft { legs.push(LegPlan { from: 0, to: 3, par_ms: 40_000 }) }
  levels.build_all([
    LevelPlan { id: 1, checkpoints: ends.map(((x, y)) => Point { x, y }), legs },
  ])[1]
}

// The height of someone who jumps 80 units every 0.8 seconds.
fn jumping(ms: Int) -> Int { ms % 800 * (800 - ms % 800) / 2000 }

test "a player who jumps between two close branches has left a distant third" {
  var scene = Scene.new(floor_and_ledge(has_shaft: true))
  cy = scene.join("cy", limit: 1)
  _ = scene.join("dee", limit: 1)
  bob = scene.join("bob", limit: 1)
  in_shaft = each(0, 3000)
  scene.play(30s, ms => [
    at(0, -200 - ms / 10),
    at(300 + ms / 10),
    if ms < in_shaft { at(0, -ms / 10) } else { at((ms - in_shaft) / 10, jumping(ms - in_shaft)) },
  ])

  expect scene.games[bob].notices == ["0: e cy", "5: x other_branch", "5.2: e dee"]
  expect scene.games[cy].notices == ["0: e bob", "5: x other_branch"]
}

test "such a player keeps his ghost if he joins partway, at any point in a jump" {
  var scene = Scene.new(floor_and_ledge(has_shaft: false))
  dee = scene.join("dee", limit: 1)
  bob = scene.join("bob", limit: 1)
  phase = 10 * each(0..80)
  scene.play(30s, ms => [at(800 + ms / 10), at(500 + ms / 10, jumping(ms + phase))])
  for (game, other) in [(bob, "dee"), (dee, "bob")] {
    expect ["0", "0.2", "0.4", "0.6"].any(
      time => scene.games[game].notices == ["{time}: e {other}"]
    )
  }
}
