// Scenes in which one ghost makes way for another.
import math
import ./lineups { Limit }
import ./messages { Refusal }
import ./runners { Sighting }
import ./samples { forked_level, on_low_road, seen, straight_level }
import ./scenes { Habit, Scene, after_ann, repeated }

// Cy is 2 seconds behind Bob, who has one slot. Returns Dee's game and Bob's.
fn cy_dee_and_bob(dees_habit: Habit) -> (Scene, Int, Int) {
  var scene = Scene.new(straight_level())
  _ = scene.join("cy", :runs_first_leg(100))
  dee = scene.join("dee", dees_habit)
  bob = scene.join("bob", :runs_first_leg(300), limit: 1)
  (scene, dee, bob)
}

// It runs at par, except that it's off by `lurch` for the review at 8 seconds.
fn lurches(ms: Int, from: Int, lurch: Int) -> Sighting {
  seen(0, from + ms / 10 + if 8000 <= ms < 8200 { lurch } else { 0 }, 0)
}

test "a swap brings in its newcomer, who was just ahead for only a moment" {
  var (scene, _, bob) = cy_dee_and_bob(:follows(lurches(_, 820, -30)))
  scene.pass(30.2s)
  expect scene.games[bob].notices == ["0: e1 cy", "8: x1 replaced", "8.2: e2 dee"]
}

test "a ghost comes back if the one that it made way for has left" {
  var (scene, dee, bob) = cy_dee_and_bob(:follows(lurches(_, 820, -30)))
  scene.pass(8.05s)
  scene.leave(dee)
  scene.pass(22s)
  expect scene.games[bob].notices == ["0: e1 cy", "8: x1 replaced", "8.2: e2 cy"]
}

fn hovers(ms: Int) -> Sighting {
  sway = (30.0 * (math.tau * F64(ms) / 700.0).cos()).round().to_int_clamped(-30, 30)
  seen(0, 810 + sway + ms / 10, 0)
}

test "a runner who hovers at 5 seconds ahead causes one swap" {
  var (scene, _, bob) = cy_dee_and_bob(:follows(hovers))
  scene.pass(30.2s)
  expect scene.games[bob].notices == ["0: e1 cy", "5.2: x1 replaced", "5.4: e2 dee"]
}

test "a swap brings in its newcomer, though another ghost was ahead for only a moment" {
  var scene = Scene.new(straight_level())
  _ = scene.join("cy", :runs_first_leg(750))
  _ = scene.join("dee", :runs_first_leg(250))
  _ = scene.join("eve", :follows(lurches(_, 290, 20)))
  expect scene.visit("bob", :runs_first_leg(300), limit: 2, length: 30.2s).notices
    == ["0: e1 cy", "0.2: e2 eve", "8: x1 replaced", "8.2: e3 dee"]
}

test "with no minimum stay, a swap still waits 2 seconds after an entrance" {
  var scene = Scene.new(straight_level(), min_stay: 0s)
  _ = scene.join("cy", :runs_first_leg(2000))
  bob = scene.join("bob", :runs_first_leg(0), limit: 1)
  scene.pass(1s)
  _ = scene.join("dee", :runs_first_leg(200))
  scene.pass(9s)
  expect scene.games[bob].notices == ["0: e1 cy", "2: x1 replaced", "2.2: e2 dee"]
}

test "a successor enters after a slow answer, though a better rival has joined meanwhile" {
  var scene = Scene.new(straight_level())
  _ = scene.join("cy", :runs_first_leg(2000))
  bob = scene.join("bob", :runs_first_leg(0), limit: 1)
  scene.games[bob].answers_exits = false
  scene.pass(6s)
  _ = scene.join("dee", :runs_first_leg(1000))
  scene.pass(1s)
  _ = scene.join("eve", :runs_first_leg(800))
  scene.pass(3s)
  scene.games[bob].answers_exits = true
  scene.pass(10s)
  expect scene.games[bob].notices
    == ["0: e1 cy"]
      + repeated("x1 replaced", 6s, 10s)
      + ["10.2: e2 dee", "15.2: x2 replaced", "15.4: e3 eve"]
}

fn at_unknown_checkpoint(ms: Int) -> Sighting { seen(9, 300 + ms / 10, 0) }

test "a ghost whose frames are all refused stays, with no frames, until anyone can replace it" {
  var scene = Scene.new(straight_level())
  cy = scene.join("cy", :runs_first_leg(300))
  bob = scene.join("bob", :runs_first_leg(0), limit: 1)
  scene.pass(2s)
  scene.games[cy].habit = :follows(at_unknown_checkpoint)
  scene.games[cy].refusals = []
  scene.pass(13s)
  expect scene.games[cy].refusals == List.filled(260, Refusal.unknown_checkpoint)
  expect scene.games[bob].frames.last()?.0 == 1.95s

  _ = scene.join("dee", :runs_first_leg(4500))
  scene.pass(1s)
  expect scene.games[bob].notices == ["0: e1 cy", "15: x1 replaced", "15.2: e2 dee"]
}

// Cy has stood still since 3 seconds, and made way for Ann's replay at 6. It's now 8 seconds, and
// Bob has yet to answer. Returns his game.
fn awaiting_anns_replay() -> (Scene, Int) {
  var scene = after_ann(runs_kept: 1)
  cy = scene.join("cy", :runs(300))
  bob = scene.join("bob", :runs(0), limit: 1)
  scene.games[bob].answers_exits = false
  scene.pass(3s)
  scene.games[cy].habit = :stands(600)
  scene.pass(5s)
  (scene, bob)
}

test "a successor that's a replay starts ahead of where its viewer is after a slow answer" {
  var (scene, bob) = awaiting_anns_replay()
  scene.pass(2s)
  scene.games[bob].answers_exits = true
  scene.games[bob].frames.clear()
  scene.pass(1s)
  expect scene.games[bob].notices
    == ["0: e1 cy"] + repeated("x1 replaced", 6s, 10s) + ["10.2: p2 ann"]
  expect scene.games[bob].frames[0].1.sighting == on_low_road(1220)
}

test "a successor that's a replay doesn't enter if a short run has pushed it out" {
  var (scene, bob) = awaiting_anns_replay()
  dee = scene.join("dee", :stands(0))
  for x in [0, 1000, 3000, 4000] { scene.send(dee, on_low_road(x)) }
  scene.leave(dee)
  scene.pass(2s)
  scene.games[bob].answers_exits = true
  scene.pass(10.2s)
  expect scene.games[bob].notices == ["0: e1 cy"] + repeated("x1 replaced", 6s, 10s)
}

// She runs the low road at half of par, and starts again after 81 seconds. A second later she sets
// off at twice par, until she's 2 seconds ahead of someone who didn't wait.
fn slow_run_then_fast(ms: Int) -> Sighting {
  if ms < 81_000 {
    sighting = on_low_road(min(ms / 20, 4000))
    return Sighting { ..sighting, checkpoint_ms: 2 * sighting.checkpoint_ms }
  }

  since_restart = ms - 81_000
  on_low_road(((since_restart - 1000) / 5).clamp(0, 200 + since_restart / 10))
}

test "a slow replay makes way for its own player, who's just ahead" {
  var scene = Scene.new(forked_level())
  _ = scene.join("ann", :follows(slow_run_then_fast))
  scene.pass(81s)
  expect scene.visit("bob", :runs(0), Limit(each(3, 1)), length: 30.2s).notices
    == ["0: p1 ann", "6: x1 replaced", "6.2: e2 ann"]
}

// It goes along the low road at `speed` units a second, and stands at the finish.
fn runs_to_finish(ms: Int, from: Int, speed: Int) -> Sighting {
  on_low_road(min(from + ms * speed / 1000, 4000))
}

fn restarts_near_finish(ms: Int) -> Sighting { on_low_road(ms % 39_000 / 10) }

test "a ghost who stands at the finish makes way for her own replay" {
  var scene = Scene.new(forked_level())
  _ = scene.join("ann", :follows(runs_to_finish(_, 200, 100)))
  bob = scene.visit("bob", :follows(restarts_near_finish), Limit(each(1, 3)), length: 69.2s)
  expect bob.notices == ["0: e1 ann", "39: x1 replaced", "39.2: p2 ann"]
}

// Ann has finished a run at `recorded` units a second. Bob then runs at par, while `runner` goes
// at `speed` from `x`. Returns his notices, with the runner's name changed to Ann's.
fn race_beside_replay(runner: Str, limit: Limit, recorded: Int, x: Int, speed: Int) -> List<Text> {
  // If the runner finishes, that run pushes out Ann's, whoever they are.
  var scene = after_ann(runs_kept: 1, habit: :follows(runs_to_finish(_, 0, recorded)), length: 81s)
  _ = scene.join(runner, :follows(runs_to_finish(_, x, speed)))
  bob = scene.visit("bob", :runs(0), limit, length: 35.2s)
  bob.notices.map(notice => notice.replace(runner, "ann"))
}

test "a person and their replay replace each other just when two people would, in one slot" (
  recorded: u8,
  x: u8,
  speed: u8,
  limit: Limit,
) {
  expect race_beside_replay("ann", max(limit, 1), 50 + Int(recorded), 5 * Int(x), speed)
    == race_beside_replay("cy", 1, 50 + Int(recorded), 5 * Int(x), speed)
}

test "a replay that's far behind makes way for its player's newer run" {
  expect race_beside_replay("ann", 3, recorded: 50, x: 0, speed: 400)
    == ["0: p1 ann", "10: x1 replaced", "10.2: p2 ann", "17.2: x2 left_level"]
}
