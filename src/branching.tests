// Scenes in which it's hard to tell which branch a player is on.
import ./levels { LegPlan }
import ./runners { Sighting }
import ./samples { level_of, points, seen }
import ./scenes { Scene }

// A floor, a ledge 100 units above it and a shaft that goes straight down, or just the first two.
fn on_floor_and_ledge(has_shaft: Bool) -> Scene {
  var legs: List<LegPlan> = [
    LegPlan { from: 0, to: 1, par_ms: 40_000 },
    LegPlan { from: 0, to: 2, par_ms: 40_000, via: points([(50, 100)]) },
  ]

  if has_shaft { legs.push(LegPlan { from: 0, to: 3, par_ms: 40_000 }) }
  Scene.new(level_of([(0, 0), (4000, 0), (4000, 100), (0, -4000)], legs))
}

fn goes_down_shaft(ms: Int, from: Int) -> Sighting { seen(0, 0, -from - ms / 10) }

// It runs along the floor at par, and jumps 80 units every 0.8 seconds.
fn jumps_along(ms: Int, from: Int, phase_ms: Int) -> Sighting {
  in_air = (ms + phase_ms) % 800
  seen(0, from + ms / 10, in_air * (800 - in_air) / 2000)
}

fn tries_shaft_first(ms: Int, in_shaft_ms: Int) -> Sighting {
  if ms < in_shaft_ms { goes_down_shaft(ms, 0) } else { jumps_along(ms - in_shaft_ms, 0, 0) }
}

test "a player who jumps between two close branches has left a distant third" {
  var scene = on_floor_and_ledge(has_shaft: true)
  in_shaft_ms = each(0, 3000)
  cy = scene.join("cy", :follows(goes_down_shaft(_, 200)), limit: 1)
  _ = scene.join("dee", :runs_first_leg(300), limit: 1)
  bob = scene.join("bob", :follows(tries_shaft_first(_, in_shaft_ms)), limit: 1)
  scene.pass(30.2s)
  expect scene.games[bob].notices == ["0: e1 cy", "5: x1 other_branch", "5.2: e2 dee"]
  expect scene.games[cy].notices == ["0: e1 bob", "5: x1 other_branch"]
}

test "such a player keeps his ghost if he joins partway, at any point in a jump" {
  var scene = on_floor_and_ledge(has_shaft: false)
  phase_ms = 10 * each(0..80)
  dee = scene.join("dee", :runs_first_leg(800), limit: 1)
  bob = scene.join("bob", :follows(jumps_along(_, 500, phase_ms)), limit: 1)
  scene.pass(30.2s)
  for (game, other) in [(bob, "dee"), (dee, "bob")] {
    expect ["0", "0.2", "0.4", "0.6"].any(
      time => scene.games[game].notices == ["{time}: e1 {other}"]
    )
  }
}

fn runs_past(ms: Int, checkpoint: u16) -> Sighting { seen(checkpoint, 1000 + ms / 10, 0) }

test "runners who came by different checkpoints aren't rivals, even side by side" {
  legs = [u16(1), 2].map(to => LegPlan { from: 0, to, par_ms: 10_000 })
  var scene = Scene.new(level_of([(0, 0), (1000, 0), (1000, 50)], legs))
  _ = scene.join("cy", :follows(runs_past(_, 2)))
  _ = scene.join("dee", :follows(runs_past(_, 1)))
  expect scene.visit("bob", :follows(runs_past(_, 1)), length: 10.2s).notices == ["0: e1 dee"]
}
