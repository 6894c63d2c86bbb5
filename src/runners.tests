import ./samples { forked_level, high_road, low_road }

const start = MonotonicTime.distant_past()

fn seen(checkpoint: u16, x: i32, y: i32, checkpoint_ms: u32 = 0) -> Sighting {
  Sighting { checkpoint, checkpoint_ms, position: Point { x, y } }
}

fn runner_at(sighting: Sighting) -> Runner { Runner.new(forked_level(), sighting, start) }

fn Runner.see(edit self, sighting: Sighting, after: Duration) {
  @advance(forked_level(), sighting, start + after)
}

test "progress is the share of a leg's par, whatever the height of a jump" {
  expect runner_at(seen(0, 250, 80)).place.along == 2.5s
  expect runner_at(seen(0, -40, 0)).place.along == 0s
  expect runner_at(seen(0, 1200, 0)).place.along == 10s
  expect runner_at(seen(1, 1500, 500)).place.along == 10s  // past the high road's bend
  expect runner_at(seen(4, 4100, 0)).place == Place { checkpoint: 4, leg: none, along: 0s }
}

test "a runner has taken a branch after a second on it" {
  var runner = runner_at(seen(1, 1000, 200))
  runner.see(seen(1, 1000, 290), 999ms)
  expect runner.place.leg is none
  runner.see(seen(1, 1000, 300), 1s)
  expect runner.place == Place { checkpoint: 1, leg: high_road, along: 3s }
}

test "waiting at a fork doesn't choose a branch" {
  var runner = runner_at(seen(1, 1020, 0))
  runner.see(seen(1, 1020, 0), 1m)
  expect runner.place.leg is none
}

test "a jump toward another branch doesn't count, but a fall onto it does" {
  var runner = runner_at(seen(1, 1400, 500))
  runner.see(seen(1, 1500, 500), 1s)
  runner.see(seen(1, 1550, 100), 1.5s)
  runner.see(seen(1, 1600, 100), 2.4s)
  expect runner.place == Place { checkpoint: 1, leg: high_road, along: 11s }
  runner.see(seen(1, 1600, 0), 2.5s)
  expect runner.place == Place { checkpoint: 1, leg: low_road, along: 6s }
}

test "pace comes from checkpoint times, and the latest leg counts for half" {
  var runner = runner_at(seen(0, 990, 0))
  expect runner.pace() == par_pace
  runner.see(seen(1, 2990, 0, checkpoint_ms: 5000), 5s)
  expect runner.pace() == 2000
  runner.see(seen(3, 3000, 0, checkpoint_ms: 45_000), 45s)
  expect runner.pace() == (2000 + 500) / 2
}

test "a restart, a warp or a clock that goes back leaves the pace alone" {
  var runner = runner_at(seen(0, 990, 0))
  runner.see(seen(1, 2990, 0, checkpoint_ms: 5000), 5s)
  runner.see(each(seen(0, 0, 0), seen(4, 0, 0, 6000), seen(3, 0, 0, 5000), seen(3, 0, 0, 10)), 6s)
  expect runner.pace() == 2000
}

test "a runner is idle after three seconds in one spot" {
  var runner = runner_at(seen(0, 10, 0))
  runner.see(seen(0, 10, 0), 2s)
  expect not runner.is_idle(start + 2.9s) and runner.is_idle(start + 3s)
  runner.see(seen(0, 11, 0), 4s)
  expect not runner.is_idle(start + 4s)
}

type SampleCheckpoint = u16 where it <= 4

test "any frames leave a runner on its leg" (frames: List<(SampleCheckpoint, i32, i32, u32)>) {
  var runner = runner_at(seen(0, 0, 0))
  for i, (checkpoint, x, y, checkpoint_ms) in frames {
    runner.see(seen(checkpoint, x, y, checkpoint_ms), 600ms * i)
    expect runner.place.checkpoint == checkpoint and 0s <= runner.place.along <= 20s
  }
}

test "a leg with no length, such as a wait for a lift, is all at its start" {
  spot = Point { x: 5, y: 5 }
  expect nearest_point(Leg { to: 1, par: 4s, path: [spot, spot] }, spot).along == 0s
}
