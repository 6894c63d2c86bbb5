import ./levels { LegPlan, ParMs }
import ./samples { forked_level, high_road, level_of, low_road, place_at, points, seen, start }

fn runner_at(sighting: Sighting) -> Runner { Runner.new(forked_level(), sighting, start) }

fn Runner.see(edit self, sighting: Sighting, after: Duration) {
  @advance(forked_level(), sighting, start + after)
}

test "progress is the share of a leg's par, whatever the height of a jump" {
  expect runner_at(seen(0, 250, 80)).place.progress() == 2.5s
  expect runner_at(seen(0, -40, 0)).place.progress() == 0s
  expect runner_at(seen(0, 1200, 0)).place.progress() == 10s
  expect runner_at(seen(1, 1500, 500)).place.progress() == 10s  // past the high road's bend
  expect runner_at(seen(4, 4100, 0)).place == place_at(4, none, 0s)
}

test "a runner has taken a branch after a second on it" {
  var runner = runner_at(each(seen(0, 990, 0), seen(1, 1000, 0)))
  runner.see(seen(1, 1000, 200), 0s)
  runner.see(seen(1, 1000, 290), 999ms)
  expect not runner.place.along.has(none)
  runner.see(seen(1, 1000, 300), 1s)
  expect runner.place == place_at(1, high_road, 3s)
}

test "waiting at a fork doesn't choose a branch" {
  var runner = runner_at(seen(1, 1020, 0))
  runner.see(seen(1, 1020, 0), 1m)
  expect not runner.place.along.has(none)
}

test "a jump toward another branch doesn't count, but a fall onto it does" {
  var runner = runner_at(seen(1, 1400, 500))
  runner.see(seen(1, 1500, 500), 1s)
  runner.see(seen(1, 1550, 100), 1.5s)
  runner.see(seen(1, 1600, 100), 2.4s)
  expect runner.place == place_at(1, high_road, 11s)
  runner.see(seen(1, 1600, 0), 2.5s)
  expect runner.place == place_at(1, low_road, 6s)
}

test "pace comes from checkpoint times, and the latest leg counts for half" {
  var runner = runner_at(seen(0, 990, 0))
  expect runner.pace() == par_pace
  runner.see(seen(1, 2990, 0, checkpoint_ms: 5000), 5s)
  expect runner.pace() == 2000
  runner.see(seen(3, 3000, 0, checkpoint_ms: 45_000), 45s)
  expect runner.pace() == (2000 + 500) / 2
}

test "a restart, a warp or a clock that goes back leaves the pace alone" {
  var runner = runner_at(seen(0, 990, 0))
  runner.see(seen(1, 2990, 0, checkpoint_ms: 5000), 5s)
  runner.see(each(seen(0, 0, 0), seen(4, 0, 0, 6000), seen(3, 0, 0, 5000), seen(3, 0, 0, 10)), 6s)
  expect runner.pace() == 2000
}

test "a runner is idle after three seconds in one spot" {
  var runner = runner_at(seen(0, 10, 0))
  runner.see(seen(0, 10, 0), 2s)
  expect not runner.is_idle(start + 2.9s) and runner.is_idle(start + 3s)
  runner.see(seen(0, 11, 0), 4s)
  expect not runner.is_idle(start + 4s)
}

type SampleCheckpoint = u16 where it <= 4

test "any frames leave a runner on its leg" (frames: List<(SampleCheckpoint, i32, i32, u32)>) {
  var runner = runner_at(seen(0, 0, 0))
  for i, (checkpoint, x, y, checkpoint_ms) in frames {
    runner.see(seen(checkpoint, x, y, checkpoint_ms), 600ms * i)
    expect runner.place.checkpoint == checkpoint and 0s <= runner.place.progress() <= 20s
    expect checkpoint == 4 or runner.place.along.any(along => along is not none)
  }
}

test "a runner who backs up to a fork isn't before the start of any leg" {
  var runner = runner_at(seen(1, 0, 17))
  runner.see(seen(1, 873, 16), 600ms)
  expect runner.place.along == [some(160ms), some(0s)]
}

// Three legs lead from checkpoint 0 to 1. The bridge shares its first and last 1000 units with the
// street, and the tunnel shares nothing.
//
//          .--bridge--.
//     0----'--street--'----1
//     '-------tunnel-------'
table Road | length: Int {
  street   | 4000
  bridge   | 6000
  tunnel   | 6000
}

fn Road.plan(self, ms_per_unit: Int) -> LegPlan {
  via: List<Point> = match self {
    :street => []
    :bridge => points([(1000, 0), (1000, 1000), (3000, 1000), (3000, 0)])
    :tunnel => points([(0, -1000), (4000, -1000)])
  }

  LegPlan { from: 0, to: 1, par_ms: ParMs(@length * ms_per_unit), via }
}

fn town(legs: [LegPlan]) -> Level { level_of([(0, 0), (4000, 0)], legs) }

// It starts at checkpoint 0, and is seen at each of these positions for a second.
fn runner_through(level: Level, positions: [(i32, i32)]) -> Runner {
  var runner = Runner.new(level, seen(0, 0, 0), start)
  for i, (x, y) in positions {
    for second in 1..=2 {
      runner.advance(level, seen(0, x, y), start + 1s * (2 * i + second))
    }
  }

  runner
}

test "a runner who's past where two legs meet is ahead of one who's nearly there" {
  level = town([Road.street.plan(10), Road.bridge.plan(10)])
  me = runner_through(level, [(3000, 100)])
  rival = runner_through(level, [(3000, 100), (3200, 0)])
  expect level.gap(me.place, rival.place) == 3s
}

test "a runner stays just ahead as it passes where two legs part" {
  level = town([Road.bridge.plan(30), Road.street.plan(10)])
  var me = runner_through(level, [(500, 0)]), rival = runner_through(level, [(800, 0)])
  for step in 0..200 {
    now = start + 2s + 50ms * step
    me.advance(level, seen(0, 500 + 5 * step, 0), now)
    rival.advance(level, seen(0, 800 + 5 * step, 0), now)
    expect level.gap(me.place, rival.place) == 3s
  }
}

test "a runner on a stretch that two legs share isn't on a third" {
  level = town(Road.all.map(road => road.plan(10)))
  me = runner_through(level, [(500, 0)])
  expect level.gap(me.place, runner_through(level, [(0, -600)]).place) is none
}

test "two legs share a slope, even if one's bend had to be rounded" {
  level = town([
    LegPlan { from: 0, to: 1, par_ms: 40_000, via: points([(3000, 1000)]) },
    LegPlan { from: 0, to: 1, par_ms: 40_000, via: points([(1000, 333)]) },
  ])

  me = runner_through(level, [(600, 200)])
  rival = runner_through(level, [(3000, i32(each(1000, 111)))])
  expect level.gap(me.place, rival.place) is some(gap) and gap > 0s
}

// A straight part of the town: where it begins, and how far that is along each road that has it.
table Stretch | x: Int | y: i32 | on_street: Int? | on_bridge: Int? | in_tunnel: Int? {
  approach    | 0      | 0      | 0               | 0               | none
  under       | 1500   | 0      | 1500            | none            | none
  over        | 1500   | 1000   | none            | 2500            | none
  below       | 1500   | -1000  | none            | none            | 2500
  run_in      | 3000   | 0      | 3000            | 5000            | none
}

type Offset = Int where 200 <= it <= 900
type MsPerUnit = Int where 5 <= it <= 50
data Spot { stretch: Stretch, offset: Offset }

fn Spot.position(self) -> (i32, i32) { (i32(@stretch.x + @offset), @stretch.y) }

fn Spot.distance_on(self, road: Road) -> Int? {
  @offset + (try [@stretch.on_street, @stretch.on_bridge, @stretch.in_tunnel][Int(road)])
}

test "a gap is along the quickest road that has both runners, whatever the pars and the past" (
  speeds: [MsPerUnit; 3],
  mine: [Spot; 2],
  theirs: [Spot; 2],
  is_reversed: Bool,
) {
  legs = Road.all.map(road => road.plan(speeds[Int(road)]))
  level = town(if is_reversed { legs.reversed() } else { legs })
  me = runner_through(level, mine.map(spot => spot.position()))
  rival = runner_through(level, theirs.map(spot => spot.position()))
  gaps = Road.all.filter_map(road => {
    1ms * speeds[Int(road)] * ((try theirs[1].distance_on(road)) - (try mine[1].distance_on(road)))
  })

  expect level.gap(me.place, rival.place) == gaps.min_by(gap => gap.abs())
}

test "a runner that's first seen anywhere is placed like one that has been there a while" (
  speeds: [MsPerUnit; 3],
  first: Spot,
  second: Spot,
) {
  level = town(Road.all.map(road => road.plan(speeds[Int(road)])))
  var runner = Runner.new(level, seen(0, first.position().0, first.position().1), start)
  expect runner.place == runner_through(level, [first.position()]).place

  // Its first frame may have caught it in a jump, so that one counts for only a second.
  settled = runner_through(level, [second.position()]).place
  runner.advance(level, seen(0, second.position().0, second.position().1), start + 50ms)
  for leg, along in settled.along { expect along is none or runner.place.along[leg] == along }
  runner.advance(level, seen(0, second.position().0, second.position().1), start + 1.05s)
  expect runner.place == settled
}

test "a run at par has par pace, though another leg is as near at its end" {
  level = town(Road.all.map(road => road.plan(10)))
  var runner = runner_through(level, each([(2000, 1000), (3500, 0)], [(2000, -1000), (4000, -200)]))
  runner.advance(level, seen(0, 3990, -5), start + 5s)
  runner.advance(level, seen(1, 4000, 0, checkpoint_ms: 60_000), start + 5.05s)
  expect runner.pace() == par_pace
}

test "a leg is timed even if another runs along all of it" {
  legs: List<LegPlan> = [
    LegPlan { from: 0, to: 2, par_ms: 20_000 },
    LegPlan { from: 0, to: 1, par_ms: 10_000 },
  ]
  level = level_of([(0, 0), (1000, 0), (2000, 0)], legs)
  var runner = runner_through(level, [(990, 0)])
  runner.advance(level, seen(1, 1000, 0, checkpoint_ms: 5000), start + 5s)
  expect runner.pace() == 2000
}

type Stray = i32 where -40 <= it <= 40

test "pace is by the road that was run, whatever was tried first and wherever the last frame is" (
  speeds: [MsPerUnit; 3],
  roads: [Road; 2],
  stray: (Stray, Stray),
  elapsed_ms: ParMs,
  is_reversed: Bool,
) {
  legs = Road.all.map(road => road.plan(speeds[Int(road)]))
  level = town(if is_reversed { legs.reversed() } else { legs })
  middles: [(i32, i32); 3] = [(2000, 0), (2000, 1000), (2000, -1000)]
  ends: [(i32, i32); 3] = [(3800, 0), (3800, 0), (4000, -200)]
  (tried, run) = (Int(roads[0]), Int(roads[1]))
  var runner = runner_through(level, [middles[tried], ends[tried], (0, 0), middles[run], ends[run]])
  runner.advance(level, seen(0, 4000 + stray.0, stray.1), start + 11s)
  runner.advance(level, seen(1, 4000, 0, elapsed_ms), start + 11.05s)
  expect runner.pace() == 1000 * Int(legs[run].par_ms) / elapsed_ms
}

// Four roads run side by side. Only the ledge is within a jump of the floor.
table Storey | y: i32 {
  cellar     | -1000
  floor      | 0
  ledge      | 100
  roof       | 1000
}

fn Storey.plan(self, par_ms: ParMs = 40_000) -> LegPlan {
  LegPlan { from: 0, to: 1, par_ms, via: points([(0, @y), (4000, @y)]) }
}

type JumpFrames = Int where 8 <= it <= 20
type JumpHeight = Int where 0 <= it <= 200

// Each part of its past is some frames on a road, or else at the fork. With no past, it has just
// joined.
test "a runner who keeps jumping stays on its floor and leaves distant roads, whatever its past" (
  past: List<(Storey?, u8)>,
  period: JumpFrames,
  height: JumpHeight,
  phase: u8,
) {
  level = town(Storey.all.map(storey => storey.plan()))
  earlier = past.flat_map(((storey, frames)) => {
    List.filled(
      frames % 40,
      if storey is some(road) { seen(0, 1500, road.y) } else { seen(0, 0, 0) },
    )
  })

  sightings = earlier + List.filled_by(100, frame => {
    at = (frame + phase) % period
    seen(0, 1500 + 5 * frame, 4 * height * at * (period - at) / period / period)
  })

  var runner = Runner.new(level, sightings[0], start), roads = Set<List<Storey>>()
  for frame, sighting in sightings {
    runner.advance(level, sighting, start + 50ms * frame)
    if frame >= earlier.size + 20 {
      roads.add(Storey.all.filter(storey => runner.place.along[Int(storey)] is not none))
    }
  }

  // Positions can't tell that a runner has left the ledge, if it keeps jumping up to it.
  was_on_ledge = past.any(((storey, _)) => storey == :ledge)
  for on in roads {
    expect on == [:floor] or on == [:floor, :ledge] or (was_on_ledge and on == [:ledge])
  }
}

test "a runner who joins in a jump has its own progress on each close road" {
  level = town([Storey.floor.plan(), Storey.ledge.plan(par_ms: 84_000)])
  (first, second) = each((0, 80), (80, 0))
  var runner = Runner.new(level, seen(0, 1500, first), start)
  runner.advance(level, seen(0, 1500, second), start + 50ms)
  expect runner.place.along == [some(15s), some(32s)]
}

test "a runner who's back at a fork is at the start of a leg that passes overhead later" {
  level = town([
    LegPlan { from: 0, to: 1, par_ms: 40_000 },
    LegPlan { from: 0, to: 1, par_ms: 60_000, via: points([(-1000, 0), (-1000, 60), (4000, 60)]) },
  ])

  expect runner_through(level, [(500, 0)]).place.along == [some(5s), none]
  expect runner_through(level, [(500, 0), (90, 0)]).place.along == [some(900ms), some(900ms)]
}
