// Times the reviews of a level whose 32 runs are made up, beside one whose runs are plain. No frame
// is forwarded during a review, in any level. The broker is given the time, so that a run needn't
// take 5 minutes to record. slow/made_up_runs.py does that over UDP.
import json
import random
import /src/broker { Broker }
import /src/levels { LegPlan, LevelPlan, Point }
import /src/lineups { Limit, PlayerId }
import /src/messages { Frame, Join }
import /src/runners { Runner, Sighting }
import /src/tickets { Ticket }

const example: Str = embed "../examples/levels.json"
const run_size = 17_000
const frame_period = 1s / 59

fn seen(checkpoint: u16, x: Int, y: Int) -> Sighting {
  Sighting { checkpoint, checkpoint_ms: 0, position: Point { x: i32(x), y: i32(y) } }
}

fn join_as(player: u64, limit: Limit) -> Join {
  Join { nonce: 0, player: PlayerId(player), level: 1, limit, name: "" }
}

// The quickest of several, since a busy machine can delay any one.
fn review_time(plans: [LevelPlan], run: [Sighting], viewers: [Sighting]) -> Duration {
  var broker = Broker.new(levels.build_all(plans), 5s, 32), now = MonotonicTime.distant_past()
  for player in u64(1)..=32 {
    broker.join(Ticket(0), join_as(player, 0))
    for i, sighting in run {
      now += frame_period
      _ = broker.publish(Ticket(0), Frame { number: u32(i + 1), sighting, pose: [] }, now)
    }

    broker.leave(Ticket(0))
  }

  for game, sighting in viewers {
    broker.join(Ticket(u64(game)), join_as(0, 8))
    _ = broker.publish(Ticket(u64(game)), Frame { number: 1, sighting, pose: [] }, now)
  }

  var quickest = forever
  for _ in 0..5 {
    began = Clock.monotonic()
    broker.review(now)
    quickest = min(quickest, Clock.monotonic() - began)
  }

  quickest
}

fn is_quick(name: Str, made_up: Duration, plain: Duration) -> Bool {
  Console.print("{name}: a review took {made_up}, and {plain} with plain runs")
  made_up <= plain * 4 + 50ms
}

// A frame that's as near to one road as to the other keeps the runner on both.
fn run_on_both_roads() -> List<Sighting> {
  var run: List<Sighting> = [seen(0, 0, 0), seen(1, 1000, 0)]
  for offset in [0, 40] {
    for y in 200..420 {
      run.extend([seen(1, 1510, 250), seen(1, 1000, y)])
      for i in 1..=38 { run.push(seen(1, 1000, y + offset + i)) }
    }
  }

  run.truncate(run_size)
  run
}

fn crowd_at_the_fork_is_quick(at_fork: Size, at_finish: Size) -> Bool {
  plans = json.decode<List<LevelPlan>>(example)
  ending = [seen(3, 3000, 0), seen(4, 4000, 0)]
  plain = List.filled_by(run_size, i => {
    x = 3000 * i / run_size
    seen(if x < 1000 { 0 } else { 1 }, x, 0)
  })

  viewers = List.filled(at_fork, seen(1, 1000, 0)) + List.filled(at_finish, seen(4, 4000, 0))
  is_quick(
    "{at_fork} at the fork",
    review_time(plans, run_on_both_roads() + ending, viewers),
    review_time(plans, plain + ending, viewers),
  )
}

// Its legs are 2 units apart, with different pars, so that a runner can be on any of them at once.
fn stacked_level(legs: Size, edit rng: random.Rng) -> LevelPlan {
  LevelPlan {
    id: 1,
    checkpoints: [Point { x: 0, y: 0 }, Point { x: 40_000, y: 0 }],
    legs: List.filled_by(legs, leg => LegPlan {
      from: 0,
      to: 1,
      par_ms: u32(20_000 + rng.below(100_000)),
      via: [0, 40_000].map(x => Point { x: i32(x), y: i32(2 * leg) }),
    }),
  }
}

// It hops about at random, but never to where a replay could start, which would end the search.
fn run_with_no_start(plan: LevelPlan, viewer: Sighting, edit rng: random.Rng) -> List<Sighting> {
  require viewer.checkpoint == 0

  level = levels.build_all([plan])[1]
  if not level.has_checkpoint(0) { panic("a level has a start") }
  var run: List<Sighting> = [seen(0, 0, 0)], now = MonotonicTime.distant_past()
  var runner = Runner.new(level, run[0], now)
  place = Runner.new(level, viewer, now).place
  while run.size < run_size {
    hop = seen(0, rng.below(Int(viewer.position.x) + 6000), rng.below(2 * plan.legs.size - 1))
    var moved = copy runner
    moved.advance(level, hop, now + frame_period)
    if level.gap(place, moved.place) is some(gap) and 2s <= gap <= 5s { continue }
    run.push(hop)
    runner = moved
    now += frame_period
  }

  run
}

fn drawn_runs_are_quick(legs: Size, viewer: Sighting, edit rng: random.Rng) -> Bool {
  plan = stacked_level(legs, edit rng)
  ending = [seen(1, 40_000, 0)]
  plain = List.filled_by(run_size, i => seen(0, 2 * i, 0))
  viewers = List.filled(256, viewer)
  is_quick(
    "{legs} legs, from x = {viewer.position.x}",
    review_time([plan], run_with_no_start(plan, viewer, edit rng) + ending, viewers),
    review_time([plan], plain + ending, viewers),
  )
}

fn main() -> u8 {
  var results: List<Bool> = [
    crowd_at_the_fork_is_quick(64, 0),
    crowd_at_the_fork_is_quick(256, 384),
  ]
  var rng = random.new(1)
  for legs in [2, 3, 8] {
    for viewer in [seen(0, 0, 0), seen(0, 10_000, 1)] {
      results.push(drawn_runs_are_quick(legs, viewer, edit rng))
    }
  }

  if results.has(false) { 1 } else { 0 }
}
