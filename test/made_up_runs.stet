// Times the reviews of a level whose 32 runs are made up, beside one whose runs are plain. No frame
// is forwarded during a review, in any level. The broker is given the time, so that a run needn't
// take 5 minutes to record. slow/made_up_runs.py does that over UDP.
import json
import /src/broker { Broker }
import /src/levels { LevelPlan, Point }
import /src/lineups { Limit, PlayerId }
import /src/messages { Frame, Join }
import /src/runners { Sighting }
import /src/tickets { Ticket }

const example: Str = embed "../examples/levels.json"
const run_size = 17_000
const frame_period = 1s / 59

fn seen(checkpoint: u16, x: Int, y: Int) -> Sighting {
  Sighting { checkpoint, checkpoint_ms: 0, position: Point { x: i32(x), y: i32(y) } }
}

fn join_as(player: u64, limit: Limit) -> Join {
  Join { nonce: 0, player: PlayerId(player), level: 1, limit, name: "" }
}

// The quickest of several, since a busy machine can delay any one.
fn review_time(plans: [LevelPlan], run: [Sighting], viewers: [Sighting]) -> Duration {
  var broker = Broker.new(levels.build_all(plans), 5s, 32), now = MonotonicTime.distant_past()
  for player in u64(1)..=32 {
    broker.join(Ticket(0), join_as(player, 0))
    for i, sighting in run {
      now += frame_period
      _ = broker.publish(Ticket(0), Frame { number: u32(i + 1), sighting, pose: [] }, now)
    }

    broker.leave(Ticket(0))
  }

  for game, sighting in viewers {
    broker.join(Ticket(u64(game)), join_as(0, 8))
    _ = broker.publish(Ticket(u64(game)), Frame { number: 1, sighting, pose: [] }, now)
  }

  var quickest = forever
  for _ in 0..5 {
    began = Clock.monotonic()
    broker.review(now)
    quickest = min(quickest, Clock.monotonic() - began)
  }

  quickest
}

fn is_quick(name: Str, made_up: Duration, plain: Duration) -> Bool {
  Console.print("{name}: a review took {made_up}, and {plain} with plain runs")
  made_up <= plain * 2 + 30ms
}

// A frame that's as near to one road as to the other keeps the runner on both.
fn run_on_both_roads() -> List<Sighting> {
  var run: List<Sighting> = [seen(0, 0, 0), seen(1, 1000, 0)]
  for offset in [0, 40] {
    for y in 200..420 {
      run.extend([seen(1, 1510, 250), seen(1, 1000, y)])
      for i in 1..=38 { run.push(seen(1, 1000, y + offset + i)) }
    }
  }

  run.truncate(run_size)
  run
}

fn crowd_at_the_fork_is_quick(at_fork: Size, at_finish: Size) -> Bool {
  plans = json.decode<List<LevelPlan>>(example)
  ending = [seen(3, 3000, 0), seen(4, 4000, 0)]
  plain = List.filled_by(run_size, i => {
    x = 3000 * i / run_size
    seen(if x < 1000 { 0 } else { 1 }, x, 0)
  })

  viewers = List.filled(at_fork, seen(1, 1000, 0)) + List.filled(at_finish, seen(4, 4000, 0))
  is_quick(
    "{at_fork} at the fork",
    review_time(plans, run_on_both_roads() + ending, viewers),
    review_time(plans, plain + ending, viewers),
  )
}

fn main() -> u8 {
  results = [crowd_at_the_fork_is_quick(64, 0), crowd_at_the_fork_is_quick(256, 384)]
  if results.has(false) { 1 } else { 0 }
}
