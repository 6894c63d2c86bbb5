import random
import ./levels { LegPlan, Point }
import ./runners { Runner }
import ./samples { frame_at, high_road, level_of, low_road, place_at, points, seen, start }

fn sample_at(place: Place) -> Sample {
  frame = frame_at(1, 0, checkpoint: u16(place.checkpoint))
  Sample { frame, at: start, place, pace: 1000, is_idle: false }
}

fn start_among(level: Level, places: [Place], viewer: Place) -> Size? {
  run = places.map(sample_at)
  Index.new(run).first_ahead(run, level, Viewpoint.new(level, viewer))
}

// Everyone is on the sample level's first leg.
fn start_on_one_leg(viewer: Duration, run: [Duration]) -> Size? {
  level = samples.forked_level()
  places = run.map(along => place_at(0, none, along))
  start_among(level, places, place_at(0, none, viewer))
}

test start_on_one_leg {
  1s, [0s, 2.999s, 3s, 4s] => 2
  1s, [0s, 6.001s, 6s, 3s] => 2
  1s, [9s, 2s, 8s, 4s, 3s] => 3
  1s, [2.999s, 6.001s]     => none
  9s, [4s, 7s]             => none
  0s, []                   => none
}

test "a start may be past a checkpoint or at the finish, but not on another branch" {
  level = samples.forked_level()
  run = [place_at(1, low_road, 4s), place_at(4, none, 0s)]
  expect start_among(level, run, place_at(0, none, 9s)) == 0
  expect start_among(level, run, place_at(0, none, 8.999s)) is none
  expect start_among(level, run, place_at(1, low_road, 2s)) == 0
  expect start_among(level, run, place_at(1, high_road, 2s)) is none
  expect start_among(level, run, place_at(3, none, 5s)) == 1
}

// Its legs are short, so that a window can span several checkpoints. 4 and 5 are finishes.
fn tangled_level(edit rng: random.Rng) -> Level {
  routes: List<(u16, u16)> = [(0, 1), (0, 1), (0, 2), (1, 2), (1, 3), (2, 3), (2, 5), (3, 4)]
  legs = routes.map(((from, to)) => LegPlan { from, to, par_ms: u32(250 + 250 * rng.below(24)) })
  level_of(List.filled(6, (i32(0), i32(0))), legs)
}

fn any_place(level: Level, edit rng: random.Rng) -> Place {
  checkpoint = rng.below(6)
  along = level.legs_from(checkpoint).map(_ => {
    if rng.below(3) > 0 { some(250ms * rng.below(40) + 1ms * rng.below(2)) } else { none }
  })

  Place { checkpoint, along }
}

test "the index finds what a look at every frame does" (seed: u64) {
  var rng = random.new(seed)
  level = tangled_level(edit rng)
  run = List.filled_by(rng.below(40), _ => any_place(level, edit rng))
  for _ in 0..20 {
    viewer = any_place(level, edit rng)
    expect start_among(level, run, viewer)
      == run.find_where(place => level.gap(viewer, place) is some(gap) and 2s <= gap <= 5s)
  }
}

// Three roads with drawn pars share their first 500 units. Then one goes on along the floor, one
// along a ledge that's within a jump of it, and one far above.
fn close_roads(edit rng: random.Rng) -> Level {
  legs = [i32(0), 100, 600].map(y => LegPlan {
    from: 0,
    to: 1,
    par_ms: u32(10_000 + rng.below(30_000)),
    via: points([(500, 0), (500, y), (2000, y)]),
  })

  level_of([(0, 0), (2000, 0)], legs)
}

// A player spends this many frames on the legs out of one checkpoint, at 60 a second. They jump,
// wait, turn back, die and change road.
fn real_run(level: Level, checkpoint: u16, frames: Size, edit rng: random.Rng) -> List<Place> {
  legs = level.legs_from(checkpoint)
  var ground = legs[0].path[0], road = 0, bend = 1, speed = 2, jump = 0
  var now = start
  var runner = Runner.new(level, seen(checkpoint, ground.x, ground.y), now)
  (life, rest) = (200 + rng.below(2000), 1 + rng.below(60))
  List.filled_by(frames, _ => {
    if rng.below(life) == 0 {
      ground = legs[0].path[0]
      bend = 1
    }

    if rng.below(600) == 0 { road = rng.below(legs.size) }
    if rng.below(90) == 0 { speed = rng.below(5) - 1 }
    if jump % 48 > 0 or rng.below(rest) == 0 { jump += 1 }
    goal = legs[road].path[min(bend, legs[road].path.size - 1)]
    (dx, dy) = (Int(goal.x) - ground.x, Int(goal.y) - ground.y)
    if dx.abs() + dy.abs() < 6 { bend += 1 }
    ground = Point { x: ground.x + i32(speed * dx.sign()), y: ground.y + i32(speed * dy.sign()) }
    height = 80 * (jump % 48) * (48 - jump % 48) / 576
    now += 1s / 60
    runner.advance(level, seen(checkpoint, ground.x, ground.y + height), now)
    runner.place
  })
}

test "the search doesn't give up on the longest real runs" (seed: u64, are_close: Bool) {
  set_time_limit(120s)
  var rng = random.new(seed)
  (level, fork) = if are_close {
    (close_roads(edit rng), u16(0))
  } else {
    (samples.forked_level(), u16(1))
  }

  places = real_run(level, fork, 18_000, edit rng)
  run = places.map(sample_at)
  index = Index.new(run)
  viewers = real_run(level, fork, 2000, edit rng)
  for i in 0..viewers.size by 100 {
    expect index.first_ahead(run, level, Viewpoint.new(level, viewers[i]))
      == places.find_where(place => level.gap(viewers[i], place) is some(gap) and 2s <= gap <= 5s)
  }
}
