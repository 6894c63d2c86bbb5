import ./samples { forked_level, high_road, low_road, place_at, place_on }

fn gap(me: Place, rival: Place) -> Duration? { forked_level().gap(me, rival) }

test "a gap is measured along the route, across checkpoints" {
  expect gap(place_at(0, 0, 2s), place_at(0, 0, 5s)) == 3s
  expect gap(place_at(0, 0, 5s), place_at(0, 0, 2s)) == -3s
  expect gap(place_at(0, 0, 9s), place_at(1, high_road, 1s)) == 2s
  expect gap(place_at(3, 0, 9s), place_at(4, none, 0s)) == 1s
}

test "a rival on the long way round is still ahead of someone before the fork" {
  expect gap(place_at(0, 0, 9s), place_at(2, 0, 1s)) == 17s
}

test "the gap to a rival past a merge follows my own branch" {
  expect gap(place_at(1, low_road, 5s), place_at(3, 0, 1s)) == 16s
  expect gap(place_at(1, high_road, 5s), place_at(3, 0, 1s)) == 26s
  expect gap(place_at(3, 0, 1s), place_at(1, high_road, 5s)) == -26s
}

test "runners on different branches have no gap" {
  expect gap(place_at(1, low_road, 5s), place_at(1, high_road, 5s)) is none
  expect gap(place_at(1, low_road, 19s), place_at(2, 0, 14s)) is none
  expect gap(place_at(2, 0, 14s), place_at(1, low_road, 19s)) is none
}

test "a runner who hasn't chosen a leg is on every branch" {
  expect gap(place_at(1, none, 1s), place_at(1, each(high_road, low_road), 3s)) == 2s
  expect gap(place_at(1, none, 1s), place_at(2, 0, 0s)) == 14s
}

test "I'm as far ahead of a rival as it's behind me" {
  places = [
    place_at(0, 0, 3s),
    place_at(1, none, 1s),
    place_at(1, 0, 4s),
    place_at(1, 1, 6s),
    place_at(2, 0, 0s),
    place_at(4, none, 0s),
  ]
  for me in places {
    for rival in places { expect gap(me, rival) == gap(rival, me).map(lead => -lead) }
  }
}

fn plan(legs: [(u16, u16)]) -> LevelPlan {
  LevelPlan {
    id: 7,
    checkpoints: List.filled(3, Point { x: 0, y: 0 }),
    legs: legs.map(((from, to)) => LegPlan { from, to, par_ms: 1000 }),
  }
}

test "a level that can't be raced is refused" {
  expect build_all([plan([])]) fails BadLevel { id: 7, flaw: :no_legs }
  expect build_all([plan([(0, 3)])]) fails BadLevel { id: 7, flaw: :unknown_checkpoint }
  expect build_all([plan([(1, 1)])]) fails BadLevel { id: 7, flaw: :has_loop }
  expect build_all([plan([(0, 1), (1, 2), (2, 0)])]) fails BadLevel { id: 7, flaw: :has_loop }
  expect build_all([plan([(0, 1)]), plan([(0, 2)])]) fails BadLevel { id: 7, flaw: :repeated_id }
}

// Checkpoints are numbered in any order, but each leg leads to one that's later in `order`.
type Stop = u16 where it < 5
type Route = List<(Stop, Stop, ParMs)> where it.size <= 8
const order: [u16; 5] = [3, 0, 4, 1, 2]

// The quickest way, found by trying every one.
fn quickest(legs: [LegPlan], from: u16, to: u16) -> Duration? {
  if from == to { return 0s }
  legs
    .filter(leg => leg.from == from)
    .filter_map(leg => Duration.from_ms(leg.par_ms) + (try quickest(legs, leg.to, to)))
    .min()
}

test "on any routes, a gap is the quickest way from one runner to the other" (route: Route) {
  var legs: List<LegPlan> = [LegPlan { from: order[0], to: order[1], par_ms: 1000 }]
  for (a, b, par_ms) in route {
    if a != b {
      legs.push(LegPlan { from: order[min(a, b)], to: order[max(a, b)], par_ms })
    }
  }

  checkpoints = List.filled(5, Point { x: 0, y: 0 })
  level = build_all([LevelPlan { id: 1, checkpoints, legs }])[1]

  // Each runner is 1 ms along a leg.
  places = List.filled_by(legs.size, i => {
    place_on(level, legs[i].from, legs[..i].count(leg => leg.from == legs[i].from), 1ms)
  })

  lead = List.filled_by(legs.size, i => legs.map(theirs => {
    quickest(legs, legs[i].to, theirs.from).map(way => Duration.from_ms(legs[i].par_ms) + way)
  }))

  for i, me in places {
    for j, rival in places {
      expected: Duration? = if i == j { 0s } else { lead[i][j] else lead[j][i].map(gap => -gap) }
      expect level.gap(me, rival) == expected
    }

    for checkpoint in u16(0)..5 {
      if checkpoint == legs[i].from { continue }
      if quickest(legs, checkpoint, legs[i].from) is some(way) {
        expect level.gap(place_on(level, checkpoint, none, 0s), me) == way + 1ms
      }
    }
  }
}
