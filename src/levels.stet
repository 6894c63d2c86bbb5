// A level is a set of checkpoints, joined by one-way legs that may fork and merge. Distances are in
// par time, the time that a typical run takes, since a short climb can be slower than a long dash.
import graph
import json { Json }

pub type LevelId = u16

pub data Point is Json { x: i32, y: i32 }

// These are the operator's file. A checkpoint's number is its position in `checkpoints`.
pub data LevelPlan is Json { id: LevelId, checkpoints: List<Point>, legs: List<LegPlan> }
pub data LegPlan is Json { from: u16, to: u16, par_ms: ParMs, via: List<Point> = [] }
pub type ParMs = u32 where it > 0

pub type Level { checkpoints: List<Checkpoint> }
  claim every checkpoint in @checkpoints { checkpoint.fits(@checkpoints.size) }

// `legs` lead out of it. `par_to` has the quickest way to each checkpoint that can be reached.
type Checkpoint { legs: List<Leg>, par_to: List<Duration?> }

spec fn Checkpoint.fits(self, count: Int) -> Bool {
  @par_to.size == count and every leg in @legs { leg.to < count }
}

pub type Par = Duration where 0s < it <= Duration.from_ms(u32.max_value())

// `path` includes both checkpoints.
pub data Leg { to: Size, par: Par, path: List<Point> }

// Where a runner is. For each leg out of its last checkpoint, `along` has how far along that leg it
// is, or none if it isn't on it. It's on several if they overlap there, or it has yet to choose.
pub data Place { checkpoint: Size, along: List<Duration?> }

// How far it is from the checkpoint, by the quickest way. No legs leave a finish.
pub fn Place.progress(self) -> Duration {
  var least: Duration? = none
  for along in @along { least = nearer(least, along else continue) }
  least else 0s
}

fn nearer(best: Duration?, gap: Duration) -> Duration {
  if best is some(other) and other.abs() <= gap.abs() { other } else { gap }
}

pub type Flaw = repeated_id | no_legs | unknown_checkpoint | has_loop
pub data BadLevel { id: LevelId, flaw: Flaw }

BadLevel is Shown {
  fn text(self) -> LogLine {
    match @flaw {
      :repeated_id => "level {@id} is listed twice"
      :no_legs => "level {@id} has no legs"
      :unknown_checkpoint => "level {@id} has a leg to or from a checkpoint that it doesn't list"
      :has_loop => "level {@id} has legs that lead in a circle"
    }
  }
}

pub fn build_all(plans: [LevelPlan]) -> Map<LevelId, Level> fails BadLevel {
  var levels = Map<LevelId, Level>()
  for plan in plans {
    if levels.has(plan.id) { fail BadLevel { id: plan.id, flaw: :repeated_id } }
    levels[plan.id] = build(plan) catch flaw { fail BadLevel { id: plan.id, flaw } }
  }

  levels
}

fn build(plan: LevelPlan) -> Level fails Flaw {
  if plan.legs.is_empty() { fail :no_legs }
  count = plan.checkpoints.size
  routes = graph.Network.from_edges(count, plan.legs.map(leg => (Int(leg.from), Int(leg.to))))
    else fail :unknown_checkpoint

  // In a circle, each of two runners would be ahead of the other.
  _ = routes.graph.reverse_toposort() catch _ { fail :has_loop }

  pars: List<u32> = plan.legs.map(leg => u32(leg.par_ms))
  var checkpoints = List<Checkpoint>()
  for from in 0..count {
    invariant checkpoints.size == from
      and every checkpoint in checkpoints { checkpoint.fits(count) }

    paths = routes.shortest_paths([from], pars)
    checkpoints.push(Checkpoint {
      legs: build_legs(plan, from),
      par_to: List.filled_by(count, to => paths.cost(to).map(ms => Duration.from_ms(ms))),
    })
  }

  Level { checkpoints }
}

fn build_legs(plan: LevelPlan, from: Size) -> List<Leg> {
  proved require every leg in plan.legs {
    leg.from < plan.checkpoints.size and leg.to < plan.checkpoints.size
  }

  claim every leg in result { leg.to < plan.checkpoints.size }

  plan.legs.filter(leg => leg.from == from).map(leg => build_leg(leg, plan.checkpoints))
}

fn build_leg(leg: LegPlan, checkpoints: [Point]) -> Leg {
  proved require leg.from < checkpoints.size and leg.to < checkpoints.size

  var path: List<Point> = [checkpoints[leg.from]]
  path.extend(leg.via)
  path.push(checkpoints[leg.to])
  Leg { to: leg.to, par: Duration.from_ms(leg.par_ms), path }
}

pub fn Level.has_checkpoint(self, checkpoint: Size) -> Bool { checkpoint < @checkpoints.size }

pub fn Level.legs_from(self, checkpoint: Size) -> [Leg] {
  proved require @has_checkpoint(checkpoint)

  @checkpoints[checkpoint].legs
}

pub spec fn Level.has_place(self, place: Place) -> Bool {
  @checkpoints.get(place.checkpoint) is some(last) and place.along.size == last.legs.size
}

// How far `rival` is ahead of `me`, which is negative if it's behind. It's none if they're on
// different branches, so that neither can reach the place where the other is.
pub fn Level.gap(self, me: Place, rival: Place) -> Duration? {
  proved require @has_place(me) and @has_place(rival)

  claim (result is not none) == (@can_reach(me, rival) or @can_reach(rival, me))

  if me.checkpoint == rival.checkpoint { return gap_on_shared_leg(me, rival) }
  if @par_between(me, rival.checkpoint) is some(par) { return par + rival.progress() }
  par_to_mine = try @par_between(rival, me.checkpoint)
  -(par_to_mine + me.progress())
}

fn gap_on_shared_leg(me: Place, rival: Place) -> Duration? {
  proved require me.along.size == rival.along.size

  if me.along.is_empty() { return 0s }
  var gap: Duration? = none
  for leg, along in me.along {
    if along is some(mine) and rival.along[leg] is some(theirs) { gap = nearer(gap, theirs - mine) }
  }

  gap
}

spec fn Level.can_reach(self, from: Place, to: Place) -> Bool {
  if from.checkpoint == to.checkpoint {
    return from.along.is_empty()
      or any leg in 0..from.along.size { from.is_on_leg(leg) and to.is_on_leg(leg) }
  }

  last = @checkpoints.get(from.checkpoint) else return false
  any i, leg in last.legs { from.is_on_leg(i) and @has_route(leg.to, to.checkpoint) }
}

spec fn Place.is_on_leg(self, leg: Int) -> Bool {
  0 <= leg < @along.size and @along[leg] is not none
}

spec fn Level.has_route(self, from: Size, to: Size) -> Bool {
  @checkpoints.get(from) is some(start) and to < start.par_to.size and start.par_to[to] is not none
}

// The later checkpoints that are at most `limit` from `place`, and how far each is.
pub fn Level.checkpoints_within(self, place: Place, limit: Duration) -> List<(Size, Duration)> {
  proved require @has_place(place)

  var near = List<(Size, Duration)>()
  for checkpoint in 0..@checkpoints.size {
    if @par_between(place, checkpoint) is some(par) and par <= limit {
      near.push((checkpoint, par))
    }
  }

  near
}

// The quickest way from `place` to a later checkpoint, if there's any.
fn Level.par_between(self, place: Place, checkpoint: Size) -> Duration? {
  proved require @has_place(place) and @has_checkpoint(checkpoint)

  var quickest: Duration? = none
  for i, leg in @checkpoints[place.checkpoint].legs {
    if place.along[i] is some(along) and @checkpoints[leg.to].par_to[checkpoint] is some(onward) {
      // Until a runner has chosen, its progress on a long leg can be more than a short one's par.
      quickest = nearer(quickest, max(leg.par - along + onward, 0s))
    }
  }

  quickest
}
