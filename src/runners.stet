// Works out where a player is on a level's routes, and how fast they're going, from their frames.
import ./levels { Leg, Level, Par, Place, Point }

// A jump can pass closer to another branch than to the runner's own. So a runner has taken a leg
// only once it's well along it, and has stayed nearest to it for a while. It has left one once it
// has stayed away for as long, and is then on those that it has lately been nearest to.
const fork_zone = 1s
const time_to_settle = 1s

// A bend is rounded to whole units, so two legs that overlap can be up to this far apart.
const overlap_margin = 1.0

const time_to_idle = 3s

// A pace is a speed, in thousandths of par.
pub const par_pace = 1000

// What a frame says about a run. `checkpoint` is the last one that the player reached, and
// `checkpoint_ms` is what the run's clock read then.
pub data Sighting { checkpoint: u16, checkpoint_ms: u32, position: Point }

// Whether a runner seems to be on a leg, or has within the time to settle.
type Heading = on | lately(until: MonotonicTime) | off

fn Heading.next(self, seems_on: Bool, now: MonotonicTime) -> Heading {
  match self {
    _ if seems_on => :on
    :on => :lately(now + time_to_settle)
    :lately(until) if now < until => self
    :lately(_) | :off => :off
  }
}

pub type Runner {
  pub readonly place: Place,
  latest: Sighting,
  moved_at: MonotonicTime,
  taken_leg: Size? = none,       // of those that it's on, the one that it was last nearest to
  heading: List<Heading>,        // for each leg
  heading_since: MonotonicTime,  // when that last changed
  measured_pace: Size? = none,

  // A game may join far along a branch. So until it has settled, or been seen at a fork or reaching
  // a checkpoint, it's on whichever legs it has lately seemed to be.
  is_newcomer: Bool,
}
  claim @place.checkpoint == @latest.checkpoint
  claim @heading.size == @place.along.size

pub spec fn Runner.is_on(self, level: Level) -> Bool {
  level.has_place(@place) and if @taken_leg is some(leg) { leg < @place.along.size }
}

pub fn Runner.new(
  level: Level,
  sighting: Sighting,
  now: MonotonicTime,
  is_newcomer: Bool = true,
) -> Runner {
  proved require level.has_checkpoint(sighting.checkpoint)

  claim result.is_on(level)

  legs = level.legs_from(sighting.checkpoint)
  var runner = Runner {
    place: Place { checkpoint: sighting.checkpoint, along: List.filled(legs.size, some(0s)) },
    latest: sighting,
    moved_at: now,
    heading: List.filled(legs.size, if is_newcomer { Heading.off } else { :on }),
    heading_since: now,
    is_newcomer,
  }

  runner.follow(legs, now)
  runner
}

pub fn Runner.advance(edit self, level: Level, sighting: Sighting, now: MonotonicTime) {
  proved require @is_on(level) and level.has_checkpoint(sighting.checkpoint)

  claim @is_on(level)

  if sighting.checkpoint != @latest.checkpoint {
    measured_pace = @pace_on_reaching(level, sighting)
    self = Runner { ..Runner.new(level, sighting, now, is_newcomer: false), measured_pace }
    return
  }

  if sighting.position != @latest.position { @moved_at = now }
  @latest = sighting
  @follow(level.legs_from(sighting.checkpoint), now)
}

// Until a runner has finished a leg, the best guess is that it's typical.
pub fn Runner.pace(self) -> Size { @measured_pace else par_pace }

// Someone who has paused, walked away or lost their connection is no fun to race.
pub fn Runner.is_idle(self, now: MonotonicTime) -> Bool { now - @moved_at >= time_to_idle }

// The latest leg counts for half. A restart or a warp isn't a run of a leg, so it changes nothing.
fn Runner.pace_on_reaching(self, level: Level, sighting: Sighting) -> Size? {
  proved require @is_on(level)

  var par: Par? = none
  for i, leg in level.legs_from(@latest.checkpoint) {
    is_way_there = leg.to == sighting.checkpoint and @place.along[i] is not none
    if is_way_there and (par is none or i == @taken_leg) { par = leg.par }
  }

  elapsed_ms = Int(sighting.checkpoint_ms) - @latest.checkpoint_ms
  if elapsed_ms <= 0 { return @measured_pace }
  leg_pace = (par else return @measured_pace).ms() * par_pace / elapsed_ms
  ((@measured_pace else leg_pace) + leg_pace) / 2
}

// Moves the runner's place to its latest position. `legs` are those that leave its checkpoint.
fn Runner.follow(edit self, legs: [Leg], now: MonotonicTime) {
  proved require @place.along.size == legs.size, if @taken_leg is some(leg) { leg < legs.size }

  fixes = legs.map(leg => nearest_point(leg, @latest.position))
  nearest = fixes.find_min_by(fix => fix.distance) else return
  is_at_fork = fixes.any(fix => fix.ties(fixes[nearest]) and fix.along < fork_zone)
  seems_on = fixes.map(fix => is_at_fork or fix.ties(fixes[nearest]))
  if seems_on != @heading.map(heading => heading is :on) { @heading_since = now }
  for leg, edit heading in @heading { heading = heading.next(seems_on[leg], now) }

  has_settled = now - @heading_since >= time_to_settle
  was_on = @place.along.map(along => along is not none)
  lately_on = @heading.map(heading => heading is not :off)
  has_left_one = any leg in 0..legs.size { was_on[leg] and not lately_on[leg] }
  is_on = if has_settled or has_left_one or @is_newcomer { lately_on } else { was_on }
  if has_settled or is_at_fork { @is_newcomer = false }
  taken = nearest_leg(fixes, is_on, @taken_leg else nearest)
  @taken_leg = taken
  @place.along = measure(fixes, is_on, taken, @place.along, is_at_fork)
}

// The nearest of the legs that a runner is on. In a tie, it stays on `current`.
fn nearest_leg(fixes: [Fix], is_on: [Bool], current: Size) -> Size {
  proved require current < fixes.size == is_on.size

  var nearest = current
  for leg, fix in fixes {
    is_nearer = fix.distance < fixes[nearest].distance and not fix.ties(fixes[nearest])
    if is_on[leg] and (is_nearer or not is_on[nearest]) { nearest = leg }
  }

  nearest
}

// How far a runner is along each leg that it's on. `before` is the answer for its previous frame.
fn measure(
  fixes: [Fix],
  is_on: [Bool],
  nearest: Size,
  before: [Duration?],
  is_at_fork: Bool,
) -> List<Duration?> {
  proved require nearest < fixes.size, fixes.size == is_on.size == before.size

  List.filled_by(fixes.size, leg => {
    if not is_on[leg] { return none }
    if fixes[leg].ties(fixes[nearest]) { return some(fixes[leg].along) }
    (some(here), some(there)) = (before[leg], before[nearest])
      else return some(fixes[if is_at_fork { nearest } else { leg }].along)

    // It has veered away from this leg, so it gains or loses here what it does on the nearest, as
    // far back as the leg's start.
    some(max(fixes[nearest].along + (here - there), 0s))
  })
}

// A point on a leg, and how far the player is from it.
data Fix { along: Duration, distance: F64 }

fn Fix.ties(self, other: Fix) -> Bool { (@distance - other.distance).abs() < overlap_margin }

fn nearest_point(leg: Leg, position: Point) -> Fix {
  var best_distance = F64.infinity(), best_length = 0.0, length = 0.0
  for i in 1..leg.path.size {
    (dx, dy) = offset(leg.path[i - 1], leg.path[i])
    (px, py) = offset(leg.path[i - 1], position)
    share = share_of(px * dx + py * dy, dx * dx + dy * dy)
    distance = (px - share * dx).hypot(py - share * dy)
    if distance < best_distance {
      best_distance = distance
      best_length = length + share * dx.hypot(dy)
    }

    length += dx.hypot(dy)
  }

  along_ms = share_of(best_length, length) * F64(leg.par.ms())
  Fix {
    along: Duration.from_ms(along_ms.round().to_int() else panic("a share of par is finite")),
    distance: best_distance,
  }
}

// From 0 to 1, since a position beyond either end of a line is nearest to that end.
fn share_of(part: F64, whole: F64) -> F64 {
  if whole > 0.0 { (part / whole).clamp(0.0, 1.0) } else { 0.0 }
}

fn offset(from: Point, to: Point) -> (F64, F64) {
  (F64(Int(to.x) - from.x), F64(Int(to.y) - from.y))
}
