// Works out where a player is on a level's routes, and how fast they're going, from their frames.
import ./levels { Leg, Level, Par, Place, Point }
import ./surveys { Survey }

const time_to_settle = 1s
const time_to_idle = 3s

// A pace is a speed, in thousandths of par.
pub const par_pace = 1000

// What a frame says about a run. `checkpoint` is the last one that the player reached, and
// `checkpoint_ms` is what the run's clock read then.
pub data Sighting { checkpoint: u16, checkpoint_ms: u32, position: Point }

pub type Runner {
  pub readonly place: Place,
  latest: Sighting,
  moved_at: MonotonicTime,
  trail: Trail,
  taken_leg: Size? = none,  // of those that it's on, the one that it was last nearest to
  measured_pace: Size? = none,

  // A game may join far along a branch, and in mid-air. This is true until its trail has settled,
  // or it has been seen at a fork or reaching a checkpoint.
  has_just_joined: Bool,
}
  claim @place.checkpoint == @latest.checkpoint
  claim @trail.legs.size == @place.along.size

pub spec fn Runner.is_on(self, level: Level) -> Bool {
  level.has_place(@place) and if @taken_leg is some(leg) { leg < @place.along.size }
}

// A runner that hasn't just joined has just reached this checkpoint, and so was near all of its
// legs.
pub fn Runner.new(
  level: Level,
  sighting: Sighting,
  now: MonotonicTime,
  has_just_joined: Bool = true,
) -> Runner {
  proved require level.has_checkpoint(sighting.checkpoint)

  claim result.is_on(level)

  legs = level.legs_from(sighting.checkpoint)
  at_first: Nearness = if has_just_joined { :away } else { :near }
  var runner = Runner {
    place: Place { checkpoint: sighting.checkpoint, along: List.filled(legs.size, some(0s)) },
    latest: sighting,
    moved_at: now,
    trail: Trail { legs: List.filled(legs.size, at_first), changed_at: now },
    has_just_joined,
  }

  runner.follow(legs, now)
  runner
}

pub fn Runner.advance(edit self, level: Level, sighting: Sighting, now: MonotonicTime) {
  proved require @is_on(level) and level.has_checkpoint(sighting.checkpoint)

  claim @is_on(level)

  if sighting.checkpoint != @latest.checkpoint {
    measured_pace = @pace_on_reaching(level, sighting)
    self = Runner { ..Runner.new(level, sighting, now, has_just_joined: false), measured_pace }
    return
  }

  if sighting.position != @latest.position { @moved_at = now }
  @latest = sighting
  @follow(level.legs_from(sighting.checkpoint), now)
}

// Until a runner has finished a leg, the best guess is that it's typical.
pub fn Runner.pace(self) -> Size { @measured_pace else par_pace }

// Someone who has paused, walked away or lost their connection is no fun to race.
pub fn Runner.is_idle(self, now: MonotonicTime) -> Bool { now - @moved_at >= time_to_idle }

// The latest leg counts for half. A restart or a warp isn't a run of a leg, so it changes nothing.
fn Runner.pace_on_reaching(self, level: Level, sighting: Sighting) -> Size? {
  proved require @is_on(level)

  var par: Par? = none
  for i, leg in level.legs_from(@latest.checkpoint) {
    is_way_there = leg.to == sighting.checkpoint and @place.along[i] is not none
    if is_way_there and (par is none or i == @taken_leg) { par = leg.par }
  }

  elapsed_ms = Int(sighting.checkpoint_ms) - @latest.checkpoint_ms
  if elapsed_ms <= 0 { return @measured_pace }
  leg_pace = (par else return @measured_pace).ms() * par_pace / elapsed_ms
  ((@measured_pace else leg_pace) + leg_pace) / 2
}

// Moves the runner's place to its latest position. `legs` are those that leave its checkpoint.
//
// A jump can pass nearer to another leg than to the runner's own, so one frame proves nothing. A
// runner stays on its legs until there's a reason to choose again, and is then on all that it has
// been near in the last second.
fn Runner.follow(edit self, legs: [Leg], now: MonotonicTime) {
  proved require @place.along.size == legs.size, if @taken_leg is some(leg) { leg < legs.size }

  survey = Survey.of(legs, @latest.position) else return  // No legs leave a finish.
  @trail.add(survey, now)
  is_on = if @should_choose_again(now) {
    @trail.legs.map(nearness => nearness is not :away)
  } else {
    @place.along.map(along => along is not none)
  }

  taken = survey.nearest_of(is_on, @taken_leg)
  @place.along = List.filled_by(legs.size, leg => {
    if is_on[leg] { some(measure(leg, taken, survey, @place.along)) } else { none }
  })

  @taken_leg = taken
  if survey.is_at_fork or @trail.has_settled(now) { @has_just_joined = false }
}

fn Runner.should_choose_again(self, now: MonotonicTime) -> Bool {
  has_left_a_leg = any leg, along in @place.along {
    along is not none and @trail.legs[leg] is :away
  }

  @has_just_joined or @trail.has_settled(now) or has_left_a_leg
}

// How far a runner is along one of its legs. `taken` is the nearest of them, and `before` has the
// answers for its previous frame.
fn measure(leg: Size, taken: Size, survey: Survey, before: [Duration?]) -> Duration {
  proved require before.size == survey.fixes.size, leg < before.size, taken < before.size

  (own, nearest) = (survey.fixes[leg], survey.fixes[taken])
  if own.ties(nearest) { return own.along }

  // It has veered away from this leg, so it gains or loses here what it does on the nearest, as far
  // back as the leg's start.
  if (before[leg], before[taken]) is (some(here), some(there)) {
    return max(nearest.along + (here - there), 0s)
  }

  // One of the two legs is new to it, so there's no gain to carry over, and this leg's own nearest
  // point is the best guess. But at a fork a runner is on every leg, however distant, and that
  // point may be on a later stretch that passes overhead. So there it starts level on all of them.
  if survey.is_at_fork { nearest.along } else { own.along }
}

// For each leg out of its checkpoint, whether a runner has been near it. `changed_at` is when it
// was last near different legs from the frame before.
data Trail { legs: List<Nearness>, changed_at: MonotonicTime }

fn Trail.add(edit self, survey: Survey, now: MonotonicTime) {
  proved require @legs.size == survey.fixes.size

  for leg, edit nearness in @legs {
    is_near = survey.is_near(leg)
    if is_near != (nearness is :near) { @changed_at = now }
    nearness = nearness.next(is_near, now)
  }
}

fn Trail.has_settled(self, now: MonotonicTime) -> Bool { now - @changed_at >= time_to_settle }

// A runner is away from a leg once it has gone the time to settle without being near it.
type Nearness = near | lately_near(until: MonotonicTime) | away

fn Nearness.next(self, is_near: Bool, now: MonotonicTime) -> Nearness {
  match self {
    _ if is_near => :near
    :near => :lately_near(now + time_to_settle)
    :lately_near(until) if now < until => self
    :lately_near(_) | :away => :away
  }
}
