// The finished runs that each level keeps.
import ./levels { Level, LevelId, Place }
import ./lineups { Ghost, PlayerId, RunId }
import ./messages { Name }
import ./recorder { Sample }
import ./starts { Index, Viewpoint }

pub type Capacity = Int where 0 <= it <= 32

pub type Run {
  pub readonly id: RunId,
  pub readonly level: LevelId,
  pub readonly player: PlayerId,
  pub readonly name: Name,
  pub readonly samples: List<Sample>,
  index: Index,
}

pub fn Run.ghost(self) -> Ghost { Ghost { source: :replay(@id), player: @player } }

pub spec fn are_on(samples: [Sample], level: Level) -> Bool {
  every sample in samples { level.has_place(sample.place) }
}

pub spec fn Run.is_of(self, id: LevelId, level: Level) -> Bool {
  @level == id and are_on(@samples, level)
}

// The sample that this viewer's replay would start from, if the run can be offered to it.
pub fn Run.start_for(self, level: Level, viewer: Viewpoint, min_stay: Duration) -> Size? {
  proved require level.has_place(viewer.place), are_on(@samples, level)

  claim if result is some(first) { @may_start(first, level, viewer.place, min_stay) }

  first = try @index.first_ahead(@samples, level, viewer)
  if (try @samples.last()).at - @samples[first].at >= min_stay { first } else { none }
}

pub spec fn Run.may_start(
  self,
  first: Size,
  level: Level,
  viewer: Place,
  min_stay: Duration,
) -> Bool {
  starts.is_start(@samples, first, level, viewer)
    and @samples[@samples.size - 1].at - @samples[first].at >= min_stay
}

// A level's runs are listed oldest first. They're shared with their playbacks, which may outlast
// their place here.
pub type Archive {
  pub readonly capacity: Capacity,
  kept: Map<LevelId, List<Frozen<Run>>> = Map(),
  finished: RunId = 0,
}
  claim every level, runs in @kept {
    runs.size <= @capacity and every run in runs { run.level == level }
  }

pub fn Archive.new(capacity: Capacity) -> Archive { Archive { capacity } }

pub fn Archive.runs_of(self, level: LevelId) -> [Frozen<Run>] {
  runs = @kept.get(level) else return []
  runs
}

pub fn Archive.keep(
  edit self,
  level: LevelId,
  player: PlayerId,
  name: Name,
  take samples: List<Sample>,
) {
  // It adds this run, under its own player and level, and no other.
  claim every id: LevelId {
    every run in @runs_of(id) {
      (old self).runs_of(id).has(run)
        or (id == level
          and run.player == player
          and run.name == name
          and run.samples == old samples)
    }
  }

  @finished += 1
  index = Index.new(samples)
  edit runs = @kept.get_or_insert(level, [])
  runs.retain(run => run.player != player)
  runs.push(Frozen.of(Run { id: @finished, level, player, name, samples, index }))
  if runs.size > @capacity { runs.remove(0) }
}
