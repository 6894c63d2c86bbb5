// What several modules' tests share.
import json
import ./levels { Level, LevelPlan, Place }

// Level 1 forks at checkpoint 1. Its first leg from there climbs to the high road, and its second
// is the low road. On every leg, par is 100 units a second.
//
//          .----2----.
//          |         |
//     0----1---------3----4
pub const levels_file: Str = embed "../examples/levels.json"

pub const high_road = 0
pub const low_road = 1

pub fn all_levels() -> Map<levels.LevelId, Level> {
  levels.build_all(json.decode<List<LevelPlan>>(levels_file))
}

pub fn forked_level() -> Level { all_levels()[1] }

// If `leg` is none, the place is on every leg out of the checkpoint.
pub fn place_on(level: Level, checkpoint: Size, leg: Size?, progress: Duration) -> Place {
  along = List.filled_by(level.legs_from(checkpoint).size, i => {
    if leg is none or leg == i { some(progress) } else { none }
  })

  Place { checkpoint, along }
}
