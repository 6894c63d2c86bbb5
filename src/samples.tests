// What several modules' tests share.
import json
import ./levels { Level, LevelPlan }

// Level 1 forks at checkpoint 1. Its first leg from there climbs to the high road, and its second
// is the low road. On every leg, par is 100 units a second.
//
//          .----2----.
//          |         |
//     0----1---------3----4
pub const levels_file: Str = embed "../examples/levels.json"

pub const high_road = 0
pub const low_road = 1

pub fn all_levels() -> Map<levels.LevelId, Level> {
  levels.build_all(json.decode<List<LevelPlan>>(levels_file))
}

pub fn forked_level() -> Level { all_levels()[1] }
