// The levels, frames and runs that several modules' tests share.
import json
import ./levels { LegPlan, Level, LevelId, LevelPlan, Place, Point }
import ./messages { Frame }
import ./recorder { Sample }
import ./runners { Runner, Sighting }

pub const start = MonotonicTime.distant_past() + 1h

pub fn points(pairs: [(i32, i32)]) -> List<Point> { pairs.map(((x, y)) => Point { x, y }) }

pub fn level_of(checkpoints: [(i32, i32)], legs: [LegPlan]) -> Level {
  levels.build_all([LevelPlan { id: 1, checkpoints: points(checkpoints), legs }])[1]
}

// Its par is 100 units a second.
pub fn straight_level() -> Level {
  level_of([(0, 0), (9000, 0)], [LegPlan { from: 0, to: 1, par_ms: 90_000 }])
}

// Level 1 forks at checkpoint 1. Its first leg from there climbs to the high road, and its second
// is the low road. On every leg, par is 100 units a second.
//
//          .----2----.
//          |         |
//     0----1---------3----4
pub const levels_file: Str = embed "../examples/levels.json"

pub const high_road = 0
pub const low_road = 1

pub fn all_levels() -> Map<LevelId, Level> {
  levels.build_all(json.decode<List<LevelPlan>>(levels_file))
}

pub fn forked_level() -> Level { all_levels()[1] }

// If `leg` is none, the place is on every leg out of the checkpoint.
pub fn place_on(level: Level, checkpoint: Size, leg: Size?, progress: Duration) -> Place {
  along = List.filled_by(level.legs_from(checkpoint).size, i => {
    if leg is none or leg == i { some(progress) } else { none }
  })

  Place { checkpoint, along }
}

// A place on the forked level.
pub fn place_at(checkpoint: Size, leg: Size?, progress: Duration) -> Place {
  place_on(forked_level(), checkpoint, leg, progress)
}

pub fn seen(checkpoint: u16, x: Int, y: Int, checkpoint_ms: u32 = 0) -> Sighting {
  Sighting { checkpoint, checkpoint_ms, position: Point { x: i32(x), y: i32(y) } }
}

// Its pose depends on its number, so that a test would notice the wrong one.
pub fn frame_of(number: Int, sighting: Sighting) -> Frame {
  Frame { number: u32(number), sighting, pose: [u8(number % 256)] }
}

pub fn frame_at(number: Int, x: Int, y: Int = 0, checkpoint: u16 = 0) -> Frame {
  frame_of(number, seen(checkpoint, x, y))
}

// The last checkpoint before `x` on the low road, and where that is.
table checkpoint_before(x: Int) -> (u16, u32) {
  0..=999     => (0, 0)
  1000..=2999 => (1, 1000)
  3000..=3999 => (3, 3000)
  else        => (4, 4000)
}

// A runner on the low road, who reached each checkpoint at par.
pub fn on_low_road(x: Int) -> Sighting {
  (checkpoint, distance) = checkpoint_before(x)
  seen(checkpoint, x, 0, checkpoint_ms: distance * 10)
}

// The low road at par, in 401 frames that are 100 ms apart. It was run long before `start`.
pub fn par_run() -> List<Sample> {
  level = forked_level()
  List.filled_by(401, i => {
    frame = frame_of(i + 1, on_low_road(10 * i))
    at = MonotonicTime.distant_past() + 100ms * i
    Sample.new(frame, Runner.new(level, frame.sighting, at), at)
  })
}
