// What several modules' tests share.
import json
import ./levels { Level, LevelPlan, Place, Point }
import ./messages { Frame }
import ./recorder { Sample }
import ./runners { Runner, Sighting }

// Level 1 forks at checkpoint 1. Its first leg from there climbs to the high road, and its second
// is the low road. On every leg, par is 100 units a second.
//
//          .----2----.
//          |         |
//     0----1---------3----4
pub const levels_file: Str = embed "../examples/levels.json"

pub const high_road = 0
pub const low_road = 1

pub fn all_levels() -> Map<levels.LevelId, Level> {
  levels.build_all(json.decode<List<LevelPlan>>(levels_file))
}

pub fn forked_level() -> Level { all_levels()[1] }

// If `leg` is none, the place is on every leg out of the checkpoint.
pub fn place_on(level: Level, checkpoint: Size, leg: Size?, progress: Duration) -> Place {
  along = List.filled_by(level.legs_from(checkpoint).size, i => {
    if leg is none or leg == i { some(progress) } else { none }
  })

  Place { checkpoint, along }
}

// The last checkpoint before `x` on the low road, and where that is.
table checkpoint_before(x: Int) -> (u16, u32) {
  0..=999     => (0, 0)
  1000..=2999 => (1, 1000)
  3000..=3999 => (3, 3000)
  else        => (4, 4000)
}

// A frame on the low road, from a runner who reached each checkpoint at par.
pub fn frame_at(number: Int, x: Int) -> Frame {
  (checkpoint, distance) = checkpoint_before(x)
  sighting = Sighting {
    checkpoint,
    checkpoint_ms: distance * 10,
    position: Point { x: i32(x), y: 0 },
  }

  Frame { number: u32(number), sighting, pose: [u8(number % 256)] }
}

// The low road at par, in 401 frames that are 100 ms apart.
pub fn par_run() -> List<Sample> {
  level = forked_level()
  List.filled_by(401, i => {
    frame = frame_at(i + 1, 10 * i)
    at = MonotonicTime.distant_past() + 100ms * i
    Sample.new(frame, Runner.new(level, frame.sighting, at), at)
  })
}
