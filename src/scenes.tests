// A scene has a few games play against the broker's rules, on a simulated clock and with no
// network. Each sends 20 frames a second and answers its notices at once, unless a test says
// otherwise.
//
// Use one to test who sees whom, and when. For sessions and bytes, see server.tests and main.tests,
// and for a crowd on a bad network, race.tests.
import ./broker { Broker }
import ./levels { Level, LevelId }
import ./lineups { Limit, PlayerId }
import ./messages { Frame, Join, Outgoing, Refusal }
import ./runners { Sighting }
import ./runs { Capacity }
import ./samples { forked_level, frame_of, on_low_road, seen, start }
import ./tickets { Ticket }

const frame_period = 50ms
const review_period = 200ms

// How a game moves. The first three are on the forked level's low road, and running is at par.
pub type Habit =
  | runs(from: Int)
  | stands(x: Int)
  | moves_near(x: Int)
  | runs_first_leg(from: Int)  // along y = 0, and never reaches a checkpoint
  | follows(script: fn(Int) -> Sighting)

// `ms` is the time since the game joined, here and in a script.
fn Habit.sighting(self, ms: Int) -> Sighting {
  match self {
    :runs(from) => on_low_road(from + ms / 10)
    :stands(x) => on_low_road(x)
    :moves_near(x) => on_low_road(x + ms / frame_period.ms() % 2)
    :runs_first_leg(from) => seen(0, from + ms / 10, 0)
    :follows(script) => script(ms)
  }
}

// What a game does with an entrance.
pub type Answer = acknowledge | ignore | skip

// The times in `notices` and `frames` are since the game joined. A notice is written as its time in
// seconds, its letter in PROTOCOL.md, its appearance, and its name or reason: "5.2: e2 dee".
pub data Game {
  habit: Habit,
  joined_at: MonotonicTime,
  is_playing: Bool = true,
  on_entrance: Answer = :acknowledge,
  answers_exits: Bool = true,
  sent: Int = 0,
  refusals: List<Refusal>? = none,
  notices: List<Text> = [],
  frames: List<(Duration, Frame)> = [],
}

// A notice that's sent at every review from `first` to `last`.
pub fn repeated(notice: Str, first: Duration, last: Duration) -> List<Text> {
  List.filled_by((last - first) / review_period + 1, i => {
    "{(first + review_period * i).float_seconds()}: {notice}"
  })
}

// A game is known by its position in `games`, which is also its ticket.
pub type Scene {
  broker: Broker,
  pub readonly now: MonotonicTime = start,
  pub games: List<Game> = [],
}

// Levels 1 and 2 both have the routes of `level`.
pub fn Scene.new(level: Level, runs_kept: Capacity = 4, min_stay: Duration = 5s) -> Scene {
  Scene { broker: Broker.new(Map.of_pairs([(1, level), (2, level)]), min_stay, runs_kept) }
}

// The name's initial is its player number, unless that's given.
pub fn Scene.join(
  edit self,
  name: Str,
  habit: Habit,
  limit: Limit = 0,
  level: LevelId = 1,
  player: u64? = none,
) -> Int {
  game = @games.size
  join = Join { nonce: 0, player: PlayerId(player else name[0]), level, limit, name }
  @broker.join(Ticket(u64(game)), join)
  @games.push(Game { habit, joined_at: @now })
  game
}

pub fn Scene.leave(edit self, game: Int) {
  @broker.leave(Ticket(u64(game)))
  @games[game].is_playing = false
}

pub fn Scene.skip(edit self, game: Int, appearance: u64) {
  @broker.skip(Ticket(u64(game)), appearance)
}

// Hands the broker any frame, outside the game's numbering, and returns the copies that it makes.
pub fn Scene.publish(edit self, game: Int, frame: Frame) -> List<Outgoing> {
  @broker.publish(Ticket(u64(game)), frame, @now)
}

// Sends the game's next frame.
pub fn Scene.send(edit self, game: Int, sighting: Sighting) {
  @games[game].sent += 1
  copies = @publish(game, frame_of(@games[game].sent, sighting)) catch refusal {
    // A refusal fails the test, unless it has said that it expects some.
    edit refusals = @games[game].refusals else fail refusal
    refusals.push(refusal)
    return
  }

  @deliver(copies)
}

// It stops just before whatever is due when `length` is up.
pub fn Scene.pass(edit self, length: Duration) {
  for _ in 0..length / frame_period {
    for index in 0..@games.size {
      if not @games[index].is_playing { continue }
      @send(index, @games[index].habit.sighting((@now - @games[index].joined_at).ms()))
    }

    @deliver(@broker.play(@now))
    if (@now - start).ms() % review_period.ms() == 0 {
      @broker.end_stays(@now)
      @broker.review(@now)
      @deliver(@broker.notices())
      @deliver(@broker.play(@now))
    }

    @now += frame_period
  }
}

fn Scene.deliver(edit self, outgoing: [Outgoing]) {
  for each in outgoing {
    edit game = @games[Int(u64(each.to))]
    at = @now - game.joined_at
    match each.reply {
      :entrance(_, number, name) | :replay_entrance(_, number, name) => {
        kind = if each.reply is :entrance(_, _, _) { "e" } else { "p" }
        game.notices.push("{at.float_seconds()}: {kind}{number} {name}")
        match game.on_entrance {
          :acknowledge => @broker.confirm_entrance(each.to, number, @now)
          :ignore => {}
          :skip => @broker.skip(each.to, number)
        }
      }
      :exit(_, number, reason) => {
        game.notices.push("{at.float_seconds()}: x{number} {reason}")
        if game.answers_exits { @broker.confirm_exit(each.to, number) }
      }
      :ghost_frame(_, _, frame) => game.frames.push((at, frame))
      else => panic("only the server sends other replies")
    }
  }
}

// Returns what a new game gets.
pub fn Scene.visit(
  edit self,
  name: Str,
  habit: Habit,
  limit: Limit = 3,
  length: Duration = 3s,
) -> Game {
  game = @join(name, habit, limit)
  @pass(length)
  @games[game]
}

// Ann has played the forked level and left. By default, she finished the low road at par.
pub fn after_ann(
  runs_kept: Capacity = 4,
  habit: Habit = :runs(0),
  length: Duration = 40.2s,
) -> Scene {
  var scene = Scene.new(forked_level(), runs_kept)
  ann = scene.join("ann", habit)
  scene.pass(length)
  scene.leave(ann)
  scene
}
