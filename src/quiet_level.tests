// A few games on the sample level, with replays on. Each sends a frame every 100 ms, and
// acknowledges its notices at once, unless a test says otherwise.
import ./broker { Broker }
import ./lineups { Limit, PlayerId }
import ./messages { Frame, Join, Outgoing }
import ./runs { Capacity }
import ./samples { frame_of, on_low_road, start }
import ./tickets { Ticket }

type Habit = runs | skips_checkpoint_3 | stands(x: Int) | moves_near(x: Int) | on_high_road

fn Habit.frame(self, number: Int) -> Frame {
  x = match self {
    :runs | :skips_checkpoint_3 => 10 * (number - 1)
    :stands(at) => at
    :moves_near(at) => at + number % 2
    :on_high_road => 1500
  }

  var frame = frame_of(number, on_low_road(x))
  if self is :on_high_road { frame.sighting.position.y = 500 }
  if self is :skips_checkpoint_3 and frame.sighting.checkpoint == 3 {
    frame.sighting.checkpoint = 1
  }

  frame
}

// What a game does with a notice.
type Answer = acknowledge | ignore | skip

// The times in `notices` and `frames` are since the game joined.
type Game {
  habit: Habit,
  joined_at: MonotonicTime,
  is_playing: Bool = true,
  on_entrance: Answer = :acknowledge,
  sent: Int = 0,
  notices: List<Text> = [],
  frames: List<(Duration, Frame)> = [],
}

// A game's ticket is its position in `games`.
type Scene { broker: Broker, now: MonotonicTime = start, games: List<Game> = [] }

fn Scene.new(runs_kept: Capacity = 4) -> Scene {
  levels = Map.of([1, 2], id => (u16(id), samples.forked_level()))
  Scene { broker: Broker.new(levels, 5s, runs_kept) }
}

// The name's initial is its player id, unless that's given.
fn Scene.join(
  edit self,
  name: Str,
  habit: Habit,
  limit: Limit = 0,
  level: u16 = 1,
  id: u64? = none,
) -> Int {
  game = @games.size
  player = PlayerId(id else name[0])
  @broker.join(Ticket(u64(game)), Join { nonce: 0, player, level, limit, name })
  @games.push(Game { habit, joined_at: @now })
  game
}

fn Scene.leave(edit self, game: Int) {
  @broker.leave(Ticket(u64(game)))
  @games[game].is_playing = false
}

fn Scene.skip(edit self, game: Int, appearance: u64) { @broker.skip(Ticket(u64(game)), appearance) }

fn Scene.pass(edit self, length: Duration) {
  for _ in 0..length / 100ms {
    for index in 0..@games.size {
      if not @games[index].is_playing { continue }
      @games[index].sent += 1
      frame = @games[index].habit.frame(@games[index].sent)
      @deliver(@broker.publish(Ticket(u64(index)), frame, @now))
    }

    @deliver(@broker.play(@now))
    if (@now - start).ms() % 200 == 0 {
      @broker.end_stays(@now)
      @broker.review(@now)
      @deliver(@broker.notices())
      @deliver(@broker.play(@now))
    }

    @now += 100ms
  }
}

fn Scene.deliver(edit self, outgoing: [Outgoing]) {
  for each in outgoing {
    edit game = @games[Int(u64(each.to))]
    at = @now - game.joined_at
    match each.reply {
      :entrance(_, number, name) | :replay_entrance(_, number, name) => {
        kind = if each.reply is :entrance(_, _, _) { "e" } else { "p" }
        game.notices.push("{at.float_seconds()}: {kind}{number} {name}")
        match game.on_entrance {
          :acknowledge => @broker.confirm_entrance(each.to, number, @now)
          :ignore => {}
          :skip => @broker.skip(each.to, number)
        }
      }
      :exit(_, number, reason) => {
        game.notices.push("{at.float_seconds()}: x{number} {reason}")
        @broker.confirm_exit(each.to, number)
      }
      :ghost_frame(_, _, frame) => game.frames.push((at, frame))
      else => panic("only the server sends other replies")
    }
  }
}

// Ann runs the low road at par, and leaves.
fn after_ann(runs_kept: Capacity = 4, habit: Habit = :runs, length: Duration = 40.2s) -> Scene {
  var scene = Scene.new(runs_kept)
  ann = scene.join("ann", habit)
  scene.pass(length)
  scene.leave(ann)
  scene
}

// Returns what a new game gets.
fn Scene.visit(
  edit self,
  name: Str,
  habit: Habit,
  limit: Limit = 3,
  length: Duration = 3s,
) -> Game {
  game = @join(name, habit, limit)
  @pass(length)
  @games[game]
}

test "a replay plays from 2 seconds ahead to its finish, and comes back 10 seconds later" {
  var scene = after_ann()
  bob = scene.visit("bob", :stands(0), length: 48.1s)
  expect bob.notices == ["0: p1 ann", "38: x1 left_level", "48: p2 ann"]
  expect bob.frames
    == List.filled_by(381, i => (100ms * i, frame_of(21 + i, on_low_road(200 + 10 * i))))
      + [(48s, frame_of(21, on_low_road(200)))]
}

test "there's no replay if they're off, or of a run that was left or skipped a checkpoint" {
  var scene = each(after_ann(0), after_ann(length: 35.1s), after_ann(habit: :skips_checkpoint_3))
  expect scene.visit("bob", :stands(0)).notices.is_empty()
}

test "a player doesn't get their own replay, and nobody gets both them and it" {
  var scene = after_ann()
  expect scene.visit("ann", :moves_near(300)).notices.is_empty()
  expect scene.visit("bob", :stands(0), length: 20s).notices == ["0: e1 ann"]
}

test "a replay starts wherever the viewer is, if it's on their branch and long enough" {
  var scene = after_ann()
  bob = scene.visit("bob", :stands(3200))
  expect bob.notices == ["0: p1 ann"] and bob.frames[0].1 == frame_of(341, on_low_road(3400))
  expect scene.visit("bob", each(Habit.stands(3400), :on_high_road)).notices.is_empty()
}

test "a live runner who's just ahead beats a replay, and a distant one doesn't" {
  (x, notice) = each((400, "0: e1 cy"), (900, "0: p1 ann"))
  var scene = after_ann()
  _ = scene.join("cy", :moves_near(x))
  expect scene.visit("bob", :stands(0), limit: 1).notices == [notice]
}

test "a replay makes way for a better live runner, once it has had its stay" {
  var scene = after_ann()
  bob = scene.join("bob", :runs, limit: 1)
  scene.pass(1s)
  cy = scene.join("cy", :runs)
  scene.games[cy].sent = 20
  scene.pass(20s)
  expect scene.games[bob].notices == ["0: p1 ann", "5: x1 replaced", "5.2: e2 cy"]
}

test "a close live ghost that's behind isn't replaced by a replay until it's idle" {
  var scene = Scene.new()
  bob = scene.join("bob", :stands(500), limit: 1)
  cy = scene.join("cy", :moves_near(200))
  scene.pass(1s)
  ann = scene.join("ann", :runs)
  scene.pass(40.1s)
  scene.leave(ann)
  expect scene.games[bob].notices.last()?.ends_with("e3 cy") == true

  scene.games[bob].notices.clear()
  scene.pass(18.9s)
  scene.games[cy].habit = :stands(202)
  scene.pass(3.3s)
  expect scene.games[bob].notices == ["63: x3 replaced", "63.2: p4 ann"]
  expect scene.games[bob].frames.last() == (63.2s, frame_of(71, on_low_road(700)))
}

test "a replay plays on when its level stops keeping the run" {
  var scene = after_ann(1)
  dee = scene.join("dee", :runs)
  scene.pass(20s)
  bob = scene.join("bob", :runs, limit: 1)
  scene.pass(20.2s)
  scene.leave(dee)
  scene.pass(18s)
  scene.leave(bob)
  expect scene.games[bob].notices == ["0: p1 ann", "38: x1 left_level"]
  expect scene.games[bob].frames.last() == (38s, frame_of(401, on_low_road(4000)))
  expect scene.visit("eve", :stands(0)).notices == ["0: p1 dee"]
}

test "there's no replay from another level" {
  var scene = after_ann()
  bob = scene.join("bob", :stands(0), limit: 3, level: 2)
  scene.pass(3s)
  expect scene.games[bob].notices.is_empty()
}

test "a frame that's dropped neither ends a run nor is part of it" {
  var scene = Scene.new()
  ann = scene.join("ann", :runs)
  scene.pass(20s)
  var lost = frame_of(201, on_low_road(77))
  lost.sighting.checkpoint = 5
  expect scene.broker.publish(Ticket(0), lost, scene.now) fails :unknown_checkpoint
  expect scene.broker.publish(Ticket(0), frame_of(50, on_low_road(490)), scene.now).is_empty()
  scene.pass(20.2s)
  scene.leave(ann)
  expect scene.visit("bob", :stands(0), length: 40s).frames
    == List.filled_by(381, i => (100ms * i, frame_of(21 + i, on_low_road(200 + 10 * i))))
}

test "a replay is idle where its runner paused, and is then replaced even by a distant runner" {
  var scene = Scene.new()
  ann = scene.join("ann", :stands(200))
  scene.pass(10s)
  scene.games[ann].habit = :runs
  scene.pass(30.2s)
  scene.leave(ann)
  _ = scene.join("cy", :moves_near(2900))
  expect scene.visit("bob", :stands(0), limit: 1, length: 6s).notices
    == ["0: p1 ann", "5: x1 replaced", "5.2: e2 cy"]
}

test "a replay has the pace that its runner had at that point" {
  // Dee's run is the newer, but her clock says that she ran at twice par from checkpoint 1 on.
  var scene = after_ann()
  dee = scene.join("dee", :runs)
  for number in 1..=401 {
    var frame = Habit.runs.frame(number)
    frame.sighting.checkpoint_ms /= 2
    _ = scene.broker.publish(Ticket(u64(dee)), frame, scene.now)
    scene.now += 200ms
  }

  scene.leave(dee)
  (x, notice) = each((0, "0: p1 dee"), (1500, "0: p1 ann"))
  expect scene.visit("bob", :stands(x), limit: 1).notices == [notice]
}

test "a replay's entrance is withdrawn after 5 seconds unanswered, and is back 10 seconds later" {
  var scene = after_ann()
  bob = scene.join("bob", :stands(0), limit: 1)
  scene.games[bob].on_entrance = :ignore
  scene.pass(15.1s)
  repeats = List.filled_by(25, i => "{(200ms * i).float_seconds()}: p1 ann")
  expect scene.games[bob].notices == repeats + ["5: x1 replaced", "15: p2 ann"]
  expect scene.games[bob].frames.is_empty()
}

test "a live entrance is repeated for as long as it's unanswered" {
  var scene = after_ann()
  _ = scene.join("cy", :moves_near(100))
  bob = scene.join("bob", :stands(0), limit: 1)
  scene.games[bob].on_entrance = :ignore
  scene.pass(20.1s)
  expect scene.games[bob].notices
    == List.filled_by(101, i => "{(200ms * i).float_seconds()}: e1 cy")
}

test "a skipped ghost makes way for the next best, and keeps its own ghosts" {
  var scene = Scene.new(0)
  cy = scene.join("cy", :moves_near(100), limit: 2)
  _ = scene.join("dee", :moves_near(400))
  bob = scene.join("bob", :moves_near(0), limit: 1)
  scene.pass(8s)
  scene.skip(bob, 1)
  scene.pass(30.3s)
  expect scene.games[bob].notices == ["0: e1 cy", "8: x1 skipped", "8.2: e2 dee"]
  expect scene.games[bob].frames.all(
    ((at, frame)) => (frame.sighting.position.x < 400) == (at <= 8s)
  )
  expect scene.games[cy].notices == ["0: e1 dee", "0.2: e2 bob"]
}

test "a skip outlasts the person's visit and name, but not the skipper's visit" {
  var scene = Scene.new(0)
  cy = scene.join("cy", :moves_near(600))
  dee = scene.join("dee", :moves_near(300))
  bob = scene.join("bob", :moves_near(500), limit: 1)
  scene.pass(8s)
  scene.skip(bob, 1)
  scene.pass(20s)
  scene.leave(dee)
  scene.pass(10s)
  scene.leave(cy)
  _ = scene.join("max", :moves_near(600), id: 'c')
  scene.pass(10s)
  expect scene.games[bob].notices
    == ["0: e1 cy", "8: x1 skipped", "8.2: e2 dee", "28: x2 left_level"]
  scene.leave(bob)
  expect scene.visit("bob", :moves_near(500), limit: 1).notices == ["0: e1 max"]
}

test "skipping a replay skips its player, and their later runs, for that game alone" {
  var scene = after_ann()
  bob = scene.join("bob", :stands(0), limit: 3)
  scene.pass(8s)
  scene.skip(bob, 1)
  scene.pass(20s)
  ann = scene.join("Ann", :runs, id: 'a')
  scene.pass(40.2s)
  scene.leave(ann)
  scene.pass(15s)
  expect scene.games[bob].notices == ["0: p1 ann", "8: x1 skipped"]
  expect scene.games[bob].frames.last() == (8s, frame_of(101, on_low_road(1000)))
  expect scene.visit("eve", :stands(0)).notices == ["0: p1 Ann"]
}

test "a skip in place of an answer gets the exit, and no frames" {
  (first, x) = each(("e1 cy", 100), ("p1 ann", 900))
  var scene = after_ann()
  _ = scene.join("cy", :moves_near(x))
  bob = scene.join("bob", :moves_near(0), limit: 1)
  scene.games[bob].on_entrance = :skip
  scene.pass(400ms)
  expect scene.games[bob].notices == ["0: {first}", "0.2: x1 skipped"]
  expect scene.games[bob].frames.is_empty()
}

test "the next best enters after a skipped entrance" {
  var scene = Scene.new(0)
  _ = scene.join("cy", :moves_near(100))
  _ = scene.join("dee", :moves_near(400))
  bob = scene.join("bob", :moves_near(0), limit: 1)
  scene.games[bob].on_entrance = :skip
  scene.pass(100ms)
  scene.games[bob].on_entrance = :acknowledge
  scene.pass(10s)
  expect scene.games[bob].notices == ["0: e1 cy", "0.2: x1 skipped", "0.4: e2 dee"]
  expect scene.games[bob].frames.all(((_, frame)) => frame.sighting.position.x >= 400)
}

test "one early skip ends a ghost when its minimum stay is up, and its frames go on until then" {
  (first, x) = each(("e1 cy", 100), ("p1 ann", 900))
  var scene = after_ann()
  _ = scene.join("cy", :moves_near(x))
  bob = scene.join("bob", :moves_near(0), limit: 1)
  scene.pass(1s)
  scene.skip(bob, 1)
  scene.pass(4.2s)
  expect scene.games[bob].notices == ["0: {first}", "5: x1 skipped"]
  expect scene.games[bob].frames.last()?.0 == 5s
}

test "a skipped close live ghost's slot may go to a replay, though someone is live" {
  var scene = after_ann()
  _ = scene.join("cy", :moves_near(100))
  _ = scene.join("dee", :moves_near(900))
  bob = scene.join("bob", :moves_near(0), limit: 1)
  scene.pass(8s)
  scene.skip(bob, 1)
  scene.pass(1s)
  expect scene.games[bob].notices == ["0: e1 cy", "8: x1 skipped", "8.2: p2 ann"]
}

test "the 33rd person who's skipped makes a visit forget the first" {
  var scene = Scene.new(0)
  for x in 100..=420 by 10 { _ = scene.join("{x}", :moves_near(x), id: u64(x)) }
  bob = scene.join("bob", :moves_near(0), limit: 1)
  scene.games[bob].on_entrance = :skip
  scene.pass(13.3s)
  entered = scene.games[bob].notices.filter(notice => notice.contains(": e"))
  expect entered.map(notice => notice.last_bytes(3).to_int())
    == List.filled_by(34, i => some(100 + 10 * (i % 33)))
}

// Returns all that the others get, while Bob pauses for tenths of a second and then sends a skip.
fn others_while_bob_skips(skips: [(u8, u8)]) -> List<Game> {
  var scene = after_ann()
  bob = scene.join("bob", :runs, limit: 2)
  _ = scene.join("cy", :moves_near(400), limit: 1)
  _ = scene.join("dee", :runs, limit: 3)
  end = scene.now + 20s
  for (pause, appearance) in skips.first_items(6) {
    scene.pass(100ms * (pause % 32))
    scene.skip(bob, appearance % 4)
  }

  scene.pass(end - scene.now)
  copy scene.games[bob + 1..]
}

test "whatever one game skips, the others get the same notices and frames" (skips: List<(u8, u8)>) {
  expect others_while_bob_skips(skips) == others_while_bob_skips([])
}
