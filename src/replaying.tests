// Scenes in which replays stand in for live ghosts.
import ./runners { Sighting }
import ./samples { forked_level, frame_at, frame_of, on_low_road, seen }
import ./scenes { Habit, Scene, after_ann, repeated }

test "a replay plays from 2 seconds ahead to its finish, and comes back 10 seconds later" {
  var scene = after_ann()
  bob = scene.visit("bob", :stands(0), length: 48.05s)
  expect bob.notices == ["0: p1 ann", "38: x1 left_level", "48: p2 ann"]
  expect bob.frames
    == List.filled_by(761, i => (50ms * i, frame_of(41 + i, on_low_road(200 + 5 * i))))
      + [(48s, frame_of(41, on_low_road(200)))]
}

fn misses_checkpoint_3(ms: Int) -> Sighting {
  sighting = on_low_road(ms / 10)
  if sighting.checkpoint == 3 { Sighting { ..sighting, checkpoint: 1 } } else { sighting }
}

test "there's no replay if they're off, or of a run that was left or skipped a checkpoint" {
  var scene =
    each(after_ann(0), after_ann(length: 35.1s), after_ann(habit: :follows(misses_checkpoint_3)))
  expect scene.visit("bob", :stands(0)).notices.is_empty()
}

test "a player doesn't get their own replay, and nobody gets both them and it" {
  var scene = after_ann()
  expect scene.visit("ann", :moves_near(300)).notices.is_empty()
  expect scene.visit("bob", :stands(0), length: 20s).notices == ["0: e1 ann"]
}

fn stands_on_high_road(_ms: Int) -> Sighting { seen(1, 1500, 500, checkpoint_ms: 10_000) }

test "a replay starts wherever the viewer is, if it's on their branch and long enough" {
  var scene = after_ann()
  bob = scene.visit("bob", :stands(3200))
  expect bob.notices == ["0: p1 ann"] and bob.frames[0].1 == frame_of(681, on_low_road(3400))
  expect scene.visit("bob", each(Habit.stands(3400), :follows(stands_on_high_road))).notices
    .is_empty()
}

test "a live runner who's just ahead beats a replay, and a distant one doesn't" {
  (x, notice) = each((400, "0: e1 cy"), (900, "0: p1 ann"))
  var scene = after_ann()
  _ = scene.join("cy", :moves_near(x))
  expect scene.visit("bob", :stands(0), limit: 1).notices == [notice]
}

test "a replay makes way for a better live runner, once it has had its stay" {
  var scene = after_ann()
  bob = scene.join("bob", :runs(0), limit: 1)
  scene.pass(1s)
  _ = scene.join("cy", :runs(200))
  scene.pass(20s)
  expect scene.games[bob].notices == ["0: p1 ann", "5: x1 replaced", "5.2: e2 cy"]
}

test "a close live ghost that's behind isn't replaced by a replay until it's idle" {
  var scene = Scene.new(forked_level())
  bob = scene.join("bob", :stands(500), limit: 1)
  cy = scene.join("cy", :moves_near(200))
  scene.pass(1s)
  ann = scene.join("ann", :runs(0))
  scene.pass(40.1s)
  scene.leave(ann)
  expect scene.games[bob].notices.last()?.ends_with("e3 cy") == true

  scene.games[bob].notices.clear()
  scene.pass(18.9s)
  scene.games[cy].habit = :stands(202)
  scene.pass(3.25s)
  expect scene.games[bob].notices == ["63: x3 replaced", "63.2: p4 ann"]
  expect scene.games[bob].frames.last() == (63.2s, frame_of(141, on_low_road(700)))
}

test "a replay plays on when its level stops keeping the run" {
  var scene = after_ann(1)
  dee = scene.join("dee", :runs(0))
  scene.pass(20s)
  bob = scene.join("bob", :runs(0), limit: 1)
  scene.pass(20.2s)
  scene.leave(dee)
  scene.pass(18s)
  scene.leave(bob)
  expect scene.games[bob].notices == ["0: p1 ann", "38: x1 left_level"]
  expect scene.games[bob].frames.last() == (38s, frame_of(801, on_low_road(4000)))
  expect scene.visit("eve", :stands(0)).notices == ["0: p1 dee"]
}

test "there's no replay from another level" {
  var scene = after_ann()
  bob = scene.join("bob", :stands(0), limit: 3, level: 2)
  scene.pass(3s)
  expect scene.games[bob].notices.is_empty()
}

test "a frame that's dropped neither ends a run nor is part of it" {
  var scene = Scene.new(forked_level())
  ann = scene.join("ann", :runs(0))
  scene.pass(20s)
  expect scene.publish(ann, frame_at(401, 77, checkpoint: 5)) fails :unknown_checkpoint
  expect scene.publish(ann, frame_of(99, on_low_road(490))).is_empty()
  scene.pass(20.2s)
  scene.leave(ann)
  expect scene.visit("bob", :stands(0), length: 40s).frames
    == List.filled_by(761, i => (50ms * i, frame_of(41 + i, on_low_road(200 + 5 * i))))
}

test "a replay is idle where its runner paused, and is then replaced even by a distant runner" {
  var scene = Scene.new(forked_level())
  ann = scene.join("ann", :stands(200))
  scene.pass(10s)
  scene.games[ann].habit = :runs(0)
  scene.pass(30.2s)
  scene.leave(ann)
  _ = scene.join("cy", :moves_near(2900))
  expect scene.visit("bob", :stands(0), limit: 1, length: 6s).notices
    == ["0: p1 ann", "5: x1 replaced", "5.2: e2 cy"]
}

// Its clock says that it ran at twice par, which shows from checkpoint 1 on. It takes 80 seconds.
fn reports_half_times(ms: Int) -> Sighting {
  sighting = on_low_road(ms / 20)
  Sighting { ..sighting, checkpoint_ms: sighting.checkpoint_ms / 2 }
}

test "a replay has the pace that its runner had at that point" {
  // Dee's run is the newer, so it wins wherever her pace is as good a match as Ann's.
  var scene = after_ann()
  dee = scene.join("dee", :follows(reports_half_times))
  scene.pass(80.2s)
  scene.leave(dee)
  (x, notice) = each((0, "0: p1 dee"), (1500, "0: p1 ann"))
  expect scene.visit("bob", :stands(x), limit: 1).notices == [notice]
}

test "a replay's entrance is withdrawn after 5 seconds unanswered, and is back 10 seconds later" {
  var scene = after_ann()
  bob = scene.join("bob", :stands(0), limit: 1)
  scene.games[bob].on_entrance = :ignore
  scene.pass(15.1s)
  expect scene.games[bob].notices
    == repeated("p1 ann", 0s, 4.8s) + ["5: x1 withdrawn", "15: p2 ann"]
  expect scene.games[bob].frames.is_empty()
}

test "a live entrance is repeated for as long as it's unanswered" {
  var scene = after_ann()
  _ = scene.join("cy", :moves_near(100))
  bob = scene.join("bob", :stands(0), limit: 1)
  scene.games[bob].on_entrance = :ignore
  scene.pass(20.1s)
  expect scene.games[bob].notices == repeated("e1 cy", 0s, 20s)
}
