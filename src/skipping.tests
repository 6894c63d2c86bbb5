// Scenes in which a game skips its ghosts.
import ./samples { forked_level, frame_of, on_low_road }
import ./scenes { Game, Scene, after_ann }

test "a skipped ghost makes way for the next best, and keeps its own ghosts" {
  var scene = Scene.new(forked_level(), runs_kept: 0)
  cy = scene.join("cy", :moves_near(100), limit: 2)
  _ = scene.join("dee", :moves_near(400))
  bob = scene.join("bob", :moves_near(0), limit: 1)
  scene.pass(8s)
  scene.skip(bob, 1)
  scene.pass(30.3s)
  expect scene.games[bob].notices == ["0: e1 cy", "8: x1 skipped", "8.2: e2 dee"]
  expect scene.games[bob].frames.all(
    ((at, frame)) => (frame.sighting.position.x < 400) == (at <= 8s)
  )
  expect scene.games[cy].notices == ["0: e1 dee", "0.2: e2 bob"]
}

test "a skip outlasts the person's visit and name, but not the skipper's visit" {
  var scene = Scene.new(forked_level(), runs_kept: 0)
  cy = scene.join("cy", :moves_near(600))
  dee = scene.join("dee", :moves_near(300))
  bob = scene.join("bob", :moves_near(500), limit: 1)
  scene.pass(8s)
  scene.skip(bob, 1)
  scene.pass(20s)
  scene.leave(dee)
  scene.pass(10s)
  scene.leave(cy)
  _ = scene.join("max", :moves_near(600), player: 'c')
  scene.pass(10s)
  expect scene.games[bob].notices
    == ["0: e1 cy", "8: x1 skipped", "8.2: e2 dee", "28: x2 left_level"]
  scene.leave(bob)
  expect scene.visit("bob", :moves_near(500), limit: 1).notices == ["0: e1 max"]
}

test "skipping a replay skips its player, and their later runs, for that game alone" {
  var scene = after_ann()
  bob = scene.join("bob", :stands(0), limit: 3)
  scene.pass(8s)
  scene.skip(bob, 1)
  scene.pass(20s)
  ann = scene.join("Ann", :runs(0), player: 'a')
  scene.pass(40.2s)
  scene.leave(ann)
  scene.pass(15s)
  expect scene.games[bob].notices == ["0: p1 ann", "8: x1 skipped"]
  expect scene.games[bob].frames.last() == (8s, frame_of(201, on_low_road(1000)))
  expect scene.visit("eve", :stands(0)).notices == ["0: p1 Ann"]
}

test "a skip in place of an answer gets the exit, and no frames" {
  (first, x) = each(("e1 cy", 100), ("p1 ann", 900))
  var scene = after_ann()
  _ = scene.join("cy", :moves_near(x))
  bob = scene.join("bob", :moves_near(0), limit: 1)
  scene.games[bob].on_entrance = :skip
  scene.pass(400ms)
  expect scene.games[bob].notices == ["0: {first}", "0.2: x1 skipped"]
  expect scene.games[bob].frames.is_empty()
}

test "the next best enters after a skipped entrance" {
  var scene = Scene.new(forked_level(), runs_kept: 0)
  _ = scene.join("cy", :moves_near(100))
  _ = scene.join("dee", :moves_near(400))
  bob = scene.join("bob", :moves_near(0), limit: 1)
  scene.games[bob].on_entrance = :skip
  scene.pass(100ms)
  scene.games[bob].on_entrance = :acknowledge
  scene.pass(10s)
  expect scene.games[bob].notices == ["0: e1 cy", "0.2: x1 skipped", "0.4: e2 dee"]
  expect scene.games[bob].frames.all(((_, frame)) => frame.sighting.position.x >= 400)
}

test "one early skip ends a ghost when its minimum stay is up, and its frames go on until then" {
  (first, x) = each(("e1 cy", 100), ("p1 ann", 900))
  var scene = after_ann()
  _ = scene.join("cy", :moves_near(x))
  bob = scene.join("bob", :moves_near(0), limit: 1)
  scene.pass(1s)
  scene.skip(bob, 1)
  scene.pass(4.2s)
  expect scene.games[bob].notices == ["0: {first}", "5: x1 skipped"]
  expect scene.games[bob].frames.last()?.0 == 5s
}

test "a skipped close live ghost's slot may go to a replay, though someone is live" {
  var scene = after_ann()
  _ = scene.join("cy", :moves_near(100))
  _ = scene.join("dee", :moves_near(900))
  bob = scene.join("bob", :moves_near(0), limit: 1)
  scene.pass(8s)
  scene.skip(bob, 1)
  scene.pass(1s)
  expect scene.games[bob].notices == ["0: e1 cy", "8: x1 skipped", "8.2: p2 ann"]
}

test "the 33rd person who's skipped makes a visit forget the first" {
  var scene = Scene.new(forked_level(), runs_kept: 0)
  for x in 100..=420 by 10 { _ = scene.join("{x}", :moves_near(x), player: u64(x)) }
  bob = scene.join("bob", :moves_near(0), limit: 1)
  scene.games[bob].on_entrance = :skip
  scene.pass(13.3s)
  entered = scene.games[bob].notices.filter(notice => notice.contains(": e"))
  expect entered.map(notice => notice.last_bytes(3).to_int())
    == List.filled_by(34, i => some(100 + 10 * (i % 33)))
}

// Returns all that the others get, while Bob pauses for tenths of a second and then sends a skip.
fn others_while_bob_skips(skips: [(u8, u8)]) -> List<Game> {
  var scene = after_ann()
  bob = scene.join("bob", :runs(0), limit: 2)
  _ = scene.join("cy", :moves_near(400), limit: 1)
  _ = scene.join("dee", :runs(0), limit: 3)
  end = scene.now + 20s
  for (pause, appearance) in skips.first_items(6) {
    scene.pass(100ms * (pause % 32))
    scene.skip(bob, appearance % 4)
  }

  scene.pass(end - scene.now)
  copy scene.games[bob + 1..]
}

test "whatever one game skips, the others get the same notices and frames" (skips: List<(u8, u8)>) {
  expect others_while_bob_skips(skips) == others_while_bob_skips([])
}
