import ./samples { frame_at, start }

type Games {
  level: Level = samples.forked_level(),
  recorder: Recorder = Recorder.new(),
  latest: Map<u64, Frame> = Map(),
}

// Sends a frame at each checkpoint, and returns the frame numbers of each run that finishes.
fn Games.send(edit self, game: u64, checkpoints: [u16], after: Duration = 0s) -> List<List<u32>> {
  var finished = List<List<u32>>()
  for checkpoint in checkpoints {
    frame = frame_at((@latest.get(game)?.number else 0) + 1, 0, 0, checkpoint)
    came_from = @latest.get(game).map(last => Size(last.sighting.checkpoint))
    @latest[game] = frame
    runner = Runner.new(@level, frame.sighting, start + after)
    run = @recorder.record(Ticket(game), @level, came_from, frame, runner, start + after)
      else continue
    finished.push(run.map(sample => sample.frame.number))
  }

  finished
}

fn runs_in(checkpoints: [u16]) -> List<List<u32>> {
  var games = Games {}
  games.send(1, checkpoints)
}

test runs_in {
  [0, 0, 1, 3, 4, 4]          => [[1, 2, 3, 4, 5]]
  [0, 1, 2, 3, 4, 0, 1, 3, 4] => [[1, 2, 3, 4, 5], [6, 7, 8, 9]]
  [0, 1, 0, 1, 3, 4]          => [[3, 4, 5, 6]]
  [3, 0, 1, 3, 4]             => [[2, 3, 4, 5]]
  [1, 3, 4]                   => []
  [0, 1, 3]                   => []
  [0, 1, 4]                   => []
  [0, 1, 3, 1, 3, 4]          => []
}

test "a run may last 5 minutes, and no longer" {
  var games = Games {}
  for game in u64(1)..=2 { _ = games.send(game, [0, 1, 3]) }
  expect games.send(1, [4], after: 5m).size == 1
  expect games.send(2, [4], after: 5m + 1ms).is_empty()
}

test "waiting at the start for 5 minutes doesn't begin another run" {
  var games = Games {}
  _ = games.send(1, [0])
  expect games.send(1, [0, 0, 1, 3, 4], after: 6m).is_empty()
}

fn full_recorder() -> Games {
  var games = Games {}
  for game in u64(1)..=64 { _ = games.send(game, [0, 1]) }
  games
}

test "a 65th run isn't recorded, even once there's room" {
  var games = full_recorder()
  _ = games.send(65, [0])
  expect games.send(64, [3, 4]).size == 1
  expect games.send(65, [0, 1, 3, 4]).is_empty()
  expect games.send(65, [0, 1, 3, 4]).size == 1
}

test "a run gives up its place if it's restarted, abandoned or too long" {
  var restarted = full_recorder(), left = full_recorder(), warped = full_recorder()
  left.recorder.abandon(Ticket(1))
  _ = warped.send(1, [4])
  expect restarted.send(1, [0, 1, 3, 4]).size == 1
  expect left.send(65, [0, 1, 3, 4]).size == 1
  expect warped.send(65, [0, 1, 3, 4]).size == 1

  var silent = full_recorder()
  expect silent.send(65, [0, 1, 3, 4], after: 5m).is_empty()
  expect silent.send(65, [0, 1, 3, 4], after: 5m + 1ms).size == 1
}
