import ./samples

// The runs are numbered from 1.
fn kept_after(capacity: Capacity, players: [u64]) -> List<RunId> {
  var archive = Archive.new(capacity)
  for player in players { archive.keep(1, PlayerId(player), "", []) }
  archive.runs_of(1).map(run => run.id)
}

test kept_after {
  2, [7, 8, 9]    => [2, 3]
  2, [7, 8, 8]    => [1, 3]
  2, [7, 8, 7, 9] => [3, 4]
  3, [7, 7, 7]    => [3]
  0, [7]          => []
}

test "each level keeps its own runs" {
  var archive = Archive.new(1)
  for level in u16(1)..=2 { archive.keep(level, PlayerId(7), "", []) }
  expect [u16(1), 2, 3].map(level => archive.runs_of(level).size) == [1, 1, 0]
}

test "a run is offered only if the minimum stay remains" {
  var archive = Archive.new(1)
  archive.keep(1, PlayerId(7), "", samples.par_run())
  run = archive.runs_of(1)[0]
  level = samples.forked_level()
  viewer = Viewpoint.new(level, samples.place_on(level, 3, none, 3s))
  expect run.start_for(level, viewer, 5s) == 350
  expect run.start_for(level, viewer, 5.001s) is none
}
