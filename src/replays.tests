import ./lineups { PlayerId }
import ./runs { Archive }
import ./samples { start }

// It stands at the start of a level that has kept one run.
type Viewer { lineup: Lineup, replays: Replays, archive: Archive }

fn Viewer.offers(self, after: Duration) -> List<Playback> {
  level = samples.forked_level()
  place = samples.place_on(level, 0, none, 0s)
  @replays.offers(@lineup, @archive.runs_of(1), level, place, start + after)
}

fn Viewer.play(edit self, after: Duration) -> List<u32> {
  @replays.play(@lineup, Ticket(1), start + after).map(each => {
    :ghost_frame(0, 1, frame) = each.reply else panic("not a frame of the first stay")
    frame.number
  })
}

// The run's entrance has yet to be acknowledged.
fn viewer_of(take run: List<Sample>) -> Viewer {
  var viewer = Viewer {
    lineup: Lineup.new(PlayerId(1), 1, 5s),
    replays: Replays.new(1),
    archive: Archive.new(1),
  }

  viewer.archive.keep(1, PlayerId(2), "ann", run)
  offers = viewer.offers(0s)
  viewer.lineup.admit(offers[0].run.ghost())
  viewer.replays.follow(viewer.lineup, offers, start)
  viewer
}

test "playback begins at the first acknowledgment, and keeps the run's timing" {
  var viewer = viewer_of(samples.par_run())
  expect viewer.play(1s).is_empty()
  viewer.lineup.confirm_entrance(1, start + 1s)
  expect viewer.play(1s) == [21]
  viewer.lineup.confirm_entrance(1, start + 1.05s)
  expect viewer.play(1.099s).is_empty()
  expect viewer.play(1.1s) == [22]
  expect viewer.play(1.1s).is_empty()
}

test "a playback that's behind catches up in bursts, and skips nothing" {
  var run = samples.par_run()
  for i in 0..run.size { run[i].at = start + 20ms * i }
  var viewer = viewer_of(run)
  viewer.lineup.confirm_entrance(1, start)
  expect List.filled_by(4, _ => viewer.play(140ms)) == [[21, 22, 23], [24, 25, 26], [27, 28], []]
}

test "a replay exits after its last frame, and not before" {
  var viewer = viewer_of(samples.par_run())
  viewer.lineup.confirm_entrance(1, start)
  for number in u32(21)..=401 {
    viewer.replays.end_finished(edit viewer.lineup, start + 1m)
    expect viewer.play(1m) == [number]
  }

  viewer.replays.end_finished(edit viewer.lineup, start + 1m)
  expect viewer.lineup.slots[0] is :leaving(_, :left_level)
}

test "a replay that's replaced stops at once, and isn't offered for 10 seconds" {
  var viewer = viewer_of(samples.par_run())
  viewer.lineup.confirm_entrance(1, start)
  viewer.lineup.dismiss(0, :replaced, start + 5s)
  for after in [5s, 6s] { viewer.replays.follow(viewer.lineup, [], start + after) }
  expect viewer.play(6s).is_empty()
  viewer.lineup.confirm_exit(1)
  expect viewer.offers(14.999s).is_empty()
  expect viewer.offers(15s).size == 1
}

test "an entrance that's unanswered for 5 seconds is withdrawn, and lets go of its run" {
  var viewer = viewer_of(samples.par_run())
  viewer.replays.end_finished(edit viewer.lineup, start + 4.999s)
  expect viewer.lineup.slots[0] is :entering(_)
  viewer.replays.end_finished(edit viewer.lineup, start + 5s)
  expect viewer.replays.playing[0] is none

  // An answer that crosses the exit comes too late.
  viewer.lineup.confirm_entrance(1, start + 5s)
  expect viewer.lineup.slots[0] is :leaving(_, :withdrawn) and viewer.play(6s).is_empty()
}

test "an entrance that's answered just in time isn't withdrawn" {
  var viewer = viewer_of(samples.par_run())
  viewer.lineup.confirm_entrance(1, start + 4.999s)
  viewer.replays.end_finished(edit viewer.lineup, start + each(5s, 10s))
  expect viewer.lineup.slots[0] is :showing(_, _)
}
