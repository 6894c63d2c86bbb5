// One viewer's replays: which runs it can be offered, and how far it has got through those that it
// has. Its lineup decides when each enters and exits, as it does for live ghosts.
import ./levels { Level, Place }
import ./lineups { Lineup, RunId, Slot }
import ./messages { Outgoing }
import ./recorder { Sample }
import ./runs { Run }
import ./starts { Viewpoint }
import ./tickets { Ticket }

const rest_after_exit = 10s

// A playback that has fallen behind sends this much of its run at a time. Otherwise each round of
// an overloaded broker would be longer than the last, until it never read its socket.
const max_burst = 50ms

// The samples from `first` up to `next` have been sent.
pub type Playback {
  pub readonly run: Frozen<Run>,
  pub readonly first: Size,
  pub readonly next: Size,
}
  claim @first < @run.samples.size and @first <= @next <= @run.samples.size

pub fn Playback.current(self) -> read Sample { @run.samples[max(@next - 1, @first)] }

fn Playback.is_over(self) -> Bool { @next == @run.samples.size }

// Moves past the samples that are due, `elapsed` after the playback began.
fn Playback.advance(edit self, elapsed: Duration) {
  claim @next >= old @next

  upcoming = @run.samples.get(@next) else return
  due = min(@run.samples[@first].at + elapsed, upcoming.at + max_burst)
  while @run.samples.get(@next) is some(sample) and sample.at <= due { @next += 1 }
}

// `playing` has an entry for each of the lineup's slots.
pub type Replays { pub readonly playing: List<Playback?>, exits: List<(RunId, MonotonicTime)> = [] }

pub fn Replays.new(limit: lineups.Limit) -> Replays {
  Replays { playing: List.filled(limit, none) }
}

// A slot has a playback just if it has a replay that hasn't been given its exit, and it's of that
// run.
pub spec fn Replays.fits(self, lineup: Lineup) -> Bool {
  @playing.size == lineup.slots.size
    and every i, slot in lineup.slots { is_playback_for(@playing[i], slot) }
}

spec fn is_playback_for(playback: Playback?, slot: Slot) -> Bool {
  if slot is :entering(stay) | :showing(stay, _) and not stay.ghost.is_live() {
    playback?.run.ghost() == stay.ghost
  } else {
    playback is none
  }
}

// A playback of each of these runs that could join the lineup of a viewer at `place`.
pub fn Replays.offers(
  self,
  lineup: Lineup,
  kept: [Frozen<Run>],
  level: Level,
  place: Place,
  now: MonotonicTime,
) -> List<Playback> {
  proved require level.has_place(place), every run in kept { runs.are_on(run.samples, level) }

  claim every offer in result {
    kept.has(offer.run)
      and lineup.would_take(offer.run.player)
      and offer.run.may_start(offer.first, level, place, lineup.min_stay)
      and offer.next == offer.first
  }

  if kept.is_empty() { return [] }
  viewer = Viewpoint.new(level, place)
  var offers = List<Playback>()
  for run in kept {
    if not lineup.would_take(run.player) or @is_resting(run.id, now) { continue }
    first = run.start_for(level, viewer, lineup.min_stay) else continue
    offers.push(Playback { run, first, next: first })
  }

  offers
}

fn Replays.is_resting(self, run: RunId, now: MonotonicTime) -> Bool {
  @exits.any(((id, at)) => id == run and now - at < rest_after_exit)
}

// Catches up with a change to the lineup. A replay that has just entered is one of `offers`.
pub fn Replays.follow(edit self, lineup: Lineup, offers: [Playback], now: MonotonicTime) {
  proved require @playing.size == lineup.slots.size

  for index, slot in lineup.slots {
    if slot is :entering(stay) and @playing[index] is none {
      @playing[index] = offers.first_where(offer => offer.run.ghost() == stay.ghost)
    } else if slot is :leaving(_, _) {
      @stop(index, now)
    }
  }
}

fn Replays.stop(edit self, index: Size, now: MonotonicTime) {
  proved require index < @playing.size

  playback = @playing[index].take() else return
  @exits.retain(((_, at)) => now - at < rest_after_exit)
  @exits.push((playback.run.id, now))
}

// Gives an exit to each replay that has sent its last frame.
pub fn Replays.end_finished(edit self, edit lineup: Lineup, now: MonotonicTime) {
  proved require @fits(lineup)

  for index in 0..@playing.size {
    if @playing[index]?.is_over() == true and lineup.may_dismiss(index, now) {
      lineup.dismiss(index, :left_level, now)
      @stop(index, now)
    }
  }
}

// Returns the frames that have come due for the viewer, whose ticket is `to`.
pub fn Replays.play(edit self, lineup: Lineup, to: Ticket, now: MonotonicTime) -> List<Outgoing> {
  proved require @fits(lineup)

  var frames = List<Outgoing>()
  for index, slot in lineup.slots {
    :showing(stay, since) = slot else continue
    edit playback = @playing[index] else continue
    from = playback.next
    playback.advance(now - since)
    for sample in playback.run.samples[from..playback.next] {
      frames.push(Outgoing { to, reply: :ghost_frame(index, stay.number, sample.frame) })
    }
  }

  frames
}
