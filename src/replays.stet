// One viewer's replays: which runs it can be offered, and how far it has got through those that it
// has. Its lineup decides when each enters and exits, as it does for live ghosts.
import ./levels { Level, LevelId, Place }
import ./lineups { Limit, Lineup, RunId, Slot, SlotNumber }
import ./messages { Outgoing, Reply }
import ./recorder { Sample }
import ./runs { Run }
import ./starts { Viewpoint }
import ./tickets { Ticket }

const rest_after_exit = 10s

// Without this limit, a game could keep a run in memory for ever by not answering its entrance.
const time_to_answer = 5s

// A playback that has fallen behind sends this much of its run at a time. Otherwise each round of
// an overloaded broker would be longer than the last, until it never read its socket.
const max_burst = 50ms

// The samples from `first` up to `next` have been sent.
pub type Playback {
  pub readonly run: Frozen<Run>,
  pub readonly first: Size,
  pub readonly next: Size,
  pub readonly offered_at: MonotonicTime,  // the review that first sends its entrance
}
  claim @first < @run.samples.size and @first <= @next <= @run.samples.size

pub fn Playback.current(self) -> read Sample { @run.samples[max(@next - 1, @first)] }

fn Playback.is_over(self) -> Bool { @next == @run.samples.size }

// Moves past the samples that are due, `elapsed` after the playback began.
fn Playback.advance(edit self, elapsed: Duration) {
  claim @next >= old @next and identical(self, Playback { ..old self, next: @next })

  upcoming = @run.samples.get(@next) else return
  due = min(@run.samples[@first].at + elapsed, upcoming.at + max_burst)
  while @run.samples.get(@next) is some(sample) and sample.at <= due { @next += 1 }
}

fn Playback.play(
  edit self,
  to: Ticket,
  slot: SlotNumber,
  appearance: u64,
  elapsed: Duration,
) -> List<Outgoing> {
  // They're the run's next frames, in order, with none left out.
  claim @next == old @next + result.size and identical(self, Playback { ..old self, next: @next })
  claim every i, each in result {
    each
      == Outgoing { to, reply: :ghost_frame(slot, appearance, @run.samples[old @next + i].frame) }
  }

  from = @next
  @advance(elapsed)
  @run.samples[from..@next].map(sample => Outgoing {
    to,
    reply: :ghost_frame(slot, appearance, sample.frame),
  })
}

// `playing` has an entry for each of the lineup's slots.
pub type Replays { pub readonly playing: List<Playback?>, exits: List<(RunId, MonotonicTime)> = [] }

pub fn Replays.new(limit: Limit) -> Replays { Replays { playing: List.filled(limit, none) } }

// A slot has a playback just if it has a replay that hasn't been given its exit, and it's of that
// run.
pub spec fn Replays.fits(self, lineup: Lineup) -> Bool {
  @playing.size == lineup.slots.size
    and every i, slot in lineup.slots { is_playback_for(@playing[i], slot) }
}

pub spec fn Replays.are_of(self, id: LevelId, level: Level) -> Bool {
  every each in @playing {
    if each is some(playback) { playback.run.is_of(id, level) }
  }
}

spec fn is_playback_for(playback: Playback?, slot: Slot) -> Bool {
  if slot is :entering(stay) | :showing(stay, _) and not stay.ghost.is_live() {
    playback?.run.ghost() == stay.ghost
  } else {
    playback is none
  }
}

// A playback of each of these runs that could join the lineup of a viewer at `place`, or replace
// its double there.
pub fn Replays.offers(
  self,
  lineup: Lineup,
  kept: [Frozen<Run>],
  level: Level,
  place: Place,
  now: MonotonicTime,
) -> List<Playback> {
  proved require level.has_place(place), every run in kept { runs.are_on(run.samples, level) }

  claim every offer in result {
    kept.has(offer.run)
      and lineup.allows_newcomer_or_double(offer.run.ghost())
      and offer.run.may_start(offer.first, level, place, lineup.min_stay)
      and offer.next == offer.first
      and offer.offered_at == now
      and not offer.current().is_idle
  }

  viewer = Viewpoint.new(level, place)
  var offers = List<Playback>()
  for run in kept {
    if not lineup.allows_newcomer_or_double(run.ghost()) or @is_resting(run.id, now) { continue }
    first = run.start_for(level, viewer, lineup.min_stay) else continue
    if not run.samples[first].is_idle {
      offers.push(Playback { run, first, next: first, offered_at: now })
    }
  }

  offers
}

fn Replays.is_resting(self, run: RunId, now: MonotonicTime) -> Bool {
  @exits.any(((id, at)) => id == run and now - at < rest_after_exit)
}

// Catches up with a change to the lineup. A replay that has just entered is one of `offers`.
pub fn Replays.follow(edit self, lineup: Lineup, offers: [Playback], now: MonotonicTime) {
  proved require @playing.size == lineup.slots.size

  claim @playing.size == old @playing.size
  claim every i, slot in lineup.slots { follows((old @playing)[i], @playing[i], slot, offers) }

  for index, slot in lineup.slots {
    if slot is :entering(stay) and @playing[index] is none {
      @playing[index] = offers.first_where(offer => offer.run.ghost() == stay.ghost)
    } else if slot is :leaving(_, _) {
      @stop(index, now)
    }
  }
}

pub spec fn follows(before: Playback?, after: Playback?, slot: Slot, offers: [Playback]) -> Bool {
  match slot {
    :entering(stay) if before is none => if after is some(playback) {
      playback.run.ghost() == stay.ghost and any offer in offers { identical(offer, playback) }
    } else {
      every offer in offers { offer.run.ghost() != stay.ghost }
    }
    :leaving(_, _) => after is none
    else => identical(after, before)
  }
}

fn Replays.stop(edit self, index: Size, now: MonotonicTime) {
  proved require index < @playing.size

  playback = @playing[index].take() else return
  @exits.retain(((_, at)) => now - at < rest_after_exit)
  @exits.push((playback.run.id, now))
}

// Gives an exit to each replay that has sent its last frame, or has waited too long for an answer.
pub fn Replays.end_finished(edit self, edit lineup: Lineup, now: MonotonicTime) {
  proved require @fits(lineup)

  claim @fits(lineup) and @has_ended_finished(old self, old lineup, lineup, now)

  for index in 0..@playing.size {
    playback = @playing[index] else continue
    if playback.is_over() and lineup.may_dismiss(index, now) {
      lineup.dismiss(index, :left_level, now)
      @stop(index, now)
    } else if lineup.slots[index] is :entering(_) and now - playback.offered_at >= time_to_answer {
      lineup.withdraw(index)
      @stop(index, now)
    }
  }
}

// Nothing has changed, except that the replays whose time is up have exited and let go of their
// runs.
pub spec fn Replays.has_ended_finished(
  self,
  earlier: Replays,
  before: Lineup,
  after: Lineup,
  now: MonotonicTime,
) -> Bool {
  after.differs_only_in_slots(before)
    and before.slots.size == @playing.size == earlier.playing.size
    and every i, slot in before.slots {
      after.slots[i] == once_ended(slot, earlier.playing[i], before.min_stay, now)
        and if after.slots[i] == slot {
          identical(@playing[i], earlier.playing[i])
        } else {
          @playing[i] is none
        }
    }
}

pub spec fn once_ended(
  slot: Slot,
  playback: Playback?,
  min_stay: Duration,
  now: MonotonicTime,
) -> Slot {
  replay = playback else return slot
  match slot {
    :entering(stay) if now - replay.offered_at >= 5s => :leaving(stay, :withdrawn)
    :showing(stay, since) if replay.is_over() and now - since >= min_stay =>
      :leaving(stay, :left_level)
    else => slot
  }
}

// Returns the frames that have come due for the viewer, whose ticket is `to`.
pub fn Replays.play(edit self, lineup: Lineup, to: Ticket, now: MonotonicTime) -> List<Outgoing> {
  proved require @fits(lineup)

  claim @continues(old self, lineup)
  claim every each in result { each.to == to and @has_played(old self, lineup, each.reply) }

  var frames = List<Outgoing>()
  for index, slot in lineup.slots {
    :showing(stay, since) = slot else continue
    edit playback = @playing[index] else continue
    frames.append(playback.play(to, index, stay.number, now - since))
  }

  frames
}

// Each slot has the same run as it had, and has moved on in it only if it's showing.
pub spec fn Replays.continues(self, earlier: Replays, lineup: Lineup) -> Bool {
  @playing.size == earlier.playing.size and every i, each in earlier.playing {
    if each is some(before) {
      @playing[i] is some(after)
        and identical(after.run, before.run)
        and after.first == before.first
        and after.offered_at == before.offered_at
        and if lineup.slots.get(i) is some(:showing(_, _)) {
          after.next >= before.next
        } else {
          after.next == before.next
        }
    } else {
      @playing[i] is none
    }
  }
}

// This is a frame for a slot that's showing, and its playback has passed it since `earlier`.
pub spec fn Replays.has_played(self, earlier: Replays, lineup: Lineup, reply: Reply) -> Bool {
  reply is :ghost_frame(slot, appearance, frame)
    and lineup.slots.get(slot) is some(:showing(stay, _))
    and stay.number == appearance
    and earlier.playing.get(slot) is some(some(before))
    and @playing.get(slot) is some(some(after))
    and before.run.player != lineup.owner
    and any i, sample in before.run.samples {
      before.next <= i < after.next and sample.frame == frame
    }
}
