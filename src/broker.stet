// Everyone who is playing, and who sees whom. It knows a game only by its ticket.
part proofs/broker

import ./levels { Level, LevelId, Place }
import ./lineups { Ghost, Lineup, Slot }
import ./messages { Frame, Join, Name, Outgoing, Refusal }
import ./picker { Rival }
import ./recorder { Recorder, Sample }
import ./replays { Playback, Replays }
import ./runners { Runner }
import ./runs { Archive, Capacity }
import ./tickets { Ticket }

pub type Broker {
  levels: Map<LevelId, Level>,
  min_stay: Duration,
  players: Map<Ticket, Player> = Map(),
  recorder: Recorder = Recorder.new(),
  archive: Archive,
}
  // Every player is somewhere on a level that exists.
  claim every _, player in @players {
    @levels.get(player.level) is some(level)
      and if player.runner is some(runner) { runner.is_on(level) }
  }

  // A live ghost that hasn't been given its exit is someone who's still playing the viewer's level.
  claim every _, viewer in @players {
    every slot in viewer.lineup.slots {
      if slot is :entering(stay) | :showing(stay, _) and stay.ghost.is_live() {
        is_playing(@players, stay.ghost, viewer.level)
      }
    }
  }

  // Its list of watchers has the viewer, so none of its frames is missed.
  claim every ticket, viewer in @players {
    every slot in viewer.lineup.slots {
      if slot is :entering(stay) | :showing(stay, _) and stay.ghost.source is :live(ghost) {
        is_watched(@players, ghost, ticket)
      }
    }
  }

  // A replay plays a run of the viewer's level, by the player whom the lineup takes it for.
  claim every _, viewer in @players { viewer.replays.fits(viewer.lineup) }
  claim every _, viewer in @players {
    @levels.get(viewer.level) is some(level) and viewer.replays.are_of(viewer.level, level)
  }

  claim every id, level in @levels {
    every run in @archive.runs_of(id) { run.is_of(id, level) }
  }

  // Only playing moves a playback, and nothing changes its run before its exit.
  claim every pub method except [play] {
    every ticket, before in old @players {
      if @players.get(ticket) is some(after) { keeps_playbacks(before, after) }
    }
  }

  // No recording outlasts its visit.
  claim every ticket, samples in @recorder.runs {
    @players.get(ticket) is some(player)
      and @levels.get(player.level) is some(level)
      and runs.are_on(samples, level)
  }

  // Only a frame adds to a recording, or finishes one.
  claim every pub method except [publish] {
    identical(@archive, old @archive)
      and every ticket, samples in @recorder.runs { (old @recorder.runs).get(ticket) == samples }
  }

  // Only a frame moves a runner, or makes other frames late.
  claim every pub method except [publish] {
    every ticket, after in @players {
      before = (old @players).get(ticket)
      after.latest_frame == (before?.latest_frame else 0) and after.runner == before?.runner
    }
  }

  // Nothing takes a player's latest frame number back, or changes the terms that they joined on.
  claim every pub method {
    every ticket, before in old @players {
      if @players.get(ticket) is some(after) {
        after.latest_frame >= before.latest_frame
          and after.level == before.level
          and after.name == before.name
          and after.lineup.owner == before.lineup.owner
          and after.lineup.min_stay == before.lineup.min_stay
          and after.lineup.slots.size == before.lineup.slots.size
      }
    }
  }

  claim every pub method {
    @min_stay == old @min_stay
      and identical(@levels, old @levels)
      and @archive.capacity == old @archive.capacity
  }

  claim every pub method except [join, leave] {
    every ticket: Ticket { @players.has(ticket) == (old @players).has(ticket) }
  }

  // Only a review, someone's leaving, a skip or the end of a replay can end a ghost's stay.
  claim every pub method except [review, leave, end_stays] {
    every ticket, before in old @players {
      @players.get(ticket) is some(after) and every i, slot in before.lineup.slots {
        if slot is :showing(_, _) { after.lineup.slots.get(i) == slot }
      }
    }
  }

  // Only a review brings in a ghost.
  claim every pub method except [review] {
    every ticket, after in @players {
      every i, slot in after.lineup.slots {
        if slot is :entering(_) {
          (old @players).get(ticket) is some(before) and before.lineup.slots.get(i) == slot
        }
      }
    }
  }

  // Only a skip changes whom a visit remembers, and a new visit remembers nobody.
  claim every pub method except [skip] {
    every ticket, after in @players {
      after.lineup.skipped == ((old @players).get(ticket)?.lineup.skipped else [])
    }
  }

  // Only a review keeps the next pick for a live runner or a swap's successor, or stops doing so.
  claim every pub method except [review] {
    every ticket, before in old @players {
      if @players.get(ticket) is some(after) { after.lineup.swap == before.lineup.swap }
    }
  }

  // Only an acknowledged entrance starts a stay, or sets the time that it began.
  claim every pub method except [confirm_entrance] {
    every ticket, after in @players {
      every i, slot in after.lineup.slots {
        if slot is :showing(_, _) {
          (old @players).get(ticket) is some(before) and before.lineup.slots.get(i) == slot
        }
      }
    }
  }

  // Only an acknowledged exit frees a slot.
  claim every pub method except [confirm_exit] {
    every ticket, before in old @players {
      if @players.get(ticket) is some(after) {
        every i, slot in before.lineup.slots {
          slot is :empty or lineups.stay_in(after.lineup.slots[i]) == lineups.stay_in(slot)
        }
      }
    }
  }

type Player {
  level: LevelId,
  name: Name,
  lineup: Lineup,
  replays: Replays,
  runner: Runner? = none,  // until its first frame
  latest_frame: u32 = 0,

  // Whose lineups had this player at the last review. It only saves a search: each watcher's own
  // lineup decides whether it gets a frame.
  watchers: List<Ticket> = [],
}

spec fn is_playing(players: Map<Ticket, Player>, ghost: Ghost, level: LevelId) -> Bool {
  ghost.source is :live(ticket)
    and players.get(ticket) is some(player)
    and player.lineup.owner == ghost.player
    and player.level == level
}

spec fn keeps_playbacks(before: Player, after: Player) -> Bool {
  every i, each in before.replays.playing {
    if each is some(earlier) and after.replays.playing.get(i) is some(some(playback)) {
      identical(playback, earlier)
    }
  }
}

spec fn is_watched(players: Map<Ticket, Player>, ghost: Ticket, viewer: Ticket) -> Bool {
  players.get(ghost) is some(player) and player.watchers.has(viewer)
}

// Each level keeps `runs_kept` runs to replay.
pub fn Broker.new(
  take levels: Map<LevelId, Level>,
  min_stay: Duration,
  runs_kept: Capacity = 0,
) -> Broker {
  claim result.players.is_empty() and result.min_stay == min_stay
  claim result.archive.capacity == runs_kept

  Broker { levels, min_stay, archive: Archive.new(runs_kept) }
}

pub spec fn Broker.has(self, ticket: Ticket) -> Bool { @players.has(ticket) }

pub spec fn Broker.latest_frame_of(self, ticket: Ticket) -> u32 {
  @players.get(ticket)?.latest_frame else 0
}

// A ticket that has joined already may repeat its join, but can't change the terms.
pub fn Broker.join(edit self, ticket: Ticket, join: Join) fails Refusal {
  spec is_new = not (old @players).has(ticket)
  claim if is_new { succeeds == @levels.has(join.level) } else { @players == old @players }
  claim if is_new and succeeds { @players.get(ticket)?.lineup.min_stay == @min_stay }
  claim succeeds
    == (@players.get(ticket) is some(player)
      and player.level == join.level
      and player.name == join.name
      and player.lineup.owner == join.player
      and player.lineup.slots.size == join.limit)

  claim every other: Ticket {
    @players.has(other) == ((old @players).has(other) or (succeeds and other == ticket))
  }

  if @players.get(ticket) is some(player) {
    terms = (player.level, player.name, player.lineup.owner, player.lineup.slots.size)
    if terms != (join.level, join.name, join.player, join.limit) { fail :no_session }
    return
  }

  if not @levels.has(join.level) { fail :unknown_level }
  lineup = Lineup.new(join.player, join.limit, @min_stay)
  @players[ticket] = Player {
    level: join.level,
    name: join.name,
    lineup,
    replays: Replays.new(join.limit),
  }
}

pub fn Broker.leave(edit self, ticket: Ticket) {
  claim every other: Ticket {
    @players.has(other) == (other != ticket and (old @players).has(other))
  }

  claim if not (old @players).has(ticket) { @players == old @players }

  // Every lineup that had this ghost owes its exit, and other players' ghosts stay where they are.
  claim if (old @players).has(ticket) {
    every viewer, after in @players {
      (old @players).get(viewer) is some(before) and every i, slot in before.lineup.slots {
        after.lineup.slots.get(i) == before.lineup.once_gone(slot, ticket)
      }
    }
  }

  if @players.swap_remove(ticket) is none { return }
  @recorder.abandon(ticket)
  for _, edit player in @players { player.lineup.remove(ticket) }
}

pub fn Broker.confirm_entrance(edit self, ticket: Ticket, appearance: u64, now: MonotonicTime) {
  proved require @has(ticket)

  // It starts that stay now, in this game's own lineup, and changes no other slot.
  claim every viewer, after in @players {
    (old @players).get(viewer) is some(before) and every i, slot in before.lineup.slots {
      after.lineup.slots.get(i)
        == if viewer == ticket { before.lineup.once_entered(slot, appearance, now) } else { slot }
    }
  }

  @players[ticket].lineup.confirm_entrance(appearance, now)
}

pub fn Broker.confirm_exit(edit self, ticket: Ticket, appearance: u64) {
  proved require @has(ticket)

  // It frees that slot, in this game's own lineup, and changes no other.
  claim every viewer, after in @players {
    (old @players).get(viewer) is some(before) and every i, slot in before.lineup.slots {
      after.lineup.slots.get(i)
        == if viewer == ticket { lineups.once_exited(slot, appearance) } else { slot }
    }
  }

  @players[ticket].lineup.confirm_exit(appearance)
}

pub fn Broker.skip(edit self, ticket: Ticket, appearance: u64) {
  proved require @has(ticket)

  // This game remembers that person, and nothing changes for any other.
  claim every viewer, after in @players {
    (old @players).get(viewer) is some(before)
      and if viewer == ticket {
        after.lineup.has_skipped(before.lineup, appearance)
      } else {
        identical(after, before)
      }
  }

  @players[ticket].lineup.skip(appearance)
}

pub fn Broker.is_late(self, ticket: Ticket, frame: Frame) -> Bool {
  proved require @has(ticket)

  frame.number <= @players[ticket].latest_frame
}

// Takes in a player's frame, and returns a copy for each game that's showing that player.
pub fn Broker.publish(edit self, ticket: Ticket, frame: Frame, now: MonotonicTime) -> List<Outgoing>
    fails Refusal {
  proved require @has(ticket)

  claim if succeeds {
    every each in result { @may_forward(each, ticket, frame) }
  }

  // A frame is forwarded only if it's later than every other that has been.
  claim if succeeds and not result.is_empty() {
    (old @players)[ticket].latest_frame < frame.number
      and @players[ticket].latest_frame == frame.number
  }

  // Every frame that isn't late, and is at a real checkpoint, goes to every game that's showing it.
  spec sender = (old @players)[ticket]
  spec is_late = frame.number <= sender.latest_frame
  claim succeeds == (is_late or @levels[sender.level].has_checkpoint(frame.sighting.checkpoint))
  claim if succeeds and not is_late { @reaches_every_viewer(result, ticket, frame) }
  claim every other, after in @players {
    (old @players).get(other) is some(before)
      and if other == ticket and succeeds and not is_late {
        after.latest_frame == frame.number
          and after.runner?.place.checkpoint == frame.sighting.checkpoint
      } else {
        after == before
      }
  }

  // A recording gains only its own game's frames, and a run is kept under the player who sent it.
  claim every other, samples in @recorder.runs {
    (old @recorder.runs).get(other) == samples
      or (other == ticket and not is_late and (old self).is_recorded(samples, ticket, frame, now))
  }

  claim every id: LevelId {
    every run in @archive.runs_of(id) {
      (old @archive).runs_of(id).has(run)
        or (id == sender.level
          and run.player == sender.lineup.owner
          and run.name == sender.name
          and not is_late
          and (old self).is_recorded(run.samples, ticket, frame, now)
          and is_whole_run(run.samples, @levels[sender.level]))
    }
  }

  if @is_late(ticket, frame) { return [] }
  edit player = @players[ticket]
  level = @levels[player.level]
  if not level.has_checkpoint(frame.sighting.checkpoint) { fail :unknown_checkpoint }
  player.latest_frame = frame.number
  came_from = player.runner?.place.checkpoint
  if edit player.runner is some(runner) {
    runner.advance(level, frame.sighting, now)
  } else {
    player.runner = Runner.new(level, frame.sighting, now)
  }

  if @archive.capacity > 0
      and player.runner is some(runner)
      and @recorder.record(ticket, level, came_from, frame, runner, now) is some(samples) {
    @archive.keep(player.level, player.lineup.owner, player.name, samples)
  }

  @copies_of(ticket, frame)
}

// `samples` is this frame, either alone or after all that was recorded from its game.
spec fn Broker.is_recorded(
  self,
  samples: [Sample],
  from: Ticket,
  frame: Frame,
  now: MonotonicTime,
) -> Bool {
  samples.last() is some(last)
    and last.frame == frame
    and last.at == now
    and (samples.size == 1
      or @recorder.runs.get(from) is some(earlier) and samples == earlier + [last])
}

spec fn is_whole_run(samples: [Sample], level: Level) -> Bool {
  samples.first() is some(first)
    and samples.last() is some(last)
    and first.frame.sighting.checkpoint == 0
    and level.has_checkpoint(last.frame.sighting.checkpoint)
    and level.legs_from(last.frame.sighting.checkpoint).is_empty()
    and last.at - first.at <= 5m
}

// The frame goes unchanged to another player, who has seen this ghost's entrance and not been given
// its exit.
spec fn Broker.may_forward(self, outgoing: Outgoing, from: Ticket, frame: Frame) -> Bool {
  outgoing.reply is :ghost_frame(slot, appearance, forwarded)
    and forwarded == frame
    and @players.get(from) is some(sender)
    and @players.get(outgoing.to) is some(viewer)
    and viewer.lineup.owner != sender.lineup.owner
    and viewer.lineup.slots.get(slot) is some(:showing(stay, _))
    and stay.number == appearance
    and stay.ghost.source == :live(from)
}

spec fn Broker.reaches_every_viewer(self, copies: [Outgoing], from: Ticket, frame: Frame) -> Bool {
  every to, viewer in @players { reaches(copies, to, viewer.lineup.slots, from, frame) }
}

spec fn reaches(copies: [Outgoing], to: Ticket, slots: [Slot], from: Ticket, frame: Frame) -> Bool {
  every index, slot in slots {
    if slot is :showing(stay, _) and stay.ghost.source == :live(from) {
      copies.has(Outgoing { to, reply: :ghost_frame(index, stay.number, frame) })
    }
  }
}

fn Broker.copies_of(self, ticket: Ticket, frame: Frame) -> List<Outgoing> {
  proved require @has(ticket)

  claim every each in result { @may_forward(each, ticket, frame) }
  claim @reaches_every_viewer(result, ticket, frame)

  sender = @players[ticket]
  ghost = Ghost { source: :live(ticket), player: sender.lineup.owner }
  var copies = List<Outgoing>()
  for at, to in sender.watchers {
    invariant @reaches_each(copies, sender.watchers[..at], ticket, frame)

    watcher = @players.get(to) else continue  // It has left since the last review.
    for index, slot in watcher.lineup.slots {
      invariant @reaches_each(copies, sender.watchers[..at], ticket, frame)
      invariant reaches(copies, to, watcher.lineup.slots[..index], ticket, frame)

      if slot is :showing(stay, _) and stay.ghost == ghost {
        copies.push(Outgoing { to, reply: :ghost_frame(index, stay.number, frame) })
      }
    }
  }

  copies
}

pub fn Broker.has_replays(self) -> Bool {
  @players.any((_, player) => player.replays.playing.any(playback => playback is not none))
}

// Returns the replays' frames that have come due.
pub fn Broker.play(edit self, now: MonotonicTime) -> List<Outgoing> {
  // Each is one that its viewer's playback has just passed, and no playback goes back.
  claim every each in result { has_played(old @players, @players, each) }
  claim every ticket, before in old @players {
    @players.get(ticket) is some(after) and has_played_on(before, after)
  }

  var frames = List<Outgoing>()
  for ticket, edit player in @players {
    invariant every other: Ticket { @players.has(other) == (old @players).has(other) }
    invariant every other, before in old @players {
      @players.get(other) is some(after)
        and if _rest.has(other) { identical(after, before) } else { has_played_on(before, after) }
    }

    invariant every each in frames {
      not _rest.has(each.to) and has_played(old @players, @players, each)
    }

    frames.append(player.replays.play(player.lineup, ticket, now))
  }

  frames
}

spec fn has_played(
  earlier: Map<Ticket, Player>,
  players: Map<Ticket, Player>,
  frame: Outgoing,
) -> Bool {
  earlier.get(frame.to) is some(before)
    and players.get(frame.to) is some(after)
    and after.replays.has_played(before.replays, before.lineup, frame.reply)
}

spec fn has_played_on(before: Player, after: Player) -> Bool {
  identical(after, Player { ..before, replays: after.replays })
    and after.replays.continues(before.replays, before.lineup)
}

// Gives the exits that don't depend on the picker: to ghosts that were skipped, and to replays that
// have sent their last frame or waited too long for an answer.
pub fn Broker.end_stays(edit self, now: MonotonicTime) {
  // No ghost goes before its minimum stay is up, even if it was skipped.
  claim every ticket, before in old @players {
    @players.get(ticket) is some(after) and every i, slot in before.lineup.slots {
      if slot is :showing(_, since) and now - since < before.lineup.min_stay {
        after.lineup.slots.get(i) == slot
      }
    }
  }

  // Each exit that's due is given, and no other.
  claim every ticket, before in old @players {
    @players.get(ticket) is some(after) and has_only_ended(before, after, now)
  }

  for _, edit player in @players {
    invariant every ticket: Ticket { @players.has(ticket) == (old @players).has(ticket) }
    invariant every ticket, before in old @players {
      @players.get(ticket) is some(after)
        and if _rest.has(ticket) {
          identical(after, before)
        } else {
          has_only_ended(before, after, now)
        }
    }

    player.lineup.end_skipped(now)
    player.replays.follow(player.lineup, [], now)
    player.replays.end_finished(edit player.lineup, now)
  }
}

spec fn has_only_ended(before: Player, after: Player, now: MonotonicTime) -> Bool {
  identical(after, Player { ..before, lineup: after.lineup, replays: after.replays })
    and after.lineup.owner == before.lineup.owner
    and after.lineup.min_stay == before.lineup.min_stay
    and after.lineup.swap == before.lineup.swap
    and after.lineup.skipped == before.lineup.skipped
    and after.lineup.slots.size == before.lineup.slots.size
    and after.replays.fits(after.lineup)
    and keeps_playbacks(before, after)
    and every i, slot in before.lineup.slots {
      before.replays.playing.get(i) is some(playback)
        and after.lineup.slots[i] == replays.once_ended(
          before.lineup.once_skips_end(slot, now),
          playback,
          before.lineup.min_stay,
          now,
        )
    }
}

// A runner as others see it during one review.
data Standing { ghost: Ghost, place: Place, pace: Size, is_idle: Bool }

// Makes at most one change to each lineup.
pub fn Broker.review(edit self, now: MonotonicTime) {
  // No ghost goes before its minimum stay is up, whatever the picker proposes.
  claim every ticket, before in old @players {
    @players.get(ticket) is some(after) and every i, slot in before.lineup.slots {
      if slot is :showing(_, since) and now - since < before.lineup.min_stay {
        after.lineup.slots.get(i) == slot
      }
    }
  }

  // A new ghost is a moving runner on the viewer's branch of the viewer's level, and wasn't
  // skipped.
  claim every ticket, after in @players {
    (old @players).get(ticket) is some(before) and (old self).adds_only_rivals(before, after, now)
  }

  // A free slot is filled, a ghost that's just ahead is found if there's none, and one is kept.
  claim every ticket, after in @players {
    (old @players).get(ticket) is some(before) and (old self).makes_a_race(before, after, now)
  }

  // A close live ghost never exits for a replay's sake.
  claim every ticket, after in @players {
    (old @players).get(ticket) is some(before) and (old self).favors_live(before, after.lineup, now)
  }

  // A swap brings in the newcomer that it was made for.
  claim every ticket, after in @players {
    (old @players).get(ticket) is some(before)
      and remembers_successor(before.lineup, after.lineup)
      and (old self).completes_swap(before, after, now)
  }

  standings = @standings_by_level(now)
  for _, edit player in @players {
    invariant every ticket: Ticket { @players.has(ticket) == (old @players).has(ticket) }
    invariant every ticket, before in old @players {
      @players.get(ticket) is some(after)
        and if _rest.has(ticket) {
          identical(after, before)
        } else {
          (old self).is_reviewed(before, after, now)
        }
    }

    runner = player.runner else continue
    level = @levels[player.level]
    live = rivals_of(runner, level, standings[player.level])
    kept = @archive.runs_of(player.level)
    playing = replayed_rivals_of(runner, level, player.replays, [])
    offers = if not kept.is_empty() and picker.could_use_replay(player.lineup, live, playing, now) {
      player.replays.offers(player.lineup, kept, level, runner.place, now)
    } else {
      []
    }

    replayed = replayed_rivals_of(runner, level, player.replays, offers)
    spec before = player
    prove (old self).are_live_rivals(before, live, now)
    prove (old self).are_offers(before, offers, now)
    proof join_rivals(old self, before, live, replayed, offers, now)
    rivals = live + replayed
    revise(edit player.lineup, rivals, now)
    player.replays.follow(player.lineup, offers, now)
    proof review_with_rivals(old self, before, player, rivals, offers, now)
    prove (old self).is_reviewed(before, player, now)
  }

  find_watchers(edit @players)
}

// How far `other` is ahead of `viewer`, if it's live, moving, and on the same level and branch.
spec fn Broker.lead_over(self, viewer: Player, other: Ghost, now: MonotonicTime) -> Duration? {
  mine = try viewer.runner
  :live(ticket) = other.source else return none
  theirs = try (try @players.get(ticket)).runner
  if not is_playing(@players, other, viewer.level) or theirs.is_idle(now) { return none }
  (try @levels.get(viewer.level)).gap(mine.place, theirs.place)
}

// The same for a replay, at its current frame.
spec fn Broker.lead_of_replay(self, viewer: Player, playback: Playback) -> Duration? {
  mine = (try viewer.runner).place
  theirs = playback.current()
  level = try @levels.get(viewer.level)
  if theirs.is_idle or not level.has_place(mine) or not level.has_place(theirs.place) {
    return none
  }

  level.gap(mine, theirs.place)
}

// It's of a run that the viewer's level keeps, and is about to start 2 to 5 seconds ahead, with the
// minimum stay left.
spec fn Broker.may_offer(self, viewer: Player, playback: Playback) -> Bool {
  @archive.runs_of(viewer.level).has(playback.run)
    and viewer.lineup.could_have(playback.run.ghost())
    and playback.next == playback.first
    and @lead_of_replay(viewer, playback) is some(lead)
    and 2s <= lead <= 5s
    and playback.run.samples.last() is some(last)
    and last.at - playback.current().at >= viewer.lineup.min_stay
}

spec fn Broker.adds_only_rivals(self, viewer: Player, after: Player, now: MonotonicTime) -> Bool {
  every i, slot in after.lineup.slots {
    if slot is :entering(stay) and viewer.lineup.slots.get(i) != slot {
      not viewer.lineup.skipped.has(stay.ghost.player)
        and if stay.ghost.is_live() {
          @lead_over(viewer, stay.ghost, now) is not none
        } else {
          after.replays.playing.get(i) is some(some(playback))
            and @may_offer(viewer, playback)
            and playback.offered_at == now
        }
    }
  }
}

// Whether one of the viewer's ghosts leads it by more than `least`, and by no more than `most`.
spec fn Broker.has_ghost_within(
  self,
  viewer: Player,
  least: Duration,
  most: Duration,
  now: MonotonicTime,
) -> Bool {
  (any ghost: Ghost {
    viewer.lineup.keeps(ghost)
      and @lead_over(viewer, ghost, now) is some(lead)
      and least < lead <= most
  })
    or any each in viewer.replays.playing {
      each is some(playback)
        and @lead_of_replay(viewer, playback) is some(lead)
        and least < lead <= most
    }
}

spec fn Broker.has_live_newcomer(self, viewer: Player, now: MonotonicTime) -> Bool {
  any other: Ghost {
    viewer.lineup.would_take(other.player) and @lead_over(viewer, other, now) is not none
  }
}

// What one review owes a viewer, whom it leaves as `after`.
spec fn Broker.makes_a_race(self, viewer: Player, after: Player, now: MonotonicTime) -> Bool {
  before = viewer.lineup
  newcomer_leads = any other: Ghost {
    before.would_take(other.player) and @is_just_ahead(viewer, other, now)
  }

  // This one may be in the lineup already, as a replay.
  runner_leads = any other: Ghost {
    before.could_have(other) and @is_just_ahead(viewer, other, now)
  }

  has_offer = any playback: Playback { @may_offer(viewer, playback) }
  had_leader = @has_ghost_within(viewer, 0s, 5s, now)
  has_leader = @has_ghost_within(after, 0s, 5s, now)
  nearly_had_leader = @has_ghost_within(viewer, -1s, 6s, now)
  needs_swap = picker.is_settled(before, now) and runner_leads and not nearly_had_leader
  successor_will_do = before.swap.successor is some(ghost)
    and admits(before, after.lineup, ghost)
    and @has_ghost_within(after, -1s, 6s, now)
  (if before.has_room() and @has_live_newcomer(viewer, now) { fills_a_slot(before, after.lineup) })
    and (if before.has_room() and newcomer_leads { has_leader or successor_will_do })
    and (if needs_swap { has_exit(after.lineup) or fills_a_slot(before, after.lineup) })
    and (if had_leader and not runner_leads and not has_offer { has_leader })
}

// A live successor who can be picked gets a free slot, unless no ghost would then be nearly just
// ahead, and someone else who's just ahead gets it.
spec fn Broker.completes_swap(self, viewer: Player, after: Player, now: MonotonicTime) -> Bool {
  before = viewer.lineup
  if before.has_room()
      and before.swap.successor is some(ghost)
      and before.would_take(ghost.player)
      and @lead_over(viewer, ghost, now) is some(lead) {
    admits(before, after.lineup, ghost)
      or (not (-1s < lead <= 6s)
        and not @has_ghost_within(viewer, -1s, 6s, now)
        and @has_ghost_within(after, 0s, 5s, now))
  }
}

// A swap names a successor, who's remembered for as long as its exit or a withdrawal is unanswered.
spec fn remembers_successor(before: Lineup, after: Lineup) -> Bool {
  every i, slot in before.slots {
    if after.slots.get(i) is some(:leaving(_, :replaced | :withdrawn)) {
      if slot is :leaving(_, _) {
        after.swap.successor == before.swap.successor
      } else {
        after.swap.successor is not none
      }
    }
  }
}

spec fn admits(before: Lineup, after: Lineup, ghost: Ghost) -> Bool {
  any i, slot in before.slots {
    slot is :empty and after.slots.get(i) is some(:entering(stay)) and stay.ghost == ghost
  }
}

// A close live ghost goes only if a live runner could take its slot, and the next pick is then
// live.
spec fn Broker.favors_live(self, viewer: Player, after: Lineup, now: MonotonicTime) -> Bool {
  before = viewer.lineup
  has_newcomer = @has_live_newcomer(viewer, now)
  (if before.swap.wants_live { after.swap.wants_live or fills_a_slot(before, after) })
    and every i, slot in before.slots {
      after.slots.get(i) == slot or match slot {
        :showing(stay, _) => if @lead_over(viewer, stay.ghost, now) is some(lead)
            and -5s <= lead <= 5s {
          has_newcomer and after.swap.wants_live
        }
        else => if before.swap.wants_live and has_newcomer { is_live_entrance(after, i) }
      }
    }
}

spec fn is_live_entrance(lineup: Lineup, slot: Size) -> Bool {
  lineup.slots.get(slot) is some(:entering(stay)) and stay.ghost.is_live()
}

spec fn Broker.is_just_ahead(self, viewer: Player, other: Ghost, now: MonotonicTime) -> Bool {
  @lead_over(viewer, other, now) is some(lead) and 0s < lead <= 5s
}

spec fn fills_a_slot(before: Lineup, after: Lineup) -> Bool {
  any i, slot in before.slots { slot is :empty and after.slots.get(i) is some(:entering(_)) }
}

spec fn has_exit(lineup: Lineup) -> Bool {
  any slot in lineup.slots { slot is :leaving(_, _) }
}

fn revise(edit lineup: Lineup, rivals: [Rival], now: MonotonicTime) {
  claim is_fair_pick(old lineup, lineup, now)
  claim races_with(old lineup, lineup, rivals, now)
  claim favors_live_among(old lineup, lineup, rivals)
  claim adds_only_from(old lineup, lineup, rivals)
  claim remembers_successor(old lineup, lineup)
  claim completes_swap_among(old lineup, lineup, rivals)

  change = picker.choose(lineup, rivals, now)
  lineup.expire_successor()  // This comes after the pick, which is the successor's last chance.
  match change else return {
    :admit(ghost) => lineup.admit(ghost)
    :drop_stray(slot) => lineup.dismiss(slot, :other_branch, now)
    :swap(slot, swap) => lineup.begin_swap(slot, swap, now)
  }
}

fn Broker.standings_by_level(self, now: MonotonicTime) -> Map<LevelId, List<Standing>> {
  claim every level, standings in result {
    every standing in standings { @has_standing(level, standing, now) }
  }

  claim every ticket, player in @players {
    if player.runner is not none {
      result.get(player.level) is some(standings)
        and any standing in standings { standing.ghost.source == :live(ticket) }
    }
  }

  var standings = Map<LevelId, List<Standing>>()
  for ticket, player in @players {
    runner = player.runner else continue
    standings.get_or_insert(player.level, []).push(Standing {
      ghost: Ghost { source: :live(ticket), player: player.lineup.owner },
      place: runner.place,
      pace: runner.pace(),
      is_idle: runner.is_idle(now),
    })
  }

  standings
}

// The replays that the viewer has, and those that it's offered.
fn replayed_rivals_of(
  viewer: Runner,
  level: Level,
  replays: Replays,
  offers: [Playback],
) -> List<Rival> {
  proved require level.has_place(viewer.place),
    every each in replays.playing {
      if each is some(playback) { level.has_place(playback.current().place) }
    },
    every offer in offers { level.has_place(offer.current().place) }

  claim are_replayed_rivals(result, viewer.place, level, replays, offers)

  standings =
    replays.playing.filter_map(playback => standing_of(try playback)) + offers.map(standing_of)
  rivals_of(viewer, level, standings)
}

fn standing_of(playback: Playback) -> Standing {
  sample = playback.current()
  Standing {
    ghost: playback.run.ghost(),
    place: sample.place,
    pace: sample.pace,
    is_idle: sample.is_idle,
  }
}

// This includes the viewer, whom the lineup won't take.
fn rivals_of(viewer: Runner, level: Level, standings: [Standing]) -> List<Rival> {
  proved require level.has_place(viewer.place),
    every other in standings { level.has_place(other.place) }

  claim every rival in result {
    any other in standings {
      rival.ghost == other.ghost
        and rival.is_idle == other.is_idle
        and level.gap(viewer.place, other.place) == rival.gap
    }
  }

  claim every other in standings {
    if level.gap(viewer.place, other.place) is not none {
      any rival in result { rival.ghost == other.ghost }
    }
  }

  standings.filter_map(other => Rival {
    ghost: other.ghost,
    gap: try level.gap(viewer.place, other.place),
    pace_difference: other.pace - viewer.pace(),
    is_idle: other.is_idle,
  })
}

fn find_watchers(edit players: Map<Ticket, Player>) {
  claim every ticket: Ticket { players.has(ticket) == (old players).has(ticket) }
  claim every ticket, after in players {
    (old players).get(ticket) is some(before)
      and identical(after, Player { ..before, watchers: after.watchers })
  }

  claim every ticket, viewer in players {
    every slot in viewer.lineup.slots {
      if slot is :entering(stay) | :showing(stay, _)
          and stay.ghost.source is :live(ghost)
          and players.has(ghost) {
        is_watched(players, ghost, ticket)
      }
    }
  }

  var watchers = watchers_by_ghost(players)
  spec found = watchers
  for ticket, edit player in players {
    invariant every other, after in players {
      if _rest.has(other) {
        watchers.get(other) == found.get(other)
      } else {
        after.watchers == (found.get(other) else [])
      }
    }

    player.watchers = watchers.swap_remove(ticket) else []
  }
}

fn watchers_by_ghost(players: Map<Ticket, Player>) -> Map<Ticket, List<Ticket>> {
  claim every ticket, player in players { lists_viewer(result, ticket, player.lineup.slots) }

  var watchers = Map<Ticket, List<Ticket>>()
  for ticket, player in players {
    // The lists only grow, so a viewer that's done stays listed.
    invariant every done, viewer in players {
      _rest.has(done) or lists_viewer(watchers, done, viewer.lineup.slots)
    }

    spec earlier = watchers
    for index, slot in player.lineup.slots {
      invariant every ghost, viewers in earlier {
        watchers.get(ghost) is some(now) and every each in viewers { now.has(each) }
      }

      invariant lists_viewer(watchers, ticket, player.lineup.slots[..index])

      if slot is :entering(stay) | :showing(stay, _) and stay.ghost.source is :live(ghost) {
        watchers.get_or_insert(ghost, []).push(ticket)
      }
    }
  }

  watchers
}

// Every entrance and exit that hasn't been acknowledged yet.
pub fn Broker.notices(self) -> List<Outgoing> {
  claim never panics
  claim every notice in result { @is_due(notice) }
  claim every to, viewer in @players {
    every index, slot in viewer.lineup.slots { @announces(result, to, index, slot) }
  }

  var notices = List<Outgoing>()
  for to, player in @players {
    for index, slot in player.lineup.slots {
      match slot {
        :entering(stay) => if stay.ghost.source is :live(ticket) {
          ghost = @players.get(ticket) else panic("leave ends all of a ghost's stays")
          notices.push(Outgoing { to, reply: :entrance(index, stay.number, ghost.name) })
        } else {
          playback = player.replays.playing[index] else panic("a replay has a playback")
          notices.push(Outgoing {
            to,
            reply: :replay_entrance(index, stay.number, playback.run.name),
          })
        }
        :leaving(stay, why) => notices.push(Outgoing { to, reply: :exit(index, stay.number, why) })
        :empty | :showing(_, _) => {}
      }
    }
  }

  notices
}

// A notice is for a slot within its player's limit, and says what that slot is waiting for.
spec fn Broker.is_due(self, notice: Outgoing) -> Bool {
  @players.get(notice.to) is some(viewer) and match notice.reply {
    :entrance(slot, appearance, name) => viewer.lineup.slots.get(slot) is some(:entering(stay))
      and stay.number == appearance
      and stay.ghost.source is :live(ticket)
      and @players.get(ticket)?.name == name
    :replay_entrance(slot, appearance, name) => viewer.lineup.slots.get(slot)
        is some(:entering(stay))
      and stay.number == appearance
      and viewer.replays.playing.get(slot) is some(some(playback))
      and playback.run.ghost() == stay.ghost
      and playback.run.name == name
    :exit(slot, appearance, reason) => viewer.lineup.slots.get(slot) is some(:leaving(stay, why))
      and stay.number == appearance
      and why == reason
    else => false
  }
}

// If this slot is waiting for an acknowledgment, its notice is among `notices`.
spec fn Broker.announces(self, notices: [Outgoing], to: Ticket, index: Size, slot: Slot) -> Bool {
  match slot {
    :entering(stay) => if stay.ghost.source is :live(ticket) {
      @players.get(ticket) is some(ghost)
        and notices.has(Outgoing { to, reply: :entrance(index, stay.number, ghost.name) })
    } else {
      @players.get(to) is some(viewer)
        and viewer.replays.playing.get(index) is some(some(playback))
        and notices.has(Outgoing {
          to,
          reply: :replay_entrance(index, stay.number, playback.run.name),
        })
    }
    :leaving(stay, why) => notices.has(Outgoing { to, reply: :exit(index, stay.number, why) })
    :empty | :showing(_, _) => true
  }
}
