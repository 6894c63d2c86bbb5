// What the claims in broker/reviews.stet mean. These spell out their own numbers, so that a slip in
// one of the picker's constants can't change them too.
part of broker

// Nothing has changed, except that the skipped ghosts and the replays whose time is up have exited.
spec fn has_had_due_exits(before: Player, after: Player, now: MonotonicTime) -> Bool {
  identical(after, Player { ..before, lineup: after.lineup, replays: after.replays })
    and after.lineup.differs_only_in_slots(before.lineup)
    and after.replays.fits(after.lineup)
    and keeps_playbacks(before, after)
    and every i, slot in before.lineup.slots {
      before.replays.playing.get(i) is some(playback)
        and after.lineup.slots[i] == replays.once_ended(
          before.lineup.once_skips_end(slot, now),
          playback,
          before.lineup.min_stay,
          now,
        )
    }
}

// How far `other` is ahead of `viewer`, if it's live, moving, and on the same level and branch.
spec fn Broker.lead_over(self, viewer: Player, other: Ghost, now: MonotonicTime) -> Duration? {
  mine = try viewer.runner
  :live(ticket) = other.source else return none
  theirs = try (try @players.get(ticket)).runner
  if not is_playing(@players, other, viewer.level) or theirs.is_idle(now) { return none }
  (try @levels.get(viewer.level)).gap(mine.place, theirs.place)
}

// The same for a replay, at its current frame.
spec fn Broker.lead_of_replay(self, viewer: Player, playback: Playback) -> Duration? {
  mine = (try viewer.runner).place
  theirs = playback.current()
  level = try @levels.get(viewer.level)
  if theirs.is_idle or not level.has_place(mine) or not level.has_place(theirs.place) {
    return none
  }

  level.gap(mine, theirs.place)
}

// It's of a run that the viewer's level keeps, and is about to start 2 to 5 seconds ahead, with the
// minimum stay left.
spec fn Broker.may_offer(self, viewer: Player, playback: Playback) -> Bool {
  @archive.runs_of(viewer.level).has(playback.run)
    and viewer.lineup.allows_newcomer_or_double(playback.run.ghost())
    and playback.next == playback.first
    and @lead_of_replay(viewer, playback) is some(lead)
    and 2s <= lead <= 5s
    and playback.run.samples.last() is some(last)
    and last.at - playback.current().at >= viewer.lineup.min_stay
}

spec fn Broker.adds_only_rivals(self, viewer: Player, after: Player, now: MonotonicTime) -> Bool {
  every i, slot in after.lineup.slots {
    if slot is :entering(stay) and viewer.lineup.slots.get(i) != slot {
      not viewer.lineup.skipped.has(stay.ghost.player)
        and if stay.ghost.is_live() {
          @lead_over(viewer, stay.ghost, now) is not none
        } else {
          after.replays.playing.get(i) is some(some(playback))
            and @may_offer(viewer, playback)
            and playback.offered_at == now
        }
    }
  }
}

// Whether one of the viewer's ghosts leads it by more than `least`, and by no more than `most`.
spec fn Broker.has_ghost_within(
  self,
  viewer: Player,
  least: Duration,
  most: Duration,
  now: MonotonicTime,
) -> Bool {
  (any ghost: Ghost {
    viewer.lineup.keeps(ghost)
      and @lead_over(viewer, ghost, now) is some(lead)
      and least < lead <= most
  })
    or any each in viewer.replays.playing {
      each is some(playback)
        and @lead_of_replay(viewer, playback) is some(lead)
        and least < lead <= most
    }
}

spec fn Broker.has_live_newcomer(self, viewer: Player, now: MonotonicTime) -> Bool {
  any other: Ghost {
    viewer.lineup.allows_newcomer(other.player) and @lead_over(viewer, other, now) is not none
  }
}

// What one review owes a viewer, whom it leaves as `after`.
spec fn Broker.makes_a_race(self, viewer: Player, after: Player, now: MonotonicTime) -> Bool {
  before = viewer.lineup
  newcomer_leads = any other: Ghost {
    before.allows_newcomer(other.player) and @is_just_ahead(viewer, other, now)
  }

  // This one may be in the lineup already, as a replay.
  runner_leads = any other: Ghost {
    before.allows_newcomer_or_double(other) and @is_just_ahead(viewer, other, now)
  }

  has_offer = any playback: Playback { @may_offer(viewer, playback) }
  had_leader = @has_ghost_within(viewer, 0s, 5s, now)
  has_leader = @has_ghost_within(after, 0s, 5s, now)
  nearly_had_leader = @has_ghost_within(viewer, -1s, 6s, now)
  needs_swap = picker.is_settled(before, now) and runner_leads and not nearly_had_leader
  successor_will_do = before.swap.successor is some(ghost)
    and admits(before, after.lineup, ghost)
    and @has_ghost_within(after, -1s, 6s, now)
  (if before.has_room() and @has_live_newcomer(viewer, now) { fills_a_slot(before, after.lineup) })
    and (if before.has_room() and newcomer_leads { has_leader or successor_will_do })
    and (if needs_swap { has_exit(after.lineup) or fills_a_slot(before, after.lineup) })
    and (if had_leader and not runner_leads and not has_offer { has_leader })
}

// A live successor who can be picked gets a free slot, unless no ghost would then be nearly just
// ahead, and someone else who's just ahead gets it.
spec fn Broker.completes_swap(self, viewer: Player, after: Player, now: MonotonicTime) -> Bool {
  before = viewer.lineup
  if before.has_room()
      and before.swap.successor is some(ghost)
      and before.allows_newcomer(ghost.player)
      and @lead_over(viewer, ghost, now) is some(lead) {
    admits(before, after.lineup, ghost)
      or (not (-1s < lead <= 6s)
        and not @has_ghost_within(viewer, -1s, 6s, now)
        and @has_ghost_within(after, 0s, 5s, now))
  }
}

// A swap names a successor, who's remembered for as long as its exit or a withdrawal is unanswered.
spec fn remembers_successor(before: Lineup, after: Lineup) -> Bool {
  every i, slot in before.slots {
    if after.slots.get(i) is some(:leaving(_, :replaced | :withdrawn)) {
      if slot is :leaving(_, _) {
        after.swap.successor == before.swap.successor
      } else {
        after.swap.successor is not none
      }
    }
  }
}

spec fn admits(before: Lineup, after: Lineup, ghost: Ghost) -> Bool {
  any i, slot in before.slots {
    slot is :empty and after.slots.get(i) is some(:entering(stay)) and stay.ghost == ghost
  }
}

// A close live ghost goes only if a live runner could take its slot, and the next pick is then
// live.
spec fn Broker.favors_live(self, viewer: Player, after: Lineup, now: MonotonicTime) -> Bool {
  before = viewer.lineup
  has_newcomer = @has_live_newcomer(viewer, now)
  (if before.swap.wants_live { after.swap.wants_live or fills_a_slot(before, after) })
    and every i, slot in before.slots {
      after.slots.get(i) == slot or match slot {
        :showing(stay, _) => if @lead_over(viewer, stay.ghost, now) is some(lead)
            and -5s <= lead <= 5s {
          has_newcomer and after.swap.wants_live
        }
        else => if before.swap.wants_live and has_newcomer { is_live_entrance(after, i) }
      }
    }
}

spec fn is_live_entrance(lineup: Lineup, slot: Size) -> Bool {
  lineup.slots.get(slot) is some(:entering(stay)) and stay.ghost.is_live()
}

spec fn Broker.is_just_ahead(self, viewer: Player, other: Ghost, now: MonotonicTime) -> Bool {
  @lead_over(viewer, other, now) is some(lead) and 0s < lead <= 5s
}

spec fn fills_a_slot(before: Lineup, after: Lineup) -> Bool {
  any i, slot in before.slots { slot is :empty and after.slots.get(i) is some(:entering(_)) }
}

spec fn has_exit(lineup: Lineup) -> Bool {
  any slot in lineup.slots { slot is :leaving(_, _) }
}
