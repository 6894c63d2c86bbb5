// Terms and lemmas that only the proofs of the broker's claims use.
part of broker

spec fn Broker.has_standing(self, level: LevelId, standing: Standing, now: MonotonicTime) -> Bool {
  is_playing(@players, standing.ghost, level)
    and standing.ghost.source is :live(ticket)
    and @players[ticket].runner is some(runner)
    and standing.place == runner.place
    and standing.is_idle == runner.is_idle(now)
}

// `rivals` has everyone who's live on the viewer's branch, with their true gaps.
spec fn Broker.are_live_rivals(self, viewer: Player, rivals: [Rival], now: MonotonicTime) -> Bool {
  (every rival in rivals {
    rival.ghost.is_live() and @lead_over(viewer, rival.ghost, now) == lead_of(rival)
  })
    and every other: Ghost {
      if @lead_over(viewer, other, now) is not none {
        any rival in rivals { rival.ghost == other }
      }
    }
}

spec fn lead_of(rival: Rival) -> Duration? {
  if rival.is_idle { none } else { rival.gap }
}

spec fn stands_for(rival: Rival, playback: Playback, viewer: Place, level: Level) -> Bool {
  rival.ghost == playback.run.ghost()
    and rival.is_idle == playback.current().is_idle
    and gap_to(playback, viewer, level) == rival.gap
}

spec fn gap_to(playback: Playback, viewer: Place, level: Level) -> Duration? {
  place = playback.current().place
  if level.has_place(viewer) and level.has_place(place) { level.gap(viewer, place) } else { none }
}

spec fn are_replayed_rivals(
  rivals: [Rival],
  viewer: Place,
  level: Level,
  replays: Replays,
  offers: [Playback],
) -> Bool {
  (every rival in rivals {
    (any each in replays.playing {
      each is some(playback) and stands_for(rival, playback, viewer, level)
    }) or any offer in offers { stands_for(rival, offer, viewer, level) }
  })
    and every each in replays.playing {
      if each is some(playback) and gap_to(playback, viewer, level) is not none {
        any rival in rivals { rival.ghost == playback.run.ghost() }
      }
    }
}

spec fn Broker.are_offers(self, viewer: Player, offers: [Playback], now: MonotonicTime) -> Bool {
  @levels.get(viewer.level) is some(level) and every offer in offers {
    @may_offer(viewer, offer) and offer.run.is_of(viewer.level, level) and offer.offered_at == now
  }
}

spec fn Broker.is_placed(self, viewer: Player) -> Bool {
  @levels.get(viewer.level) is some(level)
    and (if viewer.runner is some(runner) { runner.is_on(level) })
    and viewer.replays.fits(viewer.lineup)
    and viewer.replays.are_of(viewer.level, level)
}

// `rivals` has all the live runners and playing replays on the viewer's branch, and otherwise only
// offers.
spec fn Broker.are_rivals(
  self,
  viewer: Player,
  rivals: [Rival],
  offers: [Playback],
  now: MonotonicTime,
) -> Bool {
  (every rival in rivals {
    if rival.ghost.is_live() {
      @lead_over(viewer, rival.ghost, now) == lead_of(rival)
    } else if viewer.lineup.allows_newcomer_or_double(rival.ghost) {
      picker.leads(rival) and any offer in offers { offer.run.ghost() == rival.ghost }
    } else {
      any each in viewer.replays.playing {
        each is some(playback) and playback.run.ghost() == rival.ghost
      }
    }
  })
    and (every other: Ghost {
      if @lead_over(viewer, other, now) is not none {
        any rival in rivals { rival.ghost == other }
      }
    })
    and every each in viewer.replays.playing {
      if each is some(playback) {
        lead = @lead_of_replay(viewer, playback)
        (if lead is not none {
          any rival in rivals { rival.ghost == playback.run.ghost() }
        })
          and every rival in rivals {
            rival.ghost != playback.run.ghost() or lead_of(rival) == lead
          }
      }
    }
}

proof fn join_rivals(
  broker: Broker,
  viewer: Player,
  live: [Rival],
  replayed: [Rival],
  offers: [Playback],
  now: MonotonicTime,
) {
  require broker.is_placed(viewer),
    broker.are_live_rivals(viewer, live, now),
    broker.are_offers(viewer, offers, now)
  require viewer.runner is some(runner)
    and are_replayed_rivals(
      replayed,
      runner.place,
      broker.levels[viewer.level],
      viewer.replays,
      offers,
    )
  claim broker.are_rivals(viewer, live + replayed, offers, now)
}

spec fn adds_only_from(before: Lineup, after: Lineup, rivals: [Rival]) -> Bool {
  every i, slot in after.slots {
    if slot is :entering(stay) and before.slots.get(i) != slot {
      before.allows_newcomer(stay.ghost.player)
        and any rival in rivals { rival.ghost == stay.ghost and not rival.is_idle }
    }
  }
}

// The same as `favors_live`, in terms of the list that the picker is given.
spec fn favors_live_among(before: Lineup, after: Lineup, rivals: [Rival]) -> Bool {
  has_newcomer = any rival in rivals { picker.is_moving_newcomer(rival, before, true) }
  (if before.swap.wants_live { after.swap.wants_live or fills_a_slot(before, after) })
    and every i, slot in before.slots {
      after.slots.get(i) == slot or match slot {
        :showing(stay, _) => if is_close_live(stay.ghost, rivals) {
          has_newcomer and after.swap.wants_live
        }
        else => if before.swap.wants_live and has_newcomer { is_live_entrance(after, i) }
      }
    }
}

spec fn is_close_live(ghost: Ghost, rivals: [Rival]) -> Bool {
  ghost.is_live() and (any rival in rivals { rival.ghost == ghost }) and every rival in rivals {
    rival.ghost != ghost or (not rival.is_idle and -5s <= rival.gap <= 5s)
  }
}

// A pick may fill an empty slot, or end a stay that has lasted long enough.
spec fn is_fair_pick(before: Lineup, after: Lineup, now: MonotonicTime) -> Bool {
  after.owner == before.owner
    and after.min_stay == before.min_stay
    and after.skipped == before.skipped
    and after.slots.size == before.slots.size
    and every i, slot in before.slots {
      after.slots[i] == slot or match slot {
        :empty => after.slots[i] is :entering(_)
        :showing(stay, since) =>
          now - since >= before.min_stay and after.slots[i] is :leaving(left, _) and left == stay
        :entering(_) | :leaving(_, _) => false
      }
    }
}

// The same as `makes_a_race`, in terms of the list that the picker is given.
spec fn races_with(before: Lineup, after: Lineup, rivals: [Rival], now: MonotonicTime) -> Bool {
  has_newcomer = any rival in rivals {
    not rival.is_idle and before.allows_newcomer(rival.ghost.player)
  }

  challenger_leads = picker.has_leading_challenger(before, rivals)
  wanted_leads = picker.has_leading_newcomer(before, rivals, before.swap.wants_live)
  had_leader = picker.has_leading_ghost(before, rivals)
  has_leader = picker.has_leading_ghost(after, rivals)
  successor_will_do = before.swap.successor is some(ghost)
    and admits(before, after, ghost)
    and picker.has_nearly_leading_ghost(after, rivals)
  (if before.has_room() and has_newcomer { fills_a_slot(before, after) })
    and (if before.has_room() and wanted_leads { has_leader or successor_will_do })
    and (if picker.needs_swap(before, rivals, now) {
      has_exit(after) or fills_a_slot(before, after)
    })
    and (if picker.agree(rivals) and had_leader and not challenger_leads { has_leader })
}

// The same as `completes_swap`, in terms of that list, and for a replay too.
spec fn completes_swap_among(before: Lineup, after: Lineup, rivals: [Rival]) -> Bool {
  if before.swap.successor is some(ghost) and picker.is_owed_slot(ghost, before, rivals) {
    admits(before, after, ghost)
      or (not picker.nearly_leads_with(ghost, before, rivals)
        and picker.has_leading_ghost(after, rivals))
  }
}

// What's known once the picker has had these rivals, and the replays have followed the lineup.
spec fn Broker.is_revised(
  self,
  viewer: Player,
  after: Player,
  rivals: [Rival],
  offers: [Playback],
  now: MonotonicTime,
) -> Bool {
  @is_placed(viewer)
    and @are_offers(viewer, offers, now)
    and @are_rivals(viewer, rivals, offers, now)
    and identical(after, Player { ..viewer, lineup: after.lineup, replays: after.replays })
    and is_fair_pick(viewer.lineup, after.lineup, now)
    and adds_only_from(viewer.lineup, after.lineup, rivals)
    and after.replays.playing.size == viewer.replays.playing.size
    and every i, slot in after.lineup.slots {
      replays.follows(viewer.replays.playing[i], after.replays.playing[i], slot, offers)
    }
}

proof fn review_with_rivals(
  broker: Broker,
  viewer: Player,
  after: Player,
  rivals: [Rival],
  offers: [Playback],
  now: MonotonicTime,
) {
  require broker.is_revised(viewer, after, rivals, offers, now)
  require races_with(viewer.lineup, after.lineup, rivals, now),
    favors_live_among(viewer.lineup, after.lineup, rivals),
    remembers_successor(viewer.lineup, after.lineup),
    completes_swap_among(viewer.lineup, after.lineup, rivals)
  claim broker.is_reviewed(viewer, after, now)

  stays_placed(broker, viewer, after, rivals, offers, now)
  race_with_rivals(broker, viewer, after, rivals, offers, now)
  swap_with_rivals(broker, viewer, after, rivals, offers, now)
}

proof fn stays_placed(
  broker: Broker,
  viewer: Player,
  after: Player,
  rivals: [Rival],
  offers: [Playback],
  now: MonotonicTime,
) {
  require broker.is_revised(viewer, after, rivals, offers, now)
  claim broker.is_placed(after) and broker.adds_only_rivals(viewer, after, now)
}

proof fn keeps_leader(
  broker: Broker,
  viewer: Player,
  after: Player,
  rivals: [Rival],
  offers: [Playback],
  now: MonotonicTime,
) {
  require broker.is_revised(viewer, after, rivals, offers, now)
  require picker.has_leading_ghost(after.lineup, rivals)
  claim broker.has_ghost_within(after, 0s, 5s, now)
}

proof fn race_with_rivals(
  broker: Broker,
  viewer: Player,
  after: Player,
  rivals: [Rival],
  offers: [Playback],
  now: MonotonicTime,
) {
  require broker.is_revised(viewer, after, rivals, offers, now)
  require races_with(viewer.lineup, after.lineup, rivals, now)
  claim broker.makes_a_race(viewer, after, now)

  if picker.has_leading_ghost(after.lineup, rivals) {
    keeps_leader(broker, viewer, after, rivals, offers, now)
  }

  prove if broker.has_ghost_within(viewer, 0s, 5s, now) {
    picker.has_leading_ghost(viewer.lineup, rivals)
  }

  prove every other: Ghost {
    if viewer.lineup.allows_newcomer(other.player) and broker.is_just_ahead(viewer, other, now) {
      picker.has_leading_newcomer(viewer.lineup, rivals, viewer.lineup.swap.wants_live)
    }
  }

  prove picker.agree(rivals)
  if picker.has_nearly_leading_ghost(after.lineup, rivals) {
    keeps_near_leader(broker, viewer, after, rivals, offers, now)
  }
}

proof fn keeps_near_leader(
  broker: Broker,
  viewer: Player,
  after: Player,
  rivals: [Rival],
  offers: [Playback],
  now: MonotonicTime,
) {
  require broker.is_revised(viewer, after, rivals, offers, now)
  require picker.has_nearly_leading_ghost(after.lineup, rivals)
  claim broker.has_ghost_within(after, -1s, 6s, now)
}

proof fn swap_with_rivals(
  broker: Broker,
  viewer: Player,
  after: Player,
  rivals: [Rival],
  offers: [Playback],
  now: MonotonicTime,
) {
  require broker.is_revised(viewer, after, rivals, offers, now)
  require completes_swap_among(viewer.lineup, after.lineup, rivals)
  claim broker.completes_swap(viewer, after, now)

  if picker.has_leading_ghost(after.lineup, rivals) {
    keeps_leader(broker, viewer, after, rivals, offers, now)
  }

  prove picker.agree(rivals)
}

spec fn Broker.is_reviewed(self, before: Player, after: Player, now: MonotonicTime) -> Bool {
  identical(after, Player { ..before, lineup: after.lineup, replays: after.replays })
    and @is_placed(after)
    and keeps_playbacks(before, after)
    and is_fair_pick(before.lineup, after.lineup, now)
    and @adds_only_rivals(before, after, now)
    and @makes_a_race(before, after, now)
    and @favors_live(before, after.lineup, now)
    and remembers_successor(before.lineup, after.lineup)
    and @completes_swap(before, after, now)
}

spec fn lists_viewer(watchers: Map<Ticket, List<Ticket>>, viewer: Ticket, slots: [Slot]) -> Bool {
  every slot in slots {
    if slot is :entering(stay) | :showing(stay, _) and stay.ghost.source is :live(ghost) {
      watchers.get(ghost) is some(viewers) and viewers.has(viewer)
    }
  }
}

spec fn Broker.reaches_each(
  self,
  copies: [Outgoing],
  viewers: [Ticket],
  from: Ticket,
  frame: Frame,
) -> Bool {
  every to in viewers {
    if @players.get(to) is some(viewer) { reaches(copies, to, viewer.lineup.slots, from, frame) }
  }
}
