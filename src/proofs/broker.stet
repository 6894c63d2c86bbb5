// Terms and lemmas that only the proofs of the broker's claims use.
part of broker

spec fn Broker.has_standing(self, level: LevelId, standing: Standing, now: MonotonicTime) -> Bool {
  is_playing(@players, standing.ghost, level)
    and standing.ghost.source is :live(ticket)
    and @players[ticket].runner is some(runner)
    and standing.place == runner.place
    and standing.is_idle == runner.is_idle(now)
}

// `rivals` has everyone on the viewer's branch, with their true gaps.
spec fn Broker.are_rivals(self, viewer: Player, rivals: [Rival], now: MonotonicTime) -> Bool {
  (every rival in rivals {
    @lead_over(viewer, rival.ghost, now) == if rival.is_idle { none } else { rival.gap }
  })
    and every other: Ghost {
      if @lead_over(viewer, other, now) is not none {
        any rival in rivals { rival.ghost == other }
      }
    }
}

// A pick may fill an empty slot, or end a stay that has lasted long enough.
spec fn is_fair_pick(before: Lineup, after: Lineup, now: MonotonicTime) -> Bool {
  after.owner == before.owner
    and after.min_stay == before.min_stay
    and after.slots.size == before.slots.size
    and every i, slot in before.slots {
      after.slots[i] == slot or match slot {
        :empty => after.slots[i] is :entering(_)
        :showing(stay, since) =>
          now - since >= before.min_stay and after.slots[i] is :leaving(left, _) and left == stay
        :entering(_) | :leaving(_, _) => false
      }
    }
}

// The same as `makes_a_race`, in terms of the list that the picker is given.
spec fn races_with(before: Lineup, after: Lineup, rivals: [Rival], now: MonotonicTime) -> Bool {
  has_newcomer = any rival in rivals { not rival.is_idle and before.would_take(rival.ghost.player) }
  newcomer_leads = picker.has_leading_newcomer(before, rivals, false)
  wanted_leads = picker.has_leading_newcomer(before, rivals, before.wants_live)
  had_leader = picker.has_leading_ghost(before, rivals)
  has_leader = picker.has_leading_ghost(after, rivals)
  is_consistent = every a in rivals {
    every b in rivals { a.ghost != b.ghost or picker.leads(a) == picker.leads(b) }
  }

  (if before.has_room() and has_newcomer { fills_a_slot(before, after) })
    and (if before.has_room() and wanted_leads { has_leader })
    and (if picker.needs_swap(before, rivals, now) { has_exit(after) })
    and (if is_consistent and had_leader and not newcomer_leads { has_leader })
}

proof fn race_with_rivals(
  broker: Broker,
  viewer: Player,
  after: Lineup,
  rivals: [Rival],
  now: MonotonicTime,
) {
  require broker.levels.get(viewer.level) is some(level)
    and viewer.runner is some(runner)
    and runner.is_on(level)
  require broker.are_rivals(viewer, rivals, now), races_with(viewer.lineup, after, rivals, now)
  claim broker.makes_a_race(viewer, after, now)
}

spec fn Broker.is_reviewed(self, before: Player, after: Player, now: MonotonicTime) -> Bool {
  after == Player { ..before, lineup: after.lineup }
    and is_fair_pick(before.lineup, after.lineup, now)
    and @adds_only_rivals(before, after.lineup, now)
    and @makes_a_race(before, after.lineup, now)
}

spec fn lists_viewer(watchers: Map<Ticket, List<Ticket>>, viewer: Ticket, slots: [Slot]) -> Bool {
  every slot in slots {
    if slot is :entering(stay) | :showing(stay, _) and stay.ghost.source is :live(ghost) {
      watchers.get(ghost) is some(viewers) and viewers.has(viewer)
    }
  }
}

spec fn Broker.reaches_each(
  self,
  copies: [Outgoing],
  viewers: [Ticket],
  from: Ticket,
  frame: Frame,
) -> Bool {
  every to in viewers {
    if @players.get(to) is some(viewer) { reaches(copies, to, viewer.lineup.slots, from, frame) }
  }
}
