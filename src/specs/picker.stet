// What the picker's claims mean. These spell out their own numbers, so that a slip in one of its
// constants can't change them too.
part of picker

// Only a moving newcomer is admitted, and only to a free slot. Swaps come one at a time, and each
// has a successor.
pub spec fn is_possible(change: Change?, lineup: Lineup, rivals: [Rival]) -> Bool {
  match change {
    none => true
    some(:admit(ghost)) => lineup.has_room()
      and lineup.allows_newcomer(ghost.player)
      and any rival in rivals { rival.ghost == ghost and not rival.is_idle }
    some(:drop_stray(slot)) => slot < lineup.slots.size
    some(:swap(slot, swap)) => slot < lineup.slots.size
      and swap.successor is not none
      and every each in lineup.slots { each is not :leaving(_, _) }
  }
}

// A free slot is filled if there's anyone to fill it.
pub spec fn fills_free_slot(change: Change?, lineup: Lineup, rivals: [Rival]) -> Bool {
  if lineup.has_room() and (any rival in rivals { is_moving_newcomer(rival, lineup, false) }) {
    change is some(:admit(_))
  }
}

// A successor who can be picked is passed over only to get a ghost that's just ahead.
pub spec fn honors_successor(change: Change?, lineup: Lineup, rivals: [Rival]) -> Bool {
  if lineup.swap.successor is some(successor) and is_owed_slot(successor, lineup, rivals) {
    change is some(:admit(ghost))
      and (ghost == successor
        or (not nearly_leads_with(successor, lineup, rivals)
          and any rival in rivals { rival.ghost == ghost and leads(rival) }))
  }
}

// If no ghost is just ahead and someone else is, a free slot goes to a rival who's just ahead. A
// swap's successor may have it instead, if that leaves a ghost that's nearly just ahead.
pub spec fn admits_leader(change: Change?, lineup: Lineup, rivals: [Rival]) -> Bool {
  if lineup.has_room()
      and not has_leading_ghost(lineup, rivals)
      and has_leading_newcomer(lineup, rivals, lineup.swap.wants_live) {
    change is some(:admit(ghost))
      and ((any rival in rivals { rival.ghost == ghost and leads(rival) })
        or (ghost == lineup.swap.successor and nearly_leads_with(ghost, lineup, rivals)))
  }
}

// A ghost that's just ahead goes only if another ghost, a newcomer or a double is too.
pub spec fn keeps_leader(change: Change?, lineup: Lineup, rivals: [Rival]) -> Bool {
  if change is some(:drop_stray(slot) | :swap(slot, _))
      and not has_leading_challenger(lineup, rivals) {
    slot < lineup.slots.size
      and lineup.slots[slot] is :showing(stay, _)
      and ((every rival in rivals { rival.ghost != stay.ghost })
        or (any rival in rivals { rival.ghost == stay.ghost and not leads(rival) })
        or any i, other in lineup.slots { i != slot and is_leading(other, rivals) })
  }
}

// A close live ghost goes only in a swap that wants a live runner, and only if there is one. No
// other swap wants one. While one is wanted and there is one, whoever enters is live.
pub spec fn favors_live(change: Change?, lineup: Lineup, rivals: [Rival]) -> Bool {
  has_live_newcomer = any rival in rivals { is_moving_newcomer(rival, lineup, true) }
  match change {
    none => true
    some(:admit(ghost)) => if lineup.swap.wants_live and has_live_newcomer { ghost.is_live() }
    some(:drop_stray(slot)) =>
      slot < lineup.slots.size and not is_kept_for_live(lineup.slots[slot], rivals)
    some(:swap(slot, swap)) => slot < lineup.slots.size
      and swap.wants_live == is_kept_for_live(lineup.slots[slot], rivals)
      and if swap.wants_live { has_live_newcomer }
  }
}

// It's just ahead. To lead nearly is the same with a second of slack at each end.
pub spec fn leads(rival: Rival) -> Bool { not rival.is_idle and 0s < rival.gap <= 5s }

spec fn nearly_leads(rival: Rival) -> Bool { not rival.is_idle and -1s < rival.gap <= 6s }

pub spec fn is_moving_newcomer(rival: Rival, lineup: Lineup, only_live: Bool) -> Bool {
  not rival.is_idle
    and lineup.allows_newcomer(rival.ghost.player)
    and if only_live { rival.ghost.source is :live(_) }
}

spec fn is_leading(slot: Slot, rivals: [Rival]) -> Bool {
  slot is :entering(stay) | :showing(stay, _)
    and any rival in rivals { rival.ghost == stay.ghost and leads(rival) }
}

pub spec fn has_leading_ghost(lineup: Lineup, rivals: [Rival]) -> Bool {
  any slot in lineup.slots { is_leading(slot, rivals) }
}

pub spec fn has_nearly_leading_ghost(lineup: Lineup, rivals: [Rival]) -> Bool {
  any rival in rivals { lineup.keeps(rival.ghost) and nearly_leads(rival) }
}

pub spec fn has_leading_newcomer(lineup: Lineup, rivals: [Rival], only_live: Bool) -> Bool {
  any rival in rivals {
    leads(rival) and is_moving_newcomer(rival, lineup, only_live)
  }
}

pub spec fn has_leading_challenger(lineup: Lineup, rivals: [Rival]) -> Bool {
  any rival in rivals {
    leads(rival) and lineup.allows_newcomer_or_double(rival.ghost)
  }
}

// Whether some ghost would be nearly just ahead, if the lineup took this one.
pub spec fn nearly_leads_with(ghost: Ghost, lineup: Lineup, rivals: [Rival]) -> Bool {
  any rival in rivals {
    nearly_leads(rival) and (rival.ghost == ghost or lineup.keeps(rival.ghost))
  }
}

pub spec fn holds_close_live(slot: Slot, rivals: [Rival]) -> Bool {
  slot is :showing(stay, _) and stay.ghost.source is :live(_) and any rival in rivals {
    rival.ghost == stay.ghost and not rival.is_idle and -5s <= rival.gap <= 5s
  }
}

// Whether this slot, if its ghost is dismissed, has to be kept for a live runner.
spec fn is_kept_for_live(slot: Slot, rivals: [Rival]) -> Bool {
  rival_in(slot, rivals) is some(ghost)
    and ghost.ghost.source is :live(_)
    and not ghost.is_idle
    and -5s <= ghost.gap <= 5s
}

// A ghost that's listed twice is as far ahead both times.
pub spec fn agree(rivals: [Rival]) -> Bool {
  every a in rivals {
    every b in rivals {
      a.ghost != b.ghost or (leads(a) == leads(b) and nearly_leads(a) == nearly_leads(b))
    }
  }
}

pub spec fn is_owed_slot(successor: Ghost, lineup: Lineup, rivals: [Rival]) -> Bool {
  lineup.has_room() and agree(rivals) and any rival in rivals {
    rival.ghost == successor and is_moving_newcomer(rival, lineup, lineup.swap.wants_live)
  }
}

// Every ghost has had its minimum stay, and the pause after an entrance is over.
pub spec fn is_settled(lineup: Lineup, now: MonotonicTime) -> Bool {
  lineup.slots.size > 0 and every slot in lineup.slots {
    slot is :empty
      or (slot is :showing(_, since) and now - since >= lineup.min_stay and now - since >= 2s)
  }
}

// A lineup has to make room for a rival who's just ahead, even one whose double it has, unless one
// of its ghosts is nearly just ahead.
pub spec fn needs_swap(lineup: Lineup, rivals: [Rival], now: MonotonicTime) -> Bool {
  only_live = every slot in lineup.slots { holds_close_live(slot, rivals) }
  has_leading_double = any slot in lineup.slots {
    slot is :showing(stay, _)
      and not holds_close_live(slot, rivals)
      and any rival in rivals { leads(rival) and rival.ghost.is_double_of(stay.ghost) }
  }

  is_settled(lineup, now)
    and (has_leading_newcomer(lineup, rivals, only_live) or has_leading_double)
    and not has_nearly_leading_ghost(lineup, rivals)
}

spec fn Field.is_of(self, lineup: Lineup) -> Bool {
  covers(@newcomers, lineup, @rivals, false)
    and covers(@live_newcomers, lineup, @rivals, true)
    and @ghosts.size == lineup.slots.size
    and every i, ghost in @ghosts { ghost == rival_in(lineup.slots[i], @rivals) }
}

// The shortlist has a newcomer if there's any, and one who leads if there's any.
spec fn covers(found: Shortlist, lineup: Lineup, rivals: [Rival], only_live: Bool) -> Bool {
  (if found.best is some(best) {
    rivals.has(best) and is_moving_newcomer(best, lineup, only_live)
  } else {
    every rival in rivals { not is_moving_newcomer(rival, lineup, only_live) }
  })
    and if found.best_ahead is some(best) {
      rivals.has(best) and leads(best) and is_moving_newcomer(best, lineup, only_live)
    } else {
      every rival in rivals {
        not (leads(rival) and is_moving_newcomer(rival, lineup, only_live))
      }
    }
}

// `found` is `newcomers`, once this ghost's doubles have been considered too.
spec fn adds_doubles(
  found: Shortlist,
  newcomers: Shortlist,
  ghost: Rival,
  rivals: [Rival],
) -> Bool {
  if any rival in rivals { leads(rival) and rival.ghost.is_double_of(ghost.ghost) } {
    found.best_ahead is some(best) and (leads(best) or best == newcomers.best_ahead)
  } else {
    found.best_ahead == newcomers.best_ahead
      and (found.best == newcomers.best or found.best is some(best) and not leads(best))
  }
}

// `found` is a ghost that may go and has a successor, if there's any.
spec fn finds_beaten(found: Beaten?, lineup: Lineup, field: Field, now: MonotonicTime) -> Bool {
  ghosts = field.ghosts
  ghosts.size == lineup.slots.size
    and if found is some(beaten) {
      beaten.slot < ghosts.size
        and ghosts[beaten.slot] == beaten.ghost
        and lineup.may_dismiss(beaten.slot, now)
        and beaten.successor
          == successor_to(beaten.ghost, ghosts, field.challengers_to(beaten.ghost))
    } else {
      every i, each in ghosts {
        if each is some(ghost) and lineup.may_dismiss(i, now) {
          successor_to(ghost, ghosts, field.challengers_to(ghost)) is none
        }
      }
    }
}

// If this ghost made way, then another ghost or the first of its challengers would be just ahead.
spec fn leaves_a_leader(ghost: Rival, ghosts: [Rival?], challengers: Shortlist) -> Bool {
  (any each in ghosts { each is some(other) and other != ghost and leads(other) })
    or (challengers.best_ahead else challengers.best) is some(rival) and leads(rival)
}

// A challenger is just ahead, and no ghost is even nearly.
spec fn only_challenger_leads(ghosts: [Rival?], challengers: Shortlist) -> Bool {
  challengers.best_ahead is some(rival) and leads(rival) and every each in ghosts {
    if each is some(other) { not nearly_leads(other) }
  }
}
