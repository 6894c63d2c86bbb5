// What the picker's claims mean. These spell out their own numbers, so that a slip in one of its
// constants can't change them too.
part of picker

// It's just ahead. To lead nearly is the same with a second of slack at each end.
pub spec fn leads(rival: Rival) -> Bool { not rival.is_idle and 0s < rival.gap <= 5s }

spec fn nearly_leads(rival: Rival) -> Bool { not rival.is_idle and -1s < rival.gap <= 6s }

pub spec fn is_moving_newcomer(rival: Rival, lineup: Lineup, only_live: Bool) -> Bool {
  not rival.is_idle
    and lineup.allows_newcomer(rival.ghost.player)
    and if only_live { rival.ghost.source is :live(_) }
}

spec fn is_leading(slot: Slot, rivals: [Rival]) -> Bool {
  slot is :entering(stay) | :showing(stay, _)
    and any rival in rivals { rival.ghost == stay.ghost and leads(rival) }
}

pub spec fn has_leading_ghost(lineup: Lineup, rivals: [Rival]) -> Bool {
  any slot in lineup.slots { is_leading(slot, rivals) }
}

pub spec fn has_nearly_leading_ghost(lineup: Lineup, rivals: [Rival]) -> Bool {
  any rival in rivals { lineup.keeps(rival.ghost) and nearly_leads(rival) }
}

pub spec fn has_leading_newcomer(lineup: Lineup, rivals: [Rival], only_live: Bool) -> Bool {
  any rival in rivals {
    leads(rival) and is_moving_newcomer(rival, lineup, only_live)
  }
}

pub spec fn has_leading_challenger(lineup: Lineup, rivals: [Rival]) -> Bool {
  any rival in rivals {
    leads(rival) and lineup.allows_newcomer_or_double(rival.ghost)
  }
}

// Whether some ghost would be nearly just ahead, if the lineup took this one.
pub spec fn nearly_leads_with(ghost: Ghost, lineup: Lineup, rivals: [Rival]) -> Bool {
  any rival in rivals {
    nearly_leads(rival) and (rival.ghost == ghost or lineup.keeps(rival.ghost))
  }
}

pub spec fn holds_close_live(slot: Slot, rivals: [Rival]) -> Bool {
  slot is :showing(stay, _) and stay.ghost.source is :live(_) and any rival in rivals {
    rival.ghost == stay.ghost and not rival.is_idle and -5s <= rival.gap <= 5s
  }
}

// Whether this slot, if its ghost is dismissed, has to be kept for a live runner.
spec fn is_kept_for_live(slot: Slot, rivals: [Rival]) -> Bool {
  rival_in(slot, rivals) is some(ghost)
    and ghost.ghost.source is :live(_)
    and not ghost.is_idle
    and -5s <= ghost.gap <= 5s
}

// A ghost that's listed twice is as far ahead both times.
pub spec fn agree(rivals: [Rival]) -> Bool {
  every a in rivals {
    every b in rivals {
      a.ghost != b.ghost or (leads(a) == leads(b) and nearly_leads(a) == nearly_leads(b))
    }
  }
}

pub spec fn is_owed_slot(successor: Ghost, lineup: Lineup, rivals: [Rival]) -> Bool {
  lineup.has_room() and agree(rivals) and any rival in rivals {
    rival.ghost == successor and is_moving_newcomer(rival, lineup, lineup.swap.wants_live)
  }
}

// Every ghost has had its minimum stay, and the pause after an entrance is over.
pub spec fn is_settled(lineup: Lineup, now: MonotonicTime) -> Bool {
  lineup.slots.size > 0 and every slot in lineup.slots {
    slot is :empty
      or (slot is :showing(_, since) and now - since >= lineup.min_stay and now - since >= 2s)
  }
}

pub spec fn needs_swap(lineup: Lineup, rivals: [Rival], now: MonotonicTime) -> Bool {
  only_live = every slot in lineup.slots { holds_close_live(slot, rivals) }
  has_leading_double = any slot in lineup.slots {
    slot is :showing(stay, _)
      and not holds_close_live(slot, rivals)
      and any rival in rivals { leads(rival) and rival.ghost.is_double_of(stay.ghost) }
  }

  is_settled(lineup, now)
    and (has_leading_newcomer(lineup, rivals, only_live) or has_leading_double)
    and not has_nearly_leading_ghost(lineup, rivals)
}

// The shortlist has a newcomer if there's any, and one who leads if there's any.
spec fn covers(found: Shortlist, lineup: Lineup, rivals: [Rival], only_live: Bool) -> Bool {
  (if found.best is some(best) {
    rivals.has(best) and is_moving_newcomer(best, lineup, only_live)
  } else {
    every rival in rivals { not is_moving_newcomer(rival, lineup, only_live) }
  })
    and if found.best_ahead is some(best) {
      rivals.has(best) and leads(best) and is_moving_newcomer(best, lineup, only_live)
    } else {
      every rival in rivals {
        not (leads(rival) and is_moving_newcomer(rival, lineup, only_live))
      }
    }
}

// `found` is `newcomers`, once this ghost's doubles have been considered too.
spec fn adds_doubles(
  found: Shortlist,
  newcomers: Shortlist,
  ghost: Rival,
  rivals: [Rival],
) -> Bool {
  if any rival in rivals { leads(rival) and rival.ghost.is_double_of(ghost.ghost) } {
    found.best_ahead is some(best) and (leads(best) or best == newcomers.best_ahead)
  } else {
    found.best_ahead == newcomers.best_ahead
      and (found.best == newcomers.best or found.best is some(best) and not leads(best))
  }
}
