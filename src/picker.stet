// Decides who should be in a lineup. It only proposes, one change at a time, and the lineup's own
// rules have the last word.
part specs/picker

import ./lineups { Ghost, Lineup, Slot, Swap }
import ./runners { par_pace }

// A difference in pace counts for the gap that it would open in this time.
const horizon = 10s

// A newcomer is just ahead if it leads by no more than `max_lead`. A ghost that's already shown
// gets some slack, or a neck-and-neck race would cause a swap each time the lead changed hands.
const max_lead = 5s
const slack = 1s

// There are no swaps for this long after a ghost has faded in.
const calm = 2s

// This is added to a replay's mismatch, to favor live people.
const replay_handicap = 5s

// Another runner on the viewer's branch. `gap` is how far ahead it is, and `pace_difference` is
// between the two runners' paces.
pub data Rival { ghost: Ghost, gap: Duration, pace_difference: Int, is_idle: Bool = false }

// A stray is a ghost that's on another branch.
pub type Change = admit(Ghost) | drop_stray(slot: Size) | swap(slot: Size, Swap)

// Lower is a closer race.
fn Rival.mismatch(self) -> Duration {
  handicap = if @ghost.is_live() { 0s } else { replay_handicap }
  @gap.abs() + (horizon / par_pace * @pace_difference).abs() + handicap
}

// Live wins, and then the newer run.
fn Rival.wins_tie_with(self, other: Rival) -> Bool {
  :replay(theirs) = other.ghost.source else return false
  :replay(mine) = @ghost.source else return true
  mine > theirs
}

fn Rival.beats(self, other: Rival) -> Bool {
  (mine, theirs) = (@mismatch(), other.mismatch())
  mine < theirs or (mine == theirs and @wins_tie_with(other))
}

// Such a ghost never exits for a replay's sake.
fn Rival.is_close_live(self) -> Bool {
  @ghost.is_live() and not @is_idle and @gap.abs() <= max_lead
}

fn Rival.is_just_ahead(self) -> Bool { not @is_idle and 0s < @gap <= max_lead }

fn Rival.is_still_ahead(self) -> Bool { not @is_idle and -slack < @gap <= max_lead + slack }

// The margin grows with the mismatch, since one distant ghost is as good as another.
fn clearly_beats(mismatch: Duration, ghost: Rival) -> Bool {
  ghost.is_idle or mismatch * 3 / 2 + 1s < ghost.mismatch()
}

// The best of the rivals who could have a slot, and the best of those that are just ahead.
data Shortlist { best: Rival? = none, best_ahead: Rival? = none }

// The best for a slot. `has_leader` says whether one of the other ghosts is ahead.
fn Shortlist.next(self, has_leader: Bool) -> Rival? {
  if has_leader { @best } else { @best_ahead else @best }
}

fn Shortlist.has_replay(self) -> Bool {
  @best?.ghost.is_live() == false or @best_ahead?.ghost.is_live() == false
}

fn newcomers_for(lineup: Lineup, rivals: [Rival], only_live: Bool) -> Shortlist {
  claim covers(result, lineup, rivals, only_live)

  // Once someone is just ahead, most of a crowd can be ruled out by their gaps alone.
  var found = Shortlist {}, to_beat: Duration? = none
  for rival in rivals {
    invariant to_beat is none or (found.best is not none and found.best_ahead is not none)

    if to_beat is some(mismatch) and rival.gap.abs() > mismatch { continue }
    if rival.is_idle or (only_live and not rival.ghost.is_live()) { continue }
    is_best = improves_on(rival, found.best)
    is_best_ahead = rival.is_just_ahead() and improves_on(rival, found.best_ahead)
    if (is_best or is_best_ahead) and lineup.allows_newcomer(rival.ghost.player) {
      if is_best { found.best = rival }
      if is_best_ahead {
        found.best_ahead = rival
        to_beat = rival.mismatch()
      }
    }
  }

  found
}

fn improves_on(rival: Rival, best: Rival?) -> Bool { rival.beats(best else return true) }

// `rivals` is everyone on the viewer's branch, including those who are ghosts already.
pub fn choose(lineup: Lineup, rivals: [Rival], now: MonotonicTime) -> Change? {
  claim if result is some(:admit(ghost)) {
    lineup.has_room()
      and lineup.allows_newcomer(ghost.player)
      and any rival in rivals { rival.ghost == ghost and not rival.is_idle }
  }

  claim if result is some(:drop_stray(slot) | :swap(slot, _)) { slot < lineup.slots.size }

  // A free slot is filled if there's anyone to fill it.
  claim if lineup.has_room()
      and (any rival in rivals {
        not rival.is_idle and lineup.allows_newcomer(rival.ghost.player)
      }) {
    result is some(:admit(_))
  }

  // If no ghost is just ahead and someone else is, a free slot goes to a rival who's just ahead.
  // A swap's successor may have it instead, if that leaves a ghost that's nearly just ahead.
  claim if lineup.has_room()
      and not has_leading_ghost(lineup, rivals)
      and has_leading_newcomer(lineup, rivals, lineup.swap.wants_live) {
    result is some(:admit(ghost))
      and ((any rival in rivals { rival.ghost == ghost and leads(rival) })
        or (ghost == lineup.swap.successor and nearly_leads_with(ghost, lineup, rivals)))
  }

  // A successor who can be picked is passed over only to get a ghost that's just ahead.
  claim if lineup.swap.successor is some(successor) and is_owed_slot(successor, lineup, rivals) {
    result is some(:admit(ghost))
      and (ghost == successor
        or (not nearly_leads_with(successor, lineup, rivals)
          and any rival in rivals { rival.ghost == ghost and leads(rival) }))
  }

  // A lineup makes room for a rival who's just ahead, even one whose double it has, unless one of
  // its ghosts is nearly just ahead.
  claim if needs_swap(lineup, rivals, now) { result is not none }

  // A swap has a successor, and wants a live one just if it's a close live ghost that goes.
  claim if result is some(:swap(slot, swap)) {
    slot < lineup.slots.size
      and swap.successor is not none
      and swap.wants_live == is_kept_for_live(lineup.slots[slot], rivals)
  }

  // Swaps come one at a time.
  claim if result is some(:swap(_, _)) {
    every slot in lineup.slots { slot is not :leaving(_, _) }
  }

  // A ghost that's just ahead goes only if another ghost, a newcomer or a double is too.
  claim if result is some(:drop_stray(slot) | :swap(slot, _))
      and not has_leading_challenger(lineup, rivals) {
    slot < lineup.slots.size
      and lineup.slots[slot] is :showing(stay, _)
      and ((every rival in rivals { rival.ghost != stay.ghost })
        or (any rival in rivals { rival.ghost == stay.ghost and not leads(rival) })
        or any i, other in lineup.slots { i != slot and is_leading(other, rivals) })
  }

  // A close live ghost goes only if a live runner could take its slot, and then one does.
  spec has_live_newcomer = any rival in rivals { is_moving_newcomer(rival, lineup, true) }
  claim if result is some(:drop_stray(slot) | :swap(slot, _)) and not has_live_newcomer {
    slot < lineup.slots.size and not is_kept_for_live(lineup.slots[slot], rivals)
  }

  claim if result is some(:admit(ghost)) and lineup.swap.wants_live and has_live_newcomer {
    ghost.is_live()
  }

  newcomers = newcomers_for(lineup, rivals, only_live: false)
  live = if newcomers.has_replay() {
    newcomers_for(lineup, rivals, only_live: true)
  } else {
    newcomers
  }

  prove covers(live, lineup, rivals, true)
  ghosts = lineup.slots.map(slot => rival_in(slot, rivals))
  prove every i, seated in ghosts {
    if seated is some(ghost) and leads(ghost) { is_leading(lineup.slots[i], rivals) }
  }

  if lineup.has_room() {
    only_live = lineup.swap.wants_live and live.best is not none
    wanted = if only_live { live } else { newcomers }
    successor = waiting_successor(lineup, rivals, only_live)
    if next_to_enter(successor, wanted, ghosts) is some(rival) { return :admit(rival.ghost) }
  }

  for slot, ghost in ghosts {
    if ghost is none and lineup.may_dismiss(slot, now) { return :drop_stray(slot) }
  }

  if not is_calm(lineup, now) { return none }
  found = worst_beaten(lineup, rivals, ghosts, newcomers, live, now)
  prove if needs_swap(lineup, rivals, now) { found is not none } by {
    // With nobody nearly ahead, any ghost could go for a challenger who leads, and one has such a
    // challenger.
    prove every each in ghosts {
      if each is some(ghost) { not nearly_leads(ghost) }
    }

    prove every i, slot in lineup.slots {
      slot is :empty or (ghosts[i] is not none and lineup.may_dismiss(i, now))
    }

    prove any i, each in ghosts {
      each is some(ghost)
        and lineup.may_dismiss(i, now)
        and challengers_to(ghost, rivals, newcomers, live).best_ahead is some(rival)
        and leads(rival)
    }
  }

  // A swap only frees a slot. A later call fills it, once the game has acknowledged the exit.
  worst = try found
  :swap(worst.slot, Swap {
    successor: worst.successor.ghost,
    wants_live: worst.ghost.is_close_live(),
  })
}

// A ghost that should make way, and for whom.
data Beaten { slot: Size, ghost: Rival, successor: Rival }

// The worst of the ghosts that should be swapped. `ghosts` has an entry for each slot.
fn worst_beaten(
  lineup: Lineup,
  rivals: [Rival],
  ghosts: [Rival?],
  newcomers: Shortlist,
  live: Shortlist,
  now: MonotonicTime,
) -> Beaten? {
  proved require ghosts.size == lineup.slots.size

  claim if result is some(beaten) {
    beaten.slot < ghosts.size
      and ghosts[beaten.slot] == beaten.ghost
      and lineup.may_dismiss(beaten.slot, now)
      and beaten.successor
        == successor_to(beaten.ghost, ghosts, challengers_to(beaten.ghost, rivals, newcomers, live))
  } else {
    every i, each in ghosts {
      if each is some(ghost) and lineup.may_dismiss(i, now) {
        successor_to(ghost, ghosts, challengers_to(ghost, rivals, newcomers, live)) is none
      }
    }
  }

  var worst: Beaten? = none
  for slot, seated in ghosts {
    ghost = seated else continue
    if not lineup.may_dismiss(slot, now) { continue }
    if worst is some(other) and not is_worse(ghost, other.ghost) { continue }
    successor =
      successor_to(ghost, ghosts, challengers_to(ghost, rivals, newcomers, live)) else continue
    worst = Beaten { slot, ghost, successor }
  }

  worst
}

// The newcomer that the last swap was made for, if it can still be picked.
fn waiting_successor(lineup: Lineup, rivals: [Rival], only_live: Bool) -> Rival? {
  ghost = try lineup.swap.successor
  if not lineup.allows_newcomer(ghost.player) or (only_live and not ghost.is_live()) { return none }
  rivals.first_where(rival => rival.ghost == ghost and not rival.is_idle)
}

// Who gets a free slot. A successor has the slack of a ghost that's already shown.
fn next_to_enter(successor: Rival?, newcomers: Shortlist, ghosts: [Rival?]) -> Rival? {
  if successor is some(rival)
      and (rival.is_still_ahead() or is_one_still_ahead(ghosts) or newcomers.best_ahead is none) {
    return rival
  }

  newcomers.next(ghosts.any(each => each is some(ghost) and ghost.is_just_ahead()))
}

fn is_one_still_ahead(ghosts: [Rival?]) -> Bool {
  ghosts.any(each => each is some(ghost) and ghost.is_still_ahead())
}

// It's none if no ghost is staying in the slot, or if the ghost is on another branch.
fn rival_in(slot: Slot, rivals: [Rival]) -> Rival? {
  match slot {
    :entering(stay) | :showing(stay, _) => if stay.ghost.is_live() {
      rivals.first_where(rival => rival.ghost == stay.ghost)
    } else {
      rivals.last_where(rival => rival.ghost == stay.ghost)  // Replays are listed after the crowd.
    }
    :empty | :leaving(_, _) => none
  }
}

fn is_calm(lineup: Lineup, now: MonotonicTime) -> Bool {
  lineup.slots.all(slot => slot is :empty or (slot is :showing(_, since) and now - since >= calm))
}

fn is_worse(a: Rival, b: Rival) -> Bool {
  if a.is_idle == b.is_idle { b.beats(a) } else { a.is_idle }
}

// Who could have this ghost's slot: the newcomers, and its own double. `live` is the newcomers if
// replays are left out.
fn challengers_to(
  ghost: Rival,
  rivals: [Rival],
  newcomers: Shortlist,
  live: Shortlist,
) -> Shortlist {
  claim if ghost.is_close_live() {
    result == live
  } else {
    adds_doubles(result, newcomers, ghost, rivals)
  }

  if ghost.is_close_live() { return live }
  var found = newcomers
  for rival in rivals {
    if not rival.ghost.is_double_of(ghost.ghost) or rival.is_idle { continue }
    if improves_on(rival, found.best) { found.best = rival }
    if rival.is_just_ahead() and improves_on(rival, found.best_ahead) { found.best_ahead = rival }
  }

  found
}

// Whom this ghost should be swapped for, if anyone. `ghosts` is the whole lineup, including
// `ghost`.
fn successor_to(ghost: Rival, ghosts: [Rival?], challengers: Shortlist) -> Rival? {
  claim if result is not none and leads(ghost) {
    (any each in ghosts { each is some(other) and other != ghost and leads(other) })
      or (challengers.best_ahead else challengers.best) is some(rival) and leads(rival)
  }

  claim if challengers.best_ahead is some(rival)
      and leads(rival)
      and (every each in ghosts {
        if each is some(other) { not nearly_leads(other) }
      }) {
    result is not none
  }

  claim result is none or result == challengers.best or result == challengers.best_ahead

  another_leads =
    ghosts.any(each => each is some(other) and other != ghost and other.is_just_ahead())
  successor = try challengers.next(another_leads)
  if successor.is_just_ahead() {
    if not is_one_still_ahead(ghosts) { return successor }
  } else if ghost.is_still_ahead() and not another_leads {
    return none
  }

  if clearly_beats(successor.mismatch(), ghost) { successor } else { none }
}

// If this is false, no offer of a replay could change what `choose` says, so none need be looked
// for.
pub fn could_use_replay(
  lineup: Lineup,
  live: [Rival],
  playing: [Rival],
  now: MonotonicTime,
) -> Bool {
  if lineup.has_room() { return true }
  if not is_calm(lineup, now) { return false }
  ghosts = lineup.slots.filter_map(slot => rival_in(slot, playing) else rival_in(slot, live))
  ghosts.any(ghost => {
    another_leads = ghosts.any(other => other != ghost and other.is_just_ahead())
    not ghost.is_close_live() and (not another_leads or clearly_beats(replay_handicap, ghost))
  })
}
