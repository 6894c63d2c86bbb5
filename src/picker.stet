// Decides who should be in a lineup. It only proposes, one change at a time, and the lineup's own
// rules have the last word. The terms that its claims use are in specs/picker.stet.
part specs/picker, proofs/picker

import ./lineups { Ghost, Lineup, Slot, Swap }
import ./runners { par_pace }

// A difference in pace counts for the gap that it would open in this time.
const horizon = 10s

// A newcomer is just ahead if it leads by no more than `max_lead`. A ghost that's already shown
// gets some slack, or a neck-and-neck race would cause a swap each time the lead changed hands.
const max_lead = 5s
const slack = 1s

// There are no swaps for this long after a ghost has faded in.
const calm = 2s

// This is added to a replay's mismatch, to favor live people.
const replay_handicap = 5s

// Another runner on the viewer's branch. `gap` is how far ahead it is, and `pace_difference` is
// between the two runners' paces.
pub data Rival { ghost: Ghost, gap: Duration, pace_difference: Int, is_idle: Bool = false }

// A stray is a ghost that's on another branch.
pub type Change = admit(Ghost) | drop_stray(slot: Size) | swap(slot: Size, Swap)

// Takes the first of three steps that has anything to do. `rivals` is everyone on the viewer's
// branch, including those who are ghosts already.
pub fn choose(lineup: Lineup, rivals: [Rival], now: MonotonicTime) -> Change? {
  claim is_possible(result, lineup, rivals)
  claim fills_free_slot(result, lineup, rivals)
  claim honors_successor(result, lineup, rivals)
  claim admits_leader(result, lineup, rivals)
  claim if needs_swap(lineup, rivals, now) { result is not none }
  claim keeps_leader(result, lineup, rivals)
  claim favors_live(result, lineup, rivals)

  field = Field.new(lineup, rivals)
  fill_slot(lineup, field) else drop_stray(lineup, field, now) else swap_worst(lineup, field, now)
}

// The rivals, as sorted out for one lineup.
data Field {
  rivals: [Rival],
  ghosts: List<Rival?>,  // for each slot, what `rival_in` gives
  newcomers: Shortlist,
  live_newcomers: Shortlist,
}

fn Field.new(lineup: Lineup, rivals: [Rival]) -> Field {
  claim result.rivals == rivals and result.is_of(lineup)

  newcomers = newcomers_for(lineup, rivals, only_live: false)
  live_newcomers = if newcomers.has_replay() {
    newcomers_for(lineup, rivals, only_live: true)
  } else {
    newcomers
  }

  Field {
    rivals,
    ghosts: lineup.slots.map(slot => rival_in(slot, rivals)),
    newcomers,
    live_newcomers,
  }
}

// It's none if no ghost is staying in the slot, or if the ghost is on another branch.
fn rival_in(slot: Slot, rivals: [Rival]) -> Rival? {
  match slot {
    :entering(stay) | :showing(stay, _) => if stay.ghost.is_live() {
      rivals.first_where(rival => rival.ghost == stay.ghost)
    } else {
      rivals.last_where(rival => rival.ghost == stay.ghost)  // Replays are listed after the crowd.
    }
    :empty | :leaving(_, _) => none
  }
}

// Step 1. A free slot goes to the last swap's successor, unless it's needed for someone who's just
// ahead. Otherwise it goes to the best newcomer.
fn fill_slot(lineup: Lineup, field: Field) -> Change? {
  if not lineup.has_room() { return none }
  only_live = lineup.swap.wants_live and field.live_newcomers.best is not none
  newcomers = if only_live { field.live_newcomers } else { field.newcomers }

  // A successor has the slack of a ghost that's already shown.
  if waiting_successor(lineup, field.rivals, only_live) is some(successor)
      and (successor.is_still_ahead()
        or is_one_still_ahead(field.ghosts)
        or newcomers.best_ahead is none) {
    return :admit(successor.ghost)
  }

  has_leader = field.ghosts.any(each => each is some(ghost) and ghost.is_just_ahead())
  :admit((try newcomers.next(has_leader)).ghost)
}

// The rival that the last swap was made for, if it can still be picked.
fn waiting_successor(lineup: Lineup, rivals: [Rival], only_live: Bool) -> Rival? {
  ghost = try lineup.swap.successor
  if not lineup.allows_newcomer(ghost.player) or (only_live and not ghost.is_live()) { return none }
  rivals.first_where(rival => rival.ghost == ghost and not rival.is_idle)
}

// Step 2. A ghost on another branch goes once it has had its stay, even with nobody to replace it.
fn drop_stray(lineup: Lineup, field: Field, now: MonotonicTime) -> Change? {
  proved require field.ghosts.size == lineup.slots.size

  for slot, ghost in field.ghosts {
    if ghost is none and lineup.may_dismiss(slot, now) { return :drop_stray(slot) }
  }

  none
}

// Step 3. The worst ghost that has a successor makes way. That only frees its slot, which step 1
// fills at a later review, once the game has answered the exit.
fn swap_worst(lineup: Lineup, field: Field, now: MonotonicTime) -> Change? {
  proved require field.ghosts.size == lineup.slots.size

  claim if is_due_a_swap(lineup, field, now) { result is not none } by {
    has_beaten_ghost(lineup, field, now)
  }

  if not is_calm(lineup, now) { return none }
  worst = try worst_beaten(lineup, field, now)
  swap = Swap { successor: worst.successor.ghost, wants_live: worst.ghost.is_close_live() }
  :swap(worst.slot, swap)
}

fn is_calm(lineup: Lineup, now: MonotonicTime) -> Bool {
  lineup.slots.all(slot => slot is :empty or (slot is :showing(_, since) and now - since >= calm))
}

// A ghost that should make way, and for whom.
data Beaten { slot: Size, ghost: Rival, successor: Rival }

fn worst_beaten(lineup: Lineup, field: Field, now: MonotonicTime) -> Beaten? {
  proved require field.ghosts.size == lineup.slots.size

  claim finds_beaten(result, lineup, field, now)

  var worst: Beaten? = none
  for slot, seated in field.ghosts {
    ghost = seated else continue
    if not lineup.may_dismiss(slot, now) { continue }
    if worst is some(other) and not ghost.is_worse_than(other.ghost) { continue }
    successor = successor_to(ghost, field.ghosts, field.challengers_to(ghost)) else continue
    worst = Beaten { slot, ghost, successor }
  }

  worst
}

// Who could have this ghost's slot: the newcomers and its own doubles, or just the live newcomers
// if it's a close live ghost.
fn Field.challengers_to(self, ghost: Rival) -> Shortlist {
  claim if ghost.is_close_live() {
    result == @live_newcomers
  } else {
    adds_doubles(result, @newcomers, ghost, @rivals)
  }

  if ghost.is_close_live() { return @live_newcomers }
  var found = @newcomers
  for rival in @rivals {
    if not rival.ghost.is_double_of(ghost.ghost) or rival.is_idle { continue }
    if rival.improves_on(found.best) { found.best = rival }
    if rival.is_just_ahead() and rival.improves_on(found.best_ahead) { found.best_ahead = rival }
  }

  found
}

// Whom this ghost should be swapped for, if anyone. `ghosts` is the whole lineup, including
// `ghost`. If you change these rules, see that `could_use_replay`'s reasons still hold.
fn successor_to(ghost: Rival, ghosts: [Rival?], challengers: Shortlist) -> Rival? {
  claim result is none or result == challengers.best or result == challengers.best_ahead
  claim if result is not none and leads(ghost) { leaves_a_leader(ghost, ghosts, challengers) }
  claim if only_challenger_leads(ghosts, challengers) { result is not none }

  another_leads = is_another_just_ahead(ghost, ghosts)
  successor = try challengers.next(another_leads)
  if successor.is_just_ahead() {
    // A lineup with nobody ahead takes someone who is, however well its ghosts match.
    if not is_one_still_ahead(ghosts) { return successor }
  } else if ghost.is_still_ahead() and not another_leads {
    return none  // The only ghost that's ahead gives way only for another that is.
  }

  if clearly_beats(successor.mismatch(), ghost) { successor } else { none }
}

// The margin grows with the mismatch, since one distant ghost is as good as another.
fn clearly_beats(mismatch: Duration, ghost: Rival) -> Bool {
  ghost.is_idle or mismatch * 3 / 2 + 1s < ghost.mismatch()
}

fn is_another_just_ahead(ghost: Rival, ghosts: [Rival?]) -> Bool {
  ghosts.any(each => each is some(other) and other != ghost and other.is_just_ahead())
}

fn is_one_still_ahead(ghosts: [Rival?]) -> Bool {
  ghosts.any(each => each is some(ghost) and ghost.is_still_ahead())
}

// Looking for replays to offer means searching every run, so a review asks this first. If it's
// false, no offer could change what `choose` says. A needless true only costs time.
pub fn could_use_replay(
  lineup: Lineup,
  live: [Rival],
  playing: [Rival],
  now: MonotonicTime,
) -> Bool {
  // Step 1 needs room, step 2 doesn't look at newcomers, and step 3 needs calm.
  if lineup.has_room() { return true }
  if not is_calm(lineup, now) { return false }
  ghosts = lineup.slots.map(slot => rival_in(slot, playing) else rival_in(slot, live))
  ghosts.any(each => each is some(ghost) and could_offer_matter(ghost, ghosts))
}

// Whether an offer could change what `successor_to` says of this ghost.
fn could_offer_matter(ghost: Rival, ghosts: [Rival?]) -> Bool {
  if ghost.is_close_live() { return false }  // No replay is among its challengers.

  // Every offer is just ahead, and may get the slot for that alone.
  if not is_another_just_ahead(ghost, ghosts) { return true }

  // Otherwise only mismatches count, and an offer's is at least the handicap. If even that doesn't
  // clearly beat the ghost, then no offer does, and nor does a challenger that an offer outranks.
  clearly_beats(replay_handicap, ghost)
}

// The best of the rivals who could have a slot, and the best of those that are just ahead.
data Shortlist { best: Rival? = none, best_ahead: Rival? = none }

// The best for a slot. `has_leader` says whether one of the other ghosts is ahead.
fn Shortlist.next(self, has_leader: Bool) -> Rival? {
  if has_leader { @best } else { @best_ahead else @best }
}

fn Shortlist.has_replay(self) -> Bool {
  @best?.ghost.is_live() == false or @best_ahead?.ghost.is_live() == false
}

fn newcomers_for(lineup: Lineup, rivals: [Rival], only_live: Bool) -> Shortlist {
  claim covers(result, lineup, rivals, only_live)

  // Once someone is just ahead, most of a crowd can be ruled out by their gaps alone.
  var found = Shortlist {}, to_beat: Duration? = none
  for rival in rivals {
    invariant to_beat is none or (found.best is not none and found.best_ahead is not none)

    if to_beat is some(mismatch) and rival.gap.abs() > mismatch { continue }
    if rival.is_idle or (only_live and not rival.ghost.is_live()) { continue }
    is_best = rival.improves_on(found.best)
    is_best_ahead = rival.is_just_ahead() and rival.improves_on(found.best_ahead)
    if (is_best or is_best_ahead) and lineup.allows_newcomer(rival.ghost.player) {
      if is_best { found.best = rival }
      if is_best_ahead {
        found.best_ahead = rival
        to_beat = rival.mismatch()
      }
    }
  }

  found
}

// Lower is a closer race.
fn Rival.mismatch(self) -> Duration {
  handicap = if @ghost.is_live() { 0s } else { replay_handicap }
  @gap.abs() + (horizon / par_pace * @pace_difference).abs() + handicap
}

fn Rival.beats(self, other: Rival) -> Bool {
  (mine, theirs) = (@mismatch(), other.mismatch())
  mine < theirs or (mine == theirs and @wins_tie_with(other))
}

// Live wins, and then the newer run.
fn Rival.wins_tie_with(self, other: Rival) -> Bool {
  :replay(theirs) = other.ghost.source else return false
  :replay(mine) = @ghost.source else return true
  mine > theirs
}

fn Rival.improves_on(self, best: Rival?) -> Bool { @beats(best else return true) }

fn Rival.is_worse_than(self, other: Rival) -> Bool {
  if @is_idle == other.is_idle { other.beats(self) } else { @is_idle }
}

// Such a ghost never exits for a replay's sake.
fn Rival.is_close_live(self) -> Bool {
  @ghost.is_live() and not @is_idle and @gap.abs() <= max_lead
}

fn Rival.is_just_ahead(self) -> Bool { not @is_idle and 0s < @gap <= max_lead }

fn Rival.is_still_ahead(self) -> Bool { not @is_idle and -slack < @gap <= max_lead + slack }
