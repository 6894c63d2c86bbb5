// The ghosts that one player is shown. A lineup has as many slots as its player's limit, and each
// slot goes round one cycle: empty, entering, showing, leaving and empty again.
//
// A notice can be lost, so a slot stays entering or leaving until the game acknowledges it. So a
// game hears of a ghost before its first frame, and of its exit before the slot is used again.
import ./tickets { Ticket }

pub const max_limit = 8
pub type Limit = Int where 0 <= it <= max_limit

const max_skips = 32

pub type SlotNumber = Int where 0 <= it < max_limit

pub type PlayerId = distinct u64

// Runs are numbered from 1, in the order that they finished.
pub type RunId = u64

// Where a ghost's frames come from: a visit to the level that's going on, or a finished run.
pub type Source = live(Ticket) | replay(RunId)

// One player can be several ghosts. A restarted game has two visits until the old one times out,
// and either may have left a run.
pub data Ghost { player: PlayerId, source: Source }

pub fn Ghost.is_live(self) -> Bool { @source is :live(_) }

// A person's replay and any other ghost of theirs are each other's doubles.
pub fn Ghost.is_double_of(self, other: Ghost) -> Bool {
  @player == other.player and @source != other.source and not (@is_live() and other.is_live())
}

// One stay of a ghost in a slot. A lineup numbers them from 1, so that a game can tell a stale
// datagram from a current one.
pub data Appearance { number: u64, ghost: Ghost }

// A ghost is `replaced` in a swap, and an entrance that went unanswered is `withdrawn`.
pub type ExitReason = left_level | other_branch | replaced | withdrawn | skipped

pub type Slot =
  | empty
  | entering(Appearance)
  | showing(Appearance, since: MonotonicTime)
  | leaving(Appearance, ExitReason)

fn Slot.appearance(self) -> Appearance? {
  match self {
    :empty => none
    :entering(appearance) | :showing(appearance, _) | :leaving(appearance, _) => appearance
  }
}

pub fn Slot.holds(self, player: PlayerId) -> Bool { @appearance()?.ghost.player == player }

// A swap takes two picks. The first gives a ghost its exit, and a later one fills a slot. This is
// what the first leaves for the second, and its two parts end at different times.
pub data Swap {
  // The rival that it was made for, who has first claim on a free slot. That lasts for one pick
  // after the exit has been answered, whether or not anyone enters. `expire_successor` ends it.
  successor: Ghost? = none,

  // A close live ghost made way, so a replay mustn't enter while a live runner could. That lasts
  // until the next entrance, however long it takes. `admit` ends it.
  wants_live: Bool = false,
}

pub type Lineup {
  pub readonly owner: PlayerId,
  pub readonly min_stay: Duration,
  pub readonly slots: List<Slot>,
  appearances: u64 = 0,
  pub readonly swap: Swap = Swap {},

  // The people whom the game has skipped, with the latest last.
  pub readonly skipped: List<PlayerId> = [],
}
  claim @slots.size <= max_limit

  // Nobody gets their own ghost.
  claim every slot in @slots { not is_occupied_by(slot, @owner) }

  // Nobody is shown twice at once, and an appearance's number is never used for another.
  claim every i, slot in @slots {
    if stay_in(slot) is some(stay) {
      1 <= stay.number <= @appearances and every j, other in @slots {
        if i != j and stay_in(other) is some(another) {
          another.number != stay.number and another.ghost.player != stay.ghost.player
        }
      }
    }
  }

  claim every method {
    @appearances >= old @appearances and every i, slot in @slots {
      if slot is :entering(stay) and (old @slots).get(i) != slot { stay.number > old @appearances }
    }
  }

  claim every method except [begin_swap, admit] { @swap.wants_live == old @swap.wants_live }
  claim every method except [begin_swap, expire_successor] {
    @swap.successor == old @swap.successor
  }

  // It remembers up to 32 different people, and none of them is given an entrance.
  claim @skipped.size <= 32
  claim every i, player in @skipped {
    every j, other in @skipped { i == j or player != other }
  }
  claim every method except [skip] { @skipped == old @skipped }
  claim every method {
    every i, slot in @slots {
      if slot is :entering(stay) and (old @slots).get(i) != slot {
        not @skipped.has(stay.ghost.player)
      }
    }
  }

  // The limit never changes, and no slot skips a notice or swaps one ghost for another.
  claim every method { @owner == old @owner and @min_stay == old @min_stay }
  claim every method {
    @slots.size == old @slots.size
      and every i in 0..@slots.size { may_follow((old @slots)[i], @slots[i]) }
  }

// Whether this ghost is in the lineup, and hasn't been given its exit.
pub spec fn Lineup.keeps(self, ghost: Ghost) -> Bool {
  any slot in @slots {
    slot is :entering(stay) | :showing(stay, _) and stay.ghost == ghost
  }
}

// It's the same as `before`, apart from what its slots hold.
pub spec fn Lineup.differs_only_in_slots(self, before: Lineup) -> Bool {
  @slots.size == before.slots.size and identical(self, Lineup { ..before, slots: @slots })
}

pub spec fn stay_in(slot: Slot) -> Appearance? {
  if slot is :entering(stay) | :showing(stay, _) | :leaving(stay, _) { stay } else { none }
}

spec fn is_occupied_by(slot: Slot, player: PlayerId) -> Bool {
  slot is :entering(stay) | :showing(stay, _) | :leaving(stay, _) and stay.ghost.player == player
}

spec fn may_follow(before: Slot, after: Slot) -> Bool {
  after == before or match before {
    :empty => after is :entering(_)
    :entering(stay) => (after is :showing(shown, _) and shown == stay) or is_exit(after, stay)
    :showing(stay, _) => is_exit(after, stay)
    :leaving(_, _) => after is :empty
  }
}

spec fn is_exit(slot: Slot, stay: Appearance) -> Bool { slot is :leaving(left, _) and left == stay }

pub fn Lineup.new(owner: PlayerId, limit: Limit, min_stay: Duration) -> Lineup {
  claim result.owner == owner and result.min_stay == min_stay
  claim result.skipped.is_empty()
  claim result.slots.size == limit and every slot in result.slots { slot is :empty }

  Lineup { owner, min_stay, slots: List.filled(limit, Slot.empty) }
}

pub fn Lineup.has_room(self) -> Bool { @slots.has(:empty) }

// A newcomer is anyone who isn't the owner, isn't in a slot and hasn't been skipped.
pub fn Lineup.allows_newcomer(self, player: PlayerId) -> Bool {
  claim result
    == (player != @owner
      and not @skipped.has(player)
      and every slot in @slots { not is_occupied_by(slot, player) })

  player != @owner and not @slots.any(slot => slot.holds(player)) and not @skipped.has(player)
}

// A double can't have a free slot, but it can be swapped for its other self, if that's showing.
pub fn Lineup.allows_newcomer_or_double(self, ghost: Ghost) -> Bool {
  @allows_newcomer(ghost.player)
    or @slots.any(slot => slot is :showing(stay, _) and stay.ghost.is_double_of(ghost))
}

// Does nothing unless there's room, and the lineup would take this player.
pub fn Lineup.admit(edit self, ghost: Ghost) {
  claim every i, slot in old @slots {
    @slots[i] == slot or (slot is :empty and @slots[i] is :entering(stay) and stay.ghost == ghost)
  }

  claim if (old self).has_room() and (old self).allows_newcomer(ghost.player) {
    any i, slot in old @slots { slot is :empty and @slots[i] is :entering(_) }
  }

  if not @allows_newcomer(ghost.player) { return }
  index = @slots.find(:empty) else return
  @appearances += 1
  @slots[index] = :entering(Appearance { number: @appearances, ghost })
  @swap.wants_live = false
}

// A stay is timed from the game's acknowledgment, so that a lost notice can't shorten it.
pub fn Lineup.may_dismiss(self, index: Size, now: MonotonicTime) -> Bool {
  proved require index < @slots.size

  @slots[index] is :showing(_, since) and now - since >= @min_stay
}

// Does nothing to a ghost that hasn't had its minimum stay.
pub fn Lineup.dismiss(edit self, index: Size, reason: ExitReason, now: MonotonicTime) {
  proved require index < @slots.size

  if @may_dismiss(index, now) and @slots[index] is :showing(appearance, _) {
    @slots[index] = :leaving(appearance, reason)
  }
}

// Like `dismiss`, it does nothing to a ghost that hasn't had its minimum stay.
pub fn Lineup.begin_swap(edit self, index: Size, swap: Swap, now: MonotonicTime) {
  proved require index < @slots.size

  if not @may_dismiss(index, now) { return }
  @dismiss(index, :replaced, now)

  // An earlier swap may still be waiting for its live entrance.
  @swap = Swap { ..swap, wants_live: swap.wants_live or @swap.wants_live }
}

// Forgets the successor, unless the game has yet to answer a swap's exit or a withdrawal. A game
// can't tell those two apart, and either keeps the successor waiting.
pub fn Lineup.expire_successor(edit self) {
  if not @slots.any(slot => slot is :leaving(_, :replaced | :withdrawn)) { @swap.successor = none }
}

// Remembers the person behind this appearance, if it's still in a slot. `end_skipped` gives the
// exit.
pub fn Lineup.skip(edit self, number: u64) {
  claim @has_skipped(old self, number)

  slot = @slots.first_where(each => each.appearance()?.number == number) else return
  stay = slot.appearance() else return
  @skipped.retain(player => player != stay.ghost.player)
  @skipped.push(stay.ghost.player)
  if @skipped.size > max_skips { @skipped.remove(0) }
}

// Nothing has changed, except that whoever has this appearance is now the latest of the last 32.
pub spec fn Lineup.has_skipped(self, before: Lineup, number: u64) -> Bool {
  @slots == before.slots
    and @swap == before.swap
    and (every slot in @slots {
      if stay_in(slot) is some(stay) and stay.number == number {
        others = before.skipped.filter(player => player != stay.ghost.player)
        @skipped == others.last_items(31) + [stay.ghost.player]
      }
    })
    and if (every slot in @slots { stay_in(slot)?.number != number }) { @skipped == before.skipped }
}

// Gives an exit to each skipped ghost, unless that would cut its minimum stay short.
pub fn Lineup.end_skipped(edit self, now: MonotonicTime) {
  claim every i, slot in old @slots { @slots[i] == (old self).once_skips_end(slot, now) }

  for index in 0..@slots.size {
    stay = @slots[index].appearance() else continue
    may_go = @slots[index] is :entering(_) or @may_dismiss(index, now)
    if may_go and @skipped.has(stay.ghost.player) { @slots[index] = :leaving(stay, :skipped) }
  }
}

pub spec fn Lineup.once_skips_end(self, slot: Slot, now: MonotonicTime) -> Slot {
  match slot {
    :entering(stay) if @skipped.has(stay.ghost.player) => :leaving(stay, :skipped)
    :showing(stay, since) if @skipped.has(stay.ghost.player) and now - since >= @min_stay =>
      :leaving(stay, :skipped)
    else => slot
  }
}

// Takes back an entrance. Does nothing once it has been acknowledged.
pub fn Lineup.withdraw(edit self, index: Size) {
  proved require index < @slots.size

  if @slots[index] is :entering(appearance) { @slots[index] = :leaving(appearance, :withdrawn) }
}

// Ends the stay of a ghost that has left the level, however short it was.
pub fn Lineup.remove(edit self, ticket: Ticket) {
  claim every i, slot in old @slots { @slots[i] == (old self).once_gone(slot, ticket) }

  for edit slot in @slots {
    if slot is :entering(stay) | :showing(stay, _) and stay.ghost.source == :live(ticket) {
      slot = :leaving(stay, if @skipped.has(stay.ghost.player) { :skipped } else { :left_level })
    }
  }
}

// What a slot becomes when the player with this ticket leaves the level.
pub spec fn Lineup.once_gone(self, slot: Slot, ticket: Ticket) -> Slot {
  match slot {
    :entering(stay) | :showing(stay, _) if stay.ghost.source == :live(ticket) =>
      :leaving(stay, if @skipped.has(stay.ghost.player) { :skipped } else { :left_level })
    else => slot
  }
}

// An acknowledgment that's repeated, stale or made up does nothing, here and in `confirm_exit`. Nor
// does one that comes after a skip.
pub fn Lineup.confirm_entrance(edit self, number: u64, now: MonotonicTime) {
  claim every i, slot in old @slots { @slots[i] == (old self).once_entered(slot, number, now) }

  index = @slots.find_where(slot => slot is :entering(stay) and stay.number == number) else return
  if @slots[index] is :entering(appearance) and not @skipped.has(appearance.ghost.player) {
    @slots[index] = :showing(appearance, now)
  }
}

// A stay begins now, and only for the appearance that was acknowledged, if it wasn't skipped.
pub spec fn Lineup.once_entered(self, slot: Slot, number: u64, now: MonotonicTime) -> Slot {
  if slot is :entering(stay) and stay.number == number and not @skipped.has(stay.ghost.player) {
    :showing(stay, now)
  } else {
    slot
  }
}

pub fn Lineup.confirm_exit(edit self, number: u64) {
  claim every i, slot in old @slots { @slots[i] == once_exited(slot, number) }

  index = @slots.find_where(slot => slot is :leaving(stay, _) and stay.number == number) else return
  @slots[index] = :empty
}

pub spec fn once_exited(slot: Slot, number: u64) -> Slot {
  if slot is :leaving(stay, _) and stay.number == number { :empty } else { slot }
}
