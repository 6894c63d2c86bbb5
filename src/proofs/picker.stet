// Terms and lemmas that only the proofs of the picker's claims use.
part of picker

// The lineup needs a swap, and steps 1 and 2 have found nothing to do.
spec fn is_due_a_swap(lineup: Lineup, field: Field, now: MonotonicTime) -> Bool {
  field.is_of(lineup)
    and needs_swap(lineup, field.rivals, now)
    and (not lineup.has_room() or field.newcomers.best is none)
    and every i, slot in lineup.slots { slot is :empty or field.ghosts[i] is not none }
}

// With nobody nearly ahead, any ghost could go for a challenger who leads, and one has such a
// challenger.
proof fn has_beaten_ghost(lineup: Lineup, field: Field, now: MonotonicTime) {
  require is_due_a_swap(lineup, field, now)
  claim any i, each in field.ghosts {
    each is some(ghost)
      and lineup.may_dismiss(i, now)
      and only_challenger_leads(field.ghosts, field.challengers_to(ghost))
  }
}
