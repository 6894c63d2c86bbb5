// Decides which ghosts enter and exit. The server calls `end_stays` and then `review`. The terms
// that their claims use are in specs/reviews.stet.
part of broker

// Gives the exits that don't depend on the picker: to ghosts that were skipped, and to replays that
// have sent their last frame or waited too long for an answer.
pub fn Broker.end_stays(edit self, now: MonotonicTime) {
  // No ghost goes before its minimum stay is up, even if it was skipped.
  claim every ticket, before in old @players {
    @players.get(ticket) is some(after) and every i, slot in before.lineup.slots {
      if slot is :showing(_, since) and now - since < before.lineup.min_stay {
        after.lineup.slots.get(i) == slot
      }
    }
  }

  // Each exit that's due is given, and no other.
  claim every ticket, before in old @players {
    @players.get(ticket) is some(after) and has_had_due_exits(before, after, now)
  }

  for _, edit player in @players {
    invariant every ticket: Ticket { @players.has(ticket) == (old @players).has(ticket) }
    invariant every ticket, before in old @players {
      @players.get(ticket) is some(after)
        and if _rest.has(ticket) {
          identical(after, before)
        } else {
          has_had_due_exits(before, after, now)
        }
    }

    player.lineup.end_skipped(now)
    player.replays.follow(player.lineup, [], now)
    player.replays.end_finished(edit player.lineup, now)
  }
}

// Makes at most one change to each lineup.
pub fn Broker.review(edit self, now: MonotonicTime) {
  // No ghost goes before its minimum stay is up, whatever the picker proposes.
  claim every ticket, before in old @players {
    @players.get(ticket) is some(after) and every i, slot in before.lineup.slots {
      if slot is :showing(_, since) and now - since < before.lineup.min_stay {
        after.lineup.slots.get(i) == slot
      }
    }
  }

  // A new ghost is a moving runner on the viewer's branch of the viewer's level, and wasn't
  // skipped.
  claim every ticket, after in @players {
    (old @players).get(ticket) is some(before) and (old self).adds_only_rivals(before, after, now)
  }

  // A free slot is filled, a ghost that's just ahead is found if there's none, and one is kept.
  claim every ticket, after in @players {
    (old @players).get(ticket) is some(before) and (old self).makes_a_race(before, after, now)
  }

  // A close live ghost never exits for a replay's sake.
  claim every ticket, after in @players {
    (old @players).get(ticket) is some(before) and (old self).favors_live(before, after.lineup, now)
  }

  // A swap brings in the newcomer that it was made for.
  claim every ticket, after in @players {
    (old @players).get(ticket) is some(before)
      and remembers_successor(before.lineup, after.lineup)
      and (old self).completes_swap(before, after, now)
  }

  standings = @standings_by_level(now)
  for _, edit player in @players {
    invariant every ticket: Ticket { @players.has(ticket) == (old @players).has(ticket) }
    invariant every ticket, before in old @players {
      @players.get(ticket) is some(after)
        and if _rest.has(ticket) {
          identical(after, before)
        } else {
          (old self).is_reviewed(before, after, now)
        }
    }

    runner = player.runner else continue
    level = @levels[player.level]
    live = rivals_of(runner, level, standings[player.level])
    kept = @archive.runs_of(player.level)
    playing = replayed_rivals_of(runner, level, player.replays, [])
    offers = if not kept.is_empty() and picker.could_use_replay(player.lineup, live, playing, now) {
      player.replays.offers(player.lineup, kept, level, runner.place, now)
    } else {
      []
    }

    replayed = replayed_rivals_of(runner, level, player.replays, offers)
    spec before = player
    prove (old self).are_live_rivals(before, live, now)
    prove (old self).are_offers(before, offers, now)
    proof join_rivals(old self, before, live, replayed, offers, now)
    rivals = live + replayed
    revise(edit player.lineup, rivals, now)
    player.replays.follow(player.lineup, offers, now)
    proof review_with_rivals(old self, before, player, rivals, offers, now)
    prove (old self).is_reviewed(before, player, now)
  }

  find_watchers(edit @players)
}

// Applies the picker's choice.
fn revise(edit lineup: Lineup, rivals: [Rival], now: MonotonicTime) {
  claim is_fair_pick(old lineup, lineup, now)
  claim races_with(old lineup, lineup, rivals, now)
  claim favors_live_among(old lineup, lineup, rivals)
  claim adds_only_from(old lineup, lineup, rivals)
  claim remembers_successor(old lineup, lineup)
  claim completes_swap_among(old lineup, lineup, rivals)

  change = picker.choose(lineup, rivals, now)
  lineup.expire_successor()  // This comes after the pick, which is the successor's last chance.
  match change else return {
    :admit(ghost) => lineup.admit(ghost)
    :drop_stray(slot) => lineup.dismiss(slot, :other_branch, now)
    :swap(slot, swap) => lineup.begin_swap(slot, swap, now)
  }
}
