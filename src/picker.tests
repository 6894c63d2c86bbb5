import ./lineups { Limit }
import ./sample_ghosts { lineup_showing, replay, replay_of, rival, ticket_of, visit }
import ./samples { start }

const later = start + 5s

fn idle(player: u64, gap: Duration) -> Rival { Rival { ..rival(player, gap), is_idle: true } }

fn swap_for(slot: Size, successor: Ghost, wants_live: Bool = false) -> Change {
  :swap(slot, Swap { successor, wants_live })
}

test "the first ghost is just ahead, even if someone behind is closer" {
  rivals = [rival(1, -0.1s), rival(2, 5s), rival(3, 4s), rival(4, 5.1s)]
  expect choose(lineup_showing(2, []), rivals, start) == :admit(visit(3))
  expect choose(lineup_showing(2, [visit(3)]), rivals, start) == :admit(visit(1))
}

test "with nobody just ahead, the closest rival gets the slot" {
  expect choose(lineup_showing(1, []), [rival(1, 9s), rival(2, -8s)], start) == :admit(visit(2))
}

test "a similar pace is worth more than being a little nearer" {
  rivals = [rival(1, 1s, pace_difference: each(-300, 300)), rival(2, 3s, pace_difference: 50)]
  expect choose(lineup_showing(1, []), rivals, start) == :admit(visit(2))
}

test "neither the viewer nor an idle runner is picked" {
  expect choose(lineup_showing(1, []), [rival(0, 1s), idle(1, 1s)], start) is none
}

test "a ghost is swapped only for one that's clearly better, and not before its time" {
  lineup = lineup_showing(1, [visit(1)])
  expect choose(lineup, [rival(1, -4s), rival(2, -2s)], later) is none
  expect choose(lineup, [rival(1, -4s), rival(2, -1.9s)], later)
    == swap_for(0, visit(2), wants_live: true)
  expect choose(lineup, [rival(1, -4s), rival(2, -1.9s)], later - 1ms) is none
}

test "the worst ghost makes way for one that's just ahead" {
  rivals = [rival(1, -1s), rival(2, -3s), rival(3, -2s), rival(4, 5s)]
  expect choose(lineup_showing(3, [visit(1), visit(2), visit(3)]), rivals, later)
    == swap_for(1, visit(4), wants_live: true)
}

test "a neck-and-neck ghost isn't swapped when the lead changes hands" {
  expect choose(lineup_showing(1, [visit(1)]), [rival(1, -0.9s), rival(2, 0.5s)], later) is none
}

test "the only ghost that's ahead gives way to nobody but another that's ahead" {
  expect choose(lineup_showing(1, [visit(1)]), [rival(1, 5s), rival(2, -0.1s)], later) is none
  expect choose(lineup_showing(1, [visit(1)]), [rival(1, 5s), rival(2, 0.1s)], later)
    == swap_for(0, visit(2), wants_live: true)
  expect choose(
    lineup_showing(2, [visit(1), visit(3)]),
    [rival(1, 5s), rival(2, -0.1s), rival(3, 1s)],
    later,
  ) == swap_for(0, visit(2), wants_live: true)
}

test "a ghost that's only level with me doesn't excuse dropping the one that's ahead" {
  rivals = [rival(1, 0.1s, pace_difference: 95), rival(2, 0s), rival(3, 0s)]
  expect choose(lineup_showing(2, [visit(1), visit(2)]), rivals, later) is none
}

test "an idle ghost goes first, but stays if there's nobody else" {
  lineup = lineup_showing(2, [visit(1), visit(2)])
  expect choose(lineup, [rival(1, -1m), idle(2, 1s)], later) is none
  expect choose(lineup, [rival(1, -1m), idle(2, 1s), rival(3, -9s)], later) == swap_for(1, visit(3))
}

test "a ghost on another branch goes once it has had its stay" {
  expect choose(lineup_showing(2, [visit(1)]), [], later - 1ms) is none
  expect choose(lineup_showing(2, [visit(1)]), [], later) == :drop_stray(0)
}

test "swaps come one at a time, with a pause between them" {
  rivals = [rival(1, -1m), rival(2, -2m), rival(3, 1s), rival(4, 2s)]
  var lineup = lineup_showing(2, [visit(1), visit(2)])
  lineup.dismiss(1, :replaced, later)
  expect choose(lineup, rivals, later) is none
  lineup.confirm_exit(2)
  lineup.admit(visit(3))
  expect choose(lineup, rivals, later) is none
  lineup.confirm_entrance(3, later)
  expect choose(lineup, rivals, later + 1.9s) is none
  expect choose(lineup, rivals, later + 2s) == swap_for(0, visit(4))
}

test "while nothing moves, the first picks stay, with one ahead if there can be" (
  standings: List<(i8, i8, Bool)>,
  limit: Limit,
) {
  rivals = List.filled_by(standings.size, i => {
    (gap, pace, is_idle) = standings[i]
    Rival { ..rival(u64(i + 1), 100ms * gap, 5 * Int(pace)), is_idle }
  })

  var lineup = lineup_showing(limit, []), now = start, admitted: u64 = 0
  while choose(lineup, rivals, now) is some(change) {
    match change {
      :admit(ghost) => {
        lineup.admit(ghost)
        admitted += 1
        lineup.confirm_entrance(admitted, now)
      }
      // It filled each slot with the best that there was.
      :drop_stray(_) | :swap(_, _) => expect false
    }

    now += 5s
  }

  if limit > 0 and rivals.any(each => not each.is_idle and 0s < each.gap <= 5s) {
    expect rivals.any(each => 0s < each.gap <= 5s and lineup.slots[0].holds(each.ghost.player))
  }
}

test "a replay has 5 seconds added, and a tie goes to live and then to the newer run" {
  var rivals: List<Rival> = [replay(1, 2s), replay(2, 2s), rival(3, 4s, pace_difference: 300)]
  if each(false, true) { rivals.reverse() }
  expect choose(lineup_showing(1, []), rivals, start) == :admit(visit(3))

  rivals.retain(each => not each.ghost.is_live())
  rivals.push(rival(3, 4.001s, pace_difference: 300))
  expect choose(lineup_showing(1, []), rivals, start) == :admit(replay_of(2))
}

test "of ghosts that are equally bad, the oldest replay goes" {
  ghosts: List<Rival> = [rival(3, 14s), replay(1, 9s), replay(2, 9s)]
  expect choose(lineup_showing(3, ghosts.map(each => each.ghost)), ghosts + [rival(4, 1s)], later)
    == swap_for(1, visit(4))
}

test "neither my own replay nor one of a ghost's player gets a free slot" {
  rivals = [rival(1, -9s), replay(0, 2s), replay(1, 2s)]
  expect choose(lineup_showing(2, [visit(1)]), rivals, start) is none
  expect choose(lineup_showing(2, [visit(1)]), rivals, later) == swap_for(0, rivals[2].ghost)
}

test "a live ghost makes way for its own replay after its stay, and never while it's close" {
  lineup = lineup_showing(Limit(each(1, 3)), [visit(1)])
  own = replay(1, 2s)
  expect choose(lineup, [rival(1, -5s), own], later) is none
  expect choose(lineup, [rival(1, -5.001s), own], later - 1ms) is none
  expect choose(lineup, [rival(1, -5.001s), own], later) == swap_for(0, own.ghost)
}

test "a live ghost makes way for a replay only if it's idle, or over 5 seconds off" {
  lineup = lineup_showing(1, [visit(1)])
  close = rival(1, each(-5s, -2s, 0s, 5s), pace_difference: each(0, 9000))
  expect choose(lineup, [close, replay(2, 2s)], later) is none

  distant = each(rival(1, -5.001s), rival(1, 5.001s, pace_difference: 9000), idle(1, 1s))
  expect choose(lineup, [distant, replay(2, 2s)], later) == swap_for(0, replay_of(2))
}

test "a replay takes a distant ghost's slot, though a close live one is a worse match" {
  rivals = [rival(1, -2s, pace_difference: 9000), rival(2, -6s), replay(3, 2s)]
  expect choose(lineup_showing(2, [visit(1), visit(2)]), rivals, later) == swap_for(1, replay_of(3))
}

test "a replay neither stops a close live ghost making way for a live one, nor takes the slot" {
  newcomer = each(rival(2, -1s), rival(2, 5s, pace_difference: 300))
  rivals = [rival(1, -4s), newcomer, replay(3, 2s)]
  var lineup = lineup_showing(1, [visit(1)])
  expect choose(lineup, rivals, later) == swap_for(0, visit(2), wants_live: true)

  // The slot is kept for a live runner even with no successor to claim it.
  lineup.begin_swap(0, Swap { wants_live: true }, later)
  lineup.confirm_exit(1)
  expect choose(lineup, rivals, later) == :admit(visit(2))
  expect choose(lineup, [replay(3, 2s)], later) == :admit(replay_of(3))

  // That holds for just the one pick.
  lineup.admit(visit(2))
  lineup.remove(ticket_of(2))
  lineup.confirm_exit(2)
  expect choose(lineup, rivals, later) == :admit(replay_of(3))
}

test "an offer matters if it would get the slot, even where that stops a swap" {
  lineup = lineup_showing(2, [visit(1), visit(2)])
  live: List<Rival> = [rival(1, 0s), rival(2, -5.05s), rival(3, 0s)]
  expect choose(lineup, live, later) == swap_for(1, visit(3))
  expect choose(lineup, live + [replay(4, 2s)], later) is none
  expect could_use_replay(lineup, live, [], later)
}

test "offers are skipped only where they'd change nothing" (
  standings: List<(i8, i8, Bool, Bool)>,
  limit: Limit,
  lead: u8,
) {
  everyone = List.filled_by(standings.size, i => {
    (gap, pace, is_idle, is_replay) = standings[i]
    runner = if is_replay and i < limit {
      replay(u64(i + 1), 50ms * gap)
    } else {
      rival(u64(i + 1), 50ms * gap)
    }

    Rival { ..runner, pace_difference: 2 * Int(pace), is_idle: is_idle and pace % 4 == 0 }
  })

  ghosts = everyone.first_items(limit).map(each => each.ghost)
  lineup = lineup_showing(Limit(ghosts.size), ghosts)
  live = everyone.filter(each => each.ghost.is_live())
  playing = everyone.filter(each => not each.ghost.is_live())
  now = each(start + 1s, later)
  if not could_use_replay(lineup, live, playing, now) {
    player = if each(false, true) and live.first() is some(double) {
      u64(double.ghost.player)
    } else {
      u64(everyone.size + 1)
    }

    offer = replay(player, 2s + 10ms * lead)
    expect choose(lineup, live + playing + [offer], now) == choose(lineup, live + playing, now)
  }
}
