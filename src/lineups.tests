import ./sample_ghosts { lineup_showing, replay_of, ticket_of, visit }
import ./samples { start }

test "a lineup takes neither its owner nor anyone twice, even from another visit" {
  var lineup = lineup_showing(3, [visit(2)])
  lineup.admit(each(visit(0), visit(0, restarts: 1), visit(2), visit(2, restarts: 1)))
  expect lineup == lineup_showing(3, [visit(2)])
}

test "a slot isn't free until its exit has been acknowledged" {
  var lineup = lineup_showing(1, [visit(2)])
  lineup.dismiss(0, :replaced, start + 5s)
  lineup.confirm_entrance(1, start + 5s)
  lineup.confirm_exit(2)
  lineup.admit(visit(3))
  expect lineup.slots == [:leaving(Appearance { number: 1, ghost: visit(2) }, :replaced)]

  lineup.confirm_exit(1)
  lineup.admit(visit(3))
  expect lineup.slots == [:entering(Appearance { number: 2, ghost: visit(3) })]
}

test "the minimum stay runs from the first acknowledgment of the entrance" {
  var lineup = Lineup.new(PlayerId(1), 1, 5s)
  lineup.admit(visit(2))
  lineup.dismiss(0, :replaced, start + 1m)
  lineup.confirm_entrance(1, start + 1m)
  lineup.confirm_entrance(1, start + 61s)
  lineup.dismiss(0, :replaced, start + 64.999s)
  expect lineup.slots[0] is :showing(_, _)
  lineup.dismiss(0, :replaced, start + 65s)
  expect lineup.slots[0] is :leaving(_, :replaced)
}

test "a ghost that leaves the level gets an exit at once, even if it was still entering" {
  var lineup = lineup_showing(2, [visit(2)])
  lineup.admit(visit(3))
  lineup.remove(ticket_of(2, restarts: 1))
  expect lineup.slots[0] is :showing(_, _)
  lineup.remove(ticket_of(2))
  lineup.remove(ticket_of(3))
  expect lineup.slots.all(slot => slot is :leaving(_, :left_level))
}

test "a game can't drop a ghost by acknowledging an exit that wasn't announced" {
  var lineup = lineup_showing(1, [visit(2)])
  lineup.confirm_exit(1)
  expect lineup == lineup_showing(1, [visit(2)])
}

test "a skip counts at once, but its exit waits for the minimum stay" {
  var lineup = lineup_showing(1, [visit(2)])
  lineup.skip(1)
  lineup.end_skipped(start + 4.999s)
  expect lineup.slots == lineup_showing(1, [visit(2)]).slots
  lineup.end_skipped(start + 5s)
  expect lineup.slots[0] is :leaving(_, :skipped)
  lineup.confirm_exit(1)
  lineup.admit(each(visit(2), visit(2, restarts: 1), replay_of(2)))
  expect lineup.slots == [:empty]
}

test "a skipped ghost whose player leaves doesn't wait, and still exits as skipped" {
  var lineup = lineup_showing(1, [visit(2)])
  lineup.skip(1)
  lineup.remove(ticket_of(2))
  expect lineup.slots[0] is :leaving(_, :skipped)
}

test "an entrance that was skipped starts no stay, even if it's then acknowledged" {
  var lineup = lineup_showing(2, [visit(2)])
  lineup.admit(visit(3))
  lineup.skip(2)
  lineup.confirm_entrance(2, start)
  lineup.end_skipped(start)
  expect lineup.slots[0] is :showing(_, _) and lineup.slots[1] is :leaving(_, :skipped)
}

test "a repeated skip takes no more room, and makes that person the latest" {
  var lineup = lineup_showing(2, [visit(2)])
  lineup.skip(1)
  for player in u64(3)..=34 {
    if player == 34 { lineup.skip(1) }
    lineup.admit(visit(player))
    for _ in 0..3 { lineup.skip(player - 1) }
    lineup.end_skipped(start)
    lineup.confirm_exit(player - 1)
  }

  expect lineup.allows_newcomer(PlayerId(3))
  expect lineup.skipped
    == List.filled_by(30, i => PlayerId(u64(i + 4))) + [PlayerId(2), PlayerId(34)]
}
