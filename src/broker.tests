import random
import ./lineups { Limit, PlayerId }
import ./sample_ghosts { lineup_showing, replay, replay_of, rival, visit }
import ./samples { frame_at, start }

const ann = Ticket(1)
const bob = Ticket(2)

// Levels 1 and 2 have the same routes.
fn new_broker() -> Broker {
  Broker.new(Map.of_pairs([(1, samples.forked_level()), (2, samples.forked_level())]), 5s)
}

fn join_as(player: u64, limit: Limit, level: LevelId = 1) -> Join {
  Join { nonce: 0, player: PlayerId(player), level, limit, name: "p{player}" }
}

// Ann has one slot, and Bob has none.
fn ann_and_bob(bobs_join: Join = join_as(2, 0)) -> Broker {
  var broker = new_broker()
  broker.join(ann, join_as(1, 1))
  broker.join(bob, bobs_join)
  _ = broker.publish(ann, frame_at(1, 100), start)
  _ = broker.publish(bob, frame_at(1, 200), start)
  broker.review(start)
  broker
}

fn ann_watching_bob() -> Broker {
  var broker = ann_and_bob()
  broker.confirm_entrance(ann, 1, start)
  broker
}

test "an entrance is repeated, and frames are held back, until it's acknowledged" {
  var broker = ann_and_bob()
  broker.review(start + 1s)
  expect broker.notices() == [Outgoing { to: ann, reply: :entrance(0, 1, "p2") }]
  expect broker.publish(bob, frame_at(2, 210), start + 1s).is_empty()

  broker.confirm_entrance(ann, 1, start + 1s)
  expect broker.notices().is_empty()
  expect broker.publish(bob, frame_at(3, 220), start + 1s)
    == [Outgoing { to: ann, reply: :ghost_frame(0, 1, frame_at(3, 220)) }]
}

test "one game's acknowledgment does nothing to another's appearance with that number" {
  var broker = ann_and_bob(join_as(2, 1))
  broker.confirm_entrance(bob, 1, start)
  expect broker.notices() == [Outgoing { to: ann, reply: :entrance(0, 1, "p2") }]

  cat = Ticket(3)
  broker.join(cat, join_as(3, 1))
  broker.leave(bob)
  broker.confirm_exit(cat, 1)
  expect broker.notices() == [Outgoing { to: ann, reply: :exit(0, 1, :left_level) }]
}

test "a frame that's repeated or overtaken is dropped, and doesn't move its runner" {
  var broker = ann_watching_bob()
  expect broker.publish(bob, frame_at(9, 290), start).size == 1
  expect broker.publish(bob, frame_at(each(0, 8, 9), 280), start).is_empty()
  expect broker.players[bob].runner?.place.progress() == 2.9s
  expect broker.publish(bob, frame_at(10, 300), start).size == 1
}

test "there are no ghosts from another level, or from my own other visit" {
  expect ann_and_bob(each(join_as(2, 1, level: 2), join_as(1, 1))).notices().is_empty()
}

test "a nearer runner on the other branch is passed over for one on mine" {
  var broker = new_broker()
  runners: [(u64, i32, i32); 3] = [(1, 1500, 0), (2, 1100, 500), (3, 2900, 0)]
  for (player, x, y) in runners {
    broker.join(Ticket(player), join_as(player, if player == 1 { 2 } else { 0 }))
    for number in u32(1)..=2 {
      _ = broker.publish(Ticket(player), frame_at(number, x, y, checkpoint: 1), start + 1s * number)
    }
  }

  for _ in 0..2 { broker.review(start + 2s) }
  expect broker.notices() == [Outgoing { to: ann, reply: :entrance(0, 1, "p3") }]
}

test "games that join partway through a run get no ghosts from the other branch" {
  var broker = new_broker()
  runners: [(u64, i32, i32); 3] = [(1, 2000, 0), (2, 1550, 500), (3, 2200, 0)]
  for (player, x, y) in runners {
    broker.join(Ticket(player), join_as(player, if player == 1 { 2 } else { 0 }))
    _ = broker.publish(Ticket(player), frame_at(1, x, y, checkpoint: 1), start)
  }

  for _ in 0..2 { broker.review(start) }
  expect broker.notices() == [Outgoing { to: ann, reply: :entrance(0, 1, "p3") }]
}

test "a ghost that leaves the level gets its exit at once" {
  var broker = ann_watching_bob()
  broker.leave(bob)
  expect broker.notices() == [Outgoing { to: ann, reply: :exit(0, 1, :left_level) }]
  broker.confirm_exit(ann, 1)
  expect broker.notices().is_empty()
}

test "a ticket that's used again gets a second exit, while its first is unacknowledged" {
  var broker = new_broker()
  broker.join(ann, join_as(1, 2))
  _ = broker.publish(ann, frame_at(1, 100), start)
  for player in [u64(2), 3] {
    broker.join(bob, join_as(player, 0))
    _ = broker.publish(bob, frame_at(1, 200), start)
    broker.review(start)
    broker.leave(bob)
  }

  expect broker.notices() == [
    Outgoing { to: ann, reply: :exit(0, 1, :left_level) },
    Outgoing { to: ann, reply: :exit(1, 2, :left_level) },
  ]
}

test "a watcher who leaves gets no more frames" {
  var broker = ann_watching_bob()
  broker.leave(ann)
  expect broker.publish(bob, frame_at(2, 210), start).is_empty()
}

test "a ghost that takes the other branch has its minimum stay, and no frames after its exit" {
  var broker = ann_watching_bob()
  for number in u32(2)..5 {
    now = start + 1s * number
    _ = broker.publish(ann, frame_at(number, 1500 + number, checkpoint: 1), now)
    expect broker.publish(bob, frame_at(number, 1500 + number, 500, checkpoint: 1), now).size == 1
    broker.review(now)
    expect broker.notices().is_empty()
  }

  broker.review(start + 5s)
  expect broker.notices() == [Outgoing { to: ann, reply: :exit(0, 1, :other_branch) }]
  expect broker.publish(bob, frame_at(5, 1600, 500, checkpoint: 1), start + 5s).is_empty()

  broker.confirm_exit(ann, 1)
  broker.review(start + 5.2s)
  expect broker.notices().is_empty()
}

test "an unknown level or checkpoint is refused" {
  var broker = ann_watching_bob()
  expect broker.join(Ticket(3), join_as(3, 1, level: 3)) fails :unknown_level
  expect broker.publish(bob, frame_at(2, 210, checkpoint: 5), start) fails :unknown_checkpoint
}

test "a ticket that's used again has each frame forwarded once" {
  var broker = new_broker()
  broker.enter(1, 1, start)
  broker.enter(2, 2, start)
  broker.review(start)
  broker.leave(bob)
  broker.enter(2, 3, start)
  broker.review(start)
  broker.confirm_entrance(ann, 2, start)
  expect broker.publish(bob, frame_at(2, 210), start)
    == [Outgoing { to: ann, reply: :ghost_frame(1, 2, frame_at(2, 210)) }]
}

// There are few of each, so that tickets are used again and players meet their other visits.
type Few = u64 where it < 3

type Step =
  | join(ticket: Few, player: Few)
  | leave(Few)
  | publish(Few, number: Few, x: u8)
  | acknowledge(Few)
  | review(seconds: Few)

// A ghost whose entrance a game has acknowledged, and whose exit hasn't been announced.
data Seat { viewer: Ticket, slot: Int, appearance: u64, ghost: Ticket }

// A game's name is its ticket.
fn Broker.enter(edit self, ticket: u64, player: u64, now: MonotonicTime) {
  @join(Ticket(ticket), Join { ..join_as(player, 2), name: "{ticket}" })
  _ = @publish(Ticket(ticket), frame_at(1, 100), now)
}

test "each frame goes once to each game that's showing it, and each notice is sent once" (
  steps: List<Step>,
) {
  var broker = new_broker(), now = start, seats = List<Seat>(), latest = Map<Ticket, u32>()
  opening: List<Step> = [:join(0, 0), :join(1, 1), :join(2, 2), :review(0), :acknowledge(0)]
  for step in opening + steps {
    due = broker.notices()
    match step {
      :join(ticket, player) => if not latest.has(Ticket(ticket)) {
        broker.enter(ticket, player, now)
        latest[Ticket(ticket)] = 1
      }
      :leave(ticket) => {
        broker.leave(Ticket(ticket))
        latest.swap_remove(Ticket(ticket))
        seats.retain(seat => seat.viewer != Ticket(ticket))
      }
      :publish(ticket, number, x) => if latest.get(Ticket(ticket)) is some(last) {
        sent = frame_at(last + u32(number), 10 * Int(x))
        copies = broker.publish(Ticket(ticket), sent, now)
        latest[Ticket(ticket)] = sent.number
        viewers = seats.filter(seat => number > 0 and seat.ghost == Ticket(ticket))
        expect copies.size == viewers.size and viewers.all(seat => {
          copies.has(Outgoing {
            to: seat.viewer,
            reply: :ghost_frame(seat.slot, seat.appearance, sent),
          })
        })
      }
      :acknowledge(ticket) => for notice in due.filter(each => each.to == Ticket(ticket)) {
        if notice.reply is :entrance(slot, appearance, name) {
          broker.confirm_entrance(notice.to, appearance, now)
          ghost = Ticket(name.to_u64() else panic("a name is a number"))
          seats.push(Seat { viewer: notice.to, slot, appearance, ghost })
        } else if notice.reply is :exit(_, appearance, _) {
          broker.confirm_exit(notice.to, appearance)
        }
      }
      :review(seconds) => {
        now += 1s * Int(seconds)
        broker.review(now)
        news = broker.notices().filter(notice => not due.has(notice))
        expect news.all(notice => news.count(each => each.to == notice.to) == 1)
      }
    }

    notices = broker.notices()
    for notice in notices {
      expect notices.count(each => each == notice) == 1
      if notice.reply is :exit(_, appearance, _) {
        seats.retain(seat => (seat.viewer, seat.appearance) != (notice.to, appearance))
      }
    }

    expect seats.all(seat => latest.has(seat.ghost))
  }
}

// Some are idle, and some are left out, as if they were on another branch.
fn scatter(ghosts: [Ghost], edit rng: random.Rng) -> List<Rival> {
  ghosts.filter_map(ghost => {
    if rng.below(12) == 0 { return none }
    gap = 500ms * (rng.below(30) - 15)
    Rival { ghost, gap, pace_difference: 100 * rng.below(3), is_idle: rng.below(12) == 0 }
  })
}

fn next_entrance(take lineup: Lineup, rivals: [Rival]) -> Ghost? {
  revise(edit lineup, rivals, start + 6s)
  for slot in lineup.slots {
    if slot is :entering(stay) { return stay.ghost }
  }

  none
}

test "a swap brings in the one that it was made for, however the runners then move" (seed: u64) {
  var rng = random.new(seed)
  everyone = List.filled_by(6, i => if rng.below(3) == 0 {
    replay_of(u64(i + 1))
  } else {
    visit(u64(i + 1))
  })

  limit = Limit(1 + rng.below(3))
  var lineup = lineup_showing(limit, everyone[..limit])
  at_swap = scatter(everyone, edit rng)
  revise(edit lineup, at_swap, start + 5s)
  some(:leaving(gone, :replaced)) =
    lineup.slots.first_where(slot => slot is :leaving(_, _)) else return

  // The game may be slow to answer.
  for _ in 0..rng.below(3) {
    revise(
      edit lineup,
      everyone.map(ghost => Rival { ghost, gap: 1s, pace_difference: 0 }),
      start + 5s,
    )
  }

  lineup.confirm_exit(gone.number)
  meant = next_entrance(lineup, at_swap.filter(each => each.ghost != gone.ghost))
  staying = everyone[..limit].filter(ghost => ghost != gone.ghost)
  moved = scatter(everyone, edit rng)
  shown = moved.filter(each => staying.has(each.ghost))
  var free = moved.filter(each => not each.is_idle and not staying.has(each.ghost))
  if lineup.swap.wants_live and free.any(each => each.ghost.is_live()) {
    free.retain(each => each.ghost.is_live())
  }

  newcomer = free.filter(each => each.ghost == meant)
  loses_leader = free.any(each => 0s < each.gap <= 5s)
    and not (shown + newcomer).any(each => not each.is_idle and -1s < each.gap <= 6s)
  if newcomer.is_empty() or loses_leader {
    expect next_entrance(lineup, moved)
      == next_entrance(lineup_showing(limit, staying), shown + free)
  } else {
    expect next_entrance(lineup, moved) == meant
  }
}

test "a successor who missed their pick has no claim on a later one" {
  rivals = [rival(1, -9s), rival(2, 4s), rival(3, 1s)]
  var lineup = lineup_showing(1, [visit(1)])
  revise(edit lineup, rivals[..2], start + 5s)
  lineup.confirm_exit(1)
  expect next_entrance(lineup, rivals) == visit(2)
  revise(edit lineup, [], start + 5.2s)
  expect next_entrance(lineup, rivals) == visit(3)
}

test "a double waits for the exit to be answered, while someone else takes a free slot" {
  rivals = [rival(1, 4s), rival(2, 1s), rival(3, 2s)]
  var lineup = lineup_showing(2, [replay_of(1)])
  revise(edit lineup, [rivals[0], replay(1, -9s)], start + 5s)
  expect next_entrance(lineup, rivals[..1]) is none
  revise(edit lineup, rivals, start + 5.2s)
  lineup.confirm_entrance(2, start + 5.2s)
  expect lineup.slots[1].holds(PlayerId(2))
  lineup.confirm_exit(1)
  expect next_entrance(lineup, rivals) == visit(1)
}

test "a successor is remembered while a withdrawal is unanswered, as if it were the swap's exit" {
  rivals = [rival(1, 4s), rival(3, 1s)]
  var lineup = lineup_showing(2, [replay_of(1)])
  revise(edit lineup, [rivals[0], replay(1, -9s)], start + 5s)
  lineup.admit(replay_of(2))
  lineup.withdraw(1)
  lineup.confirm_exit(1)
  revise(edit lineup, [], start + 5.2s)
  expect next_entrance(lineup, rivals) == visit(1)
  lineup.confirm_exit(2)
  revise(edit lineup, [], start + 5.4s)
  expect next_entrance(lineup, rivals) == visit(3)
}

test "a slot is kept for a live runner until an entrance, even through another swap" {
  var lineup = lineup_showing(2, [visit(1), replay_of(2)])
  revise(
    edit lineup,
    [rival(1, -4s, pace_difference: 900), rival(3, 1s), replay(2, 1s)],
    start + 5s,
  )
  lineup.confirm_exit(1)

  // The successor has gone, and the replay makes way for its player.
  revise(edit lineup, [rival(2, 1s), replay(2, -9s)], start + 5.2s)
  lineup.confirm_exit(2)
  expect lineup.slots == [:empty, :empty]
  expect next_entrance(lineup, [rival(4, 1m), replay(5, 2s)]) == visit(4)
}
