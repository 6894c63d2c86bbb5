// Forwards a player's frames to its watchers, the games whose lineups have it as a live ghost.
part of broker

fn Broker.copies_of(self, ticket: Ticket, frame: Frame) -> List<Outgoing> {
  proved require @has(ticket)

  claim every each in result { @may_forward(each, ticket, frame) }
  claim @reaches_every_viewer(result, ticket, frame)

  sender = @players[ticket]
  ghost = Ghost { source: :live(ticket), player: sender.lineup.owner }
  var copies = List<Outgoing>()
  for at, to in sender.watchers {
    invariant @reaches_each(copies, sender.watchers[..at], ticket, frame)

    watcher = @players.get(to) else continue  // It has left since the last review.
    for index, slot in watcher.lineup.slots {
      invariant @reaches_each(copies, sender.watchers[..at], ticket, frame)
      invariant reaches(copies, to, watcher.lineup.slots[..index], ticket, frame)

      if slot is :showing(stay, _) and stay.ghost == ghost {
        copies.push(Outgoing { to, reply: :ghost_frame(index, stay.number, frame) })
      }
    }
  }

  copies
}

fn find_watchers(edit players: Map<Ticket, Player>) {
  claim every ticket: Ticket { players.has(ticket) == (old players).has(ticket) }
  claim every ticket, after in players {
    (old players).get(ticket) is some(before)
      and identical(after, Player { ..before, watchers: after.watchers })
  }

  claim every ticket, viewer in players {
    every slot in viewer.lineup.slots {
      if slot is :entering(stay) | :showing(stay, _)
          and stay.ghost.source is :live(ghost)
          and players.has(ghost) {
        is_watched(players, ghost, ticket)
      }
    }
  }

  var watchers = watchers_by_ghost(players)
  spec found = watchers
  for ticket, edit player in players {
    invariant every other, after in players {
      if _rest.has(other) {
        watchers.get(other) == found.get(other)
      } else {
        after.watchers == (found.get(other) else [])
      }
    }

    player.watchers = watchers.swap_remove(ticket) else []
  }
}

fn watchers_by_ghost(players: Map<Ticket, Player>) -> Map<Ticket, List<Ticket>> {
  claim every ticket, player in players { lists_viewer(result, ticket, player.lineup.slots) }

  var watchers = Map<Ticket, List<Ticket>>()
  for ticket, player in players {
    // The lists only grow, so a viewer that's done stays listed.
    invariant every done, viewer in players {
      _rest.has(done) or lists_viewer(watchers, done, viewer.lineup.slots)
    }

    spec earlier = watchers
    for index, slot in player.lineup.slots {
      invariant every ghost, viewers in earlier {
        watchers.get(ghost) is some(now) and every each in viewers { now.has(each) }
      }

      invariant lists_viewer(watchers, ticket, player.lineup.slots[..index])

      if slot is :entering(stay) | :showing(stay, _) and stay.ghost.source is :live(ghost) {
        watchers.get_or_insert(ghost, []).push(ticket)
      }
    }
  }

  watchers
}

// The frame goes unchanged to another player, who has seen this ghost's entrance and not been given
// its exit.
spec fn Broker.may_forward(self, outgoing: Outgoing, from: Ticket, frame: Frame) -> Bool {
  outgoing.reply is :ghost_frame(slot, appearance, forwarded)
    and forwarded == frame
    and @players.get(from) is some(sender)
    and @players.get(outgoing.to) is some(viewer)
    and viewer.lineup.owner != sender.lineup.owner
    and viewer.lineup.slots.get(slot) is some(:showing(stay, _))
    and stay.number == appearance
    and stay.ghost.source == :live(from)
}

spec fn Broker.reaches_every_viewer(self, copies: [Outgoing], from: Ticket, frame: Frame) -> Bool {
  every to, viewer in @players { reaches(copies, to, viewer.lineup.slots, from, frame) }
}

spec fn reaches(copies: [Outgoing], to: Ticket, slots: [Slot], from: Ticket, frame: Frame) -> Bool {
  every index, slot in slots {
    if slot is :showing(stay, _) and stay.ghost.source == :live(from) {
      copies.has(Outgoing { to, reply: :ghost_frame(index, stay.number, frame) })
    }
  }
}
