// The entrances and exits that games are sent, and their answers and skips.
part of broker

// Every entrance and exit that hasn't been acknowledged yet.
pub fn Broker.notices(self) -> List<Outgoing> {
  claim never panics
  claim every notice in result { @is_due(notice) }
  claim every to, viewer in @players {
    every index, slot in viewer.lineup.slots { @announces(result, to, index, slot) }
  }

  var notices = List<Outgoing>()
  for to, player in @players {
    for index, slot in player.lineup.slots {
      match slot {
        :entering(stay) => if stay.ghost.source is :live(ticket) {
          ghost = @players.get(ticket) else panic("leave ends all of a ghost's stays")
          notices.push(Outgoing { to, reply: :entrance(index, stay.number, ghost.name) })
        } else {
          playback = player.replays.playing[index] else panic("a replay has a playback")
          notices.push(Outgoing {
            to,
            reply: :replay_entrance(index, stay.number, playback.run.name),
          })
        }
        :leaving(stay, why) => notices.push(Outgoing { to, reply: :exit(index, stay.number, why) })
        :empty | :showing(_, _) => {}
      }
    }
  }

  notices
}

pub fn Broker.confirm_entrance(edit self, ticket: Ticket, appearance: u64, now: MonotonicTime) {
  proved require @has(ticket)

  // It starts that stay now, in this game's own lineup, and changes no other slot.
  claim every viewer, after in @players {
    (old @players).get(viewer) is some(before) and every i, slot in before.lineup.slots {
      after.lineup.slots.get(i)
        == if viewer == ticket { before.lineup.once_entered(slot, appearance, now) } else { slot }
    }
  }

  @players[ticket].lineup.confirm_entrance(appearance, now)
}

pub fn Broker.confirm_exit(edit self, ticket: Ticket, appearance: u64) {
  proved require @has(ticket)

  // It frees that slot, in this game's own lineup, and changes no other.
  claim every viewer, after in @players {
    (old @players).get(viewer) is some(before) and every i, slot in before.lineup.slots {
      after.lineup.slots.get(i)
        == if viewer == ticket { lineups.once_exited(slot, appearance) } else { slot }
    }
  }

  @players[ticket].lineup.confirm_exit(appearance)
}

pub fn Broker.skip(edit self, ticket: Ticket, appearance: u64) {
  proved require @has(ticket)

  // This game remembers that person, and nothing changes for any other.
  claim every viewer, after in @players {
    (old @players).get(viewer) is some(before)
      and if viewer == ticket {
        after.lineup.has_skipped(before.lineup, appearance)
      } else {
        identical(after, before)
      }
  }

  @players[ticket].lineup.skip(appearance)
}

// A notice is for a slot within its player's limit, and says what that slot is waiting for.
spec fn Broker.is_due(self, notice: Outgoing) -> Bool {
  @players.get(notice.to) is some(viewer) and match notice.reply {
    :entrance(slot, appearance, name) => viewer.lineup.slots.get(slot) is some(:entering(stay))
      and stay.number == appearance
      and stay.ghost.source is :live(ticket)
      and @players.get(ticket)?.name == name
    :replay_entrance(slot, appearance, name) => viewer.lineup.slots.get(slot)
        is some(:entering(stay))
      and stay.number == appearance
      and viewer.replays.playing.get(slot) is some(some(playback))
      and playback.run.ghost() == stay.ghost
      and playback.run.name == name
    :exit(slot, appearance, reason) => viewer.lineup.slots.get(slot) is some(:leaving(stay, why))
      and stay.number == appearance
      and why == reason
    else => false
  }
}

// If this slot is waiting for an acknowledgment, its notice is among `notices`.
spec fn Broker.announces(self, notices: [Outgoing], to: Ticket, index: Size, slot: Slot) -> Bool {
  match slot {
    :entering(stay) => if stay.ghost.source is :live(ticket) {
      @players.get(ticket) is some(ghost)
        and notices.has(Outgoing { to, reply: :entrance(index, stay.number, ghost.name) })
    } else {
      @players.get(to) is some(viewer)
        and viewer.replays.playing.get(index) is some(some(playback))
        and notices.has(Outgoing {
          to,
          reply: :replay_entrance(index, stay.number, playback.run.name),
        })
    }
    :leaving(stay, why) => notices.has(Outgoing { to, reply: :exit(index, stay.number, why) })
    :empty | :showing(_, _) => true
  }
}
