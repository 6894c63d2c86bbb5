// Joining and leaving.
part of broker

// A ticket that has joined already may repeat its join, but can't change the terms.
pub fn Broker.join(edit self, ticket: Ticket, join: Join) fails Refusal {
  spec is_new = not (old @players).has(ticket)
  claim if is_new { succeeds == @levels.has(join.level) } else { @players == old @players }
  claim if is_new and succeeds { @players.get(ticket)?.lineup.min_stay == @min_stay }
  claim succeeds
    == (@players.get(ticket) is some(player)
      and player.level == join.level
      and player.name == join.name
      and player.lineup.owner == join.player
      and player.lineup.slots.size == join.limit)

  claim every other: Ticket {
    @players.has(other) == ((old @players).has(other) or (succeeds and other == ticket))
  }

  if @players.get(ticket) is some(player) {
    terms = (player.level, player.name, player.lineup.owner, player.lineup.slots.size)
    if terms != (join.level, join.name, join.player, join.limit) { fail :no_session }
    return
  }

  if not @levels.has(join.level) { fail :unknown_level }
  lineup = Lineup.new(join.player, join.limit, @min_stay)
  @players[ticket] = Player {
    level: join.level,
    name: join.name,
    lineup,
    replays: Replays.new(join.limit),
  }
}

pub fn Broker.leave(edit self, ticket: Ticket) {
  claim every other: Ticket {
    @players.has(other) == (other != ticket and (old @players).has(other))
  }

  claim if not (old @players).has(ticket) { @players == old @players }

  // Every lineup that had this ghost owes its exit, and other players' ghosts stay where they are.
  claim if (old @players).has(ticket) {
    every viewer, after in @players {
      (old @players).get(viewer) is some(before) and every i, slot in before.lineup.slots {
        after.lineup.slots.get(i) == before.lineup.once_gone(slot, ticket)
      }
    }
  }

  if @players.swap_remove(ticket) is none { return }
  @recorder.abandon(ticket)
  for _, edit player in @players { player.lineup.remove(ticket) }
}
