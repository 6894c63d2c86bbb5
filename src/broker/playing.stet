// Sends the frames of the replays that games are showing.
part of broker

pub fn Broker.has_replays(self) -> Bool {
  @players.any((_, player) => player.replays.playing.any(playback => playback is not none))
}

// Returns the replays' frames that have come due.
pub fn Broker.play(edit self, now: MonotonicTime) -> List<Outgoing> {
  // Each is one that its viewer's playback has just passed, and no playback goes back.
  claim every each in result { has_played(old @players, @players, each) }
  claim every ticket, before in old @players {
    @players.get(ticket) is some(after) and has_played_on(before, after)
  }

  var frames = List<Outgoing>()
  for ticket, edit player in @players {
    invariant every other: Ticket { @players.has(other) == (old @players).has(other) }
    invariant every other, before in old @players {
      @players.get(other) is some(after)
        and if _rest.has(other) { identical(after, before) } else { has_played_on(before, after) }
    }

    invariant every each in frames {
      not _rest.has(each.to) and has_played(old @players, @players, each)
    }

    frames.append(player.replays.play(player.lineup, ticket, now))
  }

  frames
}

spec fn has_played(
  earlier: Map<Ticket, Player>,
  players: Map<Ticket, Player>,
  frame: Outgoing,
) -> Bool {
  earlier.get(frame.to) is some(before)
    and players.get(frame.to) is some(after)
    and after.replays.has_played(before.replays, before.lineup, frame.reply)
}

spec fn has_played_on(before: Player, after: Player) -> Bool {
  identical(after, Player { ..before, replays: after.replays })
    and after.replays.continues(before.replays, before.lineup)
}
