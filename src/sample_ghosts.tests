// The ghosts and lineups that several modules' tests share.
import ./lineups { Ghost, Limit, Lineup, PlayerId }
import ./picker { Rival }
import ./samples { start }
import ./tickets { Ticket }

// A player has a new ticket after each restart.
pub fn ticket_of(player: u64, restarts: u64 = 0) -> Ticket { Ticket(100 * player + restarts) }

pub fn visit(player: u64, restarts: u64 = 0) -> Ghost {
  Ghost { source: :live(ticket_of(player, restarts)), player: PlayerId(player) }
}

// The run's number is its player's.
pub fn replay_of(player: u64) -> Ghost {
  Ghost { source: :replay(player), player: PlayerId(player) }
}

pub fn rival(player: u64, gap: Duration, pace_difference: Int = 0) -> Rival {
  Rival { ghost: visit(player), gap, pace_difference }
}

pub fn replay(player: u64, gap: Duration) -> Rival {
  Rival { ghost: replay_of(player), gap, pace_difference: 0 }
}

// Player 0's lineup, in which these ghosts have been showing since the start.
pub fn lineup_showing(limit: Limit, ghosts: [Ghost]) -> Lineup {
  var lineup = Lineup.new(PlayerId(0), limit, 5s)
  for index, ghost in ghosts {
    lineup.admit(ghost)
    lineup.confirm_entrance(u64(index + 1), start)
  }

  lineup
}
