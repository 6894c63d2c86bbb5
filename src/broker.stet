// Everyone who is playing, and who sees whom. It knows a game only by its ticket.
//
// This file has the state, and the claims that hold across all of its methods. Each part has the
// methods for one job.
part broker/visits, broker/frames, broker/watchers, broker/playing
part broker/reviews, broker/rivals, broker/notices
part specs/reviews, proofs/broker

import ./levels { Level, LevelId, Place }
import ./lineups { Ghost, Lineup, Slot }
import ./messages { Frame, Join, Name, Outgoing, Refusal }
import ./picker { Rival }
import ./recorder { Recorder, Sample }
import ./replays { Playback, Replays }
import ./runners { Runner }
import ./runs { Archive, Capacity }
import ./tickets { Ticket }

pub type Broker {
  levels: Map<LevelId, Level>,
  min_stay: Duration,
  players: Map<Ticket, Player> = Map(),
  recorder: Recorder = Recorder.new(),
  archive: Archive,
}
  // Every player is somewhere on a level that exists.
  claim every _, player in @players {
    @levels.get(player.level) is some(level)
      and if player.runner is some(runner) { runner.is_on(level) }
  }

  // A live ghost that hasn't been given its exit is someone who's still playing the viewer's level.
  claim every _, viewer in @players {
    every slot in viewer.lineup.slots {
      if slot is :entering(stay) | :showing(stay, _) and stay.ghost.is_live() {
        is_playing(@players, stay.ghost, viewer.level)
      }
    }
  }

  // Its list of watchers has the viewer, so none of its frames is missed.
  claim every ticket, viewer in @players {
    every slot in viewer.lineup.slots {
      if slot is :entering(stay) | :showing(stay, _) and stay.ghost.source is :live(ghost) {
        is_watched(@players, ghost, ticket)
      }
    }
  }

  // A replay plays a run of the viewer's level, by the player whom the lineup takes it for.
  claim every _, viewer in @players { viewer.replays.fits(viewer.lineup) }
  claim every _, viewer in @players {
    @levels.get(viewer.level) is some(level) and viewer.replays.are_of(viewer.level, level)
  }

  claim every id, level in @levels {
    every run in @archive.runs_of(id) { run.is_of(id, level) }
  }

  // Only playing moves a playback, and nothing changes its run before its exit.
  claim every pub method except [play] {
    every ticket, before in old @players {
      if @players.get(ticket) is some(after) { keeps_playbacks(before, after) }
    }
  }

  // No recording outlasts its visit.
  claim every ticket, samples in @recorder.runs {
    @players.get(ticket) is some(player)
      and @levels.get(player.level) is some(level)
      and runs.are_on(samples, level)
  }

  // Only a frame adds to a recording, or finishes one.
  claim every pub method except [publish] {
    identical(@archive, old @archive)
      and every ticket, samples in @recorder.runs { (old @recorder.runs).get(ticket) == samples }
  }

  // Only a frame moves a runner, or makes other frames late.
  claim every pub method except [publish] {
    every ticket, after in @players {
      before = (old @players).get(ticket)
      after.latest_frame == (before?.latest_frame else 0) and after.runner == before?.runner
    }
  }

  // Nothing takes a player's latest frame number back, or changes the terms that they joined on.
  claim every pub method {
    every ticket, before in old @players {
      if @players.get(ticket) is some(after) {
        after.latest_frame >= before.latest_frame
          and after.level == before.level
          and after.name == before.name
          and after.lineup.owner == before.lineup.owner
          and after.lineup.min_stay == before.lineup.min_stay
          and after.lineup.slots.size == before.lineup.slots.size
      }
    }
  }

  claim every pub method {
    @min_stay == old @min_stay
      and identical(@levels, old @levels)
      and @archive.capacity == old @archive.capacity
  }

  claim every pub method except [join, leave] {
    every ticket: Ticket { @players.has(ticket) == (old @players).has(ticket) }
  }

  // Only a review, someone's leaving, a skip or the end of a replay can end a ghost's stay.
  claim every pub method except [review, leave, end_stays] {
    every ticket, before in old @players {
      @players.get(ticket) is some(after) and every i, slot in before.lineup.slots {
        if slot is :showing(_, _) { after.lineup.slots.get(i) == slot }
      }
    }
  }

  // Only a review brings in a ghost.
  claim every pub method except [review] {
    every ticket, after in @players {
      every i, slot in after.lineup.slots {
        if slot is :entering(_) {
          (old @players).get(ticket) is some(before) and before.lineup.slots.get(i) == slot
        }
      }
    }
  }

  // Only a skip changes whom a visit remembers, and a new visit remembers nobody.
  claim every pub method except [skip] {
    every ticket, after in @players {
      after.lineup.skipped == ((old @players).get(ticket)?.lineup.skipped else [])
    }
  }

  // Only a review keeps the next pick for a live runner or a swap's successor, or stops doing so.
  claim every pub method except [review] {
    every ticket, before in old @players {
      if @players.get(ticket) is some(after) { after.lineup.swap == before.lineup.swap }
    }
  }

  // Only an acknowledged entrance starts a stay, or sets the time that it began.
  claim every pub method except [confirm_entrance] {
    every ticket, after in @players {
      every i, slot in after.lineup.slots {
        if slot is :showing(_, _) {
          (old @players).get(ticket) is some(before) and before.lineup.slots.get(i) == slot
        }
      }
    }
  }

  // Only an acknowledged exit frees a slot.
  claim every pub method except [confirm_exit] {
    every ticket, before in old @players {
      if @players.get(ticket) is some(after) {
        every i, slot in before.lineup.slots {
          slot is :empty or lineups.stay_in(after.lineup.slots[i]) == lineups.stay_in(slot)
        }
      }
    }
  }

type Player {
  level: LevelId,
  name: Name,
  lineup: Lineup,
  replays: Replays,
  runner: Runner? = none,  // until its first frame
  latest_frame: u32 = 0,

  // Whose lineups had this player at the last review. It only saves a search: each watcher's own
  // lineup decides whether it gets a frame.
  watchers: List<Ticket> = [],
}

spec fn is_playing(players: Map<Ticket, Player>, ghost: Ghost, level: LevelId) -> Bool {
  ghost.source is :live(ticket)
    and players.get(ticket) is some(player)
    and player.lineup.owner == ghost.player
    and player.level == level
}

spec fn keeps_playbacks(before: Player, after: Player) -> Bool {
  every i, each in before.replays.playing {
    if each is some(earlier) and after.replays.playing.get(i) is some(some(playback)) {
      identical(playback, earlier)
    }
  }
}

spec fn is_watched(players: Map<Ticket, Player>, ghost: Ticket, viewer: Ticket) -> Bool {
  players.get(ghost) is some(player) and player.watchers.has(viewer)
}

// Each level keeps `runs_kept` runs to replay.
pub fn Broker.new(
  take levels: Map<LevelId, Level>,
  min_stay: Duration,
  runs_kept: Capacity = 0,
) -> Broker {
  claim result.players.is_empty() and result.min_stay == min_stay
  claim result.archive.capacity == runs_kept

  Broker { levels, min_stay, archive: Archive.new(runs_kept) }
}

pub spec fn Broker.has(self, ticket: Ticket) -> Bool { @players.has(ticket) }

pub spec fn Broker.latest_frame_of(self, ticket: Ticket) -> u32 {
  @players.get(ticket)?.latest_frame else 0
}
