// Measures live runners and replays from one viewer's place, for the picker to choose among.
part of broker

// A runner as others see it during one review.
data Standing { ghost: Ghost, place: Place, pace: Size, is_idle: Bool }

fn Broker.standings_by_level(self, now: MonotonicTime) -> Map<LevelId, List<Standing>> {
  claim every level, standings in result {
    every standing in standings { @has_standing(level, standing, now) }
  }

  claim every ticket, player in @players {
    if player.runner is not none {
      result.get(player.level) is some(standings)
        and any standing in standings { standing.ghost.source == :live(ticket) }
    }
  }

  var standings = Map<LevelId, List<Standing>>()
  for ticket, player in @players {
    runner = player.runner else continue
    standings.get_or_insert(player.level, []).push(Standing {
      ghost: Ghost { source: :live(ticket), player: player.lineup.owner },
      place: runner.place,
      pace: runner.pace(),
      is_idle: runner.is_idle(now),
    })
  }

  standings
}

// The replays that the viewer has, and those that it's offered.
fn replayed_rivals_of(
  viewer: Runner,
  level: Level,
  replays: Replays,
  offers: [Playback],
) -> List<Rival> {
  proved require level.has_place(viewer.place),
    every each in replays.playing {
      if each is some(playback) { level.has_place(playback.current().place) }
    },
    every offer in offers { level.has_place(offer.current().place) }

  claim are_replayed_rivals(result, viewer.place, level, replays, offers)

  standings =
    replays.playing.filter_map(playback => standing_of(try playback)) + offers.map(standing_of)
  rivals_of(viewer, level, standings)
}

fn standing_of(playback: Playback) -> Standing {
  sample = playback.current()
  Standing {
    ghost: playback.run.ghost(),
    place: sample.place,
    pace: sample.pace,
    is_idle: sample.is_idle,
  }
}

// This includes the viewer, whom the lineup won't take.
fn rivals_of(viewer: Runner, level: Level, standings: [Standing]) -> List<Rival> {
  proved require level.has_place(viewer.place),
    every other in standings { level.has_place(other.place) }

  claim every rival in result {
    any other in standings {
      rival.ghost == other.ghost
        and rival.is_idle == other.is_idle
        and level.gap(viewer.place, other.place) == rival.gap
    }
  }

  claim every other in standings {
    if level.gap(viewer.place, other.place) is not none {
      any rival in result { rival.ghost == other.ghost }
    }
  }

  standings.filter_map(other => Rival {
    ghost: other.ghost,
    gap: try level.gap(viewer.place, other.place),
    pace_difference: other.pace - viewer.pace(),
    is_idle: other.is_idle,
  })
}
