// Takes in a game's frames. Each moves its runner, and is then recorded and forwarded.
part of broker

pub fn Broker.is_late(self, ticket: Ticket, frame: Frame) -> Bool {
  proved require @has(ticket)

  frame.number <= @players[ticket].latest_frame
}

// Takes in a player's frame, and returns a copy for each game that's showing that player.
pub fn Broker.publish(edit self, ticket: Ticket, frame: Frame, now: MonotonicTime) -> List<Outgoing>
    fails Refusal {
  proved require @has(ticket)

  claim if succeeds {
    every each in result { @may_forward(each, ticket, frame) }
  }

  // A frame is forwarded only if it's later than every other that has been.
  claim if succeeds and not result.is_empty() {
    (old @players)[ticket].latest_frame < frame.number
      and @players[ticket].latest_frame == frame.number
  }

  // Every frame that isn't late, and is at a real checkpoint, goes to every game that's showing it.
  spec sender = (old @players)[ticket]
  spec is_late = frame.number <= sender.latest_frame
  claim succeeds == (is_late or @levels[sender.level].has_checkpoint(frame.sighting.checkpoint))
  claim if succeeds and not is_late { @reaches_every_viewer(result, ticket, frame) }
  claim every other, after in @players {
    (old @players).get(other) is some(before)
      and if other == ticket and succeeds and not is_late {
        after.latest_frame == frame.number
          and after.runner?.place.checkpoint == frame.sighting.checkpoint
      } else {
        after == before
      }
  }

  // A recording gains only its own game's frames, and a run is kept under the player who sent it.
  claim every other, samples in @recorder.runs {
    (old @recorder.runs).get(other) == samples
      or (other == ticket and not is_late and (old self).is_recorded(samples, ticket, frame, now))
  }

  claim every id: LevelId {
    every run in @archive.runs_of(id) {
      (old @archive).runs_of(id).has(run)
        or (id == sender.level
          and run.player == sender.lineup.owner
          and run.name == sender.name
          and not is_late
          and (old self).is_recorded(run.samples, ticket, frame, now)
          and is_whole_run(run.samples, @levels[sender.level]))
    }
  }

  if @is_late(ticket, frame) { return [] }
  edit player = @players[ticket]
  level = @levels[player.level]
  if not level.has_checkpoint(frame.sighting.checkpoint) { fail :unknown_checkpoint }
  player.latest_frame = frame.number
  came_from = player.runner?.place.checkpoint
  if edit player.runner is some(runner) {
    runner.advance(level, frame.sighting, now)
  } else {
    player.runner = Runner.new(level, frame.sighting, now)
  }

  if @archive.capacity > 0
      and player.runner is some(runner)
      and @recorder.record(ticket, level, came_from, frame, runner, now) is some(samples) {
    @archive.keep(player.level, player.lineup.owner, player.name, samples)
  }

  @copies_of(ticket, frame)
}

// `samples` is this frame, either alone or after all that was recorded from its game.
spec fn Broker.is_recorded(
  self,
  samples: [Sample],
  from: Ticket,
  frame: Frame,
  now: MonotonicTime,
) -> Bool {
  samples.last() is some(last)
    and last.frame == frame
    and last.at == now
    and (samples.size == 1
      or @recorder.runs.get(from) is some(earlier) and samples == earlier + [last])
}

spec fn is_whole_run(samples: [Sample], level: Level) -> Bool {
  samples.first() is some(first)
    and samples.last() is some(last)
    and first.frame.sighting.checkpoint == 0
    and level.has_checkpoint(last.frame.sighting.checkpoint)
    and level.legs_from(last.frame.sighting.checkpoint).is_empty()
    and last.at - first.at <= 5m
}
