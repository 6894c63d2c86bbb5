// Collects the frames of the runs that are under way.
import ./levels { Level, Place }
import ./messages { Frame }
import ./runners { Runner }
import ./tickets { Ticket }

const max_at_once = 64
const max_length = 5m

// A frame, when it arrived, and what the broker then made of its runner.
pub data Sample { frame: Frame, at: MonotonicTime, place: Place, pace: Size, is_idle: Bool }

pub fn Sample.new(frame: Frame, runner: Runner, at: MonotonicTime) -> Sample {
  Sample { frame, at, place: runner.place, pace: runner.pace(), is_idle: runner.is_idle(at) }
}

pub type Recorder { pub readonly runs: Map<Ticket, List<Sample>> = Map() }
  claim @runs.size <= 64
  claim every _, samples in @runs {
    samples.size > 0 and samples[0].frame.sighting.checkpoint == 0
  }

pub fn Recorder.new() -> Recorder { Recorder {} }

// Takes in a frame that wasn't dropped, and returns the whole run if that finishes it. `runner` has
// been moved by the frame, and `came_from` is its checkpoint before that, if it had one.
pub fn Recorder.record(
  edit self,
  ticket: Ticket,
  level: Level,
  came_from: Size?,
  frame: Frame,
  runner: Runner,
  now: MonotonicTime,
) -> List<Sample>? {
  proved require level.has_checkpoint(frame.sighting.checkpoint)
  proved require if came_from is some(last) { level.has_checkpoint(last) }

  // A run is this visit's frames, in the order that they came, with none left out.
  claim every other: Ticket {
    other == ticket or not @runs.has(other) or @runs.get(other) == (old @runs).get(other)
  }

  claim if (result else @runs.get(ticket)) is some(samples) {
    samples == [Sample.new(frame, runner, now)]
      or (old @runs).get(ticket) is some(earlier)
        and samples == earlier + [Sample.new(frame, runner, now)]
  }

  // It goes from the start to a finish, in 5 minutes at most.
  claim if result is some(samples) {
    not @runs.has(ticket)
      and samples.first() is some(first)
      and first.frame.sighting.checkpoint == 0
      and level.legs_from(frame.sighting.checkpoint).is_empty()
      and now - first.at <= 5m
  }

  checkpoint = frame.sighting.checkpoint
  if checkpoint == 0 and came_from != 0 {
    @abandon(ticket)

    // A run whose frames have stopped coming mustn't hold its place for ever.
    @runs.retain((_, samples) => not is_too_long(samples, now))
    if @runs.size >= max_at_once { return none }
    @runs[ticket] = [Sample.new(frame, runner, now)]
  } else {
    edit samples = @runs.get(ticket) else return none
    has_warped = came_from is some(last)
      and last != checkpoint
      and not level.legs_from(last).any(leg => leg.to == checkpoint)
    if has_warped or is_too_long(samples, now) {
      @abandon(ticket)
      return none
    }

    samples.push(Sample.new(frame, runner, now))
  }

  if level.legs_from(checkpoint).is_empty() { @runs.swap_remove(ticket) } else { none }
}

pub fn Recorder.abandon(edit self, ticket: Ticket) { @runs.swap_remove(ticket) }

fn is_too_long(samples: [Sample], now: MonotonicTime) -> Bool {
  samples.first() is some(first) and now - first.at > max_length
}
