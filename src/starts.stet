// Finds where a replay starts: the run's first frame that's 2 to 5 seconds ahead of a viewer.
//
// A review asks that of every run for every viewer, and a run can have 18,000 frames that go back
// and forth, so each run has an index. Two runners can share several legs, and their gap is then
// the smallest on any of them. So the index is a k-d tree, with a dimension for each leg: it halves
// the frames into ever smaller groups, and a search passes over each group that can't hold a start.
import ./levels { Level, Place }
import ./recorder { Sample }

const min_lead = 2s
const max_lead = 5s

// Frames can be made up so that few groups are passed over, and everyone waits for a search. So it
// has a limit. Looking at a group is one step, and the longest plain run takes about 35.
const max_steps = 200

// A single frame that the index can't rule out has its exact gap measured. That's more work than
// looking at a group, so it's charged these extra steps, to keep the limit a fair measure of time.
const steps_per_exact_gap = 4

// A group is split into single frames once it's this small, or has been halved this often. Made-up
// frames can give lopsided halves, which would otherwise make an index slow to build.
const small_group = 8
const max_halvings = 40

// A distance past a checkpoint, in milliseconds, which are quicker to subtract than Durations.
type Reading = Int where -(1 << 60) <= it <= 1 << 60

// Where a frame is taken to be on a leg that it isn't on, which is too far off to matter.
const off_leg: Reading = 1 << 60

// A viewer's place, as readings that can be subtracted from a frame's to give its lead.
pub type Viewpoint {
  pub readonly place: Place,
  legs: List<OnLeg>,           // for frames at the viewer's own checkpoint
  approaches: List<Approach>,  // for frames at later ones
}

// The viewer is this far along one of the legs out of its checkpoint.
data OnLeg { leg: Size, along: Reading }

// The viewer has yet to reach this checkpoint, so its distance `past` it is 0 or less.
data Approach { checkpoint: Size, past: Reading }

pub fn Viewpoint.new(level: Level, place: Place) -> Viewpoint {
  proved require level.has_place(place)

  claim result.place == place

  var viewer = Viewpoint { place, legs: [], approaches: [] }
  for leg, along in place.along {
    viewer.legs.push(OnLeg { leg, along: (along else continue).ms() })
  }

  for (checkpoint, par) in level.checkpoints_within(place, max_lead) {
    viewer.approaches.push(Approach { checkpoint, past: -par.ms() })
  }

  viewer
}

// A sample's number, and how far it is along each leg.
data Mark { sample: Size, along: [Duration?] }

fn Mark.on(self, leg: Size) -> Reading {
  along = @along.get(leg) else panic("places at one checkpoint have the same legs")
  along?.ms() else off_leg
}

// `earliest` is its first sample, and the next `inside` groups of the tree are its parts.
data Group { earliest: Size, inside: Size }

// How far along a leg a group's frames are.
data Span { lowest: Reading, highest: Reading }

// A run's frames at one checkpoint. Each group has as many `spans` as there are `legs`.
type Tree { legs: Size, groups: List<Group> = [], spans: List<Span> = [] }
  claim @spans.size == @groups.size * @legs

// Adds a group, and then its parts. `marks` are in the run's order.
fn Tree.add(edit self, marks: [Mark], halvings_left: Size = max_halvings) {
  claim terminates
  decreases halvings_left + marks.size

  [first, ..] = marks else return
  var widest = 0, width = 0, middle = 0
  for leg in 0..@legs {
    var span = Span { lowest: first.on(leg), highest: first.on(leg) }
    for mark in marks {
      span.lowest = min(span.lowest, mark.on(leg))
      span.highest = max(span.highest, mark.on(leg))
    }

    @spans.push(span)
    if span.highest - span.lowest > width {
      widest = leg
      width = span.highest - span.lowest
      middle = span.lowest + width / 2
    }
  }

  at = @groups.size
  @groups.push(Group { earliest: first.sample, inside: 0 })
  if width == 0 { return }  // A second frame at one place is never the first to match.
  if marks.size <= small_group or halvings_left == 0 {
    // allow(deep-input): `halvings_left` limits the depth
    for mark in marks { @add([mark], 0) }
  } else {
    // The half that was reached first goes first, since a start there may rule out the other.
    is_low = first.on(widest) <= middle
    @add(marks.filter(mark => (mark.on(widest) <= middle) == is_low), halvings_left - 1)
    @add(marks.filter(mark => (mark.on(widest) <= middle) != is_low), halvings_left - 1)
  }

  @groups[at].inside = @groups.size - at - 1
}

fn Tree.spans_of(self, group: Size) -> [Span] {
  proved require group < @groups.size

  @spans[group * @legs..(group + 1) * @legs]
}

pub type Index { trees: Map<Size, Tree> = Map() }

pub fn Index.new(samples: [Sample]) -> Index {
  var by_checkpoint = Map<Size, List<Mark>>()
  for number, sample in samples {
    mark = Mark { sample: number, along: sample.place.along }
    by_checkpoint.get_or_insert(sample.place.checkpoint, []).push(mark)
  }

  var index = Index {}
  for checkpoint, marks in by_checkpoint {
    [first, ..] = marks else continue
    index.trees.get_or_insert(checkpoint, Tree { legs: first.along.size }).add(marks)
  }

  index
}

fn Span.may_lead(self, viewer: Reading) -> Bool {
  @lowest - viewer <= max_lead.ms() and @highest - viewer >= min_lead.ms()
}

// Whether a group at the viewer's own checkpoint may hold a start. A frame's gap is the one that's
// nearest to 0, of those on the legs that it shares with the viewer. So each leg narrows the lead
// that a start in this group could have, and there's no start if nothing is left.
fn may_lead_on_a_leg(spans: [Span], viewer: [OnLeg]) -> Bool {
  // Until some leg could give a start, the least lead is out of reach.
  var least_lead: Int = off_leg, greatest_lead = max_lead.ms()
  for mine in viewer {
    span = spans.get(mine.leg) else panic("places at one checkpoint have the same legs")
    if span.highest - mine.along >= min_lead.ms() {
      // A start's lead could be on this leg, and would be at least the hindmost frame's.
      least_lead = min(least_lead, span.lowest - mine.along)
    } else {
      // Every frame is on this leg and falls short. A lead on another counts only if the frame is
      // at least as far behind here, and none is further behind than the hindmost.
      greatest_lead = min(greatest_lead, mine.along - span.lowest)
    }
  }

  max(least_lead, min_lead.ms()) <= greatest_lead
}

// What `Place.progress` could be for a group's frames.
fn progress_of(spans: [Span]) -> Span {
  var progress = Span { lowest: off_leg, highest: off_leg }
  for span in spans {
    progress.lowest = min(progress.lowest, span.lowest)
    progress.highest = min(progress.highest, span.highest)
  }

  if progress.highest == off_leg { progress.lowest = 0 }  // A frame may be on no leg.
  progress
}

// The earliest start so far, and the steps that it has taken.
data Search { first: Size? = none, steps: Int = 0 }

// Visits the groups in order, and jumps over the parts of any that can't hold an earlier start.
fn Search.scan(edit self, tree: Tree, is_match: fn(Size) -> Bool, may_match: fn([Span]) -> Bool) {
  var at = 0
  while @steps < max_steps and tree.groups.get(at) is some(group) {
    @steps += 1
    if (@first is some(found) and found <= group.earliest) or not may_match(tree.spans_of(at)) {
      at += group.inside
    } else if group.inside == 0 {
      @steps += steps_per_exact_gap
      if is_match(group.earliest) { @first = group.earliest }
    }

    at += 1
  }
}

// `samples` are those that the index was made from. A search that runs out of steps gives the
// earliest start that it has found, if any.
pub fn Index.first_ahead(self, samples: [Sample], level: Level, viewer: Viewpoint) -> Size? {
  proved require level.has_place(viewer.place),
    every sample in samples { level.has_place(sample.place) }

  claim if result is some(first) { is_start(samples, first, level, viewer.place) }

  var search = Search {}
  if @trees.get(viewer.place.checkpoint) is some(tree) {
    search.scan(
      tree,
      number => can_start_at(samples, number, level, viewer.place),
      spans => may_lead_on_a_leg(spans, viewer.legs),
    )
  }

  for approach in viewer.approaches {
    tree = @trees.get(approach.checkpoint) else continue
    search.scan(
      tree,
      number => can_start_at(samples, number, level, viewer.place),
      spans => progress_of(spans).may_lead(approach.past),
    )
  }

  search.first
}

fn can_start_at(samples: [Sample], number: Size, level: Level, viewer: Place) -> Bool {
  proved require level.has_place(viewer), every sample in samples { level.has_place(sample.place) }

  sample = samples.get(number) else panic("an index is used with its own samples")
  level.gap(viewer, sample.place) is some(gap) and min_lead <= gap <= max_lead
}

pub spec fn is_start(samples: [Sample], first: Size, level: Level, viewer: Place) -> Bool {
  samples.get(first) is some(sample)
    and level.has_place(viewer)
    and level.has_place(sample.place)
    and level.gap(viewer, sample.place) is some(lead)
    and 2s <= lead <= 5s
}
