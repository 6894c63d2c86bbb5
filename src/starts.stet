// Finds where a replay starts: the run's first frame that's 2 to 5 seconds ahead of a viewer.
//
// A review asks that of every run for every viewer, and a run can have 18,000 frames that go back
// and forth, so each run has an index. It cuts every leg into bands as wide as the window. A window
// then covers the top of one band and the bottom of the next, and a binary search finds when the
// runner first got that high in the one, and that low in the other.
import ./levels { Level, Place }
import ./recorder { Sample }

const min_lead = 2s
const max_lead = 5s

// A way to measure a distance past a checkpoint: along one leg, or if that's none, as `progress`
// does.
data Ruler { checkpoint: Size, leg: Size? }

// Where a viewer is on each ruler that a start could be measured by. It's below 0 on those of
// checkpoints that it has yet to reach.
pub type Viewpoint { pub readonly place: Place, readings: List<(Ruler, Duration)> }

pub fn Viewpoint.new(level: Level, place: Place) -> Viewpoint {
  proved require level.has_place(place)

  claim result.place == place

  var readings = along_legs(place)
  for (checkpoint, par) in level.checkpoints_within(place, max_lead) {
    readings.push((Ruler { checkpoint, leg: none }, -par))
  }

  Viewpoint { place, readings }
}

fn along_legs(place: Place) -> List<(Ruler, Duration)> {
  var readings = List<(Ruler, Duration)>()
  for leg, along in place.along {
    readings.push((Ruler { checkpoint: place.checkpoint, leg }, along else continue))
  }

  readings
}

// A sample in a band, and the least and greatest readings in that band so far.
data Mark { sample: Size, lowest: Duration, highest: Duration }

pub type Index { bands: Map<(Ruler, Int), List<Mark>> = Map() }

fn band_of(reading: Duration) -> Int { reading.ms().floor_div((max_lead - min_lead).ms()) }

pub fn Index.new(samples: [Sample]) -> Index {
  var index = Index {}, seen = Set<Place>()
  for number, sample in samples {
    place = sample.place
    if not seen.add(place) { continue }  // A second frame at one place is never the first to match.
    for (ruler, along) in along_legs(place) { index.add(number, ruler, along) }
    if place.progress() <= max_lead {
      index.add(number, Ruler { checkpoint: place.checkpoint, leg: none }, place.progress())
    }
  }

  index
}

fn Index.add(edit self, sample: Size, ruler: Ruler, reading: Duration) {
  edit marks = @bands.get_or_insert((ruler, band_of(reading)), [])
  lowest = min(marks.last()?.lowest else reading, reading)
  highest = max(marks.last()?.highest else reading, reading)
  marks.push(Mark { sample, lowest, highest })
}

// `samples` are those that the index was made from.
pub fn Index.first_ahead(self, samples: [Sample], level: Level, viewer: Viewpoint) -> Size? {
  proved require level.has_place(viewer.place),
    every sample in samples { level.has_place(sample.place) }

  claim if result is some(first) { is_start(samples, first, level, viewer.place) }

  var first: Size? = none
  for (ruler, mine) in viewer.readings {
    (low, high) = (mine + min_lead, mine + max_lead)
    for band in [band_of(low), band_of(high)] {
      marks = @bands.get((ruler, band)) else continue
      if first is some(found) and marks.first() is some(mark) and mark.sample >= found { continue }
      outside = marks.partition_point(mark => mark.highest < low or mark.lowest > high)

      // The first of these is a match, unless both are on another leg too, with a smaller gap.
      for mark in marks[outside..] {
        if first is some(found) and mark.sample >= found { break }
        sample = samples.get(mark.sample) else panic("an index is used with its own samples")
        if level.gap(viewer.place, sample.place) is some(gap) and min_lead <= gap <= max_lead {
          first = mark.sample
        }
      }
    }
  }

  first
}

pub spec fn is_start(samples: [Sample], first: Size, level: Level, viewer: Place) -> Bool {
  samples.get(first) is some(sample)
    and level.has_place(viewer)
    and level.has_place(sample.place)
    and level.gap(viewer, sample.place) is some(lead)
    and 2s <= lead <= 5s
}
