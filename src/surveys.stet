// Where one position lies among the legs out of a checkpoint. This is only geometry, and knows
// nothing of a runner's past.
import ./levels { Leg, Point }

// Within this much par of a leg's start, it's too soon to tell the legs apart.
const fork_zone = 1s

// A bend is rounded to whole units, so two legs that overlap can be up to this far apart.
const overlap_margin = 1.0

// The point of a leg that's nearest to a position, and how far the position is from it.
pub data Fix { along: Duration, distance: F64 }

pub fn Fix.ties(self, other: Fix) -> Bool { (@distance - other.distance).abs() < overlap_margin }

pub type Survey {
  pub readonly fixes: List<Fix>,  // for each leg
  nearest: Size,
  pub readonly is_at_fork: Bool,
}
  claim @nearest < @fixes.size

// It's none if there are no legs.
pub fn Survey.of(legs: [Leg], position: Point) -> Survey? {
  fixes = legs.map(leg => nearest_point(leg, position))
  nearest = try fixes.find_min_by(fix => fix.distance)
  is_at_fork = fixes.any(fix => fix.ties(fixes[nearest]) and fix.along < fork_zone)
  Survey { fixes, nearest, is_at_fork }
}

// A position is near the legs that tie for nearest, or all of them if it's at the fork.
pub fn Survey.is_near(self, leg: Size) -> Bool {
  proved require leg < @fixes.size

  @is_at_fork or @fixes[leg].ties(@fixes[@nearest])
}

// The nearest of the legs that a runner is on. In a tie, it stays on `current`.
pub fn Survey.nearest_of(self, is_on: [Bool], current: Size?) -> Size {
  proved require is_on.size == @fixes.size, if current is some(leg) { leg < @fixes.size }

  claim result < @fixes.size

  var best = current else @nearest
  for leg, fix in @fixes {
    is_nearer = fix.distance < @fixes[best].distance and not fix.ties(@fixes[best])
    if is_on[leg] and (is_nearer or not is_on[best]) { best = leg }
  }

  best
}

fn nearest_point(leg: Leg, position: Point) -> Fix {
  var best_distance = F64.infinity(), best_length = 0.0, length = 0.0
  for i in 1..leg.path.size {
    (dx, dy) = offset(leg.path[i - 1], leg.path[i])
    (px, py) = offset(leg.path[i - 1], position)
    share = share_of(px * dx + py * dy, dx * dx + dy * dy)
    distance = (px - share * dx).hypot(py - share * dy)
    if distance < best_distance {
      best_distance = distance
      best_length = length + share * dx.hypot(dy)
    }

    length += dx.hypot(dy)
  }

  along_ms = share_of(best_length, length) * F64(leg.par.ms())
  Fix {
    along: Duration.from_ms(along_ms.round().to_int() else panic("a share of par is finite")),
    distance: best_distance,
  }
}

// From 0 to 1, since a position beyond either end of a line is nearest to that end.
fn share_of(part: F64, whole: F64) -> F64 {
  if whole > 0.0 { (part / whole).clamp(0.0, 1.0) } else { 0.0 }
}

fn offset(from: Point, to: Point) -> (F64, F64) {
  (F64(Int(to.x) - from.x), F64(Int(to.y) - from.y))
}
