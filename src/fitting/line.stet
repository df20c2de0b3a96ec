// Tells whether stations are all on one line, in which case any rotation about it fits them.
pub module

import ../datum/stations { Vector }
import ./matching { Pair }

// Rounding to the centimetre can leave a point of a line 1.8 cm from the line through two others.
const tolerance_metres = 0.02

// A long network that's narrower than this share of its length counts as a line too.
const tolerance_per_metre = 1e-4

// The ids of the stations at a line's ends, in the source's order, and the distance between them.
pub data Line { from: Text, to: Text, metres: Int }

// Returns none unless the stations' positions in one file are all on one line.
internal fn line_through(pairs: [Pair], position: fn(Pair) -> Vector) -> Line? {
  positions = pairs.map(position)
  if not is_on_one_line(positions) { return none }

  (start, end) = ends(positions)
  start_at = positions.find(start) else panic("an end is a station")
  end_at = positions.find(end) else panic("an end is a station")
  Line {
    from: pairs[min(start_at, end_at)].id,
    to: pairs[max(start_at, end_at)].id,
    metres: (end - start).length().round().to_int() else panic("coordinates are in range"),
  }
}

internal fn is_on_one_line(positions: [Vector]) -> Bool {
  // Either verdict is about the line through two stations at the ends.
  claim positions.is_empty() or any a in positions {
    any b in positions {
      any other in positions { is_farthest(positions, other, a) }
        and is_farthest(positions, a, b)
        and result == every position in positions { is_near_line(position, a, b) }
    }
  }

  claim if positions.is_empty() { result }

  if positions.is_empty() { return true }

  (start, end) = ends(positions)
  span = end - start
  prove is_farthest(positions, start, end)
  direction = span.normalize() else return true  // They're all at one point.
  tolerance = max(tolerance_metres, span.length() * tolerance_per_metre)
  positions.all(position => (position - start).cross(direction).length() <= tolerance)
}

// The station that's farthest from any other is at an end. The search starts from the outermost
// one, and not from the first that's listed, so that the order doesn't matter.
fn ends(positions: [Vector]) -> (Vector, Vector) {
  start = farthest(positions, farthest(positions, Vector.zero()))
  (start, farthest(positions, start))
}

fn farthest(positions: [Vector], from: Vector) -> Vector {
  claim any position in positions { identical(position, result) }
  claim is_farthest(positions, from, result)
  claim every other in positions { rank(other, from) <= rank(result, from) }

  positions.max_by(position => rank(position, from)) else panic("there's at least one position")
}

// Orders positions by their distance, and breaks a tie by their coordinates.
fn rank(position: Vector, from: Vector) -> (u64, u64, u64, u64) {
  distance = (position - from).length_squared()
  (distance.ordered_bits(), position.x.bits(), position.y.bits(), position.z.bits())
}

spec fn is_farthest(positions: [Vector], start: Vector, end: Vector) -> Bool {
  every other in positions {
    not ((other - start).length_squared() > (end - start).length_squared())
  }
}

// The limits are written out again, so that a change to the constants above breaks the claim.
spec fn is_near_line(position: Vector, start: Vector, end: Vector) -> Bool {
  direction = (end - start).normalize() else return true
  (position - start).cross(direction).length() <= max(0.02, (end - start).length() * 1e-4)
}

pub proof fn order_does_not_matter(listed: [Vector], reordered: [Vector]) {
  require is_permutation(listed, reordered)

  claim is_on_one_line(listed) == is_on_one_line(reordered)

  // Each of the three searches finds the same station in both lists.
  permutation_has_same_items(listed, reordered)
  permutation_size(listed, reordered)
  if not listed.is_empty() {
    same_farthest(listed, reordered, Vector.zero())
    same_farthest(listed, reordered, farthest(listed, Vector.zero()))
    same_farthest(listed, reordered, farthest(listed, farthest(listed, Vector.zero())))
  }
}

proof fn same_farthest(listed: [Vector], reordered: [Vector], from: Vector) {
  require is_permutation(listed, reordered), not listed.is_empty(), not reordered.is_empty()

  claim identical(farthest(listed, from), farthest(reordered, from))
}
