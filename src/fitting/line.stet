// Tells whether stations are all on one line, in which case any rotation about it fits them.
import ../datum/stations { Vector }

// Rounding to the millimetre can leave a point of a line 1.8 mm from the line through two others.
const tolerance_metres = 0.002

// The fit works with squares of distances, so it would lose a width below this share of the length.
const tolerance_per_metre = 1e-6

internal fn is_on_one_line(positions: [Vector]) -> Bool {
  if positions.is_empty() { return true }

  // The station that's farthest from any other is at an end. The search starts from the outermost
  // one, and not from the first that's listed, so that the order doesn't matter.
  start = farthest(positions, farthest(positions, Vector.zero()))
  span = farthest(positions, start) - start
  direction = span.normalize() else return true  // They're all at one point.
  tolerance = max(tolerance_metres, span.length() * tolerance_per_metre)
  positions.all(position => (position - start).cross(direction).length() <= tolerance)
}

fn farthest(positions: [Vector], from: Vector) -> Vector {
  positions.max_by(position => rank(position, from)) else panic("there's at least one position")
}

// Orders positions by their distance, and breaks a tie by their coordinates.
fn rank(position: Vector, from: Vector) -> (u64, u64, u64, u64) {
  distance = (position - from).length_squared()
  (distance.ordered_bits(), position.x.bits(), position.y.bits(), position.z.bits())
}

pub proof fn order_does_not_matter(listed: [Vector], reordered: [Vector]) {
  require is_permutation(listed, reordered)

  claim is_on_one_line(listed) == is_on_one_line(reordered)
}
