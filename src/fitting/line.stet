// Tells whether stations are all on one line, in which case any rotation about it fits them.
import ../datum/stations { Vector }

// Rounding to the millimetre can leave a point of a line 1.8 mm from the line through two others.
const tolerance_metres = 0.002

// The fit works with squares of distances, so it would lose a width below this share of the length.
const tolerance_per_metre = 1e-6

internal fn is_on_one_line(positions: [Vector]) -> Bool {
  first = positions.first() else return true
  start = farthest(positions, first)
  span = farthest(positions, start) - start
  direction = span.normalize() else return true  // They're all at one point.
  tolerance = max(tolerance_metres, span.length() * tolerance_per_metre)
  positions.all(position => (position - start).cross(direction).length() <= tolerance)
}

fn farthest(positions: [Vector], from: Vector) -> Vector {
  positions.max_by(position => (position - from).length_squared())
    else panic("there's at least one position")
}
