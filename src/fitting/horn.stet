// The least-squares rotation and scale, by the quaternion method of B. K. P. Horn, "Closed-form
// solution of absolute orientation using unit quaternions" (1987).
import extra/space { Quat }
import ../datum/stations { Vector }
import ./eigen
import ./matching { Pair }

// The best shift is the one that then takes `source_centre` to `target_centre`.
internal data Solution {
  rotation: Quat<F64>,
  factor: F64,
  source_centre: Vector,
  target_centre: Vector,
}

// Minimizes the sum of the squared distances between the targets and the transformed sources.
internal fn solve(pairs: [Pair]) -> Solution {
  source_centre = centre(pairs.map(pair => pair.source))
  target_centre = centre(pairs.map(pair => pair.target))

  // These are the rows of the cross-covariance, so `x.y` is what Horn calls Sxy.
  var x = Vector.zero(), y = Vector.zero(), z = Vector.zero(), source_spread = 0.0
  for pair in pairs {
    (source, target) = (pair.source - source_centre, pair.target - target_centre)
    x += target * source.x
    y += target * source.y
    z += target * source.z
    source_spread += source.length_squared()
  }

  // Horn's matrix N, with the real part moved last, where a Quat has it.
  best = eigen.largest([
    [x.x - y.y - z.z, x.y + y.x, z.x + x.z, y.z - z.y],
    [x.y + y.x, y.y - x.x - z.z, y.z + z.y, z.x - x.z],
    [z.x + x.z, y.z + z.y, z.z - x.x - y.y, x.y - y.x],
    [y.z - z.y, z.x - x.z, x.y - y.x, x.x + y.y + z.z],
  ])
  Solution {
    rotation: Quat { parts: best.vector },
    factor: best.value / source_spread,
    source_centre,
    target_centre,
  }
}

// Adds up offsets from the first position, which keep more of their digits than coordinates would.
fn centre(positions: [Vector]) -> Vector {
  require not positions.is_empty()

  var total = Vector.zero()
  for position in positions { total += position - positions[0] }
  positions[0] + total / F64(positions.size)
}
