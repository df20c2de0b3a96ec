// Says how well a record fits some stations, which needn't be those that it was fitted to.
pub module

import ../datum/parameters { Parameters }
import ../datum/transform { Transform }
import ./matching { Pair }
import ./refusal { Refusal }

// Metres, rounded as they're reported, so that a flag always agrees with the number beside it.
pub type Distance = Decimal(4)

// A station's target position, less its transformed source position.
pub data Residual {
  id: Text,
  x: Distance,
  y: Distance,
  z: Distance,
  length: Distance,
  is_outlier: Bool,
}

// The residuals come from the rounded record, since that's what the user will apply.
internal fn measure(record: Parameters, pairs: [Pair], threshold: Distance) -> List<Residual> {
  claim if pairs.is_empty() { succeeds }
  claim if succeeds { are_residuals_of(result, pairs, record, threshold) }

  applied = Transform.of(record)
  pairs.map(pair => residual_of(pair, applied, threshold))
}

// The root mean square of the residuals' lengths, before they're rounded.
internal fn rms_of(record: Parameters, pairs: [Pair]) -> Distance {
  require not pairs.is_empty()

  applied = Transform.of(record)
  squares = pairs.sum(pair => (pair.target - applied.apply(pair.source)).length_squared())
  distance((squares / F64(pairs.size)).sqrt())
}

fn residual_of(pair: Pair, applied: Transform, threshold: Distance) -> Residual {
  miss = pair.target - applied.apply(pair.source)
  length = distance(miss.length())
  Residual {
    id: pair.id,
    x: distance(miss.x),
    y: distance(miss.y),
    z: distance(miss.z),
    length,
    is_outlier: length > threshold,
  }
}

fn distance(metres: F64) -> Distance {
  Distance.from_float(metres, :half_even) else fail Refusal.residual_too_long
}

internal spec fn are_residuals_of(
  rows: [Residual],
  pairs: [Pair],
  record: Parameters,
  threshold: Distance,
) -> Bool {
  rows.size == pairs.size
    and every i, row in rows { is_residual_of(row, pairs[i], record, threshold) }
}

// It's what's left by applying the record, and is flagged exactly if that's past the threshold.
internal spec fn is_residual_of(
  residual: Residual,
  pair: Pair,
  record: Parameters,
  threshold: Distance,
) -> Bool {
  miss = pair.target - Transform.of(record).apply(pair.source)
  residual.id == pair.id
    and is_rounded(residual.x, miss.x)
    and is_rounded(residual.y, miss.y)
    and is_rounded(residual.z, miss.z)
    and is_rounded(residual.length, miss.length())
    and residual.is_outlier == (residual.length > threshold)
}

spec fn is_rounded(reported: Distance, metres: F64) -> Bool {
  Distance.from_float(metres, :half_even) == reported
}
