// Fits a parameter record to paired stations, and works out their residuals.
pub module

import ../datum/parameters { Convention, Parameters, Shift }
import ../datum/stations { Vector }
import ../datum/transform { Transform }
import ./horn
import ./line { is_on_one_line }
import ./matching { Pair }

// The ids of the stations at a line's ends, in the source's order, and the distance between them.
pub data Line { from: Text, to: Text, metres: Int }

pub type Refusal =
  | too_few_stations
  | source_on_one_line(Line)
  | target_on_one_line(Line)
  | out_of_range
  | residual_too_long
  | too_many_outliers
  | worst_is_needed(id: Text)

pub fn Refusal.message(self) -> Text {
  match self {
    :too_few_stations => "the fit needs at least 3 stations that are in both files"
    :source_on_one_line(found) => found.message("source")
    :target_on_one_line(found) => found.message("target")
    :out_of_range =>
      "the two files are so unlike that a parameter file can't hold their scale or shift"
    :residual_too_long => "a station that was left out has a residual that's too long to report"
    :too_many_outliers => "there are too many outliers to reject, so try a larger --threshold, or a run without --reject"
    :worst_is_needed(id) => "{id} has the longest residual, but the fit can't do without it, "
      + "so look into its coordinates, or add stations near it"
  }
}

fn Line.message(self, file: Str) -> Text {
  "the shared stations are all on one line in the {file} file, "
    + "from {@from} to {@to}, {@metres} m apart"
}

// Whether it's about the number or the layout of the stations that were given to the fit.
pub fn Refusal.is_about_layout(self) -> Bool {
  self is :too_few_stations | :source_on_one_line(_) | :target_on_one_line(_)
}

// Metres, rounded as they're reported, so that a flag always agrees with the number beside it.
pub type Distance = Decimal(4)

// A station's target position, less its transformed source position.
pub data Residual {
  id: Text,
  x: Distance,
  y: Distance,
  z: Distance,
  length: Distance,
  is_outlier: Bool,
}

// `rms` is the root mean square of the residuals' lengths.
pub data Fit { record: Parameters, residuals: List<Residual>, rms: Distance }

pub fn fit(pairs: [Pair], convention: Convention, threshold: Distance) -> Fit {
  claim (fails Refusal.too_few_stations) == (pairs.size < 3)
  claim if succeeds {
    not is_on_one_line(pairs.map(pair => pair.source))
      and not is_on_one_line(pairs.map(pair => pair.target))
  }

  // It says that stations are on one line exactly if they are, and names the right file.
  claim (fails Refusal.source_on_one_line(_))
    == (pairs.size >= 3 and is_on_one_line(pairs.map(pair => pair.source)))
  claim (fails Refusal.target_on_one_line(_))
    == (pairs.size >= 3
      and not is_on_one_line(pairs.map(pair => pair.source))
      and is_on_one_line(pairs.map(pair => pair.target)))

  claim if succeeds { result.record.convention == convention }

  // The record is the solution for all of the stations. The convention only changes how it's
  // written, and not where it moves them, and the threshold changes nothing.
  claim if succeeds {
    nearest_record(horn.solve(pairs)) is some(solved)
      and identical(Transform.of(result.record), Transform.of(solved))
  }

  claim if fails Refusal.out_of_range { nearest_record(horn.solve(pairs)) is none }

  // Each station has its residual, and is flagged exactly if that's past the threshold.
  claim if succeeds {
    result.residuals.size == pairs.size and every i, residual in result.residuals {
      residual.id == pairs[i].id and residual.is_outlier == (residual.length > threshold)
    }
  }

  // The residuals are what's left by applying the record that's returned.
  claim if succeeds {
    every i, residual in result.residuals {
      miss = pairs[i].target - Transform.of(result.record).apply(pairs[i].source)
      is_rounded(residual.x, miss.x)
        and is_rounded(residual.y, miss.y)
        and is_rounded(residual.z, miss.z)
        and is_rounded(residual.length, miss.length())
    }
  }

  record = solve(pairs).in_convention(convention)
  (residuals, rms) = (measure(record, pairs, threshold), rms_of(record, pairs)) catch _ {
    panic("a fit's residuals are as small as its targets")
  }

  Fit { record, residuals, rms }
}

// Returns the RMS that `fit` would give, without the cost of rounding each residual. Returns none
// if `fit` would refuse.
internal fn trial_rms(pairs: [Pair]) -> Distance? {
  record = solve(pairs) catch _ { return none }
  rms_of(record, pairs) catch _ { panic("a fit's residuals are as small as its targets") }
}

pub proof fn a_trial_has_the_rms_of_its_fit(
  pairs: [Pair],
  convention: Convention,
  threshold: Distance,
) {
  claim if fit(pairs, convention, threshold) returns found { trial_rms(pairs) == found.rms }
  claim if fit(pairs, convention, threshold) fails _ { trial_rms(pairs) is none }
}

// The record is in the position-vector convention.
fn solve(pairs: [Pair]) -> Parameters {
  if pairs.size < 3 { fail Refusal.too_few_stations }
  if line_of(pairs, pair => pair.source) is some(found) { fail Refusal.source_on_one_line(found) }
  if line_of(pairs, pair => pair.target) is some(found) { fail Refusal.target_on_one_line(found) }
  nearest_record(horn.solve(pairs)) else fail Refusal.out_of_range
}

// Returns none unless the stations' positions in one file are all on one line.
fn line_of(pairs: [Pair], position: fn(Pair) -> Vector) -> Line? {
  positions = pairs.map(position)
  if not is_on_one_line(positions) { return none }

  (start, end) = line.ends(positions)
  start_at = positions.find(start) else panic("an end is a station")
  end_at = positions.find(end) else panic("an end is a station")
  Line {
    from: pairs[min(start_at, end_at)].id,
    to: pairs[max(start_at, end_at)].id,
    metres: (end - start).length().round().to_int() else panic("coordinates are in range"),
  }
}

// Says how well a record fits some stations, which needn't be those that it was fitted to. The
// residuals come from the rounded record, since that's what the user will apply.
internal fn measure(record: Parameters, pairs: [Pair], threshold: Distance) -> List<Residual> {
  claim if pairs.is_empty() { succeeds }
  claim if succeeds { are_residuals_of(result, pairs, record, threshold) }

  applied = Transform.of(record)
  pairs.map(pair => residual_of(pair, applied, threshold))
}

// The root mean square of the residuals' lengths, before they're rounded.
internal fn rms_of(record: Parameters, pairs: [Pair]) -> Distance {
  require not pairs.is_empty()

  applied = Transform.of(record)
  squares = pairs.sum(pair => (pair.target - applied.apply(pair.source)).length_squared())
  distance((squares / F64(pairs.size)).sqrt())
}

internal spec fn has_residuals_of(found: Fit, pairs: [Pair], threshold: Distance) -> Bool {
  are_residuals_of(found.residuals, pairs, found.record, threshold)
}

internal spec fn are_residuals_of(
  rows: [Residual],
  pairs: [Pair],
  record: Parameters,
  threshold: Distance,
) -> Bool {
  rows.size == pairs.size
    and every i, row in rows { is_residual_of(row, pairs[i], record, threshold) }
}

// It's what's left by applying the record, and is flagged exactly if that's past the threshold.
internal spec fn is_residual_of(
  residual: Residual,
  pair: Pair,
  record: Parameters,
  threshold: Distance,
) -> Bool {
  miss = pair.target - Transform.of(record).apply(pair.source)
  residual.id == pair.id
    and is_rounded(residual.x, miss.x)
    and is_rounded(residual.y, miss.y)
    and is_rounded(residual.z, miss.z)
    and is_rounded(residual.length, miss.length())
    and residual.is_outlier == (residual.length > threshold)
}

spec fn is_rounded(reported: Distance, metres: F64) -> Bool {
  Distance.from_float(metres, :half_even) == reported
}

// Rounding the scale moves the earth's surface by up to 3 mm. So the shift is worked out last, from
// the rounded scale and rotation, and makes up for that.
fn nearest_record(solution: horn.Solution) -> Parameters? {
  unshifted = Parameters {
    convention: :position_vector,
    shift: Shift { x: 0, y: 0, z: 0 },
    rotation: transform.nearest_rotation(solution.rotation),
    scale: try transform.nearest_scale(solution.factor),
  }

  shift = solution.target_centre - Transform.of(unshifted).apply(solution.source_centre)
  Parameters { ..unshifted, shift: try transform.nearest_shift(shift) }
}

fn residual_of(pair: Pair, applied: Transform, threshold: Distance) -> Residual {
  miss = pair.target - applied.apply(pair.source)
  length = distance(miss.length())
  Residual {
    id: pair.id,
    x: distance(miss.x),
    y: distance(miss.y),
    z: distance(miss.z),
    length,
    is_outlier: length > threshold,
  }
}

fn distance(metres: F64) -> Distance {
  Distance.from_float(metres, :half_even) else fail Refusal.residual_too_long
}
