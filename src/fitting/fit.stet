// Fits a parameter record to paired stations.
pub module

import ../datum/parameters { Convention, Parameters, Shift }
import ../datum/transform { Transform }
import ./horn
import ./line { is_on_one_line, line_through }
import ./matching { Pair }
import ./refusal { Refusal }
import ./residuals { Distance, Residual, are_residuals_of, measure, rms_of }

// `rms` is the root mean square of the residuals' lengths.
pub data Fit { record: Parameters, residuals: List<Residual>, rms: Distance }

pub fn fit(pairs: [Pair], convention: Convention, threshold: Distance) -> Fit {
  claim (fails Refusal.too_few_stations) == (pairs.size < 3)
  claim if succeeds {
    not is_on_one_line(pairs.map(pair => pair.source))
      and not is_on_one_line(pairs.map(pair => pair.target))
  }

  // It says that stations are on one line exactly if they are, and names the right file.
  claim (fails Refusal.source_on_one_line(_))
    == (pairs.size >= 3 and is_on_one_line(pairs.map(pair => pair.source)))
  claim (fails Refusal.target_on_one_line(_))
    == (pairs.size >= 3
      and not is_on_one_line(pairs.map(pair => pair.source))
      and is_on_one_line(pairs.map(pair => pair.target)))

  claim if succeeds { result.record.convention == convention }

  // The record is the solution for all of the stations. The convention only changes how it's
  // written, and not where it moves them, and the threshold changes nothing.
  claim if succeeds {
    nearest_record(horn.solve(pairs)) is some(solved)
      and identical(Transform.of(result.record), Transform.of(solved))
  }

  claim if fails Refusal.out_of_range { nearest_record(horn.solve(pairs)) is none }

  // Each station has the residual that the returned record leaves, with its flag.
  claim if succeeds { has_residuals_of(result, pairs, threshold) }

  record = solve(pairs).in_convention(convention)
  (residuals, rms) = (measure(record, pairs, threshold), rms_of(record, pairs)) catch _ {
    panic("a fit's residuals are as small as its targets")
  }

  Fit { record, residuals, rms }
}

// Returns the RMS that `fit` would give, without the cost of rounding each residual. Returns none
// if `fit` would refuse.
internal fn trial_rms(pairs: [Pair]) -> Distance? {
  record = solve(pairs) catch _ { return none }
  rms_of(record, pairs) catch _ { panic("a fit's residuals are as small as its targets") }
}

pub proof fn a_trial_has_the_rms_of_its_fit(
  pairs: [Pair],
  convention: Convention,
  threshold: Distance,
) {
  claim if fit(pairs, convention, threshold) returns found { trial_rms(pairs) == found.rms }
  claim if fit(pairs, convention, threshold) fails _ { trial_rms(pairs) is none }
}

// The record is in the position-vector convention.
fn solve(pairs: [Pair]) -> Parameters {
  if pairs.size < 3 { fail Refusal.too_few_stations }
  if line_through(pairs, pair => pair.source) is some(found) {
    fail Refusal.source_on_one_line(found)
  }

  if line_through(pairs, pair => pair.target) is some(found) {
    fail Refusal.target_on_one_line(found)
  }

  nearest_record(horn.solve(pairs)) else fail Refusal.out_of_range
}

internal spec fn has_residuals_of(found: Fit, pairs: [Pair], threshold: Distance) -> Bool {
  are_residuals_of(found.residuals, pairs, found.record, threshold)
}

// Rounding the scale moves the earth's surface by up to 3 mm. So the shift is worked out last, from
// the rounded scale and rotation, and makes up for that.
fn nearest_record(solution: horn.Solution) -> Parameters? {
  unshifted = Parameters {
    convention: :position_vector,
    shift: Shift { x: 0, y: 0, z: 0 },
    rotation: transform.nearest_rotation(solution.rotation),
    scale: try transform.nearest_scale(solution.factor),
  }

  shift = solution.target_centre - Transform.of(unshifted).apply(solution.source_centre)
  Parameters { ..unshifted, shift: try transform.nearest_shift(shift) }
}
