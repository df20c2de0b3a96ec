// Takes stations out of a fit, one at a time, until none is flagged.
import ../datum/parameters { Convention }
import ./fit { Fit, fit, has_residuals_of, trial_rms }
import ./matching { Pair }
import ./refusal { Refusal }
import ./residuals { Distance }

const min_stations_left = 4

// `rejected` is in the order of rejection.
internal data Cleaned { fitted: Fit, rejected: List<Pair> }

internal fn fit_without_outliers(
  pairs: [Pair],
  convention: Convention,
  threshold: Distance,
) -> Cleaned {
  proved require pairs.all_distinct(pair => pair.id)

  // The result is the plain fit of the stations that weren't rejected, and flags none of them.
  claim if succeeds {
    fit(not_rejected(pairs, result.rejected), convention, threshold) returns result.fitted
      and has_residuals_of(result.fitted, not_rejected(pairs, result.rejected), threshold)
  }

  claim if succeeds {
    every row in result.fitted.residuals { not row.is_outlier and row.length <= threshold }
  }

  // No station is lost or rejected twice, and enough of them are left.
  claim if succeeds {
    is_permutation(not_rejected(pairs, result.rejected) + result.rejected, pairs)
  }

  claim if succeeds {
    left = result.fitted.residuals.size
    result.rejected.is_empty() or (left >= 4 and 2 * left > pairs.size)
  }

  // Nothing was rejected while a station that the fit can't do without had the longest residual.
  claim if succeeds {
    every count in 0..result.rejected.size {
      can_spare_the_worst(not_rejected(pairs, result.rejected[..count]), convention, threshold)
    }
  }

  // A first fit that's refused, or that flags nothing, stands.
  claim if fit(pairs, convention, threshold) fails refusal { fails refusal }
  claim if fit(pairs, convention, threshold) returns first
      and first.residuals.all(row => not row.is_outlier) {
    succeeds and result.rejected.is_empty()
  }

  var kept = copy pairs, rejected = List<Pair>()
  loop {
    invariant rejected.is_empty()
      or (fit(pairs, convention, threshold) returns first
        and first.residuals.any(row => row.is_outlier))
    invariant identical(kept[..], not_rejected(pairs, rejected))
    invariant is_permutation(kept + rejected, pairs)
    invariant rejected.is_empty() or (kept.size >= 4 and 2 * kept.size > pairs.size)
    invariant every count in 0..rejected.size {
      can_spare_the_worst(not_rejected(pairs, rejected[..count]), convention, threshold)
    }

    fitted = fit(kept, convention, threshold)
    if not fitted.residuals.any(residual => residual.is_outlier) {
      return Cleaned { fitted, rejected }
    }

    if not is_enough(kept.size - 1, pairs.size) { fail Refusal.too_many_outliers }
    at = next_to_reject(kept, fitted)
    proof reject_one(pairs, rejected, at)
    rejected.push(kept.remove(at))
  }
}

fn is_enough(left: Int, in_first_fit: Size) -> Bool {
  left >= min_stations_left and left > in_first_fit - left
}

// The fit without the station at this position.
data Trial { at: Size, rms: Distance }

// A blunder drags the fit towards itself, so the longest residual may be a good station's, and only
// breaks a tie. But if that station can't be rejected, others would go until the fit suited it.
fn next_to_reject(pairs: [Pair], fitted: Fit) -> Size {
  proved require fitted.residuals.size == pairs.size

  claim if succeeds { result < pairs.size }
  claim succeeds == every at in 0..pairs.size {
    if is_longest(fitted, at) { trial_rms(pairs.without(at)) is not none }
  }

  longest = fitted.residuals.map(residual => residual.length).max()
  var trials = List<Trial>(), needed_ids = List<Text>()
  for at in 0..pairs.size {
    invariant needed_ids.is_empty() == every done in 0..at {
      if fitted.residuals[done].length == longest { trial_rms(pairs.without(done)) is not none }
    }

    if trial_rms(pairs[..at] + pairs[at + 1..]) is some(rms) {
      trials.push(Trial { at, rms })
    } else if fitted.residuals[at].length == longest {
      needed_ids.push(pairs[at].id)
    }
  }

  if needed_ids.min() is some(id) { fail Refusal.worst_is_needed(id) }
  best = trials.min_by(
    trial => (trial.rms, -fitted.residuals[trial.at].length, pairs[trial.at].id[..])
  ) else panic("the station with the longest residual has a trial")
  best.at
}

// Whether the fit could do without any one of the stations that have its longest residual.
spec fn can_spare_the_worst(pairs: [Pair], convention: Convention, threshold: Distance) -> Bool {
  fit(pairs, convention, threshold) returns found and every at in 0..pairs.size {
    if is_longest(found, at) { trial_rms(pairs.without(at)) is not none }
  }
}

spec fn is_longest(found: Fit, at: Int) -> Bool {
  0 <= at < found.residuals.size
    and every row in found.residuals { row.length <= found.residuals[at].length }
}

internal spec fn not_rejected(pairs: [Pair], rejected: [Pair]) -> [Pair] {
  pairs.filter(pair => not rejected.any(other => other.id == pair.id))
}

proof fn reject_one(pairs: [Pair], rejected: [Pair], at: Int) {
  require 0 <= at < not_rejected(pairs, rejected).size
  require not_rejected(pairs, rejected).all_distinct(pair => pair.id)

  claim identical(
    not_rejected(pairs, rejected + [not_rejected(pairs, rejected)[at]]),
    not_rejected(pairs, rejected).without(at),
  )

  kept = not_rejected(pairs, rejected)
  filter_twice(pairs, rejected, kept[at])
}

proof fn filter_twice(pairs: [Pair], rejected: [Pair], next: Pair) {
  claim identical(
    not_rejected(pairs, rejected + [next]),
    not_rejected(pairs, rejected).filter(pair => pair.id != next.id),
  )
}
