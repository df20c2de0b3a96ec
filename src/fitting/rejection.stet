// Takes stations out of a fit, one at a time, until none is flagged.
import ../datum/parameters { Convention }
import ./fit { Distance, Fit, Refusal, fit, trial_rms }
import ./matching { Pair }

const min_stations_left = 4

// `rejected` is in the order of rejection.
internal data Cleaned { fitted: Fit, rejected: List<Pair> }

internal fn fit_without_outliers(
  pairs: [Pair],
  convention: Convention,
  threshold: Distance,
) -> Cleaned {
  var kept = copy pairs, rejected = List<Pair>()
  loop {
    fitted = fit(kept, convention, threshold)
    if not fitted.residuals.any(residual => residual.is_outlier) {
      return Cleaned { fitted, rejected }
    }

    if not is_enough(kept.size - 1, pairs.size) { fail Refusal.too_many_outliers }
    at = next_to_reject(kept, fitted) else fail Refusal.too_many_outliers
    rejected.push(kept.remove(at))
  }
}

fn is_enough(left: Int, in_first_fit: Size) -> Bool {
  left >= min_stations_left and left > in_first_fit - left
}

// The fit without the station at this position.
data Trial { at: Size, rms: Distance }

// Returns none if the fit would be refused without any one of them. A blunder drags the fit towards
// itself, so the station with the longest residual is often a good one.
fn next_to_reject(pairs: [Pair], fitted: Fit) -> Size? {
  var trials = List<Trial>()
  for at in 0..pairs.size {
    if trial_rms(pairs[..at] + pairs[at + 1..]) is some(rms) { trials.push(Trial { at, rms }) }
  }

  best = try trials.min_by(
    trial => (trial.rms, -fitted.residuals[trial.at].length, pairs[trial.at].id[..])
  )
  best.at
}
