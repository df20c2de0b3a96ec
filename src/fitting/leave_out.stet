// Fits the stations that aren't left out, and measures the result against those that are.
pub module

import unicode
import ../datum/parameters { Convention, Parameters }
import ./fit { Distance, Fit, fit, measure }
import ./matching { Pair }
import ./rejection { Cleaned, fit_without_outliers }

pub type BadCheck = unmatched(Text) | repeated(Text)

// Returns the ids of the check stations, from the ids as they were typed.
pub fn check_ids(typed: [Text], pairs: [Pair]) -> Set<Text> {
  var ids = Set<Text>()
  for text in typed {
    id = unicode.trim(text)
    if ids.has(id) { fail BadCheck.repeated(id) }
    ids.add(id)
  }

  found = Set.of(pairs.filter(pair => ids.has(pair.id)).map(pair => pair.id))
  for id in ids {
    if not found.has(id) { fail BadCheck.unmatched(id) }
  }

  ids
}

// What to leave out: the check stations with these ids, and outliers if `rejects`.
pub data Plan { checked: Set<Text>, rejects: Bool }

// `rejected` and `checks` are the fitted record against those stations, if there are any.
pub data Outcome { fitted: Fit, rejected: Fit?, checks: Fit? }

pub fn fit_the_rest(
  take pairs: List<Pair>,
  plan: Plan,
  convention: Convention,
  threshold: Distance,
) -> Outcome {
  check_pairs = pairs.filter(pair => plan.checked.has(pair.id))
  pairs.retain(pair => not plan.checked.has(pair.id))
  cleaned = if plan.rejects {
    fit_without_outliers(pairs, convention, threshold)
  } else {
    Cleaned { fitted: fit(pairs, convention, threshold), rejected: [] }
  }

  Cleaned { fitted, rejected } = take cleaned
  record = fitted.record
  Outcome {
    fitted,
    rejected: measure_any(record, rejected, threshold),
    checks: measure_any(record, check_pairs, threshold),
  }
}

fn measure_any(record: Parameters, pairs: [Pair], threshold: Distance) -> Fit? {
  if pairs.is_empty() { none } else { measure(record, pairs, threshold) }
}
