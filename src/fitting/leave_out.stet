// Fits the stations that aren't left out, and measures the result against those that are.
pub module

import unicode
import ../datum/parameters { Convention }
import ./fit { Distance, Fit, fit, measure }
import ./matching { Pair }

pub type BadCheck = unmatched(Text) | repeated(Text)

// Returns the ids of the check stations, from the ids as they were typed.
pub fn check_ids(typed: [Text], pairs: [Pair]) -> Set<Text> {
  var ids = Set<Text>()
  for text in typed {
    id = unicode.trim(text)
    if ids.has(id) { fail BadCheck.repeated(id) }
    ids.add(id)
  }

  found = Set.of(pairs.filter(pair => ids.has(pair.id)).map(pair => pair.id))
  for id in ids {
    if not found.has(id) { fail BadCheck.unmatched(id) }
  }

  ids
}

// `checks` is the fitted record against the check stations, if there are any.
pub data Outcome { fitted: Fit, checks: Fit? }

pub fn fit_the_rest(
  take pairs: List<Pair>,
  checked: Set<Text>,
  convention: Convention,
  threshold: Distance,
) -> Outcome {
  check_pairs = pairs.filter(pair => checked.has(pair.id))
  pairs.retain(pair => not checked.has(pair.id))
  fitted = fit(pairs, convention, threshold)
  Outcome {
    fitted,
    checks: if check_pairs.is_empty() {
      none
    } else {
      measure(fitted.record, check_pairs, threshold)
    },
  }
}
