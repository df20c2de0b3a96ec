// Fits the stations that aren't left out, and measures the result against those that are.
pub module

import unicode
import ../datum/parameters { Convention, Parameters }
import ./fit { Fit, fit }
import ./matching { Pair }
import ./rejection { Cleaned, fit_without_outliers, not_rejected }
import ./residuals { Distance, Residual, are_residuals_of, is_residual_of, measure, rms_of }

pub type BadCheck = unmatched(Text) | repeated(Text)

// Returns the ids of the check stations, from the ids as they were typed.
pub fn check_ids(typed: [Text], pairs: [Pair]) -> Set<Text> {
  claim if succeeds {
    result.size == typed.size and every id: Text {
      result.has(id) == typed.any(text => unicode.trim(text) == id)
    }
  }

  claim if succeeds {
    every id in result { pairs.any(pair => pair.id == id) }
  }

  var ids = Set<Text>()
  for text in typed {
    id = unicode.trim(text)
    if ids.has(id) { fail BadCheck.repeated(id) }
    ids.add(id)
  }

  found = Set.of(pairs.filter(pair => ids.has(pair.id)).map(pair => pair.id))
  for id in ids {
    if not found.has(id) { fail BadCheck.unmatched(id) }
  }

  ids
}

// What to leave out: the check stations with these ids, and outliers if `rejects`.
pub data Plan { checked: Set<Text>, rejects: Bool }

// Every residual is from the fitted record.
pub data Outcome {
  fitted: Fit,
  was_rejection_asked: Bool,
  rejected: List<Residual>,  // in the order of rejection
  checks: List<Residual>,    // in the source's order
  check_rms: Distance?,      // none if there are no checks to take the mean of
}

pub fn fit_the_rest(
  take pairs: List<Pair>,
  plan: Plan,
  convention: Convention,
  threshold: Distance,
) -> Outcome {
  proved require pairs.all_distinct(pair => pair.id)

  // A station that's left out has no pull. The fit is the plain one of the others, in their order.
  claim if succeeds {
    fit(
      not_left_out(pairs, plan.checked, result.rejected),
      convention,
      threshold,
    ) returns result.fitted
  }

  // Rejection leaves no flagged station in the fit, and only happens if it was asked for.
  claim if succeeds and plan.rejects {
    every row in result.fitted.residuals { not row.is_outlier and row.length <= threshold }
  }

  claim if succeeds and not plan.rejects { result.rejected.is_empty() }
  claim if succeeds { result.was_rejection_asked == plan.rejects }

  // Each station is in exactly one table, and no other id is in any.
  claim if succeeds {
    every id: Text {
      row_count(result.fitted.residuals, id)
          + row_count(result.rejected, id)
          + row_count(result.checks, id)
        == Int(pairs.any(pair => pair.id == id))
    }
  }

  // The last table has just the check stations, in order, with what the fitted record leaves.
  claim if succeeds {
    are_residuals_of(
      result.checks,
      checks_among(pairs, plan.checked),
      result.fitted.record,
      threshold,
    )
  }

  claim if succeeds { (result.check_rms is none) == result.checks.is_empty() }

  // A rejected station's residual comes from the fitted record too.
  claim if succeeds {
    has_rows_from(result.rejected, pairs, result.fitted.record, threshold)
  }

  // A refusal of the first fit stands, and there's no other unless something is to be left out.
  claim if fit(not_checks(pairs, plan.checked), convention, threshold) fails refusal {
    fails refusal
  }

  claim if fails and not plan.rejects and plan.checked.is_empty() {
    fit(pairs, convention, threshold) fails _
  }

  check_pairs = split_off_checks(edit pairs, plan.checked)
  cleaned = if plan.rejects {
    fit_without_outliers(pairs, convention, threshold)
  } else {
    Cleaned { fitted: fit(pairs, convention, threshold), rejected: [] }
  }

  Cleaned { fitted, rejected } = take cleaned
  spec kept = not_rejected(pairs, rejected)
  prove if not plan.rejects { identical(kept, pairs[..]) }
  proof same_ids(fitted.residuals, kept)
  record = fitted.record
  outcome = Outcome {
    fitted,
    was_rejection_asked: plan.rejects,
    rejected: measure(record, rejected, threshold),
    checks: measure(record, check_pairs, threshold),
    check_rms: if check_pairs.is_empty() { none } else { rms_of(record, check_pairs) },
  }

  proof same_ids(outcome.rejected, rejected)
  proof same_ids(outcome.checks, check_pairs)
  proof same_stations_stay(old pairs, plan.checked, rejected, outcome.rejected)
  proof counts_add_up(old pairs, plan.checked, kept, rejected)
  proof rejected_are_stations(old pairs, plan.checked, kept, rejected)

  outcome
}

fn split_off_checks(edit pairs: List<Pair>, checked: Set<Text>) -> List<Pair> {
  claim identical(result[..], checks_among(old pairs, checked))
  claim identical(pairs[..], not_checks(old pairs, checked))
  claim if checked.is_empty() { result.is_empty() and identical(pairs, old pairs) }

  check_pairs = pairs.filter(pair => checked.has(pair.id))
  pairs.retain(pair => not checked.has(pair.id))
  check_pairs
}

spec fn checks_among(pairs: [Pair], checked: Set<Text>) -> [Pair] {
  pairs.filter(pair => checked.has(pair.id))
}

spec fn not_checks(pairs: [Pair], checked: Set<Text>) -> [Pair] {
  pairs.filter(pair => not checked.has(pair.id))
}

spec fn not_left_out(pairs: [Pair], checked: Set<Text>, rejected: [Residual]) -> [Pair] {
  pairs.filter(pair => not checked.has(pair.id) and row_count(rejected, pair.id) == 0)
}

spec fn id_count(pairs: [Pair], id: Text) -> Int { pairs.count(pair => pair.id == id) }

spec fn row_count(rows: [Residual], id: Text) -> Int { rows.count(row => row.id == id) }

spec fn has_rows_from(
  rows: [Residual],
  pairs: [Pair],
  record: Parameters,
  threshold: Distance,
) -> Bool {
  every row in rows {
    any pair in pairs { is_residual_of(row, pair, record, threshold) }
  }
}

proof fn same_ids(rows: [Residual], pairs: [Pair]) {
  require rows.size == pairs.size, every i, row in rows { row.id == pairs[i].id }

  claim every id: Text { row_count(rows, id) == id_count(pairs, id) }
}

proof fn same_stations_stay(pairs: [Pair], checked: Set<Text>, rejected: [Pair], rows: [Residual]) {
  require every id: Text { row_count(rows, id) == id_count(rejected, id) }

  claim identical(
    not_left_out(pairs, checked, rows),
    not_rejected(not_checks(pairs, checked), rejected),
  )
}

proof fn counts_add_up(pairs: [Pair], checked: Set<Text>, kept: [Pair], rejected: [Pair]) {
  require pairs.all_distinct(pair => pair.id)
  require is_permutation(kept + rejected, not_checks(pairs, checked))

  claim every id: Text {
    id_count(kept, id) + id_count(rejected, id) + id_count(checks_among(pairs, checked), id)
      == Int(pairs.any(pair => pair.id == id))
  }
}

proof fn rejected_are_stations(pairs: [Pair], checked: Set<Text>, kept: [Pair], rejected: [Pair]) {
  require is_permutation(kept + rejected, not_checks(pairs, checked))

  claim every pair in rejected {
    any other in pairs { identical(other, pair) }
  }
}
