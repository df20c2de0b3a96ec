import vectors { vec3 }
import ../datum/stations { Vector }
import ./refusal { Refusal }

fn named(ids: [Str]) -> List<Pair> {
  ids.map(id => Pair { id, source: Vector.zero(), target: Vector.zero() })
}

fn ids_of(rows: [Residual]) -> List<Text> { rows.map(row => row.id) }

test "a check id is compared exactly, apart from the spaces around it" {
  pairs = named(["A", "b", "01", "Old Mill"])
  expect check_ids([" Old Mill\t", "A"], pairs) == Set.of(["A", "Old Mill"])
  expect check_ids(["A", "b", " A"], pairs) fails :repeated("A")
  id: Text = each("B", "1", "Old", "A,b", "")
  expect check_ids(["A", id], pairs) fails :unmatched(id)
}

test "where a check station is makes no difference to the fit" (
  source: [i32; 3],
  target: [i32; 3],
) {
  corners = [vec3(900.0, 0.0, 0.0), vec3(0.0, 800.0, 0.0), vec3(0.0, 0.0, 700.0)]
  kept = List.filled_by(3, i => Pair {
    id: "S{i}",
    source: corners[i],
    target: corners[i] + vec3(0.01, 0.02, 0.03) * F64(i),
  })

  var pairs = copy kept
  pairs.insert(each(0..4), Pair {
    id: "K",
    source: vec3(F64(source[0]), F64(source[1]), F64(source[2])) / 3.0,
    target: vec3(F64(target[0]), F64(target[1]), F64(target[2])) / 3.0,
  })

  plan = Plan { checked: Set.of(["K"]), rejects: each(false, true) }
  outcome = fit_the_rest(pairs, plan, :position_vector, 0.05)
  expect outcome.fitted == fit(kept, :position_vector, 0.05)
  expect ids_of(outcome.checks) == ["K"]
}

// Stations on a small grid, so that lines, ties and shared spots are common.
type Step = Int where -2 <= it <= 2
type Role = good | good_too | noisy | blunder | check
data Drawn { north: Step, east: Step, error: [Step; 3], role: Role }
type Network = List<Drawn> where it.size <= 12

fn Drawn.pair(self, id: Str) -> Pair {
  metres = match @role {
    :good | :good_too => 0.0
    :noisy => 0.01
    :blunder | :check => 0.25
  }

  source =
    vec3(3_900_000.0 + F64(@north) * 800.0, F64(@east) * 1000.0, 5_000_000.0 - F64(@north) * 600.0)
  error = vec3(F64(@error[0]), F64(@error[1]), F64(@error[2])) * metres
  Pair { id, source, target: source + vec3(100.0, -50.0, 25.0) + error }
}

// The rule for --reject, as README.md gives it under "Leaving stations out", with a whole fit for
// each trial. Returns the last fit and the rejected ids.
fn model(first: [Pair], convention: Convention, threshold: Distance) -> (Fit, List<Text>) {
  var rejected = List<Text>()
  loop {
    current = fit(first.filter(pair => not rejected.has(pair.id)), convention, threshold)
    if current.residuals.all(row => row.length <= threshold) { return (current, rejected) }

    var ranked = List<(Distance, Distance, List<u8>)>()
    for row in current.residuals.sorted_by(row => copy row.id.bytes) {
      others = first.filter(pair => pair.id != row.id and not rejected.has(pair.id))
      if others.size < 4 or others.size * 2 <= first.size { fail Refusal.too_many_outliers }
      trial = fit(others, convention, threshold) catch _ {
        if current.residuals.any(other => other.length > row.length) { continue }
        fail Refusal.worst_is_needed(row.id)
      }

      ranked.push((trial.rms, -row.length, copy row.id.bytes))
    }

    ranked.sort()
    rejected.push(ranked[0].2.utf8_lossy())
  }
}

fn expect_as_modelled(network: [Drawn], convention: Convention, threshold_steps: u8) {
  // The ids sort in another order than the stations are listed in.
  pairs = List.filled_by(network.size, i => network[i].pair("S{i * 5 % 12}"))
  checks = List
    .filled_by(network.size, i => i)
    .filter(i => network[i].role == :check)
    .map(i => pairs[i].id)
  threshold = Distance.units(Int(threshold_steps) * 10)
  plan = Plan { checked: Set.of(checks), rejects: true }
  (fitted, rejected) = model(
    pairs.filter(pair => not checks.has(pair.id)),
    convention,
    threshold,
  ) catch expected {
    expect fit_the_rest(pairs, plan, convention, threshold) fails expected
    return
  }

  outcome = fit_the_rest(pairs, plan, convention, threshold)
  expect outcome.fitted == fitted
  expect (ids_of(outcome.rejected), ids_of(outcome.checks)) == (rejected, checks)
}

test "rejection agrees with a plain model" (
  network: Network,
  convention: Convention,
  threshold_steps: u8,
) {
  expect_as_modelled(network, convention, threshold_steps)
}

test "rejection agrees with the model when all but one station are on a line" (
  line: [Drawn; 8],
  side: Drawn,
  threshold_steps: u8,
) {
  network = line.map(station => Drawn { ..station, north: 0 }) + [Drawn { ..side, north: 1 }]
  expect_as_modelled(network, :position_vector, threshold_steps)
}
