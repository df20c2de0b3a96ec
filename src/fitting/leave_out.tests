import vectors { vec3 }
import ../datum/stations { Vector }

fn named(ids: [Str]) -> List<Pair> {
  ids.map(id => Pair { id, source: Vector.zero(), target: Vector.zero() })
}

test "a check id is compared exactly, apart from the spaces around it" {
  pairs = named(["A", "b", "01", "Old Mill"])
  expect check_ids([" Old Mill\t", "A"], pairs) == Set.of(["A", "Old Mill"])
  expect check_ids(["A", "b", " A"], pairs) fails :repeated("A")
  id: Text = each("B", "1", "Old", "A,b", "")
  expect check_ids(["A", id], pairs) fails :unmatched(id)
}

test "where a check station is makes no difference to the fit" (
  source: [i32; 3],
  target: [i32; 3],
) {
  corners = [vec3(900.0, 0.0, 0.0), vec3(0.0, 800.0, 0.0), vec3(0.0, 0.0, 700.0)]
  kept = List.filled_by(3, i => Pair {
    id: "S{i}",
    source: corners[i],
    target: corners[i] + vec3(0.01, 0.02, 0.03) * F64(i),
  })

  var pairs = copy kept
  pairs.insert(each(0..4), Pair {
    id: "K",
    source: vec3(F64(source[0]), F64(source[1]), F64(source[2])) / 3.0,
    target: vec3(F64(target[0]), F64(target[1]), F64(target[2])) / 3.0,
  })

  plan = Plan { checked: Set.of(["K"]), rejects: each(false, true) }
  outcome = fit_the_rest(pairs, plan, :position_vector, 0.05)
  expect outcome.fitted == fit(kept, :position_vector, 0.05)
  expect outcome.checks is some(checks) and checks.residuals.map(row => row.id) == ["K"]
}
