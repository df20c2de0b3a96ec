import vectors { vec3 }

test "a quarter turn and a doubling are found from three stations" {
  found = solve([
    Pair { id: "A", source: vec3(0.0, 0.0, 0.0), target: vec3(10.0, 0.0, 0.0) },
    Pair { id: "B", source: vec3(3.0, 0.0, 0.0), target: vec3(10.0, 6.0, 0.0) },
    Pair { id: "C", source: vec3(0.0, 6.0, 0.0), target: vec3(-2.0, 0.0, 0.0) },
  ])
  expect (found.rotation.rotate(vec3(1.0, 2.0, 3.0)) - vec3(-2.0, 1.0, 3.0)).length() < 1e-14
  expect (found.factor - 2.0).abs() < 1e-14
  expect found.source_centre == vec3(1.0, 2.0, 0.0) and found.target_centre == vec3(6.0, 2.0, 0.0)
}

fn vector(parts: [i8; 3]) -> Vector { vec3(F64(parts[0]), F64(parts[1]), F64(parts[2])) }

fn squared_error(solution: Solution, pairs: [Pair]) -> F64 {
  pairs.sum(pair => {
    moved = solution.rotation.rotate(pair.source - solution.source_centre) * solution.factor
    (solution.target_centre + moved - pair.target).length_squared()
  })
}

// The targets are unrelated to the sources, so the rotations are of every size, and nothing fits.
test "no other rotation, scale or shift fits better" (
  rows: List<([i8; 3], [i8; 3])>,
  turn: [i8; 3],
) {
  var pairs =
    rows.map(((source, target)) => Pair { id: "", source: vector(source), target: vector(target) })
  pairs.push(Pair { id: "", source: vec3(0.5, 0.0, 0.0), target: vec3(1.0, 2.0, 3.0) })
  pairs.push(Pair { id: "", source: vec3(0.0, 0.5, 0.0), target: vec3(3.0, 1.0, 2.0) })
  best = solve(pairs)
  least = squared_error(best, pairs) - 1e-7
  for size in [0.02, -0.02, 1e-4, -1e-4] {
    step = vector(turn) * size
    rotation = Quat.from_rotation_vector(step).times(best.rotation)
    expect squared_error(Solution { ..best, rotation }, pairs) >= least
    expect squared_error(Solution { ..best, factor: best.factor + size }, pairs) >= least
    expect squared_error(Solution { ..best, target_centre: best.target_centre + step }, pairs)
      >= least
  }
}
