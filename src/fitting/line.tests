import vectors { vec3 }

// A line of this length, with its middle station that far off it.
fn is_straight(length: F64, offset: F64) -> Bool {
  is_on_one_line([vec3(length / 2.0, offset, 0.0), vec3(0.0, 0.0, 0.0), vec3(length, 0.0, 0.0)])
}

test is_straight {
  0.0, 0.0         => true
  0.0, 50.0        => true
  1.0, 0.0019      => true
  1.0, 0.0021      => false
  100_000.0, 0.099 => true
  100_000.0, 0.101 => false
}

test "points of any line are on it after rounding to the millimetre" (
  direction: [i8; 3],
  steps: List<i16>,
) {
  start = vec3(3909833.0184, -147097.1376, 5020322.4787)
  step = vec3(F64(direction[0]), F64(direction[1]), F64(direction[2])) * 0.0137
  expect is_on_one_line(steps.map(n => (start + step * F64(n)).map(metres => metres.round_to(3))))
}

test "one station off the line is enough, wherever it's listed" {
  var positions = List.filled_by(100, i => vec3(F64(i), 0.0, 0.0))
  positions.insert(each(0, 50, 100), vec3(each(-5.0, 0.0, 40.0, 99.0), 0.0, 0.01))
  expect not is_on_one_line(positions)
}

fn has_one_verdict_in_every_order(positions: [Vector]) -> Bool {
  verdict = is_on_one_line(positions)
  for a in 0..4 {
    for b in 0..4 {
      for c in 0..4 {
        if a == b or a == c or b == c { continue }
        reordered = [a, b, c, 6 - a - b - c].map(i => positions[i])
        if is_on_one_line(reordered) != verdict { return false }
      }
    }
  }

  true
}

test "the order doesn't decide which of two stations is at the end" {
  // The last two are equally far from the first, and only one makes a line that's near the second.
  expect has_one_verdict_in_every_order([
    vec3(0.0, 0.001, 0.0),
    vec3(50.0, 0.003, 0.0),
    vec3(100.0, 0.0, 0.0),
    vec3(100.0, 0.002, 0.0),
  ])
}

test "the order doesn't decide which station the search for the ends starts from" {
  // Of the last two, one is farther from the first station, and the other from the second.
  expect has_one_verdict_in_every_order([
    vec3(0.0, 0.0029, 0.0),
    vec3(40.0, 0.0001, 0.0),
    vec3(100.0, 0.0009, 0.0),
    vec3(100.0, 0.0021, 0.0),
  ])
}

type Along = Int where 0 <= it <= 2
type Across = Int where 0 <= it <= 4

test "stations near the tolerance get one verdict in every order" (places: [(Along, Across); 4]) {
  positions = places.map(((along, across)) => vec3(F64(along) * 50.0, F64(across) / 1000.0, 0.0))
  expect has_one_verdict_in_every_order(positions)
}
