import vectors { vec3 }

// A line of this length, with its middle station that far off it.
fn is_straight(length: F64, offset: F64) -> Bool {
  is_on_one_line([vec3(length / 2.0, offset, 0.0), vec3(0.0, 0.0, 0.0), vec3(length, 0.0, 0.0)])
}

test is_straight {
  0.0, 0.0        => true
  0.0, 50.0       => true
  1.0, 0.019      => true
  1.0, 0.021      => false
  100_000.0, 9.9  => true
  100_000.0, 10.1 => false
}

test "points of any line are on it after rounding to the millimetre" (
  direction: [i8; 3],
  steps: List<i16>,
) {
  start = vec3(3909833.0184, -147097.1376, 5020322.4787)
  step = vec3(F64(direction[0]), F64(direction[1]), F64(direction[2])) * 0.0137
  expect is_on_one_line(steps.map(n => (start + step * F64(n)).map(metres => metres.round_to(3))))
}

type LineMetres = Int where 1 <= it <= 1_000_000

// Returns both ends of a straight line, and a station at each of these shares of the way along it.
fn stations_along(start: [i32; 3], direction: [i8; 3], length: F64, shares: [u8]) -> List<Vector> {
  origin = vec3(F64(start[0]), F64(start[1]), F64(start[2])) * 0.00297
  heading = vec3(F64(direction[0]), F64(direction[1]), F64(direction[2])).normalize()
    else vec3(1.0, 0.0, 0.0)
  span = heading * length
  shares.map(share => origin + span * F64(share) / 255.0) + [origin, origin + span]
}

test "a line of a metre or more is found after rounding to the centimetre" (
  start: [i32; 3],
  direction: [i8; 3],
  drawn_length: LineMetres,
  shares: List<u8>,
) {
  length = each(1.0, 30.0, 200.0, 1000.0, F64(drawn_length))
  positions = stations_along(start, direction, length, shares)
    .map(position => position.map(metres => metres.round_to(2)))
  expect is_on_one_line(positions) and is_on_one_line(positions.reversed())
}

// Drawn coordinates seldom round this badly: by 5 mm on every axis, with the ends going one way and
// the stations between them the other.
test "a line is found after the worst that rounding to the centimetre can do" (
  start: [i32; 3],
  direction: [i8; 3],
  shares: List<u8>,
) {
  error = vec3(0.005, each(0.005, -0.005), each(0.005, -0.005))
  var positions = stations_along(start, direction, each(1.0, 200.0), shares)
  for i, edit position in positions {
    position += if i < shares.size { error } else { -error }
  }

  expect is_on_one_line(positions) and is_on_one_line(positions.reversed())
}

test "one station off the line is enough, wherever it's listed" {
  var positions = List.filled_by(100, i => vec3(F64(i), 0.0, 0.0))
  positions.insert(each(0, 50, 100), vec3(each(-5.0, 0.0, 40.0, 99.0), 0.0, 0.1))
  expect not is_on_one_line(positions)
}

fn has_one_verdict_in_every_order(positions: [Vector]) -> Bool {
  verdict = is_on_one_line(positions)
  for a in 0..4 {
    for b in 0..4 {
      for c in 0..4 {
        if a == b or a == c or b == c { continue }
        reordered = [a, b, c, 6 - a - b - c].map(i => positions[i])
        if is_on_one_line(reordered) != verdict { return false }
      }
    }
  }

  true
}

test "the order doesn't decide which of two stations is at the end" {
  // The last two are equally far from the first, and only one makes a line that's near the second.
  expect has_one_verdict_in_every_order([
    vec3(0.0, 0.01, 0.0),
    vec3(50.0, 0.03, 0.0),
    vec3(100.0, 0.0, 0.0),
    vec3(100.0, 0.02, 0.0),
  ])
}

test "the order doesn't decide which station the search for the ends starts from" {
  // Of the last two, one is farther from the first station, and the other from the second.
  expect has_one_verdict_in_every_order([
    vec3(0.0, 0.029, 0.0),
    vec3(40.0, 0.001, 0.0),
    vec3(100.0, 0.009, 0.0),
    vec3(100.0, 0.021, 0.0),
  ])
}

type Along = Int where 0 <= it <= 2
type Across = Int where 0 <= it <= 4

test "stations near the tolerance get one verdict in every order" (places: [(Along, Across); 4]) {
  positions = places.map(((along, across)) => vec3(F64(along) * 50.0, F64(across) / 100.0, 0.0))
  expect has_one_verdict_in_every_order(positions)
}

// The tests below judge by the height of a triangle, and not by the program's formula. Their points
// are in whole tenths of a millimetre, so a triangle's area loses nothing to cancellation.
type Point = [Int; 3]

fn length_of(parts: Point) -> F64 { vec3(F64(parts[0]), F64(parts[1]), F64(parts[2])).length() }
fn between(a: Point, b: Point) -> Point { [b[0] - a[0], b[1] - a[1], b[2] - a[2]] }

fn longest_side(a: Point, b: Point, c: Point) -> F64 {
  max(length_of(between(a, b)), max(length_of(between(b, c)), length_of(between(c, a))))
}

// Returns the height over the longest side, which is the width of the narrowest strip around it.
fn height(a: Point, b: Point, c: Point) -> F64 {
  (u, v) = (between(a, b), between(a, c))
  twice_area =
    length_of([u[1] * v[2] - u[2] * v[1], u[2] * v[0] - u[0] * v[2], u[0] * v[1] - u[1] * v[0]])
  if twice_area == 0.0 { 0.0 } else { twice_area / longest_side(a, b, c) }
}

fn tolerance_for(length: F64) -> F64 { max(200.0, length / 1e4) }

// A station is some steps along a line, and then a little off it on each axis.
data Place { steps: i8, offset: [i8; 3] }

// The networks run from a few centimetres across to about 50 km.
table Spacing | step: Int | offset: Int {
  huddled     | 10        | 10
  short       | 100       | 10
  long        | 10_000    | 800
}

fn points_near_line(direction: [i8; 3], spacing: Spacing, places: [Place]) -> List<Point> {
  places.map(place => {
    var point: Point = [39_098_330_180, -1_470_971_380, 50_203_224_790]
    for axis in 0..3 {
      point[axis] += Int(direction[axis]) * Int(place.steps) * spacing.step
        + Int(place.offset[axis]) * spacing.offset
    }

    point
  })
}

fn in_metres(points: [Point]) -> List<Vector> {
  points.map(point => vec3(F64(point[0]), F64(point[1]), F64(point[2])) / 1e4)
}

test "three stations are on one line just if their triangle is within the tolerance" (
  direction: [i8; 3],
  spacing: Spacing,
  places: [Place; 3],
) {
  points = points_near_line(direction, spacing, places)
  [a, b, c] = points else panic("there are three")
  excess = height(a, b, c) - tolerance_for(longest_side(a, b, c))

  // A float holds these coordinates to a nanometre, so a height within 0.1 µm may go either way.
  if excess.abs() > 0.001 { expect is_on_one_line(in_metres(points)) == (excess < 0.0) }
}

test "stations that no line comes near are never on one" (
  direction: [i8; 3],
  spacing: Spacing,
  places: [Place; 6],
) {
  points = points_near_line(direction, spacing, places)
  var widest = 0.0, longest = 0.0
  for a in points {
    for b in points {
      for c in points {
        widest = max(widest, height(a, b, c))
        longest = max(longest, longest_side(a, b, c))
      }
    }
  }

  // If every station were near some line, each triangle would fit in a strip of twice the
  // tolerance.
  if widest > 2.0 * tolerance_for(longest) + 0.001 { expect not is_on_one_line(in_metres(points)) }
}

test "a line is found at any length, out to the largest coordinates" (
  start: [i8; 3],
  direction: [i8; 3],
  steps: List<i8>,
) {
  spacing = each(1e-6, 1e-3, 1.0, 1e3, 3e4)
  origin = vec3(F64(start[0]), F64(start[1]), F64(start[2])) * 3.9e6
  step = vec3(F64(direction[0]), F64(direction[1]), F64(direction[2])) * spacing
  expect is_on_one_line(steps.map(n => origin + step * F64(n)))
}
