import vectors { vec3 }
import ../datum/stations { Vector }

// A station on a sloping plane, which has this error in its target.
fn station(id: Str, north: F64, east: F64, error: Vector = Vector.zero()) -> Pair {
  source = vec3(3_900_000.0 + north * 0.8, east, 5_000_000.0 - north * 0.6)
  Pair { id, source, target: source + vec3(100.0, -50.0, 25.0) + error }
}

fn corners() -> List<Pair> {
  [
    station("A", -1000.0, -1000.0),
    station("B", -1000.0, 1000.0),
    station("C", 1000.0, -1000.0),
    station("D", 1000.0, 1000.0),
  ]
}

fn rejected_ids(pairs: [Pair], threshold: Distance = 0.05) -> List<Text> {
  fit_without_outliers(pairs, :position_vector, threshold).rejected.map(pair => pair.id)
}

test "a far blunder is rejected, though it isn't flagged and other stations are" {
  pairs = corners() + [station("E", 0.0, 20_000.0, vec3(0.9, 0.0, 1.2))]
  first = fit(pairs, :position_vector, 0.05).residuals
  expect first[0].is_outlier and not first[4].is_outlier
  expect rejected_ids(pairs) == ["E"]
}

test "a tie in both the RMS and the residual goes to the id that's first by bytes" {
  (first, second) = each(("P", "Q"), ("Z", "a"), ("10", "9"), ("z", "Å"), ("P", "P1"))
  (west, east) = each((first, second), (second, first))
  pairs = corners() + [
    station(west, 0.0, -3000.0, vec3(0.0, -0.5, 0.0)),
    station(east, 0.0, 3000.0, vec3(0.0, 0.5, 0.0)),
  ]
  expect rejected_ids(pairs, 0.02) == [first, second]
}

test "a tie in the printed RMS goes to the longer residual, whichever RMS is really lower" {
  // Q is farther out, so it hides more of its error. Its trial is lower, but by under 0.1 mm.
  pairs = corners() + [
    station("Q", 0.0, 3000.0, vec3(0.0, 0.5, 0.0)),
    station("R", 0.0, -2000.0, vec3(0.0, -0.4291, 0.0)),
  ]
  expect trial_rms(pairs[..5]) == trial_rms(pairs[..4] + pairs[5..])
  expect rejected_ids(pairs, 0.02) == ["R", "Q"]
}

test "a station isn't rejected if the rest would be on one line" {
  var pairs = List.filled_by(5, i => station("L{i}", 0.0, 1000.0 * F64(i)))
  pairs.push(station("off", 2000.0, 2000.0, vec3(0.8, 0.0, -0.6)))
  expect rejected_ids(pairs) fails :worst_is_needed("off")
}

// P alone is off the sources' line, and Q alone is off the targets'. They mirror each other.
fn needed_twins(p: Str, q: Str) -> List<Pair> {
  List.filled_by(5, i => station("L{i}", 0.0, 20.0 * F64(i - 2)))
    + [station(p, 0.5, 0.0, vec3(-0.4, 0.0, 0.3)), station(q, 0.0, 0.0, vec3(0.4, 0.0, -0.3))]
}

test "of several longest residuals that the fit can't do without, the first by bytes is named" {
  (first, second) = each(("P", "Q"), ("Z", "a"), ("10", "9"), ("z", "Å"))
  pairs = each(needed_twins(first, second), needed_twins(second, first))
  residuals = fit(pairs, :position_vector, 0.05).residuals
  expect residuals[5].length == residuals[6].length
  expect rejected_ids(pairs) fails :worst_is_needed(first)
}

test "a station that the fit can't do without is noticed after other rejections too" {
  var pairs = List.filled_by(8, i => station("L{i}", 0.0, 100.0 * F64(i)))
  pairs.push(station("side", 800.0, 350.0, vec3(0.16, 0.0, -0.12)))
  pairs.push(station("wild", 800.0, 0.0, vec3(0.0, 50.0, 0.0)))
  expect rejected_ids(pairs) fails :worst_is_needed("side")
}

test "a rejection leaves at least four stations, and more than half" {
  (good, bad, is_fitted) =
    each((3, 1, false), (4, 1, true), (4, 3, true), (4, 4, false), (5, 4, true), (5, 5, false))
  var pairs = copy (corners() + [station("E", 0.0, 0.0)])[..good]
  for i in 0..bad {
    error = vec3(0.0, 256.0 / 4.0.powi(i), 0.0)
    pairs.push(station("X{i}", 100.0 * F64(i), 300.0, error))
  }

  if is_fitted {
    expect rejected_ids(pairs) == List.filled_by(bad, i => "X{i}")
  } else {
    expect rejected_ids(pairs) fails :too_many_outliers
  }
}

test "a first fit that flags nothing is the result, and one that's refused stays refused" {
  expect rejected_ids(corners()[..3]).is_empty()
  expect rejected_ids(corners()[..2]) fails :too_few_stations
  line = List.filled_by(6, i => station("L{i}", 0.0, 1000.0 * F64(i)))
  expect rejected_ids(line) fails :source_on_one_line(_)
}
