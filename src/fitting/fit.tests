import math { pi }
import vectors { vec3 }
import ../datum/parameters { Rotation }
import ../datum/stations { Vector }
import ./line { Line }

// Five stations across Great Britain.
pub const network: List<Vector> = [
  vec3(3909833.018, -147097.138, 5020322.479),
  vec3(4089702.080, -451491.239, 4857303.232),
  vec3(3579685.565, -199451.215, 5257665.437),
  vec3(3790644.900, -110149.210, 5111482.970),
  vec3(3427172.012, -223650.441, 5356427.813),
]

// Applies a record by Rodrigues' formula, with no quaternion and none of the program's code.
fn model(record: Parameters, position: Vector) -> Vector {
  sign = if record.convention == :position_vector { 1.0 } else { -1.0 }
  turn = vec3(F64(record.rotation.x), F64(record.rotation.y), F64(record.rotation.z))
  angle = sign * turn.length() / 1e6 / 3600.0 * pi / 180.0
  axis = turn.normalize_or_zero()
  turned = position * angle.cos()
    + axis.cross(position) * angle.sin()
    + axis * (axis.dot(position) * (1.0 - angle.cos()))
  vec3(F64(record.shift.x), F64(record.shift.y), F64(record.shift.z))
    + turned * (1.0 + F64(record.scale) / 1e9)
}

pub fn paired(sources: [Vector], move: fn(Vector) -> Vector) -> List<Pair> {
  List.filled_by(sources.size, i => Pair {
    id: "S{i}",
    source: sources[i],
    target: move(sources[i]),
  })
}

// Three of these are less than half a turn together, so no other record means the same.
type Angle = Int where -370_000_000_000 <= it <= 370_000_000_000
type StationCount = Int where 3 <= it <= 5

test "the record that made the targets is found again" (
  convention: Convention,
  shift: [i32; 3],
  angles: (Angle, Angle, Angle),
  scale: i16,
  count: StationCount,
) {
  [x, y, z] = shift.map(units => parameters.Metres.units(Int(units))) else panic("there are three")
  record = Parameters {
    convention,
    shift: Shift { x, y, z },
    rotation: Rotation { x: angles.0, y: angles.1, z: angles.2 },
    scale: Int(scale) * 7,
  }

  found = fit(paired(network[..count], source => model(record, source)), convention, 0)
  expect found.record == record
  expect found.rms == 0 and not found.residuals.any(residual => residual.is_outlier)
}

test "half a turn is fitted" {
  pairs = paired(network, source => vec3(-source.x, -source.y, source.z))
  found = fit(pairs, each(Convention.all), 0)
  expect found.record.rotation.z.abs() == 180 * 3600 * 1_000_000 and found.rms == 0
}

test "the shift makes up for a scale that's between two parts per billion" {
  found = fit(paired(network[..3], source => source * (1.0 + 0.4e-9)), :position_vector, 0.0002)
  expect found.record.scale == 0 and found.record.shift.z == 0.002018
  expect not found.residuals.any(residual => residual.is_outlier)
}

test "residuals are what the record leaves, and they balance as least squares requires" (
  convention: Convention,
  errors_mm: [[i8; 3]; 5],
) {
  var pairs = paired(network, source => source + vec3(375.0, -111.0, 431.0))
  for i, mm in errors_mm {
    pairs[i].target += vec3(F64(mm[0]), F64(mm[1]), F64(mm[2])) / 1000.0
  }

  found = fit(pairs, convention, 0.05)
  centre = (network[0] + network[1] + network[2] + network[3] + network[4]) / 5.0
  var force = Vector.zero(), torque = Vector.zero(), stretch = 0.0, squares = 0.0
  for i, pair in pairs {
    miss = pair.target - model(found.record, pair.source)
    residual = found.residuals[i]
    reported = vec3(F64(residual.x), F64(residual.y), F64(residual.z))
    expect (reported - miss).max_abs_component() < 0.0000501
    expect (F64(residual.length) - miss.length()).abs() < 0.0000501
    arm = pair.source - centre
    force += miss
    torque += arm.cross(miss)
    stretch += arm.dot(miss)
    squares += miss.length_squared()
  }

  expect (F64(found.rms) - (squares / 5.0).sqrt()).abs() < 0.0000501

  // Only rounding is left: 0.87 µm of shift, 0.87 µas (4.2e-12) of rotation and 0.5 ppb of scale.
  spread = network.sum(source => (source - centre).length_squared())
  expect force.length() < 5.0 * 0.88e-6
  expect torque.length() < spread * 4.3e-12
  expect stretch.abs() < spread * 0.5001e-9
}

test "a residual that equals the threshold isn't flagged" {
  var pairs = paired(network, source => source)
  pairs[3].target.z += 0.5
  length = fit(pairs, :position_vector, 0).residuals[3].length
  expect not fit(pairs, :position_vector, length).residuals[3].is_outlier
  flagged =
    fit(pairs, :position_vector, length - 0.0001).residuals.filter(each_one => each_one.is_outlier)
  expect flagged.map(residual => residual.id) == ["S3"]
}

test "a network that's only just off a line is still fitted" {
  (start, span) = (network[0], vec3(60_000.0, 64_000.0, -48_000.0))
  sources = [start, start + span, start + span * 0.3 + vec3(0.0, 9.0, 12.0)]
  pairs = paired(sources, source => vec3(source.y, source.z, source.x))
  expect fit(pairs, :position_vector, 0).rms == 0
}

test "a mirror image is never taken for a good fit" {
  pairs = paired(network, source => vec3(source.y, source.x, source.z))
  expect fit(pairs, :position_vector, 0).rms > 100
}

test "fewer than three stations are refused" {
  pairs = paired(network[..each(0..3)], source => source)
  expect fit(pairs, :position_vector, 0) fails :too_few_stations
}

test "stations on one line are refused, in either file" {
  pairs = paired(network, source => vec3(source.x, 2.0 * source.x, 7.0))
  expect fit(pairs, :position_vector, 0) fails :target_on_one_line(_)
  swapped = pairs.map(pair => Pair { id: pair.id, source: pair.target, target: pair.source })
  expect fit(swapped, :position_vector, 0) fails :source_on_one_line(_)
}

fn refusal_of(pairs: [Pair]) -> Refusal? {
  _ = fit(pairs, :position_vector, 0) catch refusal { return refusal }
  none
}

// There are few enough of these that stations often share an end, or are all at one point.
type Along = Int where -3 <= it <= 3

test "a refusal for one line names the first station at each end, and how far apart they are" (
  first_three: [Along; 3],
  more: List<Along>,
  direction: [i8; 3],
) {
  steps = first_three.map(n => n) + more
  stride = vec3(F64(direction[0]), F64(direction[1]), 0.5 + F64(direction[2])) * 1.37
  file = each("source", "target")

  // The ids sort against the stations' order, and the other file has other ends.
  pairs = List.filled_by(steps.size, i => {
    on_line = network[0] + stride * F64(steps[i])
    elsewhere = network[i % 5]
    (source, target) = if file == "source" { (on_line, elsewhere) } else { (elsewhere, on_line) }
    Pair { id: "S{9999 - i}", source, target }
  })

  low = steps.find_min_by(n => n) else panic("there are three")
  high = steps.find_min_by(n => -n) else panic("there are three")
  metres = stride.length() * F64(steps[high] - steps[low])
  (from, to) = (pairs[min(low, high)].id, pairs[max(low, high)].id)

  // A float holds these coordinates to a nanometre, so a length that near a half may go either way.
  expect [metres - 1e-8, metres + 1e-8].any(length => {
    ends = Line { from, to, metres: length.round().to_int() else panic("it's short") }
    expected: Refusal = if file == "source" {
      :source_on_one_line(ends)
    } else {
      :target_on_one_line(ends)
    }

    refusal_of(pairs) == expected
  })
}

test "stations at 0 and at -0 share an end" {
  (first, second) = each((0.0, -0.0), (-0.0, 0.0))
  sources = [vec3(first, 0.0, 0.0), vec3(second, 0.0, 0.0), vec3(0.0, 2.5, 0.0)]
  expect fit(paired(sources, source => source), :position_vector, 0) fails :source_on_one_line(
    Line { from: "S0", to: "S2", metres: 3 }
  )
}

test "a scale or a shift that a record can't hold is refused" {
  (origin, source_size, target_size) = each((0.0, 0.1, 1e9), (0.0, 1e9, 0.1), (1e8, 1.0, 1e6))
  corners = [vec3(1.0, 0.0, 0.0), vec3(0.0, 1.0, 0.0), vec3(0.0, 0.0, 1.0)]
  pairs = corners.map(corner => Pair {
    id: "",
    source: vec3(origin, 0.0, 0.0) + corner * source_size,
    target: corner * target_size,
  })

  expect fit(pairs, :position_vector, 0) fails :out_of_range
}

// From a huddle to the largest coordinates that a file may have.
table Extent | origin: F64 | step: F64 {
  huddle     | 0.0         | 1e-3
  far_huddle | 9.9e8       | 1e-3
  site       | 4e6         | 1.0
  space      | 0.0         | 7.8e6
}

fn Extent.position(self, steps: [i8; 3]) -> Vector {
  vec3(F64(steps[0]), F64(steps[1]), F64(steps[2])).map(count => @origin + count * @step)
}

test "unrelated files of any size are refused, or fitted no worse than by their centre alone" (
  rows: List<([i8; 3], [i8; 3])>,
  source_extent: Extent,
  target_extent: Extent,
) {
  pairs = rows.map(((source, target)) => Pair {
    id: "",
    source: source_extent.position(source),
    target: target_extent.position(target),
  })

  found = fit(pairs, :position_vector, 0) catch _ { return }
  var centre = Vector.zero()
  for pair in pairs { centre += pair.target / F64(pairs.size) }
  spread = (pairs.sum(pair => (pair.target - centre).length_squared()) / F64(pairs.size)).sqrt()

  // Rounding the scale moves a station by up to half a billionth of the sources' width.
  rounding = 0.5e-9 * 442.0 * source_extent.step + 0.001
  expect F64(found.rms) <= spread + rounding
}
