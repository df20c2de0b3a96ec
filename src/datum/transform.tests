import ./parameters { Convention, Rotation, Shift }

fn moves(record: Parameters, from: Vector, to: Vector, tolerance: F64) -> Bool {
  (Transform.of(record).apply(from) - to).length() <= tolerance
}

fn turn(convention: Convention, rotation: Rotation) -> Parameters {
  Parameters { convention, shift: Shift { x: 0, y: 0, z: 0 }, rotation, scale: 0 }
}

test "the worked example of EPSG Guidance Note 7-2, in both conventions" {
  (convention, z) =
    each((Convention.position_vector, 554_000), (Convention.coordinate_frame, -554_000))
  record = Parameters {
    convention,
    shift: Shift { x: 0, y: 0, z: 4.5 },
    rotation: Rotation { x: 0, y: 0, z },
    scale: 219,
  }

  // The note gives its coordinates to the centimetre.
  wgs72 = vec3(3657660.66, 255768.55, 5201382.11)
  expect moves(record, wgs72, vec3(3657660.78, 255778.43, 5201387.75), 0.01)
}

test "the worked example of the GDA2020 Technical Manual, which turns about all three axes" {
  record = Parameters {
    convention: :coordinate_frame,
    shift: Shift { x: 0.06155, y: -0.01087, z: -0.04019 },
    rotation: Rotation { x: -39_492, y: -32_722, z: -32_898 },
    scale: -10,
  }

  // The manual gives its coordinates to 0.1 mm, and its parameters have more places than a record.
  gda94 = vec3(-4052051.7643, 4212836.2017, -2545106.0245)
  expect moves(record, gda94, vec3(-4052052.7379, 4212835.9897, -2545104.5898), 0.0002)
}

test "a quarter turn about each axis goes the way that its convention says" {
  quarter = 90 * 3600 * 1_000_000
  (x, y, z) = (vec3(1.0, 0.0, 0.0), vec3(0.0, 1.0, 0.0), vec3(0.0, 0.0, 1.0))
  (rotation, from, to) = each(
    (Rotation { x: quarter, y: 0, z: 0 }, y, z),
    (Rotation { x: 0, y: quarter, z: 0 }, z, x),
    (Rotation { x: 0, y: 0, z: quarter }, x, y),
  )
  expect moves(turn(:position_vector, rotation), from, to, 1e-12)
  expect moves(turn(:coordinate_frame, rotation), to, from, 1e-12)
}

test "the same angles in the other convention undo a rotation of any size" (rotation: Rotation) {
  start = vec3(3657660.66, 255768.55, 5201382.11)
  turned = Transform.of(turn(:position_vector, rotation)).apply(start)
  expect moves(turn(:coordinate_frame, rotation), turned, start, 1e-7)
}

test "the small-angle formula is as far off as `small_angle_error` says" {
  ten_arcseconds = turn(:position_vector, Rotation { x: 0, y: 0, z: 10_000_000 })
  on_equator = vec3(6_378_137.0, 0.0, 0.0)
  linear = on_equator + vec3(0.0, 0.0, (10.0 / 3600.0).to_radians()).cross(on_equator)
  difference = (Transform.of(ten_arcseconds).apply(on_equator) - linear).length()
  expect (small_angle_error(ten_arcseconds) - difference).abs() < 1e-8
}

test "the small-angle formula is never farther off than `small_angle_error` says" (
  convention: Convention,
  rotation: Rotation,
  scale: i16,
  direction: [i8; 3],
) {
  record = Parameters { ..turn(convention, rotation), scale: Int(scale) * 10_000 }
  position =
    vec3(F64(direction[0]), F64(direction[1]), F64(direction[2])).normalize_or_zero() * 6_378_137.0
  sign = if convention == :position_vector { 1.0 } else { -1.0 }
  radians = vec3(F64(rotation.x), F64(rotation.y), F64(rotation.z)) * (sign / 3.6e9).to_radians()
  linear = (position + radians.cross(position)) * (1.0 + F64(record.scale) / 1e9)

  // The micrometre is for rounding error.
  expect moves(record, position, linear, small_angle_error(record) + 1e-6)
}
