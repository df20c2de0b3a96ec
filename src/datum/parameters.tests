// WGS 72 to WGS 84, which EPSG Guidance Note 7-2 gives in both conventions.
fn wgs72_to_wgs84(convention: Convention, z_rotation: Microarcseconds) -> Parameters {
  Parameters {
    convention,
    shift: Shift { x: 0, y: 0, z: 4.5 },
    rotation: Rotation { x: 0, y: 0, z: z_rotation },
    scale: 219,
  }
}

test "a published record converts to its published counterpart" {
  position_vector = wgs72_to_wgs84(:position_vector, 554_000)
  coordinate_frame = wgs72_to_wgs84(:coordinate_frame, -554_000)
  expect position_vector.in_convention(:coordinate_frame) == coordinate_frame
  expect coordinate_frame.in_convention(:position_vector) == position_vector
}

test "asking for the convention that a record has changes nothing" (record: Parameters) {
  expect record.in_convention(record.convention) == record
}
