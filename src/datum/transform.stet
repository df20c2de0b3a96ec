// What a parameter record does to a position.
pub module

import math { pi }
import vectors { vec3 }
import extra/space { Quat }
import ./parameters {
  Metres, Parameters, PartsPerBillion, Rotation, Shift, billion, microarcseconds_per_half_turn,
}
import ./stations { Stations, Vector, is_coordinate }

const radians_per_microarcsecond = pi / F64(microarcseconds_per_half_turn)

// target = shift + factor × rotation(source), whichever convention it came from.
pub data Transform { shift: Vector, rotation: Quat<F64>, factor: F64 }

pub fn Transform.of(record: Parameters) -> Transform {
  // A quaternion turns the position, and not the axes.
  turn = record.in_convention(:position_vector).rotation
  Transform {
    shift: vec3(F64(record.shift.x), F64(record.shift.y), F64(record.shift.z)),
    rotation: Quat.from_rotation_vector(in_radians(turn)),
    factor: 1.0 + F64(record.scale) / F64(billion),
  }
}

fn in_radians(turn: Rotation) -> Vector {
  vec3(F64(turn.x), F64(turn.y), F64(turn.z)) * radians_per_microarcsecond
}

// The three functions below go the other way, and round a part of a transform to a record's units.
// The rotation is in the position-vector convention.
pub fn nearest_rotation(rotation: Quat<F64>) -> Rotation {
  turn = rotation.to_rotation_vector() / radians_per_microarcsecond
  Rotation { x: nearest_angle(turn.x), y: nearest_angle(turn.y), z: nearest_angle(turn.z) }
}

// Returns none if a record can't hold it.
pub fn nearest_scale(factor: F64) -> PartsPerBillion? {
  PartsPerBillion.of(try ((factor - 1.0) * F64(billion)).round().to_int())
}

// Returns none if a record can't hold it.
pub fn nearest_shift(shift: Vector) -> Shift? {
  Shift {
    x: try Metres.from_float(shift.x, :half_even),
    y: try Metres.from_float(shift.y, :half_even),
    z: try Metres.from_float(shift.z, :half_even),
  }
}

fn nearest_angle(microarcseconds: F64) -> Int {
  microarcseconds.round().to_int() else panic("a rotation is at most half a turn")
}

pub fn Transform.apply(self, position: Vector) -> Vector {
  @shift + @rotation.rotate(position) * @factor
}

const earth_radius_metres = 6_378_137.0

// Most published parameters are meant for the small-angle formula, p + r × p, which leaves out the
// square of the angle. Returns the most that this can matter on the earth's surface, in metres.
pub fn small_angle_error(record: Parameters) -> F64 {
  // The angle is the record's own, since a quaternion's would go the short way round.
  angle_squared = in_radians(record.rotation).length_squared()
  angle_squared / 2.0 * earth_radius_metres * Transform.of(record).factor
}

// The failure for a station that would land beyond the largest coordinate.
pub data OutOfRange { id: Text }

pub fn Transform.apply_to_all(self, source: Stations) -> Stations {
  // Every station is moved, and they keep their order.
  claim if succeeds {
    result.keys() == source.keys()
      and every id, position in source { identical(result.get(id), some(@apply(position))) }
  }

  claim fails == any _, position in source { is_out_of_range(@apply(position)) }

  var target = Stations()
  for id, position in source {
    moved = @apply(position)
    if not [moved.x, moved.y, moved.z].all(is_coordinate) { fail OutOfRange { id } }
    target[id] = moved
  }

  target
}

spec fn is_out_of_range(position: Vector) -> Bool {
  not (position.x.abs() <= 1e9 and position.y.abs() <= 1e9 and position.z.abs() <= 1e9)
}

// The two results are the same in every bit.
pub proof fn converting_moves_no_station(
  record: Parameters,
  other: parameters.Convention,
  position: Vector,
) {
  claim identical(
    Transform.of(record.in_convention(other)).apply(position),
    Transform.of(record).apply(position),
  )
}
