// What a parameter record does to a position.
pub module

import math { pi }
import vectors { vec3 }
import extra/space { Quat }
import ./parameters { Parameters, billion, microarcseconds_per_half_turn }
import ./stations { Stations, Vector, is_coordinate }

const radians_per_microarcsecond = pi / F64(microarcseconds_per_half_turn)

// target = shift + factor × rotation(source), whichever convention it came from.
pub data Transform { shift: Vector, rotation: Quat<F64>, factor: F64 }

pub fn Transform.of(record: Parameters) -> Transform {
  // A quaternion turns the position, and not the axes.
  turn = record.in_convention(:position_vector).rotation
  radians = vec3(F64(turn.x), F64(turn.y), F64(turn.z)) * radians_per_microarcsecond
  Transform {
    shift: vec3(F64(record.shift.x), F64(record.shift.y), F64(record.shift.z)),
    rotation: Quat.from_rotation_vector(radians),
    factor: 1.0 + F64(record.scale) / F64(billion),
  }
}

pub fn Transform.apply(self, position: Vector) -> Vector {
  @shift + @rotation.rotate(position) * @factor
}

// The failure for a station that would land beyond the largest coordinate.
pub data OutOfRange { id: Text }

pub fn Transform.apply_to_all(self, source: Stations) -> Stations {
  var target = Stations()
  for id, position in source {
    moved = @apply(position)
    if not [moved.x, moved.y, moved.z].all(is_coordinate) { fail OutOfRange { id } }
    target[id] = moved
  }

  target
}

// The two results are the same in every bit.
pub proof fn converting_moves_no_station(
  record: Parameters,
  other: parameters.Convention,
  position: Vector,
) {
  claim identical(
    Transform.of(record.in_convention(other)).apply(position),
    Transform.of(record).apply(position),
  )
}
