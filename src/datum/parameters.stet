// The record of seven parameters, and the two conventions for the signs of its rotations.
pub module

import json { Json }

// In `position_vector`, a positive rotation turns the station counterclockwise, as seen from the
// tip of the axis. In `coordinate_frame` it turns the axes that way, so the station goes clockwise.
pub table Convention | label: Str {
  position_vector    | "position-vector"
  coordinate_frame   | "coordinate-frame"
}

pub Convention is Json {
  position_vector as "position-vector"
  coordinate_frame as "coordinate-frame"
}

pub type Metres = Decimal(6)

pub const microarcseconds_per_half_turn = 180 * 3600 * 1_000_000

// The range is symmetric, so that every rotation can be written in both conventions.
pub type Microarcseconds = Int
  where -microarcseconds_per_half_turn <= it <= microarcseconds_per_half_turn

pub const billion = 1_000_000_000

// How far the scale factor is from 1. The factor itself has to be above 0.
pub type PartsPerBillion = Int where it > -billion

pub data Shift { x: Metres, y: Metres, z: Metres }

// A rotation vector, which is the axis times the angle. Unlike three turns made one after another,
// it's inverted exactly by changing its signs, so the conventions convert exactly at any angle.
pub data Rotation { x: Microarcseconds, y: Microarcseconds, z: Microarcseconds }

pub data Parameters {
  convention: Convention,
  shift: Shift,
  rotation: Rotation,
  scale: PartsPerBillion,
}

// Returns the same transformation, written in the given convention.
pub fn Parameters.in_convention(self, convention: Convention) -> Parameters {
  claim never panics
  claim result.convention == convention and result.shift == @shift and result.scale == @scale
  claim if convention == @convention {
    result.rotation == @rotation
  } else {
    result.rotation.x + @rotation.x == 0
      and result.rotation.y + @rotation.y == 0
      and result.rotation.z + @rotation.z == 0
  }

  if convention == @convention { return self }
  rotation = Rotation { x: -@rotation.x, y: -@rotation.y, z: -@rotation.z }
  Parameters { ..self, convention, rotation }
}

pub proof fn converting_back_restores_the_record(record: Parameters, other: Convention) {
  claim record.in_convention(other).in_convention(record.convention) == record
}
