// Stations and their coordinates.
pub module

import vectors { Vec3 }

// Earth-centred coordinates, or a difference between them, in metres.
pub type Vector = Vec3<F64>

// Positions by id, in the order of their file.
pub type Stations = Map<Text, Vector>

// Files are written to the micrometre, which a float can't hold much beyond this many metres.
pub const max_coordinate = 1e9

// Returns false for NaN too.
pub fn is_coordinate(metres: F64) -> Bool { metres.abs() <= max_coordinate }
