// Reads and writes a parameter file, which is one JSON object.
pub module

import json { Json }
import ../datum/parameters {
  Convention, Metres, Microarcseconds, Parameters, PartsPerBillion, Rotation, Shift,
}

// Each name has its unit, since published parameters come in several. No field has a default, so
// that nothing is ever guessed, and least of all the convention.
data ParameterFile {
  convention: Convention,
  tx_m: Metres,
  ty_m: Metres,
  tz_m: Metres,
  rx_uas: Microarcseconds,
  ry_uas: Microarcseconds,
  rz_uas: Microarcseconds,
  scale_ppb: PartsPerBillion,
}

ParameterFile is Json { is_saved = true }

pub fn encode(record: Parameters) -> Text {
  file = ParameterFile {
    convention: record.convention,
    tx_m: record.shift.x,
    ty_m: record.shift.y,
    tz_m: record.shift.z,
    rx_uas: record.rotation.x,
    ry_uas: record.rotation.y,
    rz_uas: record.rotation.z,
    scale_ppb: record.scale,
  }

  json.pretty(json.encode(file)) + "\n"
}

pub fn decode(contents: [u8]) -> Parameters {
  file = json.decode_saved<ParameterFile>(contents)
  Parameters {
    convention: file.convention,
    shift: Shift { x: file.tx_m, y: file.ty_m, z: file.tz_m },
    rotation: Rotation { x: file.rx_uas, y: file.ry_uas, z: file.rz_uas },
    scale: file.scale_ppb,
  }
}

// Says why `decode` refused these contents. People type these files too, so the words come from the
// strict reader, which can tell them which name is misspelled.
pub fn explain(contents: [u8], refusal: json.Error) -> Text {
  _ = json.decode_strict<ParameterFile>(contents) catch e { return "{e}" }
  "{refusal}"
}

pub proof fn written_file_reads_back(record: Parameters) {
  claim decode(encode(record).bytes) == record
}
