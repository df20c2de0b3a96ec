const sample = """
  \{
    "convention": "coordinate-frame",
    "tx_m": -446.448000,
    "ty_m": 125.157000,
    "tz_m": -542.060001,
    "rx_uas": 150200,
    "ry_uas": 247000,
    "rz_uas": -842100,
    "scale_ppb": 20489
  }

  """

test "each parameter is under its own name" {
  record = Parameters {
    convention: :coordinate_frame,
    shift: Shift { x: -446.448, y: 125.157, z: -542.060001 },
    rotation: Rotation { x: 150_200, y: 247_000, z: -842_100 },
    scale: 20_489,
  }

  expect encode(record) == sample
  expect decode(sample) == record
}

test "a written file reads back" (record: Parameters) { expect decode(encode(record)) == record }

test "a file that was typed by hand needs no trailing zeros" {
  expect decode(sample.replace("125.157000", "125")).shift.y == 125
}

// Returns the message for the sample with one part replaced.
fn refusal(part: Str, replacement: Str) -> Text {
  contents = sample.replace(part, replacement)
  _ = decode(contents) catch e { return explain(contents, e) }
  "accepted"
}

test refusal {
  `"convention": "coordinate-frame",`, "" => `"convention": is needed`
  "coordinate-frame", "bursa-wolf"        => `"convention": must be position-vector or coordinate-frame`
  "150200", "0.1502"                      => `"rx_uas": must be a whole number`
  "150200", "648000000001"                => `"rx_uas": must be -648000000000 to 648000000000`
  "20489", "20.489"                       => `"scale_ppb": must be a whole number`
  "20489", "-1000000000"                  => `"scale_ppb": must be at least -999999999`
  "125.157000", "125.1570001"             => `"ty_m": must have at most 6 digits after the point`
  "rx_uas", "rx_arcsec"                   => "line 6: the name at column 3 isn't allowed here. Did you mean rx_uas?"
  "20489", `20489, "epoch": 2020`         => "line 9: the name at column 23 isn't allowed here"
  "20489", `20489, "scale_ppb": 0`        => `"scale_ppb": appears twice`
  "}", ""                                 => "must be JSON, but ends too soon"
}
