import vectors { vec3 }
import ../datum/parameters { Convention }
import ../datum/stations { Vector }
import ./fit { fit, network, paired }

test "a record is measured against stations that it wasn't fitted to" {
  var pairs = paired(network, source => source + vec3(100.0, -50.0, 25.0))
  pairs[3].target += vec3(0.03, -0.04, 0.0)
  pairs[4].target.z += 0.12
  record = fit(pairs[..3], each(Convention.all), 0.05).record
  expect measure(record, pairs[3..], 0.05) == [
    Residual { id: "S3", x: 0.03, y: -0.04, z: 0, length: 0.05, is_outlier: false },
    Residual { id: "S4", x: 0, y: 0, z: 0.12, length: 0.12, is_outlier: true },
  ]
  expect rms_of(record, pairs[3..]) == 0.0919
}

test "a residual that a distance can't hold is refused, and a shorter one isn't" {
  corners = [vec3(1.0, 0.0, 0.0), vec3(0.0, 1.0, 0.0), vec3(0.0, 0.0, 1.0)]
  record = fit(paired(corners, source => source * 1e6), :position_vector, 0).record
  long = paired([vec3(9e8, 0.0, 0.0)], _ => Vector.zero())
  expect measure(record, long, 0)[0].length == 9e14 and rms_of(record, long) == 9e14
  too_long = paired([vec3(1e9, 0.0, 0.0)], _ => Vector.zero())
  expect measure(record, too_long, 0) fails :residual_too_long
  expect rms_of(record, too_long) fails :residual_too_long
}
