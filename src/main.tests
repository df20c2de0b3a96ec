// Sets up the simulated machine on which the tests in end_to_end/ run the real main.
import server/scenarios

// WGS 72 to WGS 84, from EPSG Guidance Note 7-2.
pub const position_vector_file = """
  \{
    "convention": "position-vector",
    "tx_m": 0.000000,
    "ty_m": 0.000000,
    "tz_m": 4.500000,
    "rx_uas": 0,
    "ry_uas": 0,
    "rz_uas": 554000,
    "scale_ppb": 219
  }

  """

pub const coordinate_frame_file: Text =
  position_vector_file.replace("position-vector", "coordinate-frame").replace("554000", "-554000")

pub const local_file: [u8] = embed "../examples/local.csv"
pub const national_file: [u8] = embed "../examples/national.csv"

pub fn with_tool(scene: fn()) {
  scenarios.run(
    main,
    autostart: false,
    files: [
      ("local.csv", local_file),
      ("national.csv", national_file),
      ("pv.json", position_vector_file),
      ("cf.json", coordinate_frame_file),
      ("wgs72.csv", "id,x,y,z\nNorth Sea,3657660.66,255768.55,5201382.11\n"),
    ],
    scene,
  )
}
