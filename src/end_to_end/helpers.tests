// Command lines, stations and expected results that several of the files here use.
import server/scenarios { CommandResult, run_command, write_file }
import ../datum/parameters { Parameters }
import ../formats/parameter_file

pub fn refused(exit_code: u8, message: Str) -> CommandResult {
  CommandResult { exit_code, stderr: "datumfit: {message}\n" }
}

// The command line of a fit, which by default is of the examples.
pub fn fit_arguments(
  options: Str = "",
  files: Str = "local.csv national.csv",
  convention: Str = "position-vector",
  out: Str = "new",
) -> Text {
  "fit {files} --convention {convention} --out {out} {options}"
}

// Fits two files that have these rows below their headers.
pub fn fit_rows(
  source: Str,
  target: Str,
  options: Str = "",
  convention: Str = "position-vector",
) -> CommandResult {
  write_file("a", "id,x,y,z\n{source}")
  write_file("b", "id,x,y,z\n{target}")
  run_command(fit_arguments(options, files: "a b", convention: convention))
}

pub fn written_record() -> Parameters {
  parameter_file.decode(scenarios.read_file("new") else panic("it was written"))
}

pub fn all_matched(count: Int) -> Text {
  "Stations in both files: {count}\nOnly in the source file: 0\nOnly in the target file: 0\n"
}

pub fn on_one_line(file: Str, ends: Str) -> Text {
  "the shared stations are all on one line in the {file} file, {ends}"
}

pub fn too_many_outliers(shared_count: Int) -> CommandResult {
  advice = "so try a larger --threshold, or a run without --reject"
  CommandResult {
    ..refused(1, "there are too many outliers to reject, {advice}"),
    stdout: all_matched(shared_count),
  }
}

pub const example_report = """
  Stations in both files: 7
  Only in the source file: 1
    OLD7
  Only in the target file: 1
    GPS12

  Parameters, in the position-vector convention:
  tx      446.267830  m
  ty     -124.767606  m
  tz      541.208623  m
  rx        0.166501  arcsec
  ry        0.234438  arcsec
  rz        0.844172  arcsec
  scale      -20.365  ppm

  Residuals in metres, as target minus transformed source:
  id           dx       dy       dz  length
  BEACON  -0.0015  -0.0111   0.0023  0.0114
  CAIRN    0.0043  -0.0197  -0.0023  0.0203
  FORD    -0.0003  -0.0201   0.0038  0.0204
  KNOLL    0.0040  -0.0218  -0.0034  0.0224
  MILL    -0.0054   0.1052   0.0003  0.1053  OUTLIER
  SPIRE    0.0081  -0.0159  -0.0058  0.0188
  TOR     -0.0091  -0.0166   0.0050  0.0196

  RMS residual: 0.0436 m
  Outliers past 0.0500 m: 1

  """

pub const plain_shift_file = `{"convention":"position-vector","tx_m":100,"ty_m":-50,"tz_m":25,`
  + `"rx_uas":0,"ry_uas":0,"rz_uas":0,"scale_ppb":0}`

pub const plain_shift_report = """

  Parameters, in the position-vector convention:
  tx     100.000000  m
  ty     -50.000000  m
  tz      25.000000  m
  rx       0.000000  arcsec
  ry       0.000000  arcsec
  rz       0.000000  arcsec
  scale       0.000  ppm

  Residuals in metres, as target minus transformed source:
  id      dx      dy      dz  length
  A   0.0000  0.0000  0.0000  0.0000
  B   0.0000  0.0000  0.0000  0.0000
  C   0.0000  0.0000  0.0000  0.0000

  RMS residual: 0.0000 m
  Outliers past 0.0500 m: 0

  """

// Four corners, whose targets are a plain shift away.
pub const corners_source = """
  A,3900000,-100000,5000000
  B,3900000,-98000,5000000
  C,3901600,-100000,4998800
  D,3901600,-98000,4998800

  """

pub const corners_target = """
  A,3900100,-100050,5000025
  B,3900100,-98050,5000025
  C,3901700,-100050,4998825
  D,3901700,-98050,4998825

  """

pub const corners_report: Text =
  plain_shift_report.replace("\n\nRMS", "\nD   0.0000  0.0000  0.0000  0.0000\n\nRMS")

// Stations that are 100 m apart on a line.
pub fn line_rows(numbers: [Int], x: Int, y: Int, z: Int) -> Text {
  numbers.map(n => "L{n},{x},{y + 100 * n},{z}\n").join("")
}

// A station that's well off such a line.
pub const side_source = "SIDE,3900640,-99550,4999520\n"

pub const ten_arcsecond_warning = "datumfit: warning: the rotation is large, so software that uses "
  + "the small-angle formula may differ by up to 0.0075 m\n"
