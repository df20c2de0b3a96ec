// These tests run the real main on a simulated machine.
import server/scenarios {
  CommandResult, check_all_or_nothing, check_concurrent, run_command, write_file,
}
import ./datum/parameters { Parameters }
import ./formats/parameter_file

// WGS 72 to WGS 84, from EPSG Guidance Note 7-2.
const position_vector_file = """
  \{
    "convention": "position-vector",
    "tx_m": 0.000000,
    "ty_m": 0.000000,
    "tz_m": 4.500000,
    "rx_uas": 0,
    "ry_uas": 0,
    "rz_uas": 554000,
    "scale_ppb": 219
  }

  """

const coordinate_frame_file: Text =
  position_vector_file.replace("position-vector", "coordinate-frame").replace("554000", "-554000")

const local_file: [u8] = embed "../examples/local.csv"
const national_file: [u8] = embed "../examples/national.csv"

fn with_tool(scene: fn()) {
  scenarios.run(
    main,
    autostart: false,
    files: [
      ("local.csv", local_file),
      ("national.csv", national_file),
      ("pv.json", position_vector_file),
      ("cf.json", coordinate_frame_file),
      ("wgs72.csv", "id,x,y,z\nNorth Sea,3657660.66,255768.55,5201382.11\n"),
    ],
    scene,
  )
}

// The command line of a fit, which by default is of the examples.
fn fit_arguments(
  options: Str = "",
  files: Str = "local.csv national.csv",
  convention: Str = "position-vector",
  out: Str = "new",
) -> Text {
  "fit {files} --convention {convention} --out {out} {options}"
}

// Fits two files that have these rows below their headers.
fn fit_rows(
  source: Str,
  target: Str,
  options: Str = "",
  convention: Str = "position-vector",
) -> CommandResult {
  write_file("a", "id,x,y,z\n{source}")
  write_file("b", "id,x,y,z\n{target}")
  run_command(fit_arguments(options, files: "a b", convention: convention))
}

fn written_record() -> Parameters {
  parameter_file.decode(scenarios.read_file("new") else panic("it was written"))
}

const plain_shift_file = `{"convention":"position-vector","tx_m":100,"ty_m":-50,"tz_m":25,`
  + `"rx_uas":0,"ry_uas":0,"rz_uas":0,"scale_ppb":0}`

fn refused(exit_code: u8, message: Str) -> CommandResult {
  CommandResult { exit_code, stderr: "datumfit: {message}\n" }
}

fn on_one_line(file: Str, ends: Str) -> Text {
  "the shared stations are all on one line in the {file} file, {ends}"
}

const ten_arcsecond_warning = "datumfit: warning: the rotation is large, so software that uses "
  + "the small-angle formula may differ by up to 0.0075 m\n"

const example_report = """
  Stations in both files: 7
  Only in the source file: 1
    OLD7
  Only in the target file: 1
    GPS12

  Parameters, in the position-vector convention:
  tx      446.267830  m
  ty     -124.767606  m
  tz      541.208623  m
  rx        0.166501  arcsec
  ry        0.234438  arcsec
  rz        0.844172  arcsec
  scale      -20.365  ppm

  Residuals in metres, as target minus transformed source:
  id           dx       dy       dz  length
  BEACON  -0.0015  -0.0111   0.0023  0.0114
  CAIRN    0.0043  -0.0197  -0.0023  0.0203
  FORD    -0.0003  -0.0201   0.0038  0.0204
  KNOLL    0.0040  -0.0218  -0.0034  0.0224
  MILL    -0.0054   0.1052   0.0003  0.1053  OUTLIER
  SPIRE    0.0081  -0.0159  -0.0058  0.0188
  TOR     -0.0091  -0.0166   0.0050  0.0196

  RMS residual: 0.0436 m
  Outliers past 0.0500 m: 1

  """

test "fit reports the stations, the parameters and the residuals, and writes the file"
    with scenarios {
  with_tool(() => {
    expect run_command(fit_arguments()) == CommandResult { stdout: example_report }
    expect written_record() == Parameters {
      convention: :position_vector,
      shift: parameters.Shift { x: 446.267830, y: -124.767606, z: 541.208623 },
      rotation: parameters.Rotation { x: 166_501, y: 234_438, z: 844_172 },
      scale: -20_365,
    }
  })
}

test "the other convention changes only the rotations' signs, as convert does" with scenarios {
  with_tool(() => {
    expected = example_report
      .replace("position-vector", "coordinate-frame")
      .replace(" 0.166501", "-0.166501")
      .replace(" 0.234438", "-0.234438")
      .replace(" 0.844172", "-0.844172")
    expect run_command(fit_arguments(convention: "coordinate-frame")).stdout == expected
    converted = run_command("convert new --to position-vector").stdout
    expect run_command(fit_arguments()).exit_code == 0
    expect scenarios.read_file("new") == converted
  })
}

test "the threshold decides which stations are flagged" with scenarios {
  (threshold, expected) = each(("0.1053", ""), ("0.1052", "MILL"), ("0.0203", "FORD KNOLL MILL"))
  with_tool(() => {
    printed = run_command(fit_arguments("--threshold {threshold}")).stdout
    flagged = printed.lines().filter(line => line.ends_with("OUTLIER"))
    expect flagged.map(line => Text(line.cut(' ').0)).join(" ") == expected
    expect printed.contains("Outliers past {threshold} m: {flagged.size}\n")
  })
}

test "fit needs a convention, and a threshold that isn't negative" with scenarios {
  with_tool(() => {
    expect run_command("fit local.csv national.csv --out new")
      == refused(2, "--convention is needed (see --help)")
    expect run_command(fit_arguments("--threshold -1"))
      == refused(2, "--threshold must be at least 0 (see --help)")
  })
}

test "a threshold isn't rounded, and an option can't be given twice" with scenarios {
  with_tool(() => {
    expect run_command(fit_arguments("--threshold 0.00005"))
      == refused(2, "--threshold has to be a number with at most 4 decimal places (see --help)")
    expect run_command(fit_arguments("--convention coordinate-frame"))
      == refused(2, "--convention was given twice (see --help)")
    expect scenarios.read_file("new") is none
  })
}

test "a refused fit still lists the unmatched ids, and leaves the old file" with scenarios {
  with_tool(() => {
    write_file("new", "an earlier result")
    source = "A,0,0,0\nB,1,1,1\nC,3,3,3\nD,0,5,0\n"
    expect fit_rows(source, "A,0,0,0\nB,1,1,1\nc,3,3,3\n") == CommandResult {
      ..refused(1, "the fit needs at least 3 stations that are in both files"),
      stdout: "Stations in both files: 2\nOnly in the source file: 2\n  C\n  D\nOnly in the target file: 1\n  c\n",
    }

    // D is off the line, but it isn't in both files.
    expect fit_rows(source, "A,0,0,0\nB,1,1,1\nC,3,3,3\n") == CommandResult {
      ..refused(1, on_one_line("source", "from A to C, 5 m apart")),
      stdout: "Stations in both files: 3\nOnly in the source file: 1\n  D\nOnly in the target file: 0\n",
    }

    expect scenarios.read_file("new") == "an earlier result"
  })
}

test "ids that differ in case or by a leading zero don't match" with scenarios {
  target = corners_target.replace("C,", "c,").replace("D,", "0D,")
  with_tool(() => {
    expect fit_rows(corners_source, target) == CommandResult {
      ..refused(1, "the fit needs at least 3 stations that are in both files"),
      stdout: "Stations in both files: 2\nOnly in the source file: 2\n  C\n  D\n"
        + "Only in the target file: 2\n  c\n  0D\n",
    }
  })
}

fn all_matched(count: Int) -> Text {
  "Stations in both files: {count}\nOnly in the source file: 0\nOnly in the target file: 0\n"
}

test "a straight line that's given to the centimetre is refused" with scenarios {
  source = """
    A,3934391.93,-68675.07,5002842.75
    B,3934250.09,-68424.55,5002957.74
    C,3934099.09,-68157.88,5003080.15
    D,3933934.37,-67866.96,5003213.68
    """
  target = """
    A,3934491.94,-68725.07,5002867.75
    B,3934350.09,-68474.56,5002982.74
    C,3934199.09,-68207.88,5003105.15
    D,3934034.37,-67916.96,5003238.69
    """
  with_tool(() => {
    expect fit_rows(source, target) == CommandResult {
      ..refused(1, on_one_line("source", "from A to D, 1000 m apart")),
      stdout: all_matched(4),
    }

    expect scenarios.read_file("new") is none
  })
}

// Three stations along y. The middle one is `offset` metres off the line through the others.
fn three_stations(start: [F64; 3], length: F64, offset: F64) -> Text {
  [x, y, z] = start
  "A,{x},{y},{z}\nB,{x},{y + length / 2.0},{z + offset}\nC,{x},{y + length},{z}\n"
}

// Fits two such files, which differ by a plain shift.
fn fit_three_stations(length: F64, source_offset: F64, target_offset: F64) -> CommandResult {
  fit_rows(
    three_stations([3900000.0, -100000.0, 5000000.0], length, source_offset),
    three_stations([3900100.0, -100050.0, 5000025.0], length, target_offset),
  )
}

test "stations just within the limit of a line are refused, in either file" with scenarios {
  (length, source_offset, target_offset, file) =
    each((100.0, 0.021, 0.019, "target"), (10_000.0, 0.99, 0.99, "source"))
  with_tool(() => {
    expect fit_three_stations(length, source_offset, target_offset) == CommandResult {
      ..refused(1, on_one_line(file, "from A to C, {length} m apart")),
      stdout: all_matched(3),
    }
  })
}

const plain_shift_report = """

  Parameters, in the position-vector convention:
  tx     100.000000  m
  ty     -50.000000  m
  tz      25.000000  m
  rx       0.000000  arcsec
  ry       0.000000  arcsec
  rz       0.000000  arcsec
  scale       0.000  ppm

  Residuals in metres, as target minus transformed source:
  id      dx      dy      dz  length
  A   0.0000  0.0000  0.0000  0.0000
  B   0.0000  0.0000  0.0000  0.0000
  C   0.0000  0.0000  0.0000  0.0000

  RMS residual: 0.0000 m
  Outliers past 0.0500 m: 0

  """

test "stations just past the limit of a line are fitted" with scenarios {
  (length, offset) = each((100.0, 0.021), (10_000.0, 1.01))
  with_tool(() => {
    expect fit_three_stations(length, offset, offset)
      == CommandResult { stdout: all_matched(3) + plain_shift_report }
  })
}

test "stations near a line get the same answer, in whatever order either file lists them"
    with scenarios {
  rows: List<Text> = ["A,0,0.01,0", "B,50,0.03,0", "C,100,0,0", "D,100,0.02,0"]
  (source_order, target_order) =
    (each([0, 1, 3, 2], [3, 2, 1, 0]), each([0, 1, 2, 3], [1, 3, 0, 2]))
  with_tool(() => {
    as_listed = fit_rows(rows.join("\n"), rows.join("\n"))
    reordered =
      fit_rows(source_order.map(i => rows[i]).join("\n"), target_order.map(i => rows[i]).join("\n"))

    // The ends are the same two stations, but are named in the source's order.
    ends = if source_order[0] == 0 { "A to D" } else { "D to A" }
    expect (reordered.exit_code, reordered.stderr)
      == (as_listed.exit_code, as_listed.stderr.replace("A to D", ends))
  })
}

// Four corners, whose targets are a plain shift away.
const corners_source = """
  A,3900000,-100000,5000000
  B,3900000,-98000,5000000
  C,3901600,-100000,4998800
  D,3901600,-98000,4998800

  """

const corners_target = """
  A,3900100,-100050,5000025
  B,3900100,-98050,5000025
  C,3901700,-100050,4998825
  D,3901700,-98050,4998825

  """

const corners_report: Text =
  plain_shift_report.replace("\n\nRMS", "\nD   0.0000  0.0000  0.0000  0.0000\n\nRMS")

test "check stations are reported apart, in the source's order, and may be flagged" with scenarios {
  source = corners_source
    .replace("B,", "E,3900400,-99700,4999700\nB,")
    .replace("D,", "F,3900800,-98500,4999400\nD,")
  target = corners_target
    .replace("B,", "E,3900500.03,-99750.04,4999725\nB,")
    .replace("D,", "F,3900900,-98550,4999425.12\nD,")
  checks = """

    Check stations: 2
    id      dx       dy      dz  length
    E   0.0300  -0.0400  0.0000  0.0500
    F   0.0000   0.0000  0.1200  0.1200  OUTLIER
    RMS of the check stations: 0.0919 m

    """
  with_tool(() => {
    expect fit_rows(source, target, "--check F --check E")
      == CommandResult { stdout: all_matched(6) + corners_report + checks }
    expect written_record() == parameter_file.decode(plain_shift_file)
  })
}

test "a check id may start with a dash" with scenarios {
  with_tool(() => {
    result = fit_rows(corners_source + "-N,0,0,0", corners_target + "-N,100,-50,25", "--check -N")
    expect result.stdout.contains(
      "Check stations: 1\nid      dx      dy      dz  length\n-N  0.0000"
    )
  })
}

test "a check id that isn't in both files, or is given twice, is a bad command line"
    with scenarios {
  (options, message) = each(
    ("--check OLD7", "--check OLD7: that id isn't in both files"),
    ("--check MILL --check GPS12", "--check GPS12: that id isn't in both files"),
    ("--check MILL,TOR", "--check MILL,TOR: that id isn't in both files"),
    ("--check MILL --check TOR --check MILL", "--check MILL was given twice (see --help)"),
  )
  with_tool(() => {
    expect run_command(fit_arguments(options)) == refused(2, message)
    expect scenarios.read_file("new") is none
  })
}

test "check stations don't count towards three stations, or as being off a line" with scenarios {
  line_source = "A,3900000,-100000,5000000\nB,3900000,-99000,5000000\n"
    + "C,3900000,-98000,5000000\nD,3901600,-99000,4998800\n"
  line_target = "A,3900100,-100050,5000025\nB,3900100,-99050,5000025\n"
    + "C,3900100,-98050,5000025\nD,3901700,-99050,4998825\n"
  too_few = "the fit needs at least 3 stations that are in both files"
  (source, options, message): (Str, Str, Text) = each(
    (line_source, "--check D", on_one_line("source", "from A to C, 2000 m apart")),
    (corners_source, "--check D", on_one_line("target", "from A to C, 2000 m apart")),
    (line_source, "--check A --check B", too_few),
    (line_source, "--check A --check B --check C --check D", too_few),
  )
  with_tool(() => {
    expect fit_rows(source, line_target, options) == CommandResult {
      ..refused(1, "{message} (check stations weren't counted)"),
      stdout: all_matched(4),
    }

    expect scenarios.read_file("new") is none
  })
}

test "a check station whose residual is too long to report refuses the fit" with scenarios {
  source = "A,1,0,0\nB,0,1,0\nC,0,0,1\nK,1e9,0,0\n"
  target = "A,1e6,0,0\nB,0,1e6,0\nC,0,0,1e6\nK,0,0,0\n"
  with_tool(() => {
    expect fit_rows(source, target, "--check K") == CommandResult {
      ..refused(1, "a station that was left out has a residual that's too long to report"),
      stdout: all_matched(4),
    }
  })
}

const example_without_mill = """

  Parameters, in the position-vector convention:
  tx      446.789082  m
  ty     -124.718645  m
  tz      541.861879  m
  rx        0.165575  arcsec
  ry        0.234211  arcsec
  rz        0.838620  arcsec
  scale      -20.496  ppm

  Residuals in metres, as target minus transformed source:
  id           dx       dy       dz  length
  BEACON  -0.0011   0.0034   0.0016  0.0040
  CAIRN   -0.0003  -0.0021   0.0005  0.0021
  FORD     0.0021   0.0017   0.0009  0.0028
  KNOLL    0.0006   0.0033  -0.0022  0.0040
  SPIRE    0.0034  -0.0039  -0.0024  0.0057
  TOR     -0.0048  -0.0025   0.0015  0.0056

  RMS residual: 0.0042 m
  Outliers past 0.0500 m: 0

  Rejected stations: 1
  id         dx      dy      dz  length
  MILL  -0.0065  0.1250  0.0003  0.1251  OUTLIER

  """

test "--reject takes the blunder out of the example" with scenarios {
  with_tool(() => {
    expect run_command(fit_arguments("--reject"))
      == CommandResult { stdout: example_report.cut_text("\nParameters").0 + example_without_mill }
    expect written_record() == Parameters {
      convention: :position_vector,
      shift: parameters.Shift { x: 446.789082, y: -124.718645, z: 541.861879 },
      rotation: parameters.Rotation { x: 165_575, y: 234_211, z: 838_620 },
      scale: -20_496,
    }
  })
}

test "--reject finds a blunder that doesn't have the longest residual" with scenarios {
  source = corners_source + "E,3900800,-94000,4999400\n"
  target = corners_target + "E,3900900.3,-94050,4999425.4\n"
  rejected = """

    Rejected stations: 1
    id      dx      dy      dz  length
    E   0.3000  0.0000  0.4000  0.5000  OUTLIER

    """
  with_tool(() => {
    expect fit_rows(source, target, "--reject")
      == CommandResult { stdout: all_matched(5) + corners_report + rejected }
    expect written_record() == parameter_file.decode(plain_shift_file)
  })
}

test "rejected stations come in their order, before the checks, which are never rejected"
    with scenarios {
  source = """
    A,3899200,-101000,5000600
    B,3899200,-99000,5000600
    Q,3900000,-97000,5000000
    C,3900800,-101000,4999400
    P,3900000,-103000,5000000
    D,3900800,-99000,4999400
    E,3900000,-100000,5000000
    K,3900400,-99500,4999700
    """
  target = """
    A,3899300,-101050,5000625
    B,3899300,-99050,5000625
    Q,3900100,-97049.5,5000025
    C,3900900,-101050,4999425
    P,3900100,-103050.5,5000025
    D,3900900,-99050,4999425
    E,3900100,-100050,5000025
    K,3900502,-99550,4999725
    """
  fitted = corners_report
    .replace("position-vector", "coordinate-frame")
    .replace("\n\nRMS", "\nE   0.0000  0.0000  0.0000  0.0000\n\nRMS")
    .replace("0.0500", "0.0200")
  left_out = """

    Rejected stations: 2
    id      dx       dy      dz  length
    P   0.0000  -0.5000  0.0000  0.5000  OUTLIER
    Q   0.0000   0.5000  0.0000  0.5000  OUTLIER

    Check stations: 1
    id      dx      dy      dz  length
    K   2.0000  0.0000  0.0000  2.0000  OUTLIER
    RMS of the check stations: 2.0000 m

    """
  with_tool(() => {
    expect fit_rows(source, target, "--threshold 0.02 --check K --reject", "coordinate-frame")
      == CommandResult { stdout: all_matched(8) + fitted + left_out }
    expect written_record()
      == parameter_file.decode(plain_shift_file).in_convention(:coordinate_frame)
  })
}

test "--reject says when it rejected nothing, and can't be given twice" with scenarios {
  with_tool(() => {
    expect fit_rows(corners_source, corners_target, "--reject")
      == CommandResult { stdout: all_matched(4) + corners_report + "\nRejected stations: 0\n" }
    expect fit_rows(corners_source, corners_target, "--reject --reject")
      == refused(2, "--reject was given twice (see --help)")
  })
}

test "the help says that only --check can be repeated" with scenarios {
  with_tool(() => {
    help = run_command("fit --help").stdout
    repeatable = help.lines().filter(line => line.contains("repeated"))
    expect repeatable.size == 1 and repeatable[0].starts_with("  --check ID")
    expect help.contains("  --reject ")
  })
}

fn too_many_outliers(shared_count: Int) -> CommandResult {
  advice = "so try a larger --threshold, or a run without --reject"
  CommandResult {
    ..refused(1, "there are too many outliers to reject, {advice}"),
    stdout: all_matched(shared_count),
  }
}

test "a check station isn't one of the four that a rejection has to leave" with scenarios {
  source = corners_source + "E,3900800,-99000,4999400\n"
  target =
    corners_target.replace("B,3900100,-98050", "B,3900100,-98049") + "E,3900900,-99050,4999425\n"
  with_tool(() => {
    expect fit_rows(source, target, "--check E --reject") == too_many_outliers(5)
    expect scenarios.read_file("new") is none
  })
}

test "half of the stations can't be rejected" with scenarios {
  source = corners_source
    + "E,3900800,-99000,4999400\nF,3900400,-99700,4999700\n"
    + "G,3900800,-98500,4999400\nH,3901200,-99500,4999100\n"
  target = corners_target
    + "E,3900964,-99050,4999425\nF,3900500,-99734,4999725\n"
    + "G,3900900,-98550,4999429\nH,3901300,-99551,4999125\n"
  with_tool(() => {
    expect fit_rows(source, target, "--reject") == too_many_outliers(8)
    expect scenarios.read_file("new") is none
  })
}

// Stations that are 100 m apart on a line.
fn line_rows(numbers: [Int], x: Int, y: Int, z: Int) -> Text {
  numbers.map(n => "L{n},{x},{y + 100 * n},{z}\n").join("")
}

const corridor_source: Text = line_rows([1, 2, 3, 4, 5, 6, 7, 8], 3_900_000, -100_000, 5_000_000)
const corridor_target: Text = line_rows([1, 2, 3, 4, 5, 6, 7, 8], 3_900_100, -100_050, 5_000_025)
const side_source = "SIDE,3900640,-99550,4999520\n"

test "--reject doesn't throw out good stations to suit one that the fit can't do without"
    with scenarios {
  side_target = each("SIDE,3900740.16,-99600,4999544.88", "SIDE,3900741.6,-99600,4999543.8")
  message = "SIDE has the longest residual, but the fit can't do without it, "
    + "so look into its coordinates, or add stations near it"
  with_tool(() => {
    expect fit_rows(corridor_source + side_source, corridor_target + side_target, "--reject")
      == CommandResult { ..refused(1, message), stdout: all_matched(9) }
    expect scenarios.read_file("new") is none
  })
}

test "a blunder on the line is still rejected, beside a station that the fit can't do without"
    with scenarios {
  target = corridor_target.replace("L3,3900100,-99750,5000025", "L3,3900100.3,-99750,5000025.4")
    + "SIDE,3900740,-99600,4999545"
  tables = """
    id        dx      dy      dz  length
    L1    0.0000  0.0000  0.0000  0.0000
    L2    0.0000  0.0000  0.0000  0.0000
    L4    0.0000  0.0000  0.0000  0.0000
    L5    0.0000  0.0000  0.0000  0.0000
    L6    0.0000  0.0000  0.0000  0.0000
    L7    0.0000  0.0000  0.0000  0.0000
    L8    0.0000  0.0000  0.0000  0.0000
    SIDE  0.0000  0.0000  0.0000  0.0000

    RMS residual: 0.0000 m
    Outliers past 0.0500 m: 0

    Rejected stations: 1
    id      dx      dy      dz  length
    L3  0.3000  0.0000  0.4000  0.5000  OUTLIER

    """
  with_tool(() => {
    expect fit_rows(corridor_source + side_source, target, "--reject")
      == CommandResult { stdout: all_matched(9) + plain_shift_report.cut_text("id   ").0 + tables }
    expect written_record() == parameter_file.decode(plain_shift_file)
  })
}

test "with too few stations for any rejection, there are just too many outliers" with scenarios {
  source = line_rows([1, 4, 8], 3_900_000, -100_000, 5_000_000) + "SIDE,3900080,-99550,4999940"
  target = line_rows([1, 4, 8], 3_900_100, -100_050, 5_000_025) + "SIDE,3900181.6,-99600,4999963.8"
  with_tool(() => {
    expect fit_rows(source, target, "--reject") == too_many_outliers(4)
    expect scenarios.read_file("new") is none
  })
}

// A site of 300 m, whose target has a placeholder for E.
const site_source = """
  A,3900000,-100000,5000000
  B,3900000,-99700,5000000
  C,3900240,-100000,4999820
  D,3900240,-99700,4999820
  E,3900120,-99850,4999910
  F,3900080,-99950,4999940
  """

const site_target = """
  A,3900100,-100050,5000025
  B,3900100,-99750,5000025
  C,3900340,-100050,4999845
  D,3900340,-99750,4999845
  E,0,0,0
  F,3900180,-100000,4999965
  """

test "a wild station is named as an end of the line that it makes" with scenarios {
  target = site_target.lines().reversed().join("\n")
  message =
    "the shared stations are all on one line in the target file, " + "from C to E, 6342012 m apart"
  with_tool(() => {
    expect fit_rows(site_source, target, each("--reject", ""))
      == CommandResult { ..refused(1, message), stdout: all_matched(6) }
    expect scenarios.read_file("new") is none
  })
}

test "--check gets round a wild station" with scenarios {
  fitted = corners_report.replace("\n\nRMS", "\nF   0.0000  0.0000  0.0000  0.0000\n\nRMS")
  checks = """

    Check stations: 1
    id             dx          dy             dz        length
    E   -3900220.0000  99900.0000  -4999935.0000  6342006.4698  OUTLIER
    RMS of the check stations: 6342006.4698 m

    """
  with_tool(() => {
    expect fit_rows(site_source, site_target, "--check E")
      == CommandResult { stdout: all_matched(6) + fitted + checks }
    expect written_record() == parameter_file.decode(plain_shift_file)
  })
}

test "a line's ends are in the source's order, and a check station isn't one" with scenarios {
  source = line_rows([4, 8], 3_900_000, -100_000, 5_000_000)
    + side_source
    + line_rows([2, 1], 3_900_000, -100_000, 5_000_000)
  target = line_rows([4, 8], 3_900_100, -100_050, 5_000_025)
    + "SIDE,3900740,-99600,4999545\n"
    + line_rows([2, 1], 3_900_100, -100_050, 5_000_025)
  message = "the shared stations are all on one line in the source file, "
    + "from L8 to L2, 600 m apart (check stations weren't counted)"
  with_tool(() => {
    expect fit_rows(source, target, "--check SIDE --check L1")
      == CommandResult { ..refused(1, message), stdout: all_matched(5) }
    expect scenarios.read_file("new") is none
  })
}

const example_residuals = """
  id,use,dx,dy,dz,length,outlier
  BEACON,fit,-0.0015,-0.0111,0.0023,0.0114,no
  CAIRN,fit,0.0043,-0.0197,-0.0023,0.0203,no
  FORD,fit,-0.0003,-0.0201,0.0038,0.0204,no
  KNOLL,fit,0.0040,-0.0218,-0.0034,0.0224,no
  MILL,fit,-0.0054,0.1052,0.0003,0.1053,yes
  SPIRE,fit,0.0081,-0.0159,-0.0058,0.0188,no
  TOR,fit,-0.0091,-0.0166,0.0050,0.0196,no

  """

test "--residuals replaces its file with the report's table" with scenarios {
  with_tool(() => {
    write_file("r.csv", "from an earlier run\n".repeat(100))
    expect run_command(fit_arguments("--residuals r.csv"))
      == CommandResult { stdout: example_report }
    expect scenarios.read_file("r.csv") == example_residuals
  })
}

test "--residuals /dev/stdout prints them straight after the report" with scenarios {
  with_tool(() => {
    expect run_command(fit_arguments("--residuals /dev/stdout"))
      == CommandResult { stdout: example_report + example_residuals }
  })
}

test "the saved residuals have the rejected and check stations too" with scenarios {
  expected = """
    id,use,dx,dy,dz,length,outlier
    BEACON,fit,-0.0037,0.0029,0.0018,0.0050,no
    CAIRN,fit,-0.0005,-0.0018,0.0012,0.0022,no
    FORD,fit,0.0005,-0.0005,0.0005,0.0009,no
    KNOLL,fit,0.0016,0.0021,-0.0020,0.0033,no
    SPIRE,fit,0.0020,-0.0027,-0.0014,0.0036,no
    MILL,rejected,-0.0074,0.1240,0.0004,0.1242,yes
    TOR,check,-0.0087,-0.0040,0.0011,0.0096,no

    """
  command = fit_arguments("--check TOR --reject", convention: "coordinate-frame")
  with_tool(() => {
    expect run_command("{command} --residuals /dev/stdout")
      == CommandResult { stdout: run_command(command).stdout + expected }
  })
}

fn with_awkward_ids(file: [u8]) -> List<u8> {
  file
    .replace("BEACON", "Beacon Hill")
    .replace("FORD", `"6"" pin"`)
    .replace("MILL", `"Mill, north"`)
}

test "an id with a space, a comma or a quote stays in its column" with scenarios {
  expected: List<Text> = [
    "id,use,dx,dy,dz,length,outlier",
    "Beacon Hill,fit,0.0006,0.0028,0.0005,0.0029,no",
    "CAIRN,fit,0.0008,-0.0045,0.0000,0.0045,no",
    `"6"" pin",fit,0.0020,0.0019,0.0009,0.0029,no`,
    "KNOLL,fit,-0.0003,0.0015,-0.0016,0.0022,no",
    "TOR,fit,-0.0031,-0.0017,0.0002,0.0035,no",
    `"Mill, north",check,-0.0061,0.1239,0.0001,0.1240,yes`,
    "SPIRE,check,0.0059,-0.0064,-0.0037,0.0095,no",
  ]
  command = fit_arguments("--check SPIRE --check 'Mill, north'")
  with_tool(() => {
    write_file("local.csv", with_awkward_ids(local_file))
    write_file("national.csv", with_awkward_ids(national_file))
    expect run_command("{command} --residuals /dev/stdout")
      == CommandResult { stdout: run_command(command).stdout + expected.join("\n") + "\n" }
  })
}

test "--residuals changes neither the report nor the parameter file" with scenarios {
  options = each("", "--reject", "--check MILL", "--check TOR --reject", "--threshold 0")
  with_tool(() => {
    without = run_command(fit_arguments(options))
    expect without.exit_code == 0
    written = scenarios.read_file("new")
    write_file("new", "an earlier result")
    expect run_command(fit_arguments("{options} --residuals r.csv")) == without
    expect scenarios.read_file("new") == written
  })
}

test "a refused fit prints no residuals" with scenarios {
  with_tool(() => {
    expect run_command(fit_arguments("--reject --threshold 0 --residuals /dev/stdout"))
      == CommandResult { ..too_many_outliers(7), stdout: example_report.cut_text("\nParameters").0 }
  })
}

test "a refused fit, or bad input, leaves the old residuals" with scenarios {
  (command, exit_code): (Text, u8) = each(
    (fit_arguments("--reject --threshold 0"), 1),
    (fit_arguments(files: "local.csv wgs72.csv"), 1),
    (fit_arguments(files: "local.csv pv.json"), 2),
    (fit_arguments(out: "local.csv"), 2),
    (fit_arguments("--check OLD7"), 2),
  )
  with_tool(() => {
    write_file("r.csv", "an earlier result")
    expect run_command("{command} --residuals r.csv").exit_code == exit_code
    expect scenarios.read_file("r.csv") == "an earlier result"
    expect scenarios.read_file("new") is none
  })
}

test "if the residuals can't be written, the parameter file isn't either" with scenarios {
  (path, reason) =
    each(("nowhere/r.csv", "no such file or folder"), ("pv.json/r.csv", "it isn't a folder"))
  with_tool(() => {
    expect run_command(fit_arguments("--residuals {path}")) == CommandResult {
      ..refused(3, "couldn't write the output: {path}: {reason}"),
      stdout: example_report,
    }

    expect run_command("convert new --to coordinate-frame")
      == refused(2, "new: no such file or folder")
  })
}

test "the residuals stay saved if the parameter file can't be written" with scenarios {
  with_tool(() => {
    result = run_command(fit_arguments("--residuals r.csv", out: "nowhere/new"))
    expect result.exit_code == 3
    expect scenarios.read_file("r.csv") == example_residuals
  })
}

test "--residuals can't be given twice" with scenarios {
  with_tool(() => {
    expect run_command(fit_arguments("--residuals r.csv --residuals s.csv"))
      == refused(2, "--residuals was given twice (see --help)")
    expect ["r.csv", "s.csv", "new"].all(name => scenarios.read_file(name) is none)
  })
}

test "--residuals doesn't overwrite an input" with scenarios {
  input = each("local.csv", "national.csv")
  with_tool(() => {
    before = scenarios.read_file(input)
    expect run_command(fit_arguments("--residuals ./{input}"))
      == refused(2, "--residuals would overwrite the input {input}")
    expect scenarios.read_file(input) == before
    expect scenarios.read_file("new") is none
  })
}

test "the residuals and the parameters can't go to one file, whether or not it exists yet"
    with scenarios {
  (out, prefix) = (each("new", "cf.json"), each("", "./"))
  with_tool(() => {
    before = scenarios.read_file(out)
    expect run_command(fit_arguments("--residuals {prefix}{out}", out: out))
      == refused(2, "--out and --residuals name the same file, so it can't write both")
    expect scenarios.read_file(out) == before
  })
}

test "standard output can take the residuals and then the parameters" with scenarios {
  with_tool(() => {
    expect run_command(fit_arguments()).exit_code == 0
    written = scenarios.read_file("new") else panic("it was written")
    expect run_command(fit_arguments("--residuals /dev/stdout", out: "/dev/stdout"))
      == CommandResult { stdout: example_report + example_residuals + written }
  })
}

test "whatever fails, the residuals are the old file or the new one" with scenarios {
  with_tool(() => {
    // The two files aren't replaced together, so the parameter file is already the new one.
    expect run_command(fit_arguments()).exit_code == 0
    write_file("r.csv", "an earlier result")
    check_all_or_nothing(fit_arguments("--residuals r.csv"))
  })
}

test "two fits that save their residuals in one file act as if one ran after the other"
    with scenarios {
  with_tool(() => {
    check_concurrent(
      fit_arguments("--residuals r.csv"),
      fit_arguments("--reject --residuals r.csv", out: "other"),
    )
  })
}

test "convert goes to the other convention and back" with scenarios {
  with_tool(() => {
    expect run_command("convert pv.json --to coordinate-frame --out new") == CommandResult {}
    expect scenarios.read_file("new") == coordinate_frame_file
    expect run_command("convert new --to position-vector")
      == CommandResult { stdout: position_vector_file }
    expect run_command("convert new --to coordinate-frame")
      == CommandResult { stdout: coordinate_frame_file }
  })
}

// OSGB36 to WGS 84, as someone would type it.
const published_file = `{"convention": "position-vector", "tx_m": 446.448, "ty_m": -125.157, `
  + `"tz_m": 542.06, "rx_uas": 150200, "ry_uas": 247000, "rz_uas": -842100, "scale_ppb": -20489}`

const published_in_coordinate_frame = """
  \{
    "convention": "coordinate-frame",
    "tx_m": 446.448000,
    "ty_m": -125.157000,
    "tz_m": 542.060000,
    "rx_uas": -150200,
    "ry_uas": -247000,
    "rz_uas": 842100,
    "scale_ppb": -20489
  }

  """

test "convert changes the sign of each rotation in a file that was typed by hand" with scenarios {
  with_tool(() => {
    write_file("p.json", published_file + "\n")
    expect run_command("convert p.json --to coordinate-frame")
      == CommandResult { stdout: published_in_coordinate_frame }
  })
}

test "convert says what's wrong with its input" with scenarios {
  with_tool(() => {
    expect run_command("convert x --to position-vector") == refused(2, "x: no such file or folder")
    write_file("x", position_vector_file.replace("554000", "0.554"))
    expect run_command("convert x --to position-vector")
      == refused(2, `x: "rz_uas": must be a whole number`)
    expect run_command("convert pv.json").exit_code == 2
  })
}

test "apply gives the same coordinates from either convention" with scenarios {
  // The guidance note has 3657660.78, 255778.43 and 5201387.75.
  wgs84 = "id,x,y,z\nNorth Sea,3657660.774054,255778.430008,5201387.749103\n"
  with_tool(() => {
    expect run_command("apply pv.json wgs72.csv") == CommandResult { stdout: wgs84 }
    expect run_command("apply cf.json wgs72.csv --out new") == CommandResult {}
    expect scenarios.read_file("new") == wgs84
  })
}

test "apply finds the columns by name, and keeps the stations' order" with scenarios {
  marks = """
    Z,note,ID,X,Y
    5020322.479,pillar,TOR,3909833.018,-147097.138
    5257665.437,pillar,CAIRN,3579685.565,-199451.215

    """
  moved = """
    id,x,y,z
    TOR,3910204.768521,-147238.898830,5020756.888601
    CAIRN,3580064.150388,-199590.728138,5258095.340898

    """
  with_tool(() => {
    write_file("p.json", published_in_coordinate_frame)
    write_file("marks.csv", marks)
    expect run_command("apply p.json marks.csv") == CommandResult { stdout: moved }
  })
}

test "apply turns a station by the true rotation, and warns that the formulas differ"
    with scenarios {
  turn = `{"convention": "position-vector", "tx_m": 0, "ty_m": 0, "tz_m": 0, `
    + `"rx_uas": 0, "ry_uas": 0, "rz_uas": 10000000, "scale_ppb": 0}`
  with_tool(() => {
    write_file("p.json", turn)
    write_file("marks.csv", "id,x,y,z\nEQ,6378137,0,0\n")
    expect run_command("apply p.json marks.csv") == CommandResult {
      stdout: "id,x,y,z\nEQ,6378136.992504,309.220808,0.000000\n",
      stderr: ten_arcsecond_warning,
    }
  })
}

test "apply refuses to move a station from within the largest coordinate to beyond it"
    with scenarios {
  lift = `{"convention": "position-vector", "tx_m": 0, "ty_m": 0, "tz_m": 25, `
    + `"rx_uas": 0, "ry_uas": 0, "rz_uas": 0, "scale_ppb": 0}`
  with_tool(() => {
    write_file("p.json", lift)
    write_file("marks.csv", "id,x,y,z\nA,1,2,3\nFAR,0,0,999999980\n")
    expect run_command("apply p.json marks.csv")
      == refused(1, "station FAR would be moved beyond the largest coordinate")
  })
}

test "apply writes nothing unless it can move every station" with scenarios {
  with_tool(() => {
    write_file("x", "id,x,y,z\nA,1,2,3\nB,1,two,3\n")
    expect run_command("apply pv.json x") == refused(2, "x: line 3: y isn't a number")
    write_file("x", "id,x,y,z\nA,1,2,3\nB,0,0,1e9\n")
    expect run_command("apply pv.json x")
      == refused(1, "station B would be moved beyond the largest coordinate")
  })
}

test "ditto marks refuse the file, and don't hide the stations between them" with scenarios {
  marks = """
    id,x,y,z,note
    A,3900000,-100000,5000000,pillar
    B,3901000,-100000,5000000,"
    C,3900000,-101000,5000000,bolt
    D,3900000,-100000,5001000,"
    E,3901000,-101000,5001000,rivet

    """
  command: Text = each(
    "apply shift.json marks.csv",
    "apply shift.json marks.csv --out new",
    fit_arguments(files: "marks.csv local.csv"),
    fit_arguments(files: "local.csv marks.csv"),
  )
  with_tool(() => {
    write_file("shift.json", plain_shift_file)
    write_file("marks.csv", marks)
    expect run_command(command)
      == refused(2, "marks.csv: line 3: a quote isn't closed on this line")
    expect scenarios.read_file("new") is none
  })
}

test "a spreadsheet's note of two lines is refused" with scenarios {
  target = "id,x,y,z,note\r\n\r\nA,3900100,-100050,5000025,pillar\r\n"
    + "B,3901100,-100050,5000025,\"bolt,\r\nby the gate\"\r\nC,3900100,-101050,5000025,rivet\r\n"
  source = """
    id,x,y,z
    A,3900000,-100000,5000000
    B,3901000,-100000,5000000
    C,3900000,-101000,5000000
    """
  with_tool(() => {
    write_file("a", source)
    write_file("b", target)
    expect run_command(fit_arguments(files: "a b"))
      == refused(2, "b: line 4: a quote isn't closed on this line")
  })
}

test "a quoted cell on one line may have commas and doubled quotes" with scenarios {
  rows: List<Text> = [
    "id,x,y,z,note",
    `A,3900000,-100000,5000000,"pillar, 6"" bolt"`,
    `B,3901000,-100000,5000000,""""`,
    `C,3900000,-101000,5000000,""""`,
  ]
  moved = """
    id,x,y,z
    A,3900100.000000,-100050.000000,5000025.000000
    B,3901100.000000,-100050.000000,5000025.000000
    C,3900100.000000,-101050.000000,5000025.000000

    """
  with_tool(() => {
    write_file("shift.json", plain_shift_file)
    write_file("marks.csv", rows.join("\n") + "\n")
    expect run_command("apply shift.json marks.csv") == CommandResult { stdout: moved }
  })
}

test "apply and fit warn of a rotation that the small-angle formula gets wrong" with scenarios {
  with_tool(() => {
    write_file("large.json", position_vector_file.replace("554000", "10000000"))
    expect run_command("apply large.json local.csv --out turned.csv")
      == CommandResult { stderr: ten_arcsecond_warning }
    fitted = run_command(fit_arguments(files: "local.csv turned.csv"))
    expect fitted.exit_code == 0 and fitted.stderr == ten_arcsecond_warning
  })
}

// Every command that writes a file.
table Writer | inputs: [Str] {
  fit        | ["local.csv", "national.csv"]
  apply      | ["pv.json", "wgs72.csv"]
  convert    | ["pv.json"]
}

fn Writer.arguments(self, out: Str) -> Text {
  match self {
    :fit => fit_arguments(out: out)
    :apply => "apply pv.json wgs72.csv --out {out}"
    :convert => "convert pv.json --to coordinate-frame --out {out}"
  }
}

test "no command overwrites one of its inputs" with scenarios {
  writer = each(Writer.all)
  with_tool(() => {
    for input in writer.inputs {
      before = scenarios.read_file(input)
      expect run_command(writer.arguments(out: "./{input}"))
        == refused(2, "--out would overwrite the input {input}")
      expect scenarios.read_file(input) == before
    }
  })
}

test "a file whose name is only like standard output's is saved" with scenarios {
  out = each("dev/stdout", "./dev/stdout", ".//dev/stdout", "dev/./stdout")
  with_tool(() => {
    write_file("dev/stdout", "an earlier result")
    expect run_command("convert pv.json --to coordinate-frame --out {out}") == CommandResult {}
    expect scenarios.read_file("dev/stdout") == coordinate_frame_file
  })
}

test "a file that can't be written is reported" with scenarios {
  writer = each(Writer.all)
  with_tool(() => {
    result = run_command(writer.arguments(out: "nowhere/new"))
    expect result.exit_code == 3
    expect result.stderr
      == "datumfit: couldn't write the output: nowhere/new: no such file or folder\n"
  })
}

test "an output that the user may not look at is a failed write, and not a bad input"
    with scenarios {
  writer = each(Writer.all)
  with_tool(() => {
    write_file("theirs/new", "an earlier result")
    scenarios.main_host().edit_disk(disk => { disk.denied = ["theirs/new"] })
    result = run_command(writer.arguments(out: "theirs/new"))
    expect (result.exit_code, result.stderr)
      == (3, "datumfit: couldn't write the output: theirs/new: access is denied\n")
  })
}

test "an input that the user may not look at is a bad input" with scenarios {
  writer = each(Writer.all)
  with_tool(() => {
    for input in writer.inputs {
      scenarios.main_host().edit_disk(disk => { disk.denied = [Text(input)] })
      expect run_command(writer.arguments(out: "new")) == refused(2, "{input}: access is denied")
    }
  })
}

test "whatever fails, the output is the old file or the new one" with scenarios {
  writer = each(Writer.all)
  with_tool(() => {
    write_file("new", "an earlier result")
    check_all_or_nothing(writer.arguments(out: "new"))
  })
}

test "two commands that write one file act as if one ran after the other" with scenarios {
  writer = each(Writer.all)
  with_tool(() => {
    check_concurrent(writer.arguments(out: "new"), "convert pv.json --to position-vector --out new")
  })
}
