// --reject takes stations out until none is flagged, or refuses the fit.
import server/scenarios { CommandResult, run_command }
import ../datum/parameters { Parameters }
import ../formats/parameter_file
import ../main { with_tool }
import ./helpers {
  all_matched, corners_report, corners_source, corners_target, example_report, fit_arguments,
  fit_rows, line_rows, plain_shift_file, plain_shift_report, refused, side_source,
  too_many_outliers, written_record,
}

const example_without_mill = """

  Parameters, in the position-vector convention:
  tx      446.789082  m
  ty     -124.718645  m
  tz      541.861879  m
  rx        0.165575  arcsec
  ry        0.234211  arcsec
  rz        0.838620  arcsec
  scale      -20.496  ppm

  Residuals in metres, as target minus transformed source:
  id           dx       dy       dz  length
  BEACON  -0.0011   0.0034   0.0016  0.0040
  CAIRN   -0.0003  -0.0021   0.0005  0.0021
  FORD     0.0021   0.0017   0.0009  0.0028
  KNOLL    0.0006   0.0033  -0.0022  0.0040
  SPIRE    0.0034  -0.0039  -0.0024  0.0057
  TOR     -0.0048  -0.0025   0.0015  0.0056

  RMS residual: 0.0042 m
  Outliers past 0.0500 m: 0

  Rejected stations: 1
  id         dx      dy      dz  length
  MILL  -0.0065  0.1250  0.0003  0.1251  OUTLIER

  """

test "--reject takes the blunder out of the example" with scenarios {
  with_tool(() => {
    expect run_command(fit_arguments("--reject"))
      == CommandResult { stdout: example_report.cut_text("\nParameters").0 + example_without_mill }
    expect written_record() == Parameters {
      convention: :position_vector,
      shift: parameters.Shift { x: 446.789082, y: -124.718645, z: 541.861879 },
      rotation: parameters.Rotation { x: 165_575, y: 234_211, z: 838_620 },
      scale: -20_496,
    }
  })
}

test "--reject finds a blunder that doesn't have the longest residual" with scenarios {
  source = corners_source + "E,3900800,-94000,4999400\n"
  target = corners_target + "E,3900900.3,-94050,4999425.4\n"
  rejected = """

    Rejected stations: 1
    id      dx      dy      dz  length
    E   0.3000  0.0000  0.4000  0.5000  OUTLIER

    """
  with_tool(() => {
    expect fit_rows(source, target, "--reject")
      == CommandResult { stdout: all_matched(5) + corners_report + rejected }
    expect written_record() == parameter_file.decode(plain_shift_file)
  })
}

test "rejected stations come in their order, before the checks, which are never rejected"
    with scenarios {
  source = """
    A,3899200,-101000,5000600
    B,3899200,-99000,5000600
    Q,3900000,-97000,5000000
    C,3900800,-101000,4999400
    P,3900000,-103000,5000000
    D,3900800,-99000,4999400
    E,3900000,-100000,5000000
    K,3900400,-99500,4999700
    """
  target = """
    A,3899300,-101050,5000625
    B,3899300,-99050,5000625
    Q,3900100,-97049.5,5000025
    C,3900900,-101050,4999425
    P,3900100,-103050.5,5000025
    D,3900900,-99050,4999425
    E,3900100,-100050,5000025
    K,3900502,-99550,4999725
    """
  fitted = corners_report
    .replace("position-vector", "coordinate-frame")
    .replace("\n\nRMS", "\nE   0.0000  0.0000  0.0000  0.0000\n\nRMS")
    .replace("0.0500", "0.0200")
  left_out = """

    Rejected stations: 2
    id      dx       dy      dz  length
    P   0.0000  -0.5000  0.0000  0.5000  OUTLIER
    Q   0.0000   0.5000  0.0000  0.5000  OUTLIER

    Check stations: 1
    id      dx      dy      dz  length
    K   2.0000  0.0000  0.0000  2.0000  OUTLIER
    RMS of the check stations: 2.0000 m

    """
  with_tool(() => {
    expect fit_rows(source, target, "--threshold 0.02 --check K --reject", "coordinate-frame")
      == CommandResult { stdout: all_matched(8) + fitted + left_out }
    expect written_record()
      == parameter_file.decode(plain_shift_file).in_convention(:coordinate_frame)
  })
}

test "--reject says when it rejected nothing, and can't be given twice" with scenarios {
  with_tool(() => {
    expect fit_rows(corners_source, corners_target, "--reject")
      == CommandResult { stdout: all_matched(4) + corners_report + "\nRejected stations: 0\n" }
    expect fit_rows(corners_source, corners_target, "--reject --reject")
      == refused(2, "--reject was given twice (see --help)")
  })
}

test "the help says that only --check can be repeated" with scenarios {
  with_tool(() => {
    help = run_command("fit --help").stdout
    repeatable = help.lines().filter(line => line.contains("repeated"))
    expect repeatable.size == 1 and repeatable[0].starts_with("  --check ID")
    expect help.contains("  --reject ")
  })
}

test "a check station isn't one of the four that a rejection has to leave" with scenarios {
  source = corners_source + "E,3900800,-99000,4999400\n"
  target =
    corners_target.replace("B,3900100,-98050", "B,3900100,-98049") + "E,3900900,-99050,4999425\n"
  with_tool(() => {
    expect fit_rows(source, target, "--check E --reject") == too_many_outliers(5)
    expect scenarios.read_file("new") is none
  })
}

test "half of the stations can't be rejected" with scenarios {
  source = corners_source
    + "E,3900800,-99000,4999400\nF,3900400,-99700,4999700\n"
    + "G,3900800,-98500,4999400\nH,3901200,-99500,4999100\n"
  target = corners_target
    + "E,3900964,-99050,4999425\nF,3900500,-99734,4999725\n"
    + "G,3900900,-98550,4999429\nH,3901300,-99551,4999125\n"
  with_tool(() => {
    expect fit_rows(source, target, "--reject") == too_many_outliers(8)
    expect scenarios.read_file("new") is none
  })
}

const corridor_source: Text = line_rows([1, 2, 3, 4, 5, 6, 7, 8], 3_900_000, -100_000, 5_000_000)
const corridor_target: Text = line_rows([1, 2, 3, 4, 5, 6, 7, 8], 3_900_100, -100_050, 5_000_025)

test "--reject doesn't throw out good stations to suit one that the fit can't do without"
    with scenarios {
  side_target = each("SIDE,3900740.16,-99600,4999544.88", "SIDE,3900741.6,-99600,4999543.8")
  message = "SIDE has the longest residual, but the fit can't do without it, "
    + "so look into its coordinates, or add stations near it"
  with_tool(() => {
    expect fit_rows(corridor_source + side_source, corridor_target + side_target, "--reject")
      == CommandResult { ..refused(1, message), stdout: all_matched(9) }
    expect scenarios.read_file("new") is none
  })
}

test "a blunder on the line is still rejected, beside a station that the fit can't do without"
    with scenarios {
  target = corridor_target.replace("L3,3900100,-99750,5000025", "L3,3900100.3,-99750,5000025.4")
    + "SIDE,3900740,-99600,4999545"
  tables = """
    id        dx      dy      dz  length
    L1    0.0000  0.0000  0.0000  0.0000
    L2    0.0000  0.0000  0.0000  0.0000
    L4    0.0000  0.0000  0.0000  0.0000
    L5    0.0000  0.0000  0.0000  0.0000
    L6    0.0000  0.0000  0.0000  0.0000
    L7    0.0000  0.0000  0.0000  0.0000
    L8    0.0000  0.0000  0.0000  0.0000
    SIDE  0.0000  0.0000  0.0000  0.0000

    RMS residual: 0.0000 m
    Outliers past 0.0500 m: 0

    Rejected stations: 1
    id      dx      dy      dz  length
    L3  0.3000  0.0000  0.4000  0.5000  OUTLIER

    """
  with_tool(() => {
    expect fit_rows(corridor_source + side_source, target, "--reject")
      == CommandResult { stdout: all_matched(9) + plain_shift_report.cut_text("id   ").0 + tables }
    expect written_record() == parameter_file.decode(plain_shift_file)
  })
}

test "with too few stations for any rejection, there are just too many outliers" with scenarios {
  source = line_rows([1, 4, 8], 3_900_000, -100_000, 5_000_000) + "SIDE,3900080,-99550,4999940"
  target = line_rows([1, 4, 8], 3_900_100, -100_050, 5_000_025) + "SIDE,3900181.6,-99600,4999963.8"
  with_tool(() => {
    expect fit_rows(source, target, "--reject") == too_many_outliers(4)
    expect scenarios.read_file("new") is none
  })
}
