// Stations that are all on one line are refused, and the refusal names its ends.
import server/scenarios { CommandResult }
import ../formats/parameter_file
import ../main { with_tool }
import ./helpers {
  all_matched, corners_report, fit_rows, line_rows, on_one_line, plain_shift_file,
  plain_shift_report, refused, side_source, written_record,
}

test "a straight line that's given to the centimetre is refused" with scenarios {
  source = """
    A,3934391.93,-68675.07,5002842.75
    B,3934250.09,-68424.55,5002957.74
    C,3934099.09,-68157.88,5003080.15
    D,3933934.37,-67866.96,5003213.68
    """
  target = """
    A,3934491.94,-68725.07,5002867.75
    B,3934350.09,-68474.56,5002982.74
    C,3934199.09,-68207.88,5003105.15
    D,3934034.37,-67916.96,5003238.69
    """
  with_tool(() => {
    expect fit_rows(source, target) == CommandResult {
      ..refused(1, on_one_line("source", "from A to D, 1000 m apart")),
      stdout: all_matched(4),
    }

    expect scenarios.read_file("new") is none
  })
}

// Three stations along y. The middle one is `offset` metres off the line through the others.
fn three_stations(start: [F64; 3], length: F64, offset: F64) -> Text {
  [x, y, z] = start
  "A,{x},{y},{z}\nB,{x},{y + length / 2.0},{z + offset}\nC,{x},{y + length},{z}\n"
}

// Fits two such files, which differ by a plain shift.
fn fit_three_stations(length: F64, source_offset: F64, target_offset: F64) -> CommandResult {
  fit_rows(
    three_stations([3900000.0, -100000.0, 5000000.0], length, source_offset),
    three_stations([3900100.0, -100050.0, 5000025.0], length, target_offset),
  )
}

test "stations just within the limit of a line are refused, in either file" with scenarios {
  (length, source_offset, target_offset, file) =
    each((100.0, 0.021, 0.019, "target"), (10_000.0, 0.99, 0.99, "source"))
  with_tool(() => {
    expect fit_three_stations(length, source_offset, target_offset) == CommandResult {
      ..refused(1, on_one_line(file, "from A to C, {length} m apart")),
      stdout: all_matched(3),
    }
  })
}

test "stations just past the limit of a line are fitted" with scenarios {
  (length, offset) = each((100.0, 0.021), (10_000.0, 1.01))
  with_tool(() => {
    expect fit_three_stations(length, offset, offset)
      == CommandResult { stdout: all_matched(3) + plain_shift_report }
  })
}

test "stations near a line get the same answer, in whatever order either file lists them"
    with scenarios {
  rows: List<Text> = ["A,0,0.01,0", "B,50,0.03,0", "C,100,0,0", "D,100,0.02,0"]
  (source_order, target_order) =
    (each([0, 1, 3, 2], [3, 2, 1, 0]), each([0, 1, 2, 3], [1, 3, 0, 2]))
  with_tool(() => {
    as_listed = fit_rows(rows.join("\n"), rows.join("\n"))
    reordered =
      fit_rows(source_order.map(i => rows[i]).join("\n"), target_order.map(i => rows[i]).join("\n"))

    // The ends are the same two stations, but are named in the source's order.
    ends = if source_order[0] == 0 { "A to D" } else { "D to A" }
    expect (reordered.exit_code, reordered.stderr)
      == (as_listed.exit_code, as_listed.stderr.replace("A to D", ends))
  })
}

// A site of 300 m, whose target has a placeholder for E.
const site_source = """
  A,3900000,-100000,5000000
  B,3900000,-99700,5000000
  C,3900240,-100000,4999820
  D,3900240,-99700,4999820
  E,3900120,-99850,4999910
  F,3900080,-99950,4999940
  """

const site_target = """
  A,3900100,-100050,5000025
  B,3900100,-99750,5000025
  C,3900340,-100050,4999845
  D,3900340,-99750,4999845
  E,0,0,0
  F,3900180,-100000,4999965
  """

test "a wild station is named as an end of the line that it makes" with scenarios {
  target = site_target.lines().reversed().join("\n")
  message =
    "the shared stations are all on one line in the target file, " + "from C to E, 6342012 m apart"
  with_tool(() => {
    expect fit_rows(site_source, target, each("--reject", ""))
      == CommandResult { ..refused(1, message), stdout: all_matched(6) }
    expect scenarios.read_file("new") is none
  })
}

test "--check gets round a wild station" with scenarios {
  fitted = corners_report.replace("\n\nRMS", "\nF   0.0000  0.0000  0.0000  0.0000\n\nRMS")
  checks = """

    Check stations: 1
    id             dx          dy             dz        length
    E   -3900220.0000  99900.0000  -4999935.0000  6342006.4698  OUTLIER
    RMS of the check stations: 6342006.4698 m

    """
  with_tool(() => {
    expect fit_rows(site_source, site_target, "--check E")
      == CommandResult { stdout: all_matched(6) + fitted + checks }
    expect written_record() == parameter_file.decode(plain_shift_file)
  })
}

test "a line's ends are in the source's order, and a check station isn't one" with scenarios {
  source = line_rows([4, 8], 3_900_000, -100_000, 5_000_000)
    + side_source
    + line_rows([2, 1], 3_900_000, -100_000, 5_000_000)
  target = line_rows([4, 8], 3_900_100, -100_050, 5_000_025)
    + "SIDE,3900740,-99600,4999545\n"
    + line_rows([2, 1], 3_900_100, -100_050, 5_000_025)
  message = "the shared stations are all on one line in the source file, "
    + "from L8 to L2, 600 m apart (check stations weren't counted)"
  with_tool(() => {
    expect fit_rows(source, target, "--check SIDE --check L1")
      == CommandResult { ..refused(1, message), stdout: all_matched(5) }
    expect scenarios.read_file("new") is none
  })
}
