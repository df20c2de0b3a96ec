// --check keeps stations out of the fit, and reports them apart.
import server/scenarios { CommandResult, run_command }
import ../formats/parameter_file
import ../main { with_tool }
import ./helpers {
  all_matched, corners_report, corners_source, corners_target, fit_arguments, fit_rows, on_one_line,
  plain_shift_file, refused, written_record,
}

test "check stations are reported apart, in the source's order, and may be flagged" with scenarios {
  source = corners_source
    .replace("B,", "E,3900400,-99700,4999700\nB,")
    .replace("D,", "F,3900800,-98500,4999400\nD,")
  target = corners_target
    .replace("B,", "E,3900500.03,-99750.04,4999725\nB,")
    .replace("D,", "F,3900900,-98550,4999425.12\nD,")
  checks = """

    Check stations: 2
    id      dx       dy      dz  length
    E   0.0300  -0.0400  0.0000  0.0500
    F   0.0000   0.0000  0.1200  0.1200  OUTLIER
    RMS of the check stations: 0.0919 m

    """
  with_tool(() => {
    expect fit_rows(source, target, "--check F --check E")
      == CommandResult { stdout: all_matched(6) + corners_report + checks }
    expect written_record() == parameter_file.decode(plain_shift_file)
  })
}

test "a check id may start with a dash" with scenarios {
  with_tool(() => {
    result = fit_rows(corners_source + "-N,0,0,0", corners_target + "-N,100,-50,25", "--check -N")
    expect result.stdout.contains(
      "Check stations: 1\nid      dx      dy      dz  length\n-N  0.0000"
    )
  })
}

test "a check id that isn't in both files, or is given twice, is a bad command line"
    with scenarios {
  (options, message) = each(
    ("--check OLD7", "--check OLD7: that id isn't in both files"),
    ("--check MILL --check GPS12", "--check GPS12: that id isn't in both files"),
    ("--check MILL,TOR", "--check MILL,TOR: that id isn't in both files"),
    ("--check MILL --check TOR --check MILL", "--check MILL was given twice (see --help)"),
  )
  with_tool(() => {
    expect run_command(fit_arguments(options)) == refused(2, message)
    expect scenarios.read_file("new") is none
  })
}

test "check stations don't count towards three stations, or as being off a line" with scenarios {
  line_source = "A,3900000,-100000,5000000\nB,3900000,-99000,5000000\n"
    + "C,3900000,-98000,5000000\nD,3901600,-99000,4998800\n"
  line_target = "A,3900100,-100050,5000025\nB,3900100,-99050,5000025\n"
    + "C,3900100,-98050,5000025\nD,3901700,-99050,4998825\n"
  too_few = "the fit needs at least 3 stations that are in both files"
  (source, options, message): (Str, Str, Text) = each(
    (line_source, "--check D", on_one_line("source", "from A to C, 2000 m apart")),
    (corners_source, "--check D", on_one_line("target", "from A to C, 2000 m apart")),
    (line_source, "--check A --check B", too_few),
    (line_source, "--check A --check B --check C --check D", too_few),
  )
  with_tool(() => {
    expect fit_rows(source, line_target, options) == CommandResult {
      ..refused(1, "{message} (check stations weren't counted)"),
      stdout: all_matched(4),
    }

    expect scenarios.read_file("new") is none
  })
}

test "a check station whose residual is too long to report refuses the fit" with scenarios {
  source = "A,1,0,0\nB,0,1,0\nC,0,0,1\nK,1e9,0,0\n"
  target = "A,1e6,0,0\nB,0,1e6,0\nC,0,0,1e6\nK,0,0,0\n"
  with_tool(() => {
    expect fit_rows(source, target, "--check K") == CommandResult {
      ..refused(1, "a station that was left out has a residual that's too long to report"),
      stdout: all_matched(4),
    }
  })
}
