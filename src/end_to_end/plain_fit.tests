// A fit that leaves nothing out: its report, its options and the matching of ids.
import server/scenarios { CommandResult, run_command, write_file }
import ../datum/parameters { Parameters }
import ../main { with_tool }
import ./helpers {
  corners_source, corners_target, example_report, fit_arguments, fit_rows, on_one_line, refused,
  written_record,
}

test "fit reports the stations, the parameters and the residuals, and writes the file"
    with scenarios {
  with_tool(() => {
    expect run_command(fit_arguments()) == CommandResult { stdout: example_report }
    expect written_record() == Parameters {
      convention: :position_vector,
      shift: parameters.Shift { x: 446.267830, y: -124.767606, z: 541.208623 },
      rotation: parameters.Rotation { x: 166_501, y: 234_438, z: 844_172 },
      scale: -20_365,
    }
  })
}

test "the other convention changes only the rotations' signs, as convert does" with scenarios {
  with_tool(() => {
    expected = example_report
      .replace("position-vector", "coordinate-frame")
      .replace(" 0.166501", "-0.166501")
      .replace(" 0.234438", "-0.234438")
      .replace(" 0.844172", "-0.844172")
    expect run_command(fit_arguments(convention: "coordinate-frame")).stdout == expected
    converted = run_command("convert new --to position-vector").stdout
    expect run_command(fit_arguments()).exit_code == 0
    expect scenarios.read_file("new") == converted
  })
}

test "the threshold decides which stations are flagged" with scenarios {
  (threshold, expected) = each(("0.1053", ""), ("0.1052", "MILL"), ("0.0203", "FORD KNOLL MILL"))
  with_tool(() => {
    printed = run_command(fit_arguments("--threshold {threshold}")).stdout
    flagged = printed.lines().filter(line => line.ends_with("OUTLIER"))
    expect flagged.map(line => Text(line.cut(' ').0)).join(" ") == expected
    expect printed.contains("Outliers past {threshold} m: {flagged.size}\n")
  })
}

test "fit needs a convention, and a threshold that isn't negative" with scenarios {
  with_tool(() => {
    expect run_command("fit local.csv national.csv --out new")
      == refused(2, "--convention is needed (see --help)")
    expect run_command(fit_arguments("--threshold -1"))
      == refused(2, "--threshold must be at least 0 (see --help)")
  })
}

test "a threshold isn't rounded, and an option can't be given twice" with scenarios {
  with_tool(() => {
    expect run_command(fit_arguments("--threshold 0.00005"))
      == refused(2, "--threshold has to be a number with at most 4 decimal places (see --help)")
    expect run_command(fit_arguments("--convention coordinate-frame"))
      == refused(2, "--convention was given twice (see --help)")
    expect scenarios.read_file("new") is none
  })
}

test "a refused fit still lists the unmatched ids, and leaves the old file" with scenarios {
  with_tool(() => {
    write_file("new", "an earlier result")
    source = "A,0,0,0\nB,1,1,1\nC,3,3,3\nD,0,5,0\n"
    expect fit_rows(source, "A,0,0,0\nB,1,1,1\nc,3,3,3\n") == CommandResult {
      ..refused(1, "the fit needs at least 3 stations that are in both files"),
      stdout: "Stations in both files: 2\nOnly in the source file: 2\n  C\n  D\nOnly in the target file: 1\n  c\n",
    }

    // D is off the line, but it isn't in both files.
    expect fit_rows(source, "A,0,0,0\nB,1,1,1\nC,3,3,3\n") == CommandResult {
      ..refused(1, on_one_line("source", "from A to C, 5 m apart")),
      stdout: "Stations in both files: 3\nOnly in the source file: 1\n  D\nOnly in the target file: 0\n",
    }

    expect scenarios.read_file("new") == "an earlier result"
  })
}

test "ids that differ in case or by a leading zero don't match" with scenarios {
  target = corners_target.replace("C,", "c,").replace("D,", "0D,")
  with_tool(() => {
    expect fit_rows(corners_source, target) == CommandResult {
      ..refused(1, "the fit needs at least 3 stations that are in both files"),
      stdout: "Stations in both files: 2\nOnly in the source file: 2\n  C\n  D\n"
        + "Only in the target file: 2\n  c\n  0D\n",
    }
  })
}
