// --residuals saves the report's tables. test/outputs.py has the real pipes, links and
// redirections.
import server/scenarios {
  CommandResult, check_all_or_nothing, check_concurrent, run_command, write_file,
}
import ../main { local_file, national_file, with_tool }
import ./helpers { example_report, fit_arguments, refused, too_many_outliers }

const example_residuals = """
  id,use,dx,dy,dz,length,outlier
  BEACON,fit,-0.0015,-0.0111,0.0023,0.0114,no
  CAIRN,fit,0.0043,-0.0197,-0.0023,0.0203,no
  FORD,fit,-0.0003,-0.0201,0.0038,0.0204,no
  KNOLL,fit,0.0040,-0.0218,-0.0034,0.0224,no
  MILL,fit,-0.0054,0.1052,0.0003,0.1053,yes
  SPIRE,fit,0.0081,-0.0159,-0.0058,0.0188,no
  TOR,fit,-0.0091,-0.0166,0.0050,0.0196,no

  """

test "--residuals replaces its file with the report's table" with scenarios {
  with_tool(() => {
    write_file("r.csv", "from an earlier run\n".repeat(100))
    expect run_command(fit_arguments("--residuals r.csv"))
      == CommandResult { stdout: example_report }
    expect scenarios.read_file("r.csv") == example_residuals
  })
}

test "--residuals /dev/stdout prints them straight after the report" with scenarios {
  with_tool(() => {
    expect run_command(fit_arguments("--residuals /dev/stdout"))
      == CommandResult { stdout: example_report + example_residuals }
  })
}

test "the saved residuals have the rejected and check stations too" with scenarios {
  expected = """
    id,use,dx,dy,dz,length,outlier
    BEACON,fit,-0.0037,0.0029,0.0018,0.0050,no
    CAIRN,fit,-0.0005,-0.0018,0.0012,0.0022,no
    FORD,fit,0.0005,-0.0005,0.0005,0.0009,no
    KNOLL,fit,0.0016,0.0021,-0.0020,0.0033,no
    SPIRE,fit,0.0020,-0.0027,-0.0014,0.0036,no
    MILL,rejected,-0.0074,0.1240,0.0004,0.1242,yes
    TOR,check,-0.0087,-0.0040,0.0011,0.0096,no

    """
  command = fit_arguments("--check TOR --reject", convention: "coordinate-frame")
  with_tool(() => {
    expect run_command("{command} --residuals /dev/stdout")
      == CommandResult { stdout: run_command(command).stdout + expected }
  })
}

fn with_awkward_ids(file: [u8]) -> List<u8> {
  file
    .replace("BEACON", "Beacon Hill")
    .replace("FORD", `"6"" pin"`)
    .replace("MILL", `"Mill, north"`)
}

test "an id with a space, a comma or a quote stays in its column" with scenarios {
  expected: List<Text> = [
    "id,use,dx,dy,dz,length,outlier",
    "Beacon Hill,fit,0.0006,0.0028,0.0005,0.0029,no",
    "CAIRN,fit,0.0008,-0.0045,0.0000,0.0045,no",
    `"6"" pin",fit,0.0020,0.0019,0.0009,0.0029,no`,
    "KNOLL,fit,-0.0003,0.0015,-0.0016,0.0022,no",
    "TOR,fit,-0.0031,-0.0017,0.0002,0.0035,no",
    `"Mill, north",check,-0.0061,0.1239,0.0001,0.1240,yes`,
    "SPIRE,check,0.0059,-0.0064,-0.0037,0.0095,no",
  ]
  command = fit_arguments("--check SPIRE --check 'Mill, north'")
  with_tool(() => {
    write_file("local.csv", with_awkward_ids(local_file))
    write_file("national.csv", with_awkward_ids(national_file))
    expect run_command("{command} --residuals /dev/stdout")
      == CommandResult { stdout: run_command(command).stdout + expected.join("\n") + "\n" }
  })
}

test "--residuals changes neither the report nor the parameter file" with scenarios {
  options = each("", "--reject", "--check MILL", "--check TOR --reject", "--threshold 0")
  with_tool(() => {
    without = run_command(fit_arguments(options))
    expect without.exit_code == 0
    written = scenarios.read_file("new")
    write_file("new", "an earlier result")
    expect run_command(fit_arguments("{options} --residuals r.csv")) == without
    expect scenarios.read_file("new") == written
  })
}

test "a refused fit prints no residuals" with scenarios {
  with_tool(() => {
    expect run_command(fit_arguments("--reject --threshold 0 --residuals /dev/stdout"))
      == CommandResult { ..too_many_outliers(7), stdout: example_report.cut_text("\nParameters").0 }
  })
}

test "a refused fit, or bad input, leaves the old residuals" with scenarios {
  (command, exit_code): (Text, u8) = each(
    (fit_arguments("--reject --threshold 0"), 1),
    (fit_arguments(files: "local.csv wgs72.csv"), 1),
    (fit_arguments(files: "local.csv pv.json"), 2),
    (fit_arguments(out: "local.csv"), 2),
    (fit_arguments("--check OLD7"), 2),
  )
  with_tool(() => {
    write_file("r.csv", "an earlier result")
    expect run_command("{command} --residuals r.csv").exit_code == exit_code
    expect scenarios.read_file("r.csv") == "an earlier result"
    expect scenarios.read_file("new") is none
  })
}

test "if the residuals can't be written, the parameter file isn't either" with scenarios {
  (path, reason) =
    each(("nowhere/r.csv", "no such file or folder"), ("pv.json/r.csv", "it isn't a folder"))
  with_tool(() => {
    expect run_command(fit_arguments("--residuals {path}")) == CommandResult {
      ..refused(3, "couldn't write the output: {path}: {reason}"),
      stdout: example_report,
    }

    expect run_command("convert new --to coordinate-frame")
      == refused(2, "new: no such file or folder")
  })
}

test "the residuals stay saved if the parameter file can't be written" with scenarios {
  with_tool(() => {
    result = run_command(fit_arguments("--residuals r.csv", out: "nowhere/new"))
    expect result.exit_code == 3
    expect scenarios.read_file("r.csv") == example_residuals
  })
}

test "--residuals can't be given twice" with scenarios {
  with_tool(() => {
    expect run_command(fit_arguments("--residuals r.csv --residuals s.csv"))
      == refused(2, "--residuals was given twice (see --help)")
    expect ["r.csv", "s.csv", "new"].all(name => scenarios.read_file(name) is none)
  })
}

test "--residuals doesn't overwrite an input" with scenarios {
  input = each("local.csv", "national.csv")
  with_tool(() => {
    before = scenarios.read_file(input)
    expect run_command(fit_arguments("--residuals ./{input}"))
      == refused(2, "--residuals would overwrite the input {input}")
    expect scenarios.read_file(input) == before
    expect scenarios.read_file("new") is none
  })
}

test "the residuals and the parameters can't go to one file, whether or not it exists yet"
    with scenarios {
  (out, prefix) = (each("new", "cf.json"), each("", "./"))
  with_tool(() => {
    before = scenarios.read_file(out)
    expect run_command(fit_arguments("--residuals {prefix}{out}", out: out))
      == refused(2, "--out and --residuals name the same file, so it can't write both")
    expect scenarios.read_file(out) == before
  })
}

test "standard output can take the residuals and then the parameters" with scenarios {
  with_tool(() => {
    expect run_command(fit_arguments()).exit_code == 0
    written = scenarios.read_file("new") else panic("it was written")
    expect run_command(fit_arguments("--residuals /dev/stdout", out: "/dev/stdout"))
      == CommandResult { stdout: example_report + example_residuals + written }
  })
}

test "whatever fails, the residuals are the old file or the new one" with scenarios {
  with_tool(() => {
    // The two files aren't replaced together, so the parameter file is already the new one.
    expect run_command(fit_arguments()).exit_code == 0
    write_file("r.csv", "an earlier result")
    check_all_or_nothing(fit_arguments("--residuals r.csv"))
  })
}

test "two fits that save their residuals in one file act as if one ran after the other"
    with scenarios {
  with_tool(() => {
    check_concurrent(
      fit_arguments("--residuals r.csv"),
      fit_arguments("--reject --residuals r.csv", out: "other"),
    )
  })
}
