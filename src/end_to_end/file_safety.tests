// No command overwrites an input or leaves half a file, and each blames the right file for a
// failure.
import server/scenarios {
  CommandResult, check_all_or_nothing, check_concurrent, run_command, write_file,
}
import ../main { coordinate_frame_file, with_tool }
import ./helpers { fit_arguments, refused }

// Every command that writes a file.
table Writer | inputs: [Str] {
  fit        | ["local.csv", "national.csv"]
  apply      | ["pv.json", "wgs72.csv"]
  convert    | ["pv.json"]
}

fn Writer.arguments(self, out: Str) -> Text {
  match self {
    :fit => fit_arguments(out: out)
    :apply => "apply pv.json wgs72.csv --out {out}"
    :convert => "convert pv.json --to coordinate-frame --out {out}"
  }
}

test "no command overwrites one of its inputs" with scenarios {
  writer = each(Writer.all)
  with_tool(() => {
    for input in writer.inputs {
      before = scenarios.read_file(input)
      expect run_command(writer.arguments(out: "./{input}"))
        == refused(2, "--out would overwrite the input {input}")
      expect scenarios.read_file(input) == before
    }
  })
}

test "a file whose name is only like standard output's is saved" with scenarios {
  out = each("dev/stdout", "./dev/stdout", ".//dev/stdout", "dev/./stdout")
  with_tool(() => {
    write_file("dev/stdout", "an earlier result")
    expect run_command("convert pv.json --to coordinate-frame --out {out}") == CommandResult {}
    expect scenarios.read_file("dev/stdout") == coordinate_frame_file
  })
}

test "a file that can't be written is reported" with scenarios {
  writer = each(Writer.all)
  with_tool(() => {
    result = run_command(writer.arguments(out: "nowhere/new"))
    expect result.exit_code == 3
    expect result.stderr
      == "datumfit: couldn't write the output: nowhere/new: no such file or folder\n"
  })
}

test "an output that the user may not look at is a failed write, and not a bad input"
    with scenarios {
  writer = each(Writer.all)
  with_tool(() => {
    write_file("theirs/new", "an earlier result")
    scenarios.main_host().edit_disk(disk => { disk.denied = ["theirs/new"] })
    result = run_command(writer.arguments(out: "theirs/new"))
    expect (result.exit_code, result.stderr)
      == (3, "datumfit: couldn't write the output: theirs/new: access is denied\n")
  })
}

test "an input that the user may not look at is a bad input" with scenarios {
  writer = each(Writer.all)
  with_tool(() => {
    for input in writer.inputs {
      scenarios.main_host().edit_disk(disk => { disk.denied = [Text(input)] })
      expect run_command(writer.arguments(out: "new")) == refused(2, "{input}: access is denied")
    }
  })
}

test "whatever fails, the output is the old file or the new one" with scenarios {
  writer = each(Writer.all)
  with_tool(() => {
    write_file("new", "an earlier result")
    check_all_or_nothing(writer.arguments(out: "new"))
  })
}

test "two commands that write one file act as if one ran after the other" with scenarios {
  writer = each(Writer.all)
  with_tool(() => {
    check_concurrent(writer.arguments(out: "new"), "convert pv.json --to position-vector --out new")
  })
}
