// These tests run the real main on a simulated machine.
import server/scenarios {
  CommandResult, check_all_or_nothing, check_concurrent, run_command, write_file,
}

// WGS 72 to WGS 84, from EPSG Guidance Note 7-2.
const position_vector_file = """
  \{
    "convention": "position-vector",
    "tx_m": 0.000000,
    "ty_m": 0.000000,
    "tz_m": 4.500000,
    "rx_uas": 0,
    "ry_uas": 0,
    "rz_uas": 554000,
    "scale_ppb": 219
  }

  """

const coordinate_frame_file: Text =
  position_vector_file.replace("position-vector", "coordinate-frame").replace("554000", "-554000")

fn with_tool(scene: fn()) {
  scenarios.run(
    main,
    autostart: false,
    files: [
      ("pv.json", position_vector_file),
      ("cf.json", coordinate_frame_file),
      ("wgs72.csv", "id,x,y,z\nNorth Sea,3657660.66,255768.55,5201382.11\n"),
    ],
    scene,
  )
}

fn refused(exit_code: u8, message: Str) -> CommandResult {
  CommandResult { exit_code, stderr: "datumfit: {message}\n" }
}

test "convert goes to the other convention and back" with scenarios {
  with_tool(() => {
    expect run_command("convert pv.json --to coordinate-frame --out new") == CommandResult {}
    expect scenarios.read_file("new") == coordinate_frame_file
    expect run_command("convert new --to position-vector")
      == CommandResult { stdout: position_vector_file }
    expect run_command("convert new --to coordinate-frame")
      == CommandResult { stdout: coordinate_frame_file }
  })
}

test "convert says what's wrong with its input" with scenarios {
  with_tool(() => {
    expect run_command("convert x --to position-vector") == refused(2, "x: no such file or folder")
    write_file("x", position_vector_file.replace("554000", "0.554"))
    expect run_command("convert x --to position-vector")
      == refused(2, `x: "rz_uas": must be a whole number`)
    expect run_command("convert pv.json").exit_code == 2
  })
}

test "apply gives the same coordinates from either convention" with scenarios {
  // The guidance note has 3657660.78, 255778.43 and 5201387.75.
  wgs84 = "id,x,y,z\nNorth Sea,3657660.774054,255778.430008,5201387.749103\n"
  with_tool(() => {
    expect run_command("apply pv.json wgs72.csv") == CommandResult { stdout: wgs84 }
    expect run_command("apply cf.json wgs72.csv --out new") == CommandResult {}
    expect scenarios.read_file("new") == wgs84
  })
}

test "apply writes nothing unless it can move every station" with scenarios {
  with_tool(() => {
    write_file("x", "id,x,y,z\nA,1,2,3\nB,1,two,3\n")
    expect run_command("apply pv.json x") == refused(2, "x: line 3: y isn't a number")
    write_file("x", "id,x,y,z\nA,1,2,3\nB,0,0,1e9\n")
    expect run_command("apply pv.json x")
      == refused(1, "station B would be moved beyond the largest coordinate")
  })
}

// Every command that writes a file, without its --out.
table Writer | arguments: Str                          | inputs: [Str] {
  apply      | "apply pv.json wgs72.csv"               | ["pv.json", "wgs72.csv"]
  convert    | "convert pv.json --to coordinate-frame" | ["pv.json"]
}

test "no command overwrites one of its inputs" with scenarios {
  writer = each(Writer.all)
  with_tool(() => {
    for input in writer.inputs {
      before = scenarios.read_file(input)
      expect run_command("{writer.arguments} --out ./{input}")
        == refused(2, "--out would overwrite the input {input}")
      expect scenarios.read_file(input) == before
    }
  })
}

test "a file that can't be written is reported" with scenarios {
  writer = each(Writer.all)
  with_tool(() => {
    result = run_command("{writer.arguments} --out nowhere/new")
    expect result.exit_code == 3
    expect result.stderr
      == "datumfit: couldn't write the output: nowhere/new: no such file or folder\n"
  })
}

test "whatever fails, the output is the old file or the new one" with scenarios {
  writer = each(Writer.all)
  with_tool(() => {
    write_file("new", "an earlier result")
    check_all_or_nothing("{writer.arguments} --out new")
  })
}

test "two commands that write one file act as if one ran after the other" with scenarios {
  writer = each(Writer.all)
  with_tool(() => {
    check_concurrent(
      "{writer.arguments} --out new",
      "convert pv.json --to position-vector --out new",
    )
  })
}
