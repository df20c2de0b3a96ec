// The two commands that take a parameter file.
import server/scenarios { CommandResult, run_command, write_file }
import ../main { coordinate_frame_file, position_vector_file, with_tool }
import ./helpers { fit_arguments, refused, ten_arcsecond_warning }

// OSGB36 to WGS 84, as someone would type it.
const published_file = `{"convention": "position-vector", "tx_m": 446.448, "ty_m": -125.157, `
  + `"tz_m": 542.06, "rx_uas": 150200, "ry_uas": 247000, "rz_uas": -842100, "scale_ppb": -20489}`

const published_in_coordinate_frame = """
  \{
    "convention": "coordinate-frame",
    "tx_m": 446.448000,
    "ty_m": -125.157000,
    "tz_m": 542.060000,
    "rx_uas": -150200,
    "ry_uas": -247000,
    "rz_uas": 842100,
    "scale_ppb": -20489
  }

  """

test "convert goes to the other convention and back" with scenarios {
  with_tool(() => {
    expect run_command("convert pv.json --to coordinate-frame --out new") == CommandResult {}
    expect scenarios.read_file("new") == coordinate_frame_file
    expect run_command("convert new --to position-vector")
      == CommandResult { stdout: position_vector_file }
    expect run_command("convert new --to coordinate-frame")
      == CommandResult { stdout: coordinate_frame_file }
  })
}

test "convert changes the sign of each rotation in a file that was typed by hand" with scenarios {
  with_tool(() => {
    write_file("p.json", published_file + "\n")
    expect run_command("convert p.json --to coordinate-frame")
      == CommandResult { stdout: published_in_coordinate_frame }
  })
}

test "convert says what's wrong with its input" with scenarios {
  with_tool(() => {
    expect run_command("convert x --to position-vector") == refused(2, "x: no such file or folder")
    write_file("x", position_vector_file.replace("554000", "0.554"))
    expect run_command("convert x --to position-vector")
      == refused(2, `x: "rz_uas": must be a whole number`)
    expect run_command("convert pv.json").exit_code == 2
  })
}

test "apply gives the same coordinates from either convention" with scenarios {
  // The guidance note has 3657660.78, 255778.43 and 5201387.75.
  wgs84 = "id,x,y,z\nNorth Sea,3657660.774054,255778.430008,5201387.749103\n"
  with_tool(() => {
    expect run_command("apply pv.json wgs72.csv") == CommandResult { stdout: wgs84 }
    expect run_command("apply cf.json wgs72.csv --out new") == CommandResult {}
    expect scenarios.read_file("new") == wgs84
  })
}

test "apply finds the columns by name, and keeps the stations' order" with scenarios {
  marks = """
    Z,note,ID,X,Y
    5020322.479,pillar,TOR,3909833.018,-147097.138
    5257665.437,pillar,CAIRN,3579685.565,-199451.215

    """
  moved = """
    id,x,y,z
    TOR,3910204.768521,-147238.898830,5020756.888601
    CAIRN,3580064.150388,-199590.728138,5258095.340898

    """
  with_tool(() => {
    write_file("p.json", published_in_coordinate_frame)
    write_file("marks.csv", marks)
    expect run_command("apply p.json marks.csv") == CommandResult { stdout: moved }
  })
}

test "apply turns a station by the true rotation, and warns that the formulas differ"
    with scenarios {
  turn = `{"convention": "position-vector", "tx_m": 0, "ty_m": 0, "tz_m": 0, `
    + `"rx_uas": 0, "ry_uas": 0, "rz_uas": 10000000, "scale_ppb": 0}`
  with_tool(() => {
    write_file("p.json", turn)
    write_file("marks.csv", "id,x,y,z\nEQ,6378137,0,0\n")
    expect run_command("apply p.json marks.csv") == CommandResult {
      stdout: "id,x,y,z\nEQ,6378136.992504,309.220808,0.000000\n",
      stderr: ten_arcsecond_warning,
    }
  })
}

test "apply and fit warn of a rotation that the small-angle formula gets wrong" with scenarios {
  with_tool(() => {
    write_file("large.json", position_vector_file.replace("554000", "10000000"))
    expect run_command("apply large.json local.csv --out turned.csv")
      == CommandResult { stderr: ten_arcsecond_warning }
    fitted = run_command(fit_arguments(files: "local.csv turned.csv"))
    expect fitted.exit_code == 0 and fitted.stderr == ten_arcsecond_warning
  })
}

test "apply refuses to move a station from within the largest coordinate to beyond it"
    with scenarios {
  lift = `{"convention": "position-vector", "tx_m": 0, "ty_m": 0, "tz_m": 25, `
    + `"rx_uas": 0, "ry_uas": 0, "rz_uas": 0, "scale_ppb": 0}`
  with_tool(() => {
    write_file("p.json", lift)
    write_file("marks.csv", "id,x,y,z\nA,1,2,3\nFAR,0,0,999999980\n")
    expect run_command("apply p.json marks.csv")
      == refused(1, "station FAR would be moved beyond the largest coordinate")
  })
}

test "apply writes nothing unless it can move every station" with scenarios {
  with_tool(() => {
    write_file("x", "id,x,y,z\nA,1,2,3\nB,1,two,3\n")
    expect run_command("apply pv.json x") == refused(2, "x: line 3: y isn't a number")
    write_file("x", "id,x,y,z\nA,1,2,3\nB,0,0,1e9\n")
    expect run_command("apply pv.json x")
      == refused(1, "station B would be moved beyond the largest coordinate")
  })
}
