// Quotes in a coordinate file never hide a station.
import server/scenarios { CommandResult, run_command, write_file }
import ../main { with_tool }
import ./helpers { fit_arguments, plain_shift_file, refused }

test "ditto marks refuse the file, and don't hide the stations between them" with scenarios {
  marks = """
    id,x,y,z,note
    A,3900000,-100000,5000000,pillar
    B,3901000,-100000,5000000,"
    C,3900000,-101000,5000000,bolt
    D,3900000,-100000,5001000,"
    E,3901000,-101000,5001000,rivet

    """
  command: Text = each(
    "apply shift.json marks.csv",
    "apply shift.json marks.csv --out new",
    fit_arguments(files: "marks.csv local.csv"),
    fit_arguments(files: "local.csv marks.csv"),
  )
  with_tool(() => {
    write_file("shift.json", plain_shift_file)
    write_file("marks.csv", marks)
    expect run_command(command)
      == refused(2, "marks.csv: line 3: a quote isn't closed on this line")
    expect scenarios.read_file("new") is none
  })
}

test "a spreadsheet's note of two lines is refused" with scenarios {
  target = "id,x,y,z,note\r\n\r\nA,3900100,-100050,5000025,pillar\r\n"
    + "B,3901100,-100050,5000025,\"bolt,\r\nby the gate\"\r\nC,3900100,-101050,5000025,rivet\r\n"
  source = """
    id,x,y,z
    A,3900000,-100000,5000000
    B,3901000,-100000,5000000
    C,3900000,-101000,5000000
    """
  with_tool(() => {
    write_file("a", source)
    write_file("b", target)
    expect run_command(fit_arguments(files: "a b"))
      == refused(2, "b: line 4: a quote isn't closed on this line")
  })
}

test "a quoted cell on one line may have commas and doubled quotes" with scenarios {
  rows: List<Text> = [
    "id,x,y,z,note",
    `A,3900000,-100000,5000000,"pillar, 6"" bolt"`,
    `B,3901000,-100000,5000000,""""`,
    `C,3900000,-101000,5000000,""""`,
  ]
  moved = """
    id,x,y,z
    A,3900100.000000,-100050.000000,5000025.000000
    B,3901100.000000,-100050.000000,5000025.000000
    C,3900100.000000,-101050.000000,5000025.000000

    """
  with_tool(() => {
    write_file("shift.json", plain_shift_file)
    write_file("marks.csv", rows.join("\n") + "\n")
    expect run_command("apply shift.json marks.csv") == CommandResult { stdout: moved }
  })
}
