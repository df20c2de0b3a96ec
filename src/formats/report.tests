import ../datum/parameters { Rotation, Shift }
import ./sample_residuals { DrawnRow, residual_named }

test "one long id doesn't widen every row" {
  long_id = "L".repeat(1000)
  lines = residual_table(["A", long_id, "Ås 2"].map(id => residual_named(id))).lines()
  expect lines == [
    "id        dx       dy      dz  length",
    "A     0.0030  -0.0040  0.0000  0.0050",
    "{long_id}  0.0030  -0.0040  0.0000  0.0050",
    "Ås 2  0.0030  -0.0040  0.0000  0.0050",
  ]
}

test "each station has a row with its own numbers, whose size doesn't grow with other ids" (
  drawn: List<DrawnRow>,
) {
  residuals = drawn.map(row => row.residual())
  text = residual_table(residuals)
  lines = text.lines()
  expect lines.size == residuals.size + 1

  // Apart from its id, a row has up to 40 columns of padding, four numbers and a flag.
  cells = residuals.flat_map(row => [row.x, row.y, row.z, row.length].map(number => "{number}"))
  widest_number = cells.map(cell => cell.size).max() else return
  room = 40 + 4 * (widest_number + 2) + "  OUTLIER".size
  for i, residual in residuals {
    flag = if residual.is_outlier { " OUTLIER" } else { "" }
    expect lines[i + 1].words().list().join(" ")
      == "{residual.id} {residual.x} {residual.y} {residual.z} {residual.length}{flag}"
    expect lines[i + 1].size <= residual.id.size + room
  }
}

test "a refusal for one line gives its file, its ends and their distance" (line: Line) {
  (file, refusal): (Str, Refusal) =
    each(("source", :source_on_one_line(line)), ("target", :target_on_one_line(line)))
  expect of_refusal(refusal, has_checks: false)
    == "the shared stations are all on one line in the {file} file, "
      + "from {line.from} to {line.to}, {line.metres} m apart"
}

fn warning_for(rotation: Rotation) -> Text? {
  large_rotation_warning(Parameters {
    convention: :position_vector,
    shift: Shift { x: 0, y: 0, z: 0 },
    rotation,
    scale: 0,
  })
}

test "the warning starts where the small-angle formula is a millimetre off" {
  expect warning_for(Rotation { x: 0, y: 3_600_000, z: 0 }) is none
  expect warning_for(Rotation { x: 0, y: 3_700_000, z: 0 }) is not none
}

test "the warning doesn't understate a rotation of more than half a turn" {
  // This turns by 311°. The small-angle formula puts a station 39,500 km from where that does.
  half_turn = parameters.microarcseconds_per_half_turn
  warning =
    warning_for(Rotation { x: half_turn, y: half_turn, z: half_turn }) else panic("it warns")
  expect warning.words().any(word => word.to_float() is some(metres) and metres >= 39_500_000.0)
}
