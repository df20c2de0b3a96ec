fn residual_named(id: Str) -> Residual {
  Residual { id, x: 0.003, y: -0.004, z: 0, length: 0.005, is_outlier: false }
}

test "one long id doesn't widen every row" {
  long_id = "L".repeat(1000)
  lines = residual_table(["A", long_id, "Ås 2"].map(id => residual_named(id))).lines()
  expect lines == [
    "id        dx       dy      dz  length",
    "A     0.0030  -0.0040  0.0000  0.0050",
    "{long_id}  0.0030  -0.0040  0.0000  0.0050",
    "Ås 2  0.0030  -0.0040  0.0000  0.0050",
  ]
}

// The numbers are in tenths of a millimetre.
data DrawnRow { id_length: u8, parts: [i16; 3], length: u16, is_outlier: Bool }

fn DrawnRow.residual(self) -> Residual {
  Residual {
    id: "Å" + "n".repeat(Int(@id_length)),
    x: Distance.units(Int(@parts[0])),
    y: Distance.units(Int(@parts[1])),
    z: Distance.units(Int(@parts[2])),
    length: Distance.units(Int(@length)),
    is_outlier: @is_outlier,
  }
}

test "each station has a row with its own numbers, whose size doesn't grow with other ids" (
  drawn: List<DrawnRow>,
) {
  residuals = drawn.map(row => row.residual())
  text = residual_table(residuals)
  lines = text.lines()
  expect lines.size == residuals.size + 1
  for i, residual in residuals {
    flag = if residual.is_outlier { " OUTLIER" } else { "" }
    expect lines[i + 1].words().list().join(" ")
      == "{residual.id} {residual.x} {residual.y} {residual.z} {residual.length}{flag}"
    expect lines[i + 1].size <= residual.id.size + 100
  }
}
