fn residual_named(id: Str) -> Residual {
  Residual { id, x: 0.003, y: -0.004, z: 0, length: 0.005, is_outlier: false }
}

test "one long id doesn't widen every row" {
  long_id = "L".repeat(1000)
  lines = residual_table(["A", long_id, "Ås 2"].map(id => residual_named(id))).lines()
  expect lines == [
    "id        dx       dy      dz  length",
    "A     0.0030  -0.0040  0.0000  0.0050",
    "{long_id}  0.0030  -0.0040  0.0000  0.0050",
    "Ås 2  0.0030  -0.0040  0.0000  0.0050",
  ]
}
