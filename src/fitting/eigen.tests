fn dot(a: [F64], b: [F64]) -> F64 { a[0] * b[0] + a[1] * b[1] + a[2] * b[2] + a[3] * b[3] }

test "a negative eigenvalue isn't the largest, however far it is from 0" {
  found = largest([
    [-9.0, 0.0, 0.0, 0.0],
    [0.0, 2.0, 1.0, 0.0],
    [0.0, 1.0, 2.0, 0.0],
    [0.0, 0.0, 0.0, 2.5],
  ])
  expect (found.value - 3.0).abs() < 1e-14
}

test "the result is an eigenpair that no other direction beats" (
  entries: [[i8; 4]; 4],
  other: [i8; 4],
) {
  var matrix: Matrix = [[0.0; 4]; 4]
  for i in 0..4 {
    for j in 0..4 { matrix[i][j] = F64(entries[min(i, j)][max(i, j)]) }
  }

  found = largest(matrix)
  expect (dot(found.vector, found.vector) - 1.0).abs() < 1e-14
  for i in 0..4 {
    expect (dot(matrix[i], found.vector) - found.value * found.vector[i]).abs() < 1e-11
  }

  direction = other.map(part => F64(part))
  image = matrix.map(row => dot(row, direction))
  expect dot(direction, image) <= (found.value + 1e-11) * dot(direction, direction)
}
