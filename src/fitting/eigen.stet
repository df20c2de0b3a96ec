// Finds the largest eigenvalue of a symmetric 4×4 matrix, by Jacobi's method. Power iteration would
// be shorter, but it stalls when two eigenvalues are close, as they are for a long, thin network.

internal type Matrix = [[F64; 4]; 4]

// The vector has a length of 1.
internal data Eigenpair { value: F64, vector: [F64; 4] }

// Each sweep doubles the number of correct digits, so about six are needed.
const max_sweeps = 64

// "Largest" takes the sign into account. The entries have to be finite.
internal fn largest(symmetric: Matrix) -> Eigenpair {
  var matrix = symmetric
  var vectors: Matrix = [
    [1.0, 0.0, 0.0, 0.0],
    [0.0, 1.0, 0.0, 0.0],
    [0.0, 0.0, 1.0, 0.0],
    [0.0, 0.0, 0.0, 1.0],
  ]
  for _ in 0..max_sweeps {
    if sweep(edit matrix, edit vectors) { continue }
    var best = 0
    for i in 1..4 {
      if matrix[i][i] > matrix[best][best] { best = i }
    }

    return Eigenpair { value: matrix[best][best], vector: vectors[best] }
  }

  panic("Jacobi's method converges for every finite symmetric matrix")
}

// Turns each entry off the diagonal into 0, in turn. Returns false if all were negligible already.
fn sweep(edit matrix: Matrix, edit vectors: Matrix) -> Bool {
  negligible = matrix.sum(row => row.sum(entry => entry.abs())) * F64.epsilon() * F64.epsilon()
  var has_changed = false
  for p in 0..3 {
    for q in p + 1..4 {
      if matrix[p][q].abs() <= negligible { continue }
      eliminate(edit matrix, edit vectors, p, q)
      has_changed = true
    }
  }

  has_changed
}

// Rotates in the plane of the axes p and q, by the smaller angle that makes matrix[p][q] zero.
fn eliminate(edit matrix: Matrix, edit vectors: Matrix, p: Int, q: Int) {
  angle = (2.0 * matrix[p][q] / (matrix[q][q] - matrix[p][p])).atan() / 2.0
  (cos, sin) = (angle.cos(), angle.sin())
  for k in 0..4 {
    (matrix[k][p], matrix[k][q]) = turned(matrix[k][p], matrix[k][q], cos, sin)
  }

  for k in 0..4 {
    (matrix[p][k], matrix[q][k]) = turned(matrix[p][k], matrix[q][k], cos, sin)
    (vectors[p][k], vectors[q][k]) = turned(vectors[p][k], vectors[q][k], cos, sin)
  }

  (matrix[p][q], matrix[q][p]) = (0.0, 0.0)  // Only rounding error was left there.
}

fn turned(a: F64, b: F64, cos: F64, sin: F64) -> (F64, F64) {
  (cos * a - sin * b, sin * a + cos * b)
}
