// Eigenvalues and eigenvectors of a symmetric matrix, by Jacobi's method. It's accurate even when
// two eigenvalues are almost equal, as those of a beating pair of tones are.

// Each sweep roughly doubles the correct digits, so only a NaN could use these up.
const max_sweeps = 100

// An entry this small beside its two diagonal entries no longer moves them.
const negligible = 1.0e-13

pub data Eigenpair { value: F64, vector: List<F64> }

// Returns the eigenvalues in rising order, each with a vector of length 1.
pub fn decompose(take matrix: List<List<F64>>) -> List<Eigenpair> {
  require matrix.all(row => row.size == matrix.size)

  size = matrix.size
  var vectors = List.filled_by(size, i => List.filled_by(size, j => if i == j { 1.0 } else { 0.0 }))
  for _ in 0..max_sweeps {
    if sweep(edit matrix, edit vectors) { continue }
    pairs = List.filled_by(size, i => Eigenpair { value: matrix[i][i], vector: vectors[i] })
    return pairs.sorted_by(pair => pair.value)
  }

  panic("Jacobi's method converges on every finite symmetric matrix")
}

// Rotates each entry off the diagonal to zero in turn. Returns false if all were negligible.
fn sweep(edit matrix: List<List<F64>>, edit vectors: List<List<F64>>) -> Bool {
  var has_rotated = false
  for p in 0..matrix.size {
    for q in p + 1..matrix.size {
      if matrix[p][q].abs() <= negligible * (matrix[p][p].abs() + matrix[q][q].abs()) { continue }
      eliminate(edit matrix, edit vectors, p, q)
      has_rotated = true
    }
  }

  has_rotated
}

fn eliminate(edit matrix: List<List<F64>>, edit vectors: List<List<F64>>, p: Int, q: Int) {
  cotangent = (matrix[q][q] - matrix[p][p]) / (2.0 * matrix[p][q])
  tangent = (1.0 / (cotangent.abs() + cotangent.hypot(1.0))).copysign(cotangent)
  cosine = 1.0 / tangent.hypot(1.0)
  sine = tangent * cosine
  shift = tangent * matrix[p][q]
  (new_pp, new_qq) = (matrix[p][p] - shift, matrix[q][q] + shift)

  vectors.edit_two(p, q, (first, second) => rotate(edit first, edit second, cosine, sine))
  matrix.edit_two(p, q, (first, second) => rotate(edit first, edit second, cosine, sine))
  matrix[p][p] = new_pp
  matrix[q][q] = new_qq
  matrix[p][q] = 0.0
  matrix[q][p] = 0.0

  // By symmetry, the two columns are the same as the two rows.
  for i in 0..matrix.size {
    matrix[i][p] = matrix[p][i]
    matrix[i][q] = matrix[q][i]
  }
}

fn rotate(edit first: [F64], edit second: [F64], cosine: F64, sine: F64) {
  for i in 0..first.size {
    (x, y) = (first[i], second[i])
    first[i] = cosine * x - sine * y
    second[i] = sine * x + cosine * y
  }
}
