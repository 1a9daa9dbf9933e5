import math

test "a matrix with known eigenvalues" {
  pairs = decompose([[2.0, -1.0, 0.0], [-1.0, 2.0, -1.0], [0.0, -1.0, 2.0]])
  for i, expected in [2.0 - F64(2).sqrt(), 2.0, 2.0 + F64(2).sqrt()] {
    expect (pairs[i].value - expected).abs() < 1.0e-12
  }
}

test "two close eigenvalues are told apart" {
  pairs = decompose([[1.0, 1.0e-9], [1.0e-9, 1.0]])
  expect (pairs[1].value - pairs[0].value - 2.0e-9).abs() < 1.0e-15
}

test "the vectors are orthonormal, and the matrix scales each by its value" (entries: [i8; 25]) {
  matrix = List.filled_by(5, i => List.filled_by(5, j => F64(entries[5 * min(i, j) + max(i, j)])))
  pairs = decompose(matrix)
  for i, pair in pairs {
    for j, other in pairs {
      expect (math.dot(pair.vector, other.vector) - if i == j { 1.0 } else { 0.0 }).abs() < 1.0e-12
      expect (math.dot(matrix[j], pair.vector) - pair.value * pair.vector[j]).abs() < 1.0e-9
    }
  }
}
