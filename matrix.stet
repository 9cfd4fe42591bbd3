// The little linear algebra that small models need.

// A list of rows.
pub type Matrix = List<List<F64>>

pub fn has_shape(matrix: Matrix, rows: Size, columns: Size) -> Bool {
  matrix.size == rows and matrix.all(row => row.size == columns)
}

pub fn is_finite(matrix: Matrix) -> Bool { matrix.all(row => row.all(x => x.is_finite())) }

pub fn dot(left: [F64], right: [F64]) -> F64 {
  require left.size == right.size

  var sum = 0.0
  for i, x in left { sum += x * right[i] }
  sum
}
