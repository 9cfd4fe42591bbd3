// The little linear algebra that small models need.

import ./formulas

// A list of rows.
pub type Matrix = List<List<F64>>

pub fn has_shape(matrix: Matrix, rows: Size, columns: Size) -> Bool {
  matrix.size == rows and matrix.all(row => row.size == columns)
}

pub fn is_finite(matrix: Matrix) -> Bool { matrix.all(row => row.all(x => x.is_finite())) }

// A zero on the left adds nothing, even against an infinity. So a state that has overflowed spoils
// only the states that depend on it.
pub fn dot(left: [F64], right: [F64]) -> F64 {
  require left.size == right.size
  claim identical(result, formulas.weigh(left, right))

  var sum = 0.0
  for i, x in left {
    if x != 0.0 { sum += x * right[i] }
  }

  sum
}

// The most that the dot product can be, if the right has the size of each number but not its sign.
pub fn gross_dot(left: [F64], sizes: [F64]) -> F64 {
  require left.size == sizes.size

  var sum = 0.0
  for i, x in left {
    if x != 0.0 { sum += x.abs() * sizes[i] }
  }

  sum
}

// Whether each number is about to underflow, after which arithmetic on it is many times slower.
pub fn has_faded(vector: [F64]) -> Bool { vector.all(x => x.abs() < 1e-290) }

pub fn map(matrix: Matrix, change: fn(F64) -> F64) -> Matrix {
  matrix.map(row => row.map(x => change(x)))
}

// Each row and its opposite, with none repeated.
pub fn either_way(matrix: Matrix) -> Matrix {
  claim every row in result {
    any given in matrix { given.size == row.size }
  }

  var kept = Matrix()
  for row in matrix {
    kept.push_unique(row)
    kept.push_unique(row.map(x => -x))
  }

  kept
}

pub fn zeros(size: Size) -> Matrix { List.filled(size, List.filled(size, 0.0)) }

pub fn identity(size: Size) -> Matrix {
  List.filled_by(size, i => List.filled_by(size, j => if i == j { 1.0 } else { 0.0 }))
}

// Replaces a vector with the matrix times it. The scratch space saves allocating on every call.
pub fn transform(matrix: Matrix, edit vector: List<F64>, edit scratch: List<F64>) {
  proved require is_shaped(matrix, vector.size, vector.size)
  claim identical(vector, formulas.times(matrix, old vector))

  scratch.clear()
  for row in matrix { scratch.push(dot(row, vector)) }
  swap(edit vector, edit scratch)
}

pub fn transform_each(matrix: Matrix, edit vectors: Matrix, edit scratch: List<F64>) {
  proved require is_shaped(matrix, matrix.size, matrix.size)
    and is_shaped(vectors, vectors.size, matrix.size)
  claim vectors.size == (old vectors).size
  claim every j, before in old vectors { identical(vectors[j], formulas.times(matrix, before)) }

  for edit vector in vectors { transform(matrix, edit vector, edit scratch) }
}

pub fn add(edit vector: List<F64>, more: [F64]) {
  require more.size == vector.size
  claim identical(vector, formulas.plus(old vector, more))

  for i, x in more { vector[i] += x }
}

pub fn sum(left: Matrix, right: Matrix) -> Matrix {
  proved require right.size > 0 and is_shaped(right, right.size, right[0].size)
  proved require is_shaped(left, right.size, right[0].size)
  claim is_shaped(result, right.size, right[0].size)

  List.filled_by(right.size, i => List.filled_by(right[0].size, j => left[i][j] + right[i][j]))
}

pub fn transpose(matrix: Matrix) -> Matrix {
  proved require matrix.size > 0 and is_shaped(matrix, matrix.size, matrix[0].size)
  claim is_shaped(result, matrix[0].size, matrix.size)

  List.filled_by(matrix[0].size, j => matrix.map(row => row[j]))
}

pub fn product(left: Matrix, right: Matrix) -> Matrix {
  proved require right.size > 0 and is_shaped(right, right.size, right[0].size)
  proved require is_shaped(left, left.size, right.size)
  claim is_shaped(result, left.size, right[0].size)

  columns = transpose(right)
  left.map(row => columns.map(column => dot(row, column)))
}

pub spec fn is_shaped(matrix: Matrix, rows: Int, columns: Int) -> Bool {
  matrix.size == rows and every row in matrix { row.size == columns }
}
