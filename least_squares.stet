// Solves linear equations that may have no exact answer, or many.
//
// This is Peters and Wilkinson's method. Elimination, largest number first, splits the matrix into
// columns times pivots times rows. The pivots take up all the differences of scale, so the columns
// and the rows are easy to invert, even if one equation counts a billion times more than another.

import ./matrix { Matrix }

// Returns the matrix that takes any y to the x for which `given` times x is nearest to y, and the
// shortest such x if there's a tie.
//
// `noise` says how far off each number may be through rounding. One that's no larger than its noise
// is taken to be zero. Otherwise two columns that are meant to be alike would get huge, opposite
// answers, to make use of the difference.
pub fn pseudo_inverse(given: Matrix, noise: Matrix) -> Matrix {
  proved require given.size > 0 and matrix.is_shaped(given, given.size, given[0].size)
  proved require matrix.is_shaped(noise, given.size, given[0].size)
  claim matrix.is_shaped(result, given[0].size, given.size)

  height = given.size
  width = given[0].size
  var left = copy given, doubt = copy noise
  var columns = Matrix(), pivots = List<F64>(), rows = Matrix()
  for _ in 0..min(height, width) {
    invariant matrix.is_shaped(left, height, width) and matrix.is_shaped(doubt, height, width)
    invariant matrix.is_shaped(columns, pivots.size, height)
    invariant matrix.is_shaped(rows, pivots.size, width)

    drop_noise(edit left, doubt, width)
    (top, side) = find_largest(left) else break
    pivot = left[top][side]
    column = List.filled_by(height, i => left[i][side] / pivot)
    row = left[top].map(x => x / pivot)
    left =
      List.filled_by(height, i => List.filled_by(width, j => left[i][j] - column[i] * left[top][j]))
    doubt = List.filled_by(height, i => List.filled_by(width, j => {
      own = max(doubt[i][j], row[j].abs() * doubt[i][side])
      taken = max(doubt[top][j], row[j].abs() * doubt[top][side])
      max(own, column[i].abs() * taken)
    }))

    columns.push(column)
    pivots.push(pivot)
    rows.push(row)
  }

  (by_row, by_column) = (duals(rows, width), duals(columns, height))
  List.filled_by(width, j => List.filled_by(height, i => {
    var sum = 0.0
    for k, pivot in pivots { sum += by_row[k][j] * by_column[k][i] / pivot }
    sum
  }))
}

fn drop_noise(edit rows: Matrix, noise: Matrix, width: Size) {
  proved require matrix.is_shaped(rows, noise.size, width)
    and matrix.is_shaped(noise, noise.size, width)
  claim matrix.is_shaped(rows, noise.size, width)

  for i, edit row in rows {
    for j, edit x in row {
      if x.abs() <= noise[i][j] { x = 0.0 }
    }
  }
}

// The row and column of the number that's furthest from zero, if any isn't zero.
fn find_largest(rows: Matrix) -> (Size, Size)? {
  claim if result is some((i, j)) { i < rows.size and j < rows[i].size }

  var found: (Size, Size)? = none, largest = 0.0
  for i, row in rows {
    for j, x in row {
      if x.abs() > largest { (found, largest) = ((i, j), x.abs()) }
    }
  }

  found
}

// For each of some independent vectors, the mix of them whose dot product is 1 with that vector and
// 0 with the others.
fn duals(vectors: Matrix, size: Size) -> Matrix {
  proved require matrix.is_shaped(vectors, vectors.size, size)
  claim matrix.is_shaped(result, vectors.size, size)

  var found = Matrix()
  for count, vector in vectors {
    invariant matrix.is_shaped(found, count, size)

    shares = found.map(dual => matrix.dot(dual, vector))
    fresh =
      List.filled_by(size, i => vector[i] - matrix.dot(shares, vectors[..count].map(v => v[i])))
    squares = matrix.dot(fresh, fresh)
    dual = fresh.map(x => x / squares)
    found = List.filled_by(count, k => List.filled_by(size, i => found[k][i] - shares[k] * dual[i]))
    found.push(dual)
  }

  found
}
