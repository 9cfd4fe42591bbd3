// Building and comparing lists of floats.

pub fn grid(rows: Size, columns: Size, item: fn(Int, Int) -> F64) -> List<List<F64>> {
  List.filled_by(rows, i => List.filled_by(columns, j => item(i, j)))
}

// For numbers that are the same but for rounding.
pub fn expect_close(found: [F64], wanted: [F64]) {
  expect found.size == wanted.size
  for i, x in wanted { expect (found[i] - x).abs() <= 1e-9 * (1.0 + x.abs()) }
}
