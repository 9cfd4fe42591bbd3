import random { Rng }
import ./tests/helpers/draws
import ./tests/helpers/floats { expect_close }

fn solve(given: Matrix, wanted: [F64]) -> List<F64> {
  noise = given.map(row => row.map(x => 1e-13 * x.abs()))
  pseudo_inverse(given, noise).map(row => matrix.dot(row, wanted))
}

test "equations with one answer get it" {
  expect_close(solve([[0.0, 2.0], [4.0, 1.0]], [6.0, 7.0]), [1.0, 3.0])
}

test "equations with no answer get the nearest" {
  expect_close(solve([[1.0], [2.0]], [5.0, 0.0]), [1.0])
}

test "equations with many answers get the shortest" {
  expect_close(solve([[1.0, 2.0]], [5.0]), [1.0, 2.0])
  expect_close(solve([[0.0, 0.0]], [5.0]), [0.0, 0.0])
}

test "columns that differ only by rounding are a tie" {
  expect_close(solve([[0.1, 0.3], [0.7, 2.1]], [5.0, 0.0]), [0.1, 0.3])
}

test "an equation counts however light it is, if the others leave room for it" {
  light = each(1e-9, 1e-20, 1e-200)
  given: Matrix = [[0.1, 0.3], [light, 0.0], [0.7, 2.1]]
  expect_close(solve(given, [5.0, 4.0 * light, 0.0]), [4.0, -1.0])
}

fn whole_numbers(edit rng: Rng, height: Size, width: Size) -> Matrix {
  var rows = Matrix()
  for _ in 0..height {
    rows.push(draws.numbers(edit rng, width, -3.0, 3.0).map(x => x.round()))
  }

  rows
}

fn expect_same(found: Matrix, wanted: Matrix) { expect_close(found.join([]), wanted.join([])) }

fn expect_symmetric(rows: Matrix) {
  expect_same(rows, floats.grid(rows.size, rows.size, (i, j) => rows[j][i]))
}

// Only the pseudo-inverse meets all four.
test "the pseudo-inverse meets Penrose's conditions, for any shape and rank" (seed: u32) {
  var rng = random.new(seed)
  (height, rank, width) = (1 + rng.below(6), 1 + rng.below(6), 1 + rng.below(6))
  whole =
    matrix.product(whole_numbers(edit rng, height, rank), whole_numbers(edit rng, rank, width))
  given = whole.map(row => row.map(x => x / 7.0))
  inverse = pseudo_inverse(given, given.map(row => row.map(x => 1e-13 * x.abs())))
  expect_same(matrix.product(matrix.product(given, inverse), given), given)
  expect_same(matrix.product(matrix.product(inverse, given), inverse), inverse)
  expect_symmetric(matrix.product(given, inverse))
  expect_symmetric(matrix.product(inverse, given))
}
