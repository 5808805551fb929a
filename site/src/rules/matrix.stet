// The little linear algebra that generalized least squares needs.

// A square matrix, kept a row at a time.
pub type Matrix { size: Size, entries: List<F64> }

pub fn Matrix.filled_by(size: Size, entry: fn(Size, Size) -> F64) -> Matrix {
  Matrix { size, entries: List.filled_by(size * size, at => entry(at / size, at % size)) }
}

pub fn Matrix.add_at(edit self, row: Size, column: Size, amount: F64) {
  @entries[row * @size + column] += amount
}

pub fn Matrix.row(self, row: Size) -> [F64] { @entries[row * @size..(row + 1) * @size] }

pub fn Matrix.times(self, vector: [F64]) -> List<F64> {
  List.filled_by(@size, row => dot(@row(row), vector))
}

// The Cholesky factor L of a matrix A = LL′. Each row stops at the diagonal.
pub type Factor { rows: List<List<F64>> }

// The matrix has to be symmetric and positive definite, as a covariance is.
pub fn Matrix.factor(self) -> Factor {
  var factor = Factor { rows: [] }
  for at in 0..@size {
    var row = factor.solve_lower(@row(at)[..at])
    row.push((@row(at)[at] - dot(row, row)).sqrt())
    factor.rows.push(row)
  }

  factor
}

// Returns L⁻¹v.
fn Factor.solve_lower(self, vector: [F64]) -> List<F64> {
  var solved = List.filled(@rows.size, 0.0)
  for at, row in @rows {
    var rest = vector[at]
    for column in 0..at { rest -= row[column] * solved[column] }
    solved[at] = rest / row[at]
  }

  solved
}

// Returns A⁻¹v.
pub fn Factor.solve(self, vector: [F64]) -> List<F64> {
  var solved = @solve_lower(vector)
  for at, row in reverse @rows {
    solved[at] /= row[at]
    for column in 0..at { solved[column] -= row[column] * solved[at] }
  }

  solved
}

// Returns v′A⁻¹v as a sum of squares, which keeps digits that multiplying by an inverse would lose.
pub fn Factor.inverse_form(self, vector: [F64]) -> F64 {
  solved = @solve_lower(vector)
  dot(solved, solved)
}

pub fn Factor.inverse(self) -> Matrix {
  size = @rows.size
  var entries = List<F64>()
  for row in 0..size {
    entries.extend(@solve(List.filled_by(size, column => if column == row { 1.0 } else { 0.0 })))
  }

  Matrix { size, entries }
}

pub fn dot(left: [F64], right: [F64]) -> F64 {
  require left.size == right.size

  var total = 0.0
  for at in 0..left.size { total += left[at] * right[at] }
  total
}

test "solving undoes multiplying" {
  matrix = Matrix { size: 3, entries: [4.0, 1.0, 2.0, 1.0, 3.0, 0.5, 2.0, 0.5, 5.0] }
  (vector, image) = ([1.0, -2.0, 3.0], [8.0, -3.5, 16.0])
  expect matrix.times(vector) == image
  expect matrix.factor().inverse_form(image).is_near(63.0, 1e-12)
  for at, wanted in vector {
    expect matrix.factor().solve(image)[at].is_near(wanted, 1e-12)
    expect matrix.factor().inverse().times(image)[at].is_near(wanted, 1e-12)
  }
}
