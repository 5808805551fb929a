// Generalized least squares the slow way, to check the quick way against. It has one row for each
// measured cell, whitens them with a Cholesky factor, and takes the months out by Gram-Schmidt. It
// shares no code with the rules. Clinics are independent, so each is whitened by itself, which
// makes this quick enough for the largest study.
import ./design { Clinic }
import ./likeness { Likeness }

data Row { size: F64, month: Int, fraction: F64 }

// One clinic's rows, and the factor of their covariance.
data Block { rows: List<Row>, factor: List<List<F64>> }

// Returns one over the variance of the treatment's estimate, which is about 0 if there's none.
pub fn slow_information(clinics: [Clinic], alike: Likeness, build_up: Int) -> F64 {
  treatment = treatment_beyond_months(clinics, alike, build_up)
  product(treatment, treatment)
}

// What a fit of an immediate effect finds, if the outcomes are the fractions and have no noise.
pub fn slow_part_found(clinics: [Clinic], alike: Likeness, build_up: Int) -> F64 {
  fitted = treatment_beyond_months(clinics, alike, 1)
  outcomes = treatment_beyond_months(clinics, alike, build_up)
  product(fitted, outcomes) / product(fitted, fitted)
}

fn treatment_beyond_months(clinics: [Clinic], alike: Likeness, build_up: Int) -> List<F64> {
  blocks = clinics.map(clinic => block_of(clinic, alike, build_up))
  var basis = List<List<F64>>()
  for month in Set.of(blocks.flat_map(block => block.rows.map(row => row.month))) {
    column = rest_of(whitened_column(blocks, row => indicator(row.month == month)), basis)
    length = product(column, column).sqrt()
    basis.push(column.map(entry => entry / length))
  }

  rest_of(whitened_column(blocks, row => row.fraction), basis)
}

fn block_of(clinic: Clinic, alike: Likeness, build_up: Int) -> Block {
  var rows = List<Row>(), in_a_row = 0.0
  for month, cell in clinic.months {
    in_a_row = if cell.care == :new { in_a_row + 1.0 } else { 0.0 }
    if not cell.is_measured { continue }
    rows.push(Row { size: F64(clinic.size), month, fraction: min(in_a_row / F64(build_up), 1.0) })
  }

  factor = cholesky(rows.map(first => rows.map(second => covariance(first, second, alike))))
  Block { rows, factor }
}

fn whitened_column(blocks: [Block], entry: fn(Row) -> F64) -> List<F64> {
  blocks.flat_map(block => whiten(block.factor, block.rows.map(row => entry(row))))
}

fn indicator(is_true: Bool) -> F64 {
  if is_true { 1.0 } else { 0.0 }
}

fn covariance(first: Row, second: Row, alike: Likeness) -> F64 {
  if first.month == second.month { return (1.0 + (first.size - 1.0) * alike.icc) / first.size }
  steps = match alike.fading {
    :constant => 0
    :one_step => 1
    :gradual => (first.month - second.month).abs()
  }

  var shared: F64 = alike.icc
  for _ in 0..steps { shared *= alike.carryover }
  shared
}

// The dot product of as many entries as both have.
fn product(left: [F64], right: [F64]) -> F64 {
  var total = 0.0
  for at in 0..min(left.size, right.size) { total += left[at] * right[at] }
  total
}

fn cholesky(matrix: [List<F64>]) -> List<List<F64>> {
  var factor = List<List<F64>>()
  for at, entries in matrix {
    var row = whiten(factor, entries[..at])
    row.push((entries[at] - product(row, row)).sqrt())
    factor.push(row)
  }

  factor
}

fn whiten(factor: [List<F64>], column: [F64]) -> List<F64> {
  var solved = List<F64>()
  for at, row in factor { solved.push((column[at] - product(row, solved)) / row[at]) }
  solved
}

fn rest_of(take column: List<F64>, basis: [List<F64>]) -> List<F64> {
  var rest = column
  for direction in basis {
    along = product(rest, direction)
    for at, entry in direction { rest[at] -= along * entry }
  }

  rest
}
