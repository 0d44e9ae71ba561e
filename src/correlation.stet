// Scores how closely two columns move together, from the rows in which both have a value.
import math
import parallel
import ./dataset { Dataset, Number }

pub type Correlation = F64 where -1.0 <= it <= 1.0

// Two points always lie on a line, so a score needs at least three.
pub type MinRows = Int where it >= 3

pub type Score = known(Correlation) | too_few_rows | no_variation
pub data Pair { score: Score, shared_rows: Size }

spec fn is_shared(a: [Number?], b: [Number?], row: Int) -> Bool {
  0 <= row < min(a.size, b.size) and a[row] is not none and b[row] is not none
}

spec fn shared_count(a: [Number?], b: [Number?], end: Int) -> Int {
  range_list(0, end).count(row => is_shared(a, b, row))
}

// Whether `column` has the same value in all the rows that it shares with `other`.
spec fn is_flat(column: [Number?], other: [Number?]) -> Bool {
  every i in 0..column.size {
    every j in 0..column.size {
      if is_shared(column, other, i) and is_shared(column, other, j) { column[i] == column[j] }
    }
  }
}

// The values that `column` has in the rows where `other` has one too.
fn shared_values(column: [Number?], other: [Number?]) -> List<F64> {
  require column.size == other.size

  claim result.size == shared_count(column, other, column.size)

  var values = List<F64>()
  values.reserve(column.size)
  for row, cell in column {
    invariant values.size == shared_count(column, other, row)

    if cell is some(value) and other[row] is not none { values.push(value) }
  }

  values
}

// Compares the values themselves, since a variance may be rounded to or away from zero.
fn varies(column: [Number?], other: [Number?]) -> Bool {
  require column.size == other.size

  claim result == not is_flat(column, other)

  var first: Size? = none
  for row, cell in column {
    invariant if first is some(at) { at < row and is_shared(column, other, at) }
    invariant every i in 0..row {
      if is_shared(column, other, i) { first is some(at) and column[i] == column[at] }
    }

    if cell is none or other[row] is none { continue }
    at = first else row
    if cell != column[at] { return true }
    first = at
  }

  false
}

// Moves and scales values that vary, so that their mean is 0 and their range is 1. That leaves a
// correlation as it is, and keeps the squares of huge or tiny values from overflowing or vanishing.
fn standardize(edit values: [F64]) {
  var low = values[0], high = values[0]
  for value in values {
    if value < low { low = value }
    if value > high { high = value }
  }

  // The range itself may overflow, but half of it can't.
  scale = if (high - low).is_finite() { 1.0 } else { 0.5 }
  range = high * scale - low * scale
  for edit value in values { value = (value * scale - low * scale) / range }

  mean = math.sum(values) / F64(values.size)
  for edit value in values { value -= mean }
}

fn pearson(take xs: List<F64>, take ys: List<F64>) -> Correlation {
  standardize(edit xs)
  standardize(edit ys)
  r = math.dot(xs, ys) / (math.dot(xs, xs) * math.dot(ys, ys)).sqrt()
  r.clamp(-1.0, 1.0)  // Rounding can take a perfect correlation just past 1.
}

fn compare(a: [Number?], b: [Number?], min_rows: MinRows) -> Pair {
  require a.size == b.size

  claim result.shared_rows == shared_count(a, b, a.size)
  claim (result.score is :too_few_rows) == (result.shared_rows < min_rows)
  claim (result.score is :known(_))
    == (result.shared_rows >= min_rows and not is_flat(a, b) and not is_flat(b, a))

  xs = shared_values(a, b)
  ys = shared_values(b, a)
  shared_rows = xs.size
  if shared_rows < min_rows { return Pair { score: :too_few_rows, shared_rows } }
  if not varies(a, b) or not varies(b, a) { return Pair { score: :no_variation, shared_rows } }
  Pair { score: :known(pearson(xs, ys)), shared_rows }
}

// Every pair of columns. Only one triangle is stored, so the two halves can't disagree.
pub type Matrix { triangle: List<List<Pair>> }

pub fn Matrix.new(dataset: Dataset, min_rows: MinRows) -> Matrix {
  columns = dataset.columns
  triangle = parallel.filled_by(columns.size, a => {
    List.filled_by(a + 1, b => compare(columns[a].values, columns[b].values, min_rows))
  })

  Matrix { triangle }
}

pub fn Matrix.size(self) -> Size { @triangle.size }
pub fn Matrix.pair(self, a: Int, b: Int) -> Pair { @triangle[max(a, b)][min(a, b)] }
