// Scores how closely two columns move together, from the rows in which both have a value.
import math
import parallel
import ./dataset { Dataset, Number }

pub type Correlation = F64 where -1.0 <= it <= 1.0

// Two points always lie on a line, so a score needs at least three.
pub type MinRows = Int where it >= 3

pub table Method | title: Str {
  pearson        | "Pearson"
  spearman       | "Spearman"
}

pub type Score = known(Correlation) | too_few_rows | no_variation
pub data Pair { score: Score, shared_rows: Size }

spec fn is_shared(a: [Number?], b: [Number?], row: Int) -> Bool {
  0 <= row < min(a.size, b.size) and a[row] is not none and b[row] is not none
}

spec fn shared_count(a: [Number?], b: [Number?], end: Int) -> Int {
  range_list(0, end).count(row => is_shared(a, b, row))
}

// Whether `column` has the same value in all the rows that it shares with `other`.
spec fn is_flat(column: [Number?], other: [Number?]) -> Bool {
  every i in 0..column.size {
    every j in 0..column.size {
      if is_shared(column, other, i) and is_shared(column, other, j) { column[i] == column[j] }
    }
  }
}

// Whether `pair` is unknown just if it has too few shared rows or no variation, and says which.
spec fn is_marked_rightly(pair: Pair, a: [Number?], b: [Number?], min_rows: Int) -> Bool {
  has_rows = shared_count(a, b, a.size) >= min_rows
  pair.shared_rows == shared_count(a, b, a.size) and match pair.score {
    :too_few_rows => not has_rows
    :no_variation => has_rows and (is_flat(a, b) or is_flat(b, a))
    :known(_) => has_rows and not is_flat(a, b) and not is_flat(b, a)
  }
}

// The values that `column` has in the rows where `other` has one too.
fn shared_values(column: [Number?], other: [Number?]) -> List<F64> {
  require column.size == other.size

  var values = List<F64>()
  values.reserve(column.size)
  for row, cell in column {
    if cell is some(value) and other[row] is not none { values.push(value) }
  }

  values
}

// Compares the values themselves, since a variance may be rounded to or away from zero.
fn varies(column: [Number?], other: [Number?]) -> Bool {
  require column.size == other.size

  claim result == not is_flat(column, other)

  var first: Size? = none
  for row, cell in column {
    invariant every i in 0..row {
      if is_shared(column, other, i) { first is some(at) and column[i] == column[at] }
    }

    if cell is none or other[row] is none { continue }
    at = first else row
    if cell != column[at] { return true }
    first = at
  }

  false
}

// Moves and scales values that vary, so that their mean is 0 and their range is 1. That leaves a
// correlation as it is, and keeps the squares of huge or tiny values from overflowing or vanishing.
fn standardize(edit values: [F64]) {
  var low = values[0], high = values[0]
  for value in values {
    if value < low { low = value }
    if value > high { high = value }
  }

  // The range itself may overflow, but half of it can't.
  scale = if (high - low).is_finite() { 1.0 } else { 0.5 }
  range = high * scale - low * scale
  for edit value in values { value = (value * scale - low * scale) / range }

  mean = math.sum(values) / F64(values.size)
  for edit value in values { value -= mean }
}

fn pearson(take xs: List<F64>, take ys: List<F64>) -> Correlation {
  standardize(edit xs)
  standardize(edit ys)
  r = math.dot(xs, ys) / (math.dot(xs, xs) * math.dot(ys, ys)).sqrt()
  r.clamp(-1.0, 1.0)  // Rounding can take a perfect correlation just past 1.
}

// A column that's ready to be compared. For Spearman's method it's sorted once, not for each pair.
type Series { values: [Number?], rising_rows: List<Size>? }

fn Series.new(values: [Number?], method: Method) -> Series {
  match method {
    :pearson => Series { values, rising_rows: none }
    :spearman => Series { values, rising_rows: rising_rows(values) }
  }
}

// The rows that have a value, from the lowest value to the highest.
fn rising_rows(column: [Number?]) -> List<Size> {
  var rows = List<Size>()
  for row, cell in column {
    if cell is not none { rows.push(row) }
  }

  rows.sort_by(row => column[row] else panic("gaps were left out"))
  rows
}

// Like `shared_values`, but gives each value's rank among them. Ties get the mean of their ranks.
fn shared_ranks(column: [Number?], rising: [Size], other: [Number?]) -> List<F64> {
  rows = rising.filter(row => other[row] is not none)
  var ranks = List<Number?>.filled(column.size, none), start = 0
  while start < rows.size {
    var end = start + 1
    while end < rows.size and column[rows[end]] == column[rows[start]] { end += 1 }
    for row in rows[start..end] { ranks[row] = F64(start + 1 + end) / 2.0 }
    start = end
  }

  shared_values(ranks, other)
}

// The numbers that stand for this column when it's compared with `other`.
fn Series.sample(self, other: Series) -> List<F64> {
  if @rising_rows is some(rising) { return shared_ranks(@values, rising, other.values) }
  shared_values(@values, other.values)
}

fn count_shared(a: [Number?], b: [Number?]) -> Size {
  require a.size == b.size

  claim result == shared_count(a, b, a.size)

  var count = 0
  for row, cell in a {
    if cell is not none and b[row] is not none { count += 1 }
  }

  count
}

fn compare(a: Series, b: Series, min_rows: MinRows) -> Pair {
  require a.values.size == b.values.size

  claim is_marked_rightly(result, a.values, b.values, min_rows)

  shared_rows = count_shared(a.values, b.values)
  if shared_rows < min_rows { return Pair { score: :too_few_rows, shared_rows } }
  if not varies(a.values, b.values) or not varies(b.values, a.values) {
    return Pair { score: :no_variation, shared_rows }
  }

  Pair { score: :known(pearson(a.sample(b), b.sample(a))), shared_rows }
}

// Every pair of columns. Only one triangle is stored, so the two halves can't disagree.
pub type Matrix { triangle: List<List<Pair>> }

pub fn Matrix.new(dataset: Dataset, method: Method, min_rows: MinRows) -> Matrix {
  claim result.triangle.size == dataset.columns.size
  claim every a, row in result.triangle {
    row.size == a + 1 and every b, pair in row {
      is_marked_rightly(pair, dataset.columns[a].values, dataset.columns[b].values, min_rows)
    }
  }

  columns = dataset.columns.map(column => Series(column.values, method))
  triangle = parallel.filled_by(columns.size, a => {
    List.filled_by(a + 1, b => compare(columns[a], columns[b], min_rows))
  })

  Matrix { triangle }
}

pub fn Matrix.size(self) -> Size { @triangle.size }
pub fn Matrix.pair(self, a: Int, b: Int) -> Pair { @triangle[max(a, b)][min(a, b)] }
