// Scores how closely two columns move together, from the rows in which both have a value.
part proofs/ranks

import math
import parallel
import ./dataset { Dataset }
import ./dialect { Number }

pub type Correlation = F64 where -1.0 <= it <= 1.0

// Two points always lie on a line, so a score needs at least three.
pub type MinRows = Int where it >= 3

pub table Method | title: Str {
  pearson        | "Pearson"
  spearman       | "Spearman"
}

pub type Score = known(Correlation) | too_few_rows | no_variation
pub data Pair { score: Score, shared_rows: Size }

spec fn is_shared(a: [Number?], b: [Number?], row: Int) -> Bool {
  0 <= row < min(a.size, b.size) and a[row] is not none and b[row] is not none
}

spec fn shared_count(a: [Number?], b: [Number?], end: Int) -> Int {
  range_list(0, end).count(row => is_shared(a, b, row))
}

// Whether `column` has the same value in all the rows that it shares with `other`.
spec fn is_flat(column: [Number?], other: [Number?]) -> Bool {
  every i in 0..column.size {
    every j in 0..column.size {
      if is_shared(column, other, i) and is_shared(column, other, j) { column[i] == column[j] }
    }
  }
}

// Whether `pair` is unknown just if it has too few shared rows or no variation, and says which.
spec fn is_marked_rightly(pair: Pair, a: [Number?], b: [Number?], min_rows: Int) -> Bool {
  has_rows = shared_count(a, b, a.size) >= min_rows
  pair.shared_rows == shared_count(a, b, a.size) and match pair.score {
    :too_few_rows => not has_rows
    :no_variation => has_rows and (is_flat(a, b) or is_flat(b, a))
    :known(_) => has_rows and not is_flat(a, b) and not is_flat(b, a)
  }
}

// The rows in which both columns have a value, from the top down.
spec fn rows_in_both(a: [Number?], b: [Number?]) -> [Int] {
  range_list(0, min(a.size, b.size)).filter(row => is_shared(a, b, row))
}

spec fn value_at(column: [Number?], row: Int) -> F64 {
  if 0 <= row < column.size and column[row] is some(value) { value } else { 0.0 }
}

// The rank of a row's value among those in `rows`, from 1. Ties get the mean of their ranks.
spec fn rank_among(column: [Number?], rows: [Int], row: Int) -> F64 {
  lower = rows.count(each => value_at(column, each) < value_at(column, row))
  no_higher = rows.count(each => value_at(column, each) <= value_at(column, row))
  F64(lower + 1 + no_higher) / 2.0
}

// The numbers that stand for a column in these rows, one for each and in their order.
spec fn sample_in(column: [Number?], rows: [Int], method: Method) -> [F64] {
  match method {
    :pearson => rows.map(row => value_at(column, row))
    :spearman => rows.map(row => rank_among(column, rows, row))
  }
}

// Whether a known score is made from just the shared rows, with both columns' in the same order.
spec fn is_scored_rightly(pair: Pair, a: [Number?], b: [Number?], method: Method) -> Bool {
  opaque
  :known(r) = pair.score else return true
  rows = rows_in_both(a, b)
  r == pearson(sample_in(a, rows, method), sample_in(b, rows, method))
}

// The values that `column` has in the rows where `other` has one too.
fn shared_values(column: [Number?], other: [Number?]) -> List<F64> {
  require column.size == other.size

  claim identical(result, sample_in(column, rows_in_both(column, other), :pearson))

  var values = List<F64>()
  values.reserve(column.size)
  for row, cell in column {
    invariant identical(
      values,
      range_list(0, row).filter(i => is_shared(column, other, i)).map(i => value_at(column, i)),
    )

    if cell is some(value) and other[row] is not none { values.push(value) }
  }

  values
}

// Compares the values themselves, since a variance may be rounded to or away from zero.
fn varies(column: [Number?], other: [Number?]) -> Bool {
  require column.size == other.size

  claim result == not is_flat(column, other)

  var first: Size? = none
  for row, cell in column {
    invariant every i in 0..row {
      if is_shared(column, other, i) { first is some(at) and column[i] == column[at] }
    }

    if cell is none or other[row] is none { continue }
    at = first else row
    if cell != column[at] { return true }
    first = at
  }

  false
}

// Moves and scales values that vary, so that their mean is 0 and their range is 1. That leaves a
// correlation as it is, and keeps the squares of huge or tiny values from overflowing or vanishing.
fn standardize(edit values: [F64]) {
  var low = values[0], high = values[0]
  for value in values {
    if value < low { low = value }
    if value > high { high = value }
  }

  // The range itself may overflow, but half of it can't.
  scale = if (high - low).is_finite() { 1.0 } else { 0.5 }
  range = high * scale - low * scale
  for edit value in values { value = (value * scale - low * scale) / range }

  mean = math.sum(values) / F64(values.size)
  for edit value in values { value -= mean }
}

fn pearson(take xs: List<F64>, take ys: List<F64>) -> Correlation {
  standardize(edit xs)
  standardize(edit ys)
  r = math.dot(xs, ys) / (math.dot(xs, xs) * math.dot(ys, ys)).sqrt()
  r.clamp(-1.0, 1.0)  // Rounding can take a perfect correlation just past 1.
}

// A column that's ready to be compared. For Spearman's method it's sorted once, not for each pair.
type Series { values: [Number?], rising_rows: List<Size>? }
  claim if @rising_rows is some(rows) { are_rising(rows, @values) }

spec fn Series.method(self) -> Method {
  if @rising_rows is none { :pearson } else { :spearman }
}

// Whether these are the rows that have a value, from the lowest value to the highest.
spec fn are_rising(rows: [Int], column: [Number?]) -> Bool {
  is_permutation(rows, rows_in_both(column, column)) and is_in_order(rows, column)
}

spec fn is_in_order(rows: [Int], column: [Number?]) -> Bool {
  every j in 0..rows.size {
    every i in 0..j { value_at(column, rows[i]) <= value_at(column, rows[j]) }
  }
}

fn Series.new(values: [Number?], method: Method) -> Series {
  claim identical(result.values, values) and result.method() == method

  match method {
    :pearson => Series { values, rising_rows: none }
    :spearman => Series { values, rising_rows: rising_rows(values) }
  }
}

fn rising_rows(column: [Number?]) -> List<Size> {
  claim are_rising(result, column)

  var rows = List<Size>()
  for row, cell in column {
    invariant rows == range_list(0, row).filter(i => is_shared(column, column, i))

    if cell is not none { rows.push(row) }
  }

  rows.sort_by(row => column[row] else panic("gaps were left out"))
  rows
}

// Like `shared_values`, but gives each value's rank among them. Ties get the mean of their ranks.
fn shared_ranks(column: [Number?], rising: [Size], other: [Number?]) -> List<F64> {
  require column.size == other.size
  proved require are_rising(rising, column)

  claim identical(result, sample_in(column, rows_in_both(column, other), :spearman))

  rows = rising.filter(row => other[row] is not none)
  spec shared = rows_in_both(column, other)
  prove is_permutation(rows, shared) and is_in_order(rows, column) by {
    narrowing_keeps_order(rising, column, other)
  }

  prove every row in rows { is_shared(column, other, row) }

  var ranks = List<Number?>.filled(column.size, none), start = 0
  while start < rows.size {
    invariant 0 <= start <= rows.size and ranks.size == column.size
    invariant if 0 < start < rows.size {
      value_at(column, rows[start - 1]) < value_at(column, rows[start])
    }

    invariant every row in rows[..start] { has_rank(ranks, column, shared, row) }
    invariant every row in 0..ranks.size { ranks[row] is none or column[row] is not none }

    var end = start + 1
    while end < rows.size and column[rows[end]] == column[rows[start]] {
      invariant start < end <= rows.size
      invariant every i in start..end { value_at(column, rows[i]) == value_at(column, rows[start]) }

      end += 1
    }

    prove every row in rows[start..end] {
      identical(rank_among(column, shared, row), F64(start + 1 + end) / 2.0)
    } by {
      rank_of_ties(column, rows, shared, start, end, row)
    }

    for row in rows[start..end] { ranks[row] = F64(start + 1 + end) / 2.0 }

    start = end
  }

  prove every row in shared { has_rank(ranks, column, shared, row) }
  prove every row in 0..column.size {
    is_shared(ranks, other, row) == is_shared(column, other, row)
  }

  proof filter_same(
    range_list(0, column.size),
    row => is_shared(ranks, other, row),
    row => is_shared(column, other, row),
  )
  shared_values(ranks, other)
}

// The numbers that stand for this column when it's compared with `other`.
fn Series.sample(self, other: Series) -> List<F64> {
  require @values.size == other.values.size

  claim identical(result, sample_in(@values, rows_in_both(@values, other.values), @method()))

  if @rising_rows is some(rising) { return shared_ranks(@values, rising, other.values) }
  shared_values(@values, other.values)
}

fn count_shared(a: [Number?], b: [Number?]) -> Size {
  require a.size == b.size

  claim result == shared_count(a, b, a.size)

  var count = 0
  for row, cell in a {
    if cell is not none and b[row] is not none { count += 1 }
  }

  count
}

fn compare(a: Series, b: Series, min_rows: MinRows) -> Pair {
  require a.values.size == b.values.size

  claim is_marked_rightly(result, a.values, b.values, min_rows)
  claim if a.method() == b.method() { is_scored_rightly(result, a.values, b.values, a.method()) }

  shared_rows = count_shared(a.values, b.values)
  if shared_rows < min_rows { return Pair { score: :too_few_rows, shared_rows } }
  if not varies(a.values, b.values) or not varies(b.values, a.values) {
    return Pair { score: :no_variation, shared_rows }
  }

  // Both samples come from the same rows.
  proof filter_same(
    range_list(0, a.values.size),
    row => is_shared(a.values, b.values, row),
    row => is_shared(b.values, a.values, row),
  )

  // So they're matched row by row.
  prove rows_in_both(a.values, b.values) == rows_in_both(b.values, a.values)
  Pair { score: :known(pearson(a.sample(b), b.sample(a))), shared_rows }
}

// Every pair of columns. Only one triangle is stored, so the two halves can't disagree.
pub type Matrix { triangle: List<List<Pair>> }
  claim every a, row in @triangle { row.size == a + 1 }

// Whether looking up any two of the table's columns, in either order, gives their pair.
pub spec fn Matrix.is_of(self, dataset: Dataset, method: Method, min_rows: Int) -> Bool {
  @size() == dataset.columns.size and every a in 0..@size() {
    every b in 0..@size() {
      is_pair_of(
        @pair(a, b),
        dataset.columns[a].values,
        dataset.columns[b].values,
        method,
        min_rows,
      )
    }
  }
}

spec fn is_pair_of(pair: Pair, a: [Number?], b: [Number?], method: Method, min_rows: Int) -> Bool {
  opaque
  is_marked_rightly(pair, a, b, min_rows)
    and (is_scored_rightly(pair, a, b, method) or is_scored_rightly(pair, b, a, method))
}

proof fn pair_is_either_way(pair: Pair, a: [Number?], b: [Number?], method: Method, min_rows: Int) {
  require a.size == b.size, is_pair_of(pair, a, b, method, min_rows)

  claim is_pair_of(pair, b, a, method, min_rows)

  // The same rows are shared either way.
  count_same(range_list(0, a.size), row => is_shared(a, b, row), row => is_shared(b, a, row))
}

pub fn Matrix.new(dataset: Dataset, method: Method, min_rows: MinRows) -> Matrix {
  claim result.is_of(dataset, method, min_rows)

  columns = dataset.columns.map(column => Series(column.values, method))
  triangle = parallel.filled_by(columns.size, a => {
    List.filled_by(a + 1, b => compare(columns[a], columns[b], min_rows))
  })

  prove every a, row in triangle {
    every b, pair in row {
      is_pair_of(pair, dataset.columns[a].values, dataset.columns[b].values, method, min_rows)
    }
  }

  prove every a, row in triangle {
    every b, pair in row {
      is_pair_of(pair, dataset.columns[b].values, dataset.columns[a].values, method, min_rows)
    }
  } by {
    pair_is_either_way(pair, dataset.columns[a].values, dataset.columns[b].values, method, min_rows)
  }

  Matrix { triangle }
}

pub fn Matrix.size(self) -> Size { @triangle.size }

pub fn Matrix.pair(self, a: Int, b: Int) -> Pair {
  require 0 <= a < @size(), 0 <= b < @size()

  claim never panics

  @triangle[max(a, b)][min(a, b)]
}

// The heat map is symmetric about its diagonal.
pub proof fn pair_is_symmetric(matrix: Matrix, a: Size, b: Size) {
  require a < matrix.size(), b < matrix.size()

  claim identical(matrix.pair(a, b), matrix.pair(b, a))
}
