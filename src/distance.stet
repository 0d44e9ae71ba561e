// How unlike two columns are. Distances are whole millionths, so that sums and ties are exact.
import ./correlation { Correlation, Matrix }

const unit = 1_000_000

// The height at which clusters are joined when no pair between them is known. It's above any cut.
pub const unknown_height = 2 * unit + 1

pub type Distance = Int where 0 <= it <= 2 * unit
pub type Height = Int where 0 <= it <= unknown_height

// Whether two columns that move in opposite directions are alike (`strength`) or not (`signed`).
pub type Likeness = strength | signed

// The distance is 1 - |r| or 1 - r.
pub fn Likeness.distance(self, r: Correlation) -> Distance {
  similarity = if self is :strength { r.abs() } else { r }
  ((1.0 - similarity) * F64(unit)).round().to_int() else panic("a correlation is finite")
}

pub fn Likeness.farthest(self) -> Distance {
  if self is :strength { unit } else { 2 * unit }
}

pub fn Likeness.symbol(self) -> Str {
  if self is :strength { "|r|" } else { "r" }
}

// The |r| or r that a distance stands for.
pub fn similarity(distance: Distance) -> F64 { F64(unit - distance) / F64(unit) }

// The distance between every two columns, or none where their correlation is unknown.
pub type Distances { rows: List<List<Distance?>> }

// Only the lower triangle is asked of `between`, so the distances are symmetric.
pub fn Distances.new(size: Size, between: fn(Int, Int) -> Distance?) -> Distances {
  rows = List.filled_by(size, a => List.filled_by(size, b => between(max(a, b), min(a, b))))
  Distances { rows }
}

pub fn of_matrix(matrix: Matrix, likeness: Likeness) -> Distances {
  claim result.size() == matrix.size()
  claim every a in 0..matrix.size() {
    every b in 0..matrix.size() {
      match matrix.pair(a, b).score {
        :known(r) => result.between(a, b) == likeness.distance(r)
        else => result.between(a, b) is none
      }
    }
  }

  Distances(matrix.size(), (a, b) => {
    if matrix.pair(a, b).score is :known(r) { likeness.distance(r) } else { none }
  })
}

pub fn Distances.size(self) -> Size { @rows.size }
pub fn Distances.between(self, a: Int, b: Int) -> Distance? { @rows[a][b] }

// The mean of some distances. An unknown one has no say in it.
pub type Average { total: Int = 0, count: Int = 0 }

pub fn Average.of(distance: Distance?) -> Average {
  if distance is some(known) { Average { total: known, count: 1 } } else { Average {} }
}

pub fn Average.empty() -> Average { Average {} }

pub fn Average.plus(self, other: Average) -> Average {
  Average { total: @total + other.total, count: @count + other.count }
}

pub fn Average.value(self) -> Distance? {
  if @count == 0 { none } else { @total / @count }
}

test "opposites are alike by strength, and far apart by sign" {
  expect Likeness.strength.distance(-0.75) == 250_000
  expect Likeness.signed.distance(-0.75) == 1_750_000
  expect Likeness.signed.distance(1.0) == 0
}

test "a distance is rounded to the nearest millionth" {
  expect Likeness.signed.distance(each(0.4999996, 0.5000004)) == 500_000
}

test "an average leaves out what's unknown" {
  expect Average.of(10).plus(Average.of(none)).plus(Average.of(20)).value() == 15
  expect Average.of(none).value() is none
}
