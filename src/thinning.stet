// Chooses which columns to keep, so that each of the others has a kept twin to stand in for it.
import ./correlation { Matrix }
import ./distance { Likeness }

// The least |r|, or the least r, that twins have.
pub type Threshold = F64 where 0.0 <= it <= 1.0

pub type Fate = keep | drop(stand_in: Size)

// A column shares with itself every row in which it has a value.
fn value_count(matrix: Matrix, column: Int) -> Size { matrix.pair(column, column).shared_rows }

fn are_twins(matrix: Matrix, likeness: Likeness, threshold: Threshold, a: Int, b: Int) -> Bool {
  pair = matrix.pair(a, b)
  :known(r) = pair.score else return false
  a != b
    and likeness.distance(r) <= likeness.distance(threshold)
    and 2 * pair.shared_rows >= min(value_count(matrix, a), value_count(matrix, b))
}

// Of the undecided columns that are nearly as full as any, the one with the most undecided twins. A
// tie goes to the fuller, and then to the earlier. A column is undecided while it has no fate.
fn next_to_keep(values: [Size], twins: [List<Size>], fates: [Fate?]) -> Size? {
  undecided = List<Size>.filled_by(fates.size, at => at).filter(column => fates[column] is none)
  fullest = try undecided.map(column => values[column]).max()
  candidates = undecided.filter(column => 10 * values[column] >= 9 * fullest)
  candidates.max_by(column => (twins[column].count(twin => fates[twin] is none), values[column]))
}

// Returns the fate of each column, in the table's order.
pub fn thin(matrix: Matrix, likeness: Likeness, threshold: Threshold) -> List<Fate> {
  columns = List<Size>.filled_by(matrix.size(), at => at)
  values = columns.map(column => value_count(matrix, column))
  twins = columns.map(a => columns.filter(b => are_twins(matrix, likeness, threshold, a, b)))
  var fates = List<Fate?>.filled(columns.size, none)
  while next_to_keep(values, twins, fates) is some(kept) {
    fates[kept] = :keep
    for twin in twins[kept] {
      if fates[twin] is none { fates[twin] = :drop(kept) }
    }
  }

  fates.map(fate => fate else panic("no column is left undecided"))
}
