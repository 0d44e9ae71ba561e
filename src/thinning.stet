// Chooses which columns to keep, so that each of the others has a kept twin to stand in for it.
import ./correlation { Matrix }
import ./distance { Likeness }

// The least |r|, or the least r, that twins have.
pub type Threshold = F64 where 0.0 <= it <= 1.0

pub type Fate = keep | drop(stand_in: Size)

// Why a column that the user named can't be kept.
pub type Clash =
  | twins(column: Size, named_earlier: Size)
  | too_patchy(column: Size, twin: Size)  // It can't stand in for this twin, nor be kept beside it.

spec fn is_twin_of(
  matrix: Matrix,
  likeness: Likeness,
  threshold: Threshold,
  a: Int,
  b: Int,
) -> Bool {
  if not (0 <= a < matrix.size() and 0 <= b < matrix.size()) or a == b { return false }
  shared = matrix.pair(a, b).shared_rows
  matrix.pair(a, b).score is :known(r)
    and likeness.distance(r) <= likeness.distance(threshold)
    and (2 * shared >= matrix.pair(a, a).shared_rows or 2 * shared >= matrix.pair(b, b).shared_rows)
}

// Whether each dropped column's stand-in is kept, is its twin, and has nine tenths as many values.
pub spec fn has_stand_ins(
  fates: [Fate],
  matrix: Matrix,
  likeness: Likeness,
  threshold: Threshold,
) -> Bool {
  fates.size == matrix.size() and every column, fate in fates {
    if fate is :drop(stand_in) {
      stand_in < fates.size
        and fates[stand_in] is :keep
        and is_twin_of(matrix, likeness, threshold, stand_in, column)
        and 10 * matrix.pair(stand_in, stand_in).shared_rows
          >= 9 * matrix.pair(column, column).shared_rows
    }
  }
}

pub spec fn keeps_no_twins(
  fates: [Fate],
  matrix: Matrix,
  likeness: Likeness,
  threshold: Threshold,
) -> Bool {
  every a, first in fates {
    every b, second in fates {
      if first is :keep and second is :keep { not is_twin_of(matrix, likeness, threshold, a, b) }
    }
  }
}

// A column shares with itself every row in which it has a value.
fn value_count(matrix: Matrix, column: Int) -> Size { matrix.pair(column, column).shared_rows }

fn are_twins(matrix: Matrix, likeness: Likeness, threshold: Threshold, a: Int, b: Int) -> Bool {
  claim result == is_twin_of(matrix, likeness, threshold, a, b)

  pair = matrix.pair(a, b)
  :known(r) = pair.score else return false
  a != b
    and likeness.distance(r) <= likeness.distance(threshold)
    and 2 * pair.shared_rows >= min(value_count(matrix, a), value_count(matrix, b))
}

fn is_nearly_as_full(values: Size, other_values: Size) -> Bool { 10 * values >= 9 * other_values }

// Of the undecided columns that are nearly as full as any, the one with the most undecided twins. A
// tie goes to the fuller, and then to the earlier. A column is undecided while it has no fate.
fn next_to_keep(values: [Size], twins: [List<Size>], fates: [Fate?]) -> Size? {
  require values.size == fates.size

  claim (result is none) == fates.all(fate => fate is not none)
  claim if result is some(kept) {
    kept < fates.size and fates[kept] is none and every other, fate in fates {
      if fate is none { 10 * values[kept] >= 9 * values[other] }
    }
  }

  undecided = List<Size>.filled_by(fates.size, at => at).filter(column => fates[column] is none)
  fullest = try undecided.map(column => values[column]).max()
  candidates = undecided.filter(column => is_nearly_as_full(values[column], fullest))
  candidates.max_by(column => (twins[column].count(twin => fates[twin] is none), values[column]))
}

// Keeps a column, as the stand-in for each of its twins that's still undecided.
fn keep(edit fates: [Fate?], kept: Size, twins: [Size]) {
  claim every column, fate in fates {
    if column == kept {
      fate is some(:keep)
    } else if (old fates)[column] is none and twins.has(column) {
      fate is some(:drop(stand_in)) and stand_in == kept
    } else {
      fate == (old fates)[column]
    }
  }

  fates[kept] = :keep
  for twin in twins {
    if fates[twin] is none { fates[twin] = :drop(kept) }
  }
}

// Fails unless this column can be kept, and can stand in for each twin that's still undecided.
fn refuse_clash(values: [Size], fates: [Fate?], column: Size, twins: [Size]) {
  claim if succeeds { fates[column] is not some(:drop(_)) }
  claim if succeeds {
    every twin in twins {
      if fates[twin] is none { 10 * values[column] >= 9 * values[twin] }
    }
  }

  claim if fails :twins(later, earlier) {
    later == column and fates[column] is some(:drop(stand_in)) and stand_in == earlier
  }

  claim if fails :too_patchy(patchy, twin) {
    patchy == column and twins.has(twin) and 10 * values[column] < 9 * values[twin]
  }

  if fates[column] is some(:drop(stand_in)) { fail Clash.twins(column, stand_in) }
  for twin in twins {
    if fates[twin] is none and not is_nearly_as_full(values[column], values[twin]) {
      fail Clash.too_patchy(column, twin)
    }
  }
}

// Whether each column that's been dropped has a fit stand-in, and each kept one's twins are
// dropped.
spec fn is_sound_so_far(
  fates: [Fate?],
  matrix: Matrix,
  likeness: Likeness,
  threshold: Threshold,
) -> Bool {
  fates.size == matrix.size()
    and (every column, fate in fates {
      if fate is some(:drop(stand_in)) {
        stand_in < fates.size
          and fates[stand_in] is some(:keep)
          and is_twin_of(matrix, likeness, threshold, stand_in, column)
          and 10 * matrix.pair(stand_in, stand_in).shared_rows
            >= 9 * matrix.pair(column, column).shared_rows
      }
    })
    and every a in 0..fates.size {
      every b in 0..fates.size {
        if fates[a] is some(:keep) and is_twin_of(matrix, likeness, threshold, a, b) {
          fates[b] is some(:drop(_))
        }
      }
    }
}

// Returns the fate of each column, in the table's order. The `named` ones are kept first, in turn.
pub fn thin(
  matrix: Matrix,
  likeness: Likeness,
  threshold: Threshold,
  named: [Size] = [],
) -> List<Fate> {
  claim if succeeds { has_stand_ins(result, matrix, likeness, threshold) }
  claim if succeeds { keeps_no_twins(result, matrix, likeness, threshold) }
  claim if succeeds {
    every column in named { column < result.size and result[column] is :keep }
  }

  // A refusal is always about a named column, and its reason is true.
  claim if fails :twins(column, earlier) {
    named.has(column)
      and named.has(earlier)
      and is_twin_of(matrix, likeness, threshold, earlier, column)
  }

  claim if fails :too_patchy(column, twin) {
    named.has(column)
      and is_twin_of(matrix, likeness, threshold, column, twin)
      and 10 * matrix.pair(column, column).shared_rows < 9 * matrix.pair(twin, twin).shared_rows
  }

  claim if fails { not named.is_empty() }

  columns = List<Size>.filled_by(matrix.size(), at => at)
  values = columns.map(column => value_count(matrix, column))
  twins = columns.map(a => columns.filter(b => are_twins(matrix, likeness, threshold, a, b)))
  var fates = List<Fate?>.filled(columns.size, none)
  for at, kept in named {
    invariant is_sound_so_far(fates, matrix, likeness, threshold)
    invariant every column in named[..at] { column < fates.size and fates[column] is some(:keep) }
    invariant every fate in fates {
      if fate is some(:drop(stand_in)) { named.has(stand_in) }
    }

    prove every b in 0..fates.size {
      if kept < fates.size {
        twins[kept].has(b) == is_twin_of(matrix, likeness, threshold, kept, b)
      }
    }

    refuse_clash(values, fates, kept, twins[kept])
    keep(edit fates, kept, twins[kept])
  }

  while next_to_keep(values, twins, fates) is some(kept) {
    invariant is_sound_so_far(fates, matrix, likeness, threshold)
    invariant every column in named { column < fates.size and fates[column] is some(:keep) }

    keep(edit fates, kept, twins[kept])
  }

  fates.map(fate => fate else panic("no column is left undecided"))
}
