import random
import ./correlation { Method }
import ./dataset { Dataset }
import ./samples { Tenths, chain }

fn fates_of(
  csv: Str,
  threshold: Threshold,
  likeness: Likeness = :strength,
  named: [Size] = [],
) -> List<Fate> {
  thin(Matrix(dataset.parse(csv), :pearson, 3), likeness, threshold, named)
}

// Columns that all rise together. Each has a value in just the rows from `start` up to `end`.
fn rising(spans: [(Int, Int)]) -> Text {
  var csv = List.filled_by(spans.size, at => "c{at}").join(",") + "\n"
  for row in 0..200 {
    cells: List<Text> = spans.map(((start, end)) => if start <= row < end { "{row}" } else { "" })
    csv.add(cells.join(",") + "\n")
  }

  csv
}

test "the middle of a chain is kept, and opposites are twins unless signs count" {
  expect fates_of(chain, 0.8) == [:drop(1), :keep, :drop(1), :keep]
  expect fates_of(chain, 0.8, :signed) == [:keep, :drop(0), :keep, :keep]
}

test "exactly R is enough, to the nearest millionth" {
  csv = "x,y\n1,2\n2,1\n3,4\n4,3\n5,5\n"
  expect fates_of(csv, each(0.8, 0.8000004)) == [:keep, :drop(0)]
  expect fates_of(csv, 0.800001) == [:keep, :keep]
}

test "an unknown pair isn't twins, even at 0" {
  expect fates_of("id,flat,few,x\np,7,1,1\nq,7,2,2\nr,7,,3\n", 0.0) == [:keep, :keep, :keep, :keep]
}

test "twins share at least half of the emptier one's values" {
  expect fates_of(rising([(0, 100), (90, 110)]), 1.0) == [:keep, :drop(0)]
  expect fates_of(rising([(0, 100), (90, 111)]), 1.0) == [:keep, :keep]
}

test "a column with more twins is kept just if it's nine tenths as full as the fullest" {
  // The last column is a twin of both others, which aren't each other's.
  expect fates_of(rising([(0, 100), (100, 200), (55, 145)]), 1.0) == [:drop(2), :drop(2), :keep]
  expect fates_of(rising([(0, 100), (99, 199), (55, 144)]), 1.0) == [:keep, :keep, :drop(0)]
}

test "a tie goes to the fuller column, and then to the earlier" {
  expect fates_of(rising([(0, 99), (0, 100), (0, 100)]), 1.0) == [:drop(1), :keep, :drop(1)]
}

test "named columns take their twins in the order that they're first named" {
  expect fates_of(chain, 0.8, named: [0, 2, 0]) == [:keep, :drop(0), :keep, :keep]
  expect fates_of(chain, 0.8, named: [2, 0, 2]) == [:keep, :drop(2), :keep, :keep]
  expect fates_of(chain, 0.8, named: [3]) == fates_of(chain, 0.8)
}

test "two named twins are refused" {
  expect fates_of(chain, 0.8, named: [0, 3, 1]) fails :twins(1, 0)
  expect fates_of(chain, 0.8, named: [1, 0]) fails :twins(0, 1)
}

test "a named column has to be nine tenths as full as each twin that it would drop" {
  expect fates_of(rising([(0, 100), (0, 90)]), 1.0, named: [1]) == [:drop(1), :keep]
  expect fates_of(rising([(0, 100), (0, 89)]), 1.0, named: [1]) fails :too_patchy(1, 0)
  expect fates_of(rising([(0, 150), (150, 160)]), 1.0, named: [1]) == [:keep, :keep]
}

test "a patchy column can be named once its fuller twin has another stand-in" {
  csv = rising([(0, 20), (0, 100), (20, 120)])
  expect fates_of(csv, 1.0, named: [2, 0]) == [:keep, :drop(2), :keep]
  expect fates_of(csv, 1.0, named: [0, 2]) fails :too_patchy(0, 1)
}

type Width = Int where 1 <= it <= 12

// Each column is a noisy copy of an earlier one, so twins form chains. Some lack a row or two, and
// some lack many.
fn chained_table(seed: u64, width: Width) -> Dataset {
  var rng = random.new(seed)
  var columns: List<List<Int>> = [List.filled_by(20, _ => rng.below(9))]
  while columns.size < width {
    (parent, sign, noise) = (rng.below(columns.size), 1 - 2 * rng.below(2), 1 + rng.below(12))
    columns.push(columns[parent].map(value => sign * value + rng.below(noise)))
  }

  spans = columns.map(_ => {
    lost = rng.below(if rng.below(3) == 0 { 18 } else { 4 })
    start = rng.below(lost + 1)
    (start, start + 20 - lost)
  })

  var csv = List.filled_by(width, at => "c{at}").join(",") + "\n"
  for row in 0..20 {
    cells: List<Text> = List.filled_by(width, at => {
      if spans[at].0 <= row < spans[at].1 { "{columns[at][row]}" } else { "NA" }
    })

    csv.add(cells.join(",") + "\n")
  }

  dataset.parse(csv)
}

// The steps that README.md gives under "Thinning a table", done plainly. It's none if they'd keep
// two twins, or drop a column for one that has under nine tenths as many values.
fn plain_thin(
  table: Dataset,
  matrix: Matrix,
  likeness: Likeness,
  tenths: Tenths,
  named: [Size] = [],
) -> List<Fate>? {
  size = table.columns.size
  filled = table.columns.map(column => F64(column.values.count(value => value is not none)))
  is_twin = List.filled_by(size, a => List.filled_by(size, b => {
    :known(r) = matrix.pair(a, b).score else return false
    millionths = ((if likeness is :signed { r } else { r.abs() }) * 1e6).round()
    has_rows = F64(matrix.pair(a, b).shared_rows) >= min(filled[a], filled[b]) / 2.0
    a != b and millionths >= F64(tenths * 100_000) and has_rows
  }))

  var fates = List<Fate>.filled(size, :keep), undecided = List<Size>.filled_by(size, at => at)
  if named.any(a => named.any(b => is_twin[a][b])) { return none }
  while not undecided.is_empty() {
    looked_at = undecided.filter(a => undecided.all(b => filled[a] * 10.0 >= filled[b] * 9.0))
    best = looked_at.sorted_by(a => (-undecided.count(b => is_twin[a][b]), -filled[a], a))[0]
    kept = named.first_where(a => undecided.has(a)) else best
    for column in undecided {
      if not is_twin[kept][column] { continue }
      if filled[kept] * 10.0 < filled[column] * 9.0 { return none }
      fates[column] = :drop(kept)
    }

    undecided.retain(column => column != kept and not is_twin[kept][column])
  }

  fates
}

test "the choice is that of a plain version" (
  seed: u64,
  width: Width,
  method: Method,
  likeness: Likeness,
) {
  table = chained_table(seed, width)
  matrix = Matrix(table, method, 3)
  for tenths in 0..=10 {
    expect thin(matrix, likeness, F64(tenths) / 10.0) == plain_thin(table, matrix, likeness, tenths)
  }
}

type Pick = Int where 0 <= it < 12
type Picks = List<Pick> where 1 <= it.size <= 4

test "with named columns, the choice or the refusal is that of a plain version" (
  seed: u64,
  width: Width,
  likeness: Likeness,
  picks: Picks,
) {
  table = chained_table(seed, width)
  matrix = Matrix(table, :pearson, 3)
  named: List<Size> = picks.map(pick => pick % width)
  for tenths in 0..=10 {
    fates: List<Fate>? = thin(matrix, likeness, F64(tenths) / 10.0, named) catch _ { none }
    expect fates == plain_thin(table, matrix, likeness, tenths, named)
  }
}
