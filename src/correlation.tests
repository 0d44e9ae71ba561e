import ./dataset

fn pair_in(text: Str, min_rows: MinRows = 3, method: Method = :pearson) -> Pair {
  Matrix(dataset.parse("a,b\n" + text.replace(" ", "\n")), method, min_rows).pair(0, 1)
}

fn Pair.is_near(self, expected: F64) -> Bool {
  @score is :known(r) and (r - expected).abs() < 1e-12
}

test "known scores" {
  expect pair_in("1,2 2,4 3,6").is_near(1.0)
  expect pair_in("1,9 2,6 3,3").is_near(-1.0)
  expect pair_in("-1,1 0,0 1,1").is_near(0.0)
  expect pair_in("1,2 2,1 3,4 4,3 5,5").is_near(0.8)
}

test "a row with a gap has no say, however wild its other value" {
  pair = pair_in("1,2 2,1 1e300, 3,4 ,-1e300 4,3 5,5")
  expect pair.is_near(0.8) and pair.shared_rows == 5
}

test "too few shared rows are unknown" {
  expect pair_in("1,2 2,4 3, ,5") == Pair { score: :too_few_rows, shared_rows: 2 }
  expect pair_in("1,2 2,4 3,6 4,8", min_rows: 5).score == :too_few_rows
  expect pair_in("1,2 2,4 3,6 4,8", min_rows: 4).is_near(1.0)
}

test "no variation in the shared rows is unknown, even if the mean would be rounded" {
  expect pair_in("0.1,1 0.1,2 0.1,3 7,").score == :no_variation
  expect pair_in("1,0 2,-0 3,0").score == :no_variation
}

test "the unit and the origin don't matter, at any size" {
  [a, b, c, d, e] = each(
    "1e300 2e300 3e300 4e300 5e300",
    "-1.6e308 -0.8e308 0 0.8e308 1.6e308",
    "5e-324 1e-323 1.5e-323 2e-323 2.5e-323",
    "9000000000000001 9000000000000002 9000000000000003 9000000000000004 9000000000000005",
  )
      .words()
      .list()
    else panic("there are five")
  expect pair_in("{a},2 {b},1 {c},4 {d},3 {e},5").is_near(0.8)
}

test "any finite values give a score or an unknown" (
  rows: List<(Number?, Number?)>,
  method: Method,
) {
  (a, b) = (rows.map(row => row.0), rows.map(row => row.1))
  pair = compare(Series(a, method), Series(b, method), 3)
  expect pair.score is not :known(r) or r.is_finite()
}

test "Spearman's score sees any steady rise as perfect, and ranks only the shared rows" {
  expect pair_in("1,1 2,10 3,1000 4,1e9", method: :spearman).is_near(1.0)
  expect pair_in("1,2 2,1 2.5, 2.6, 3,4 4,3 5,5", method: :spearman).is_near(0.8)
}

type Small = Int where -3 <= it <= 3

// The textbook formula, in exact integers until its last step.
fn plain_score(points: [(Int, Int)]) -> Score {
  n = points.size
  if n < 3 { return :too_few_rows }
  (x, y) = (points.sum(p => p.0), points.sum(p => p.1))
  xx = n * points.sum(p => p.0 * p.0) - x * x
  yy = n * points.sum(p => p.1 * p.1) - y * y
  xy = n * points.sum(p => p.0 * p.1) - x * y
  if xx == 0 or yy == 0 { :no_variation } else { :known(F64(xy) / F64(xx * yy).sqrt()) }
}

// Twice the rank of `value`, less 1, which is a whole number even for a tie.
fn plain_rank(value: Int, among: [Int]) -> Int {
  2 * among.count(other => other < value) + among.count(other => other == value)
}

fn plain_ranks(points: [(Int, Int)]) -> List<(Int, Int)> {
  (xs, ys) = (points.map(p => p.0), points.map(p => p.1))
  points.map(p => (plain_rank(p.0, xs), plain_rank(p.1, ys)))
}

fn cell_text(cell: Small?) -> Text {
  if cell is some(value) { "{value}" } else { "NA" }
}

test "every pair matches the textbook formula" (rows: List<[Small?; 3]>, method: Method) {
  lines = rows.map(row => row.map(cell => cell_text(cell)).join(","))
  matrix = Matrix(dataset.parse("a,b,c\n" + lines.join("\n")), method, 3)
  for a in 0..3 {
    for b in 0..3 {
      points: List<(Int, Int)> = rows.filter_map(row => (Int(try row[a]), Int(try row[b])))
      pair = matrix.pair(a, b)
      expect pair.shared_rows == points.size
      expected = plain_score(if method is :spearman { plain_ranks(points) } else { points })
      match expected {
        :known(r) => expect pair.is_near(r)
        else => expect pair.score == expected
      }
    }
  }
}
