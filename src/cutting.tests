import ./linkage
import ./samples { Sample, clusters_of, on_line }

fn picked(distances: Distances) -> List<Run> {
  whole = linkage.cluster(distances)
  cut(whole, pick_level(whole, distances))
}

// Columns with the same letter are `within` thousandths apart, and others are `across`.
fn blocks(letters: Str, within: Int, across: Int) -> Distances {
  Distances(letters.size, (a, b) => {
    if letters[a] == '?' or letters[b] == '?' { return none }
    1000 * (if letters[a] == letters[b] { within } else { across }) + a + b
  })
}

test "a fork at the level of the cut is kept" {
  whole = linkage.cluster(on_line([0, 100, 10, 104]))
  expect cut(whole, 9) == [[0], [2], [1, 3]]
  expect cut(whole, 10) == [[0, 2], [1, 3]]
  expect cut(whole, 97) == [[0, 2, 1, 3]]
}

test "blocks are found, even if they're related to each other" {
  expect picked(blocks("ababab", 100, each(300, 950))) == [[0, 2, 4], [1, 3, 5]]
  expect picked(blocks("aabbc", 500, 690)).first() == [0, 1]
}

test "columns that all tell one story are one group" {
  expect picked(blocks("aaaa", 100, 0)) == [[0, 1, 2, 3]]
  expect picked(on_line([7, 7, 7])) == [[0, 1, 2]]
  expect picked(blocks("aa?a", 100, 0)) == [[0, 1, 3], [2]]
}

test "weakly related and unknown columns stay alone" {
  expect picked(blocks("aabb", 750, 990)).size == 4
  expect picked(blocks("???", 0, 0)).size == 3
  expect picked(blocks("abcade", 100, 950)).filter(run => is_group(run)) == [[0, 3]]
}

test "a silhouette compares a column's own group with the nearest other cluster" {
  distances = on_line([0, 10, 40, 60, 1000])
  expect silhouette(0, 0, [[0, 1], [2, 3], [4]], distances) == 0.8
}

test "a number of groups can be asked for, and columns that are alone don't count" {
  whole = linkage.cluster(on_line([0, 100, 10, 104, 5000, none]))
  expect cut(whole, level_for_groups(whole, 1)) == [[0, 2, 1, 3, 4], [5]]
  expect cut(whole, level_for_groups(whole, 2)) == [[0, 2], [1, 3], [4], [5]]
  expect level_for_groups(whole, 3) fails TooFewGroups { most: 2 }
}

test "each column in a picked group has a known pair in it that isn't weak" (sample: Sample) {
  distances = sample.distances()
  for run in picked(distances).filter(run => is_group(run)) {
    for a in run {
      expect run.any(b => b != a and distances.between(a, b) is some(gap) and gap <= 700_000)
    }
  }
}

test "a correlation of 0.3 is just enough for a group" {
  expect picked(on_line([0, 700_000])) == [[0, 1]]
  expect picked(on_line([0, 700_001])) == [[0], [1]]
}

// Every height that the tree could be cut at, from the highest down.
fn plain_levels(whole: Tree) -> List<Int> {
  heights = clusters_of(whole).map(fork => fork.0) + [0]
  heights.filter(height => height != distance.unknown_height).sorted().reversed()
}

fn plain_mean(column: Size, run: [Size], distances: Distances) -> F64? {
  known = run.filter(other => other != column).filter_map(other => distances.between(column, other))
  if known.is_empty() { none } else { F64(known.sum() / known.size) }
}

// The sum of the silhouettes, as README.md and NOTES.md describe them.
fn plain_total(runs: [Run], distances: Distances) -> F64 {
  var total = 0.0
  for own in runs {
    for column in own {
      a = plain_mean(column, own, distances) else continue
      rivals = runs.filter(run => run != own).filter_map(run => plain_mean(column, run, distances))
      total += match rivals.min_by(mean => mean) {
        none => (1e6 - a) / 1e6 / 4.0
        some(b) => if a == b { 0.0 } else { (b - a) / max(a, b) }
      }
    }
  }

  total
}

test "the picked cut is the highest of those with the best silhouette" (sample: Sample) {
  distances = sample.distances()
  whole = linkage.cluster(distances)
  var best: (Int, F64)? = none
  for level in plain_levels(whole).filter(level => level <= 700_000) {
    runs = cut(whole, level)
    total = plain_total(runs, distances)
    expect total_silhouette(runs, distances) == total
    if best is not some((_, most)) or total > most { best = (level, total) }
  }

  expect best.map(each => each.0) == Int(pick_level(whole, distances))
}

test "the cut for a number of groups is the highest that has so many" (sample: Sample) {
  whole = linkage.cluster(sample.distances())
  counts = plain_levels(whole).map(level => (level, cut(whole, level).count(run => run.size > 1)))
  for wanted in 1..=4 {
    if counts.first_where(each => each.1 >= wanted) is some((level, _)) {
      expect level_for_groups(whole, wanted) == level
    } else {
      most = counts.map(each => each.1).max() else panic("0 is a level")
      expect level_for_groups(whole, wanted) fails TooFewGroups { most }
    }
  }
}

test "tied forks can give more groups than were asked for" {
  whole = linkage.cluster(Distances(6, (a, b) => if a / 2 == b / 2 { 10 } else { 50 }))
  expect cut(whole, level_for_groups(whole, 2)) == [[0, 1], [2, 3], [4, 5]]
}

test "so can groups that have no known pair between them" {
  whole = linkage.cluster(Distances(4, (a, b) => if a / 2 == b / 2 { 10 + a } else { none }))
  expect cut(whole, level_for_groups(whole, 1)) == [[0, 1], [2, 3]]
}
