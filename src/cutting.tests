import ./linkage
import ./samples { Sample, on_line }

fn picked(distances: Distances) -> List<Run> {
  whole = linkage.cluster(distances)
  cut(whole, pick_level(whole, distances))
}

// Columns with the same letter are `within` thousandths apart, and others are `across`.
fn blocks(letters: Str, within: Int, across: Int) -> Distances {
  Distances(letters.size, (a, b) => {
    if letters[a] == '?' or letters[b] == '?' { return none }
    1000 * (if letters[a] == letters[b] { within } else { across }) + a + b
  })
}

test "a fork at the level of the cut is kept" {
  whole = linkage.cluster(on_line([0, 100, 10, 104]))
  expect cut(whole, 9) == [[0], [2], [1, 3]]
  expect cut(whole, 10) == [[0, 2], [1, 3]]
  expect cut(whole, 97) == [[0, 2, 1, 3]]
}

test "blocks are found, even if they're related to each other" {
  expect picked(blocks("ababab", 100, each(300, 950))) == [[0, 2, 4], [1, 3, 5]]
  expect picked(blocks("aabbc", 500, 690)).first() == [0, 1]
}

test "columns that all tell one story are one group" {
  expect picked(blocks("aaaa", 100, 0)) == [[0, 1, 2, 3]]
  expect picked(on_line([7, 7, 7])) == [[0, 1, 2]]
  expect picked(blocks("aa?a", 100, 0)) == [[0, 1, 3], [2]]
}

test "weakly related and unknown columns stay alone" {
  expect picked(blocks("aabb", 750, 990)).size == 4
  expect picked(blocks("???", 0, 0)).size == 3
  expect picked(blocks("abcade", 100, 950)).filter(run => is_group(run)) == [[0, 3]]
}

test "a silhouette compares a column's own group with the nearest other cluster" {
  distances = on_line([0, 10, 40, 60, 1000])
  expect silhouette(0, 0, [[0, 1], [2, 3], [4]], distances) == 0.8
}

test "a number of groups can be asked for, and columns that are alone don't count" {
  whole = linkage.cluster(on_line([0, 100, 10, 104, 5000, none]))
  expect cut(whole, level_for_groups(whole, 1)) == [[0, 2, 1, 3, 4], [5]]
  expect cut(whole, level_for_groups(whole, 2)) == [[0, 2], [1, 3], [4], [5]]
  expect level_for_groups(whole, 3) fails TooFewGroups { most: 2 }
}

test "each column in a picked group has a known pair in it that isn't weak" (sample: Sample) {
  distances = sample.distances()
  for run in picked(distances).filter(run => is_group(run)) {
    for a in run {
      expect run.any(b => b != a and distances.between(a, b) is some(gap) and gap <= 700_000)
    }
  }
}
