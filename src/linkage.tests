import ./samples { Sample, clusters_of, on_line, outline }

test "the closest clusters are joined first, at their mean distance" {
  expect outline(cluster(on_line([0, 100, 10, 104]))) == "((0 2):10 (1 3):4):97"
  expect outline(cluster(on_line([5]))) == "0"
}

test "a column with no known pair is joined last" {
  expect outline(cluster(on_line([none, 0, 10]))) == "(0 (1 2):10):{unknown_height}"
}

fn plain_height(distances: Distances, first: [Size], second: [Size]) -> Int {
  known = first.flat_map(a => second.filter_map(b => distances.between(a, b)))
  if known.is_empty() { unknown_height } else { known.sum() / known.size }
}

// Works out every mean afresh at each step.
fn plain_clusters(distances: Distances) -> List<(Int, List<Size>)> {
  var sets: List<List<Size>> = List.filled_by(distances.size(), column => [column])
  var joined = List<(Int, List<Size>)>()
  while sets.size > 1 {
    var choices = List<(Int, Int, Int)>()
    for b in 0..sets.size {
      for a in 0..b {
        choices.push((plain_height(distances, sets[a], sets[b]), a, b))
      }
    }

    (height, a, b) = choices.sorted()[0]
    sets[a] = (sets[a] + sets[b]).sorted()
    _ = sets.remove(b)
    joined.push((height, sets[a]))
  }

  joined.sorted()
}

test "the clusters match a plain version's, with ties and unknown pairs" (sample: Sample) {
  expect clusters_of(cluster(sample.distances())) == plain_clusters(sample.distances())
}
