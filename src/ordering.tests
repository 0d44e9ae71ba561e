import ./linkage
import ./samples { Sample, clusters_of, on_line }

test "points on a line come out in order along it" {
  distances = on_line([10, 0, 104, 100, 55])
  expect flip_branches(linkage.cluster(distances), distances).columns() == [1, 0, 4, 3, 2]
}

fn every_order(tree: Tree) -> List<List<Size>> {
  :fork(fork) = tree else return [tree.columns()]
  var orders = List<List<Size>>()
  for a in every_order(fork.first) {
    for b in every_order(fork.second) { orders += [a + b, b + a] }
  }

  orders
}

fn total_gap(order: [Size], distances: Distances) -> Int {
  var total = 0
  for at in 1..order.size {
    total += distances.between(order[at - 1], order[at]) else unknown_height
  }

  total
}

test "no other flips bring neighbors closer, and the clusters stay as they were" (sample: Sample) {
  distances = sample.distances()
  original = linkage.cluster(distances)
  flipped = flip_branches(original, distances)
  expect total_gap(flipped.columns(), distances)
    == every_order(original).map(order => total_gap(order, distances)).min()
  expect clusters_of(flipped) == clusters_of(original)
}
