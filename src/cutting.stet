// Cuts a tree into clusters, and picks the height to cut it at.
import parallel
import ./distance { Average, Distance, Distances }
import ./tree { Tree }

// The columns of one cluster, in the order of the tree's leaves.
pub type Run = List<Size>

// A cluster is a group if it has company. A column that's alone isn't outlined or counted.
pub fn is_group(run: [Size]) -> Bool { run.size > 1 }

// Whether some branch that's no higher than `level` has both columns.
pub spec fn are_joined(tree: Tree, level: Int, a: Size, b: Size) -> Bool {
  if tree.height() <= level { return tree.columns().has(a) and tree.columns().has(b) }
  tree is :fork(fork)
    and (are_joined(fork.first, level, a, b) or are_joined(fork.second, level, a, b))
}

// Whether two columns share one of the runs just when they're joined at or below `level`.
pub spec fn is_cut(runs: [Run], tree: Tree, level: Int) -> Bool {
  runs.all(run => run.size > 0) and every a: Size {
    every b: Size {
      runs.any(run => run.has(a) and run.has(b)) == are_joined(tree, level, a, b)
    }
  }
}

// The clusters that are left when every fork above `level` is removed.
pub fn cut(tree: Tree, level: Distance) -> List<Run> {
  // Laid end to end, the clusters are the tree's leaves in order, so each is one unbroken run.
  claim result.flat_map(run => run) == tree.columns()
  claim is_cut(result, tree, level)

  if tree is :fork(fork) and fork.height > level {
    return cut(fork.first, level) + cut(fork.second, level)
  }

  [tree.columns()]
}

fn add_fork_heights(tree: Tree, edit heights: Set<Distance>) {
  :fork(fork) = tree else return
  if Distance.of(fork.height) is some(known) { _ = heights.add(known) }
  add_fork_heights(fork.first, edit heights)
  add_fork_heights(fork.second, edit heights)
}

// A level for each different cut, from the highest down to 0.
fn levels(tree: Tree) -> List<Distance> {
  var heights = Set<Distance>.of([0])
  add_fork_heights(tree, edit heights)
  heights.keys().sorted().reversed()
}

pub data TooFewGroups { most: Int }

// The highest level that gives `count` groups. If forks are tied, it may give more.
pub fn level_for_groups(tree: Tree, count: Int) -> Distance {
  claim if succeeds { cut(tree, result).count(run => run.size > 1) >= count }

  var most = 0
  for level in levels(tree) {
    groups = cut(tree, level).count(run => is_group(run))
    if groups >= count { return level }
    most = max(most, groups)
  }

  fail TooFewGroups { most }
}

// A correlation below 0.3 is commonly called weak, and isn't enough to make a group.
const highest_picked_level = 700_000

// Stands in for the silhouette of a column that has no other cluster to be compared with, so that
// one tight group can beat any split of it. Kaufman and Rousseeuw call a silhouette below 0.25 "no
// substantial structure", and a looser group is easier to beat.
fn unrivaled_silhouette(inside: Distance) -> F64 { 0.25 * distance.similarity(inside) }

fn mean_distance(column: Size, run: [Size], distances: Distances) -> Distance? {
  var average = Average.empty()
  for other in run {
    if other != column {
      average = average.plus(Average.of(distances.between(column, other)))
    }
  }

  average.value()
}

// How much better a column fits its own group than the next best cluster, from -1 to 1.
fn silhouette(column: Size, own: Int, runs: [Run], distances: Distances) -> F64 {
  inside =
    mean_distance(column, runs[own], distances) else panic("a known pair put it in its group")
  var nearest: Distance? = none
  for at, run in runs {
    if at != own and mean_distance(column, run, distances) is some(mean) {
      nearest = min(nearest else mean, mean)
    }
  }

  outside = nearest else return unrivaled_silhouette(inside)
  if outside == inside { 0.0 } else { F64(outside - inside) / F64(max(outside, inside)) }
}

// As is usual, a column that's alone counts as 0.
fn total_silhouette(runs: [Run], distances: Distances) -> F64 {
  var total = 0.0
  for at, run in runs {
    if not is_group(run) { continue }
    for column in run { total += silhouette(column, at, runs, distances) }
  }

  total
}

// The level whose groups stand out best. A tie goes to the highest.
pub fn pick_level(tree: Tree, distances: Distances) -> Distance {
  choices = levels(tree).filter(level => level <= highest_picked_level)
  totals = parallel.map(choices, level => total_silhouette(cut(tree, level), distances))
  choices[totals.find_min_by(total => -total) else panic("0 is always a choice")]
}
