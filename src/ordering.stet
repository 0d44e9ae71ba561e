// Flips a tree's branches so that the total distance between neighboring leaves is the least that
// it can be. This is the optimal leaf ordering of Bar-Joseph, Gifford and Jaakkola (2001).
//
// Leaves are named here by their positions before any flip, so that a subtree is a range.
import ./distance { Distances, unknown_height }
import ./tree { Tree, join }

data Span { start: Int, end: Int }

// If an order of `tree` begins with the leaf `at`, these are the leaves that it can end with.
fn far_ends(tree: Tree, start: Int, at: Int) -> Span {
  :fork(fork) = tree else return Span { start, end: start + 1 }
  middle = start + fork.first.size()
  if at < middle {
    Span { start: middle, end: start + tree.size() }
  } else {
    Span { start, end: middle }
  }
}

type Costs {
  // What it costs for two leaves to be neighbors.
  gaps: List<List<Int>>,

  // The cost of the best order that runs from one leaf to another, of the smallest subtree that
  // has them both.
  paths: List<List<Int>>,
}

// The least of `a[i] + b[i]` in a span.
fn least_sum(a: [Int], b: [Int], span: Span) -> Int {
  var least = a[span.start] + b[span.start]
  for i in span.start + 1..span.end { least = min(least, a[i] + b[i]) }
  least
}

// Works out `paths` for every two leaves of `tree`.
fn Costs.fill(edit self, tree: Tree, start: Int) {
  :fork(fork) = tree else return
  (middle, end) = (start + fork.first.size(), start + tree.size())
  @fill(fork.first, start)
  @fill(fork.second, middle)

  var to_enter_at = List.filled(end, 0)
  for first in start..middle {
    exits = far_ends(fork.first, start, first)
    for entry in middle..end {
      to_enter_at[entry] = least_sum(@paths[first], @gaps[entry], exits)
    }

    for last in middle..end {
      cost = least_sum(to_enter_at, @paths[last], far_ends(fork.second, middle, last))
      @paths[first][last] = cost
      @paths[last][first] = cost
    }
  }
}

// The cheapest pair with one leaf from each span. A tie goes to the earliest.
fn cheapest_pair(these: Span, those: Span, cost: fn(Int, Int) -> Int) -> (Int, Int) {
  var best = (these.start, those.start), least = cost(these.start, those.start)
  for a in these.start..these.end {
    for b in those.start..those.end {
      if cost(a, b) < least { (best, least) = ((a, b), cost(a, b)) }
    }
  }

  best
}

// Whether two trees differ only in which half of each fork comes first.
pub spec fn is_flip_of(flipped: Tree, original: Tree) -> Bool {
  :fork(a) = flipped else return flipped == original
  :fork(b) = original else return false
  a.height == b.height
    and ((is_flip_of(a.first, b.first) and is_flip_of(a.second, b.second))
      or (is_flip_of(a.first, b.second) and is_flip_of(a.second, b.first)))
}

// Returns the best order of `tree` that runs from the leaf `first` to the leaf `last`.
fn Costs.arrange(self, tree: Tree, start: Int, first: Int, last: Int) -> Tree {
  claim is_flip_of(result, tree)
  claim every column: Size {
    result.columns().count_of(column) == tree.columns().count_of(column)
  }

  :fork(fork) = tree else return tree
  middle = start + fork.first.size()
  (left, right) = (min(first, last), max(first, last))
  (inner_left, inner_right) = cheapest_pair(
    far_ends(fork.first, start, left),
    far_ends(fork.second, middle, right),
    (a, b) => @paths[left][a] + @gaps[a][b] + @paths[right][b],
  )

  if first < last {
    join(
      @arrange(fork.first, start, left, inner_left),
      @arrange(fork.second, middle, inner_right, right),
      fork.height,
    )
  } else {
    join(
      @arrange(fork.second, middle, right, inner_right),
      @arrange(fork.first, start, inner_left, left),
      fork.height,
    )
  }
}

pub fn flip_branches(tree: Tree, distances: Distances) -> Tree {
  claim is_flip_of(result, tree)
  claim every column: Size {
    result.columns().count_of(column) == tree.columns().count_of(column)
  }

  :fork(fork) = tree else return tree
  (middle, end) = (fork.first.size(), tree.size())
  var costs = Costs {
    gaps: fork.columns.map(
      a => fork.columns.map(b => Int(distances.between(a, b) else unknown_height))
    ),
    paths: List.filled(end, List.filled(end, 0)),
  }

  costs.fill(tree, 0)
  (first, last) = cheapest_pair(
    Span { start: 0, end: middle },
    Span { start: middle, end },
    (a, b) => costs.paths[a][b],
  )

  costs.arrange(tree, 0, first, last)
}
