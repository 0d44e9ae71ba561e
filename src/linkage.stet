// Clusters columns by average linkage: the two clusters whose known pairs are closest on average
// are joined, until one is left.
import ./distance { Average, Distances, Height, unknown_height }
import ./tree { Tree }

// How far apart two clusters are. The height is kept so that the search needn't divide.
type Link { average: Average, height: Height }

fn Link.new(average: Average) -> Link {
  Link { average, height: average.value() else unknown_height }
}

// The positions of the two closest clusters, in order. A tie goes to the earliest pair.
fn closest_pair(links: [List<Link>]) -> (Size, Size) {
  require links.size >= 2

  claim result.0 < result.1 < links.size

  var best: (Size, Size) = (0, 1), lowest = links[0][1].height
  for a, row in links {
    for b in a + 1..links.size {
      if row[b].height < lowest { (best, lowest) = ((a, b), row[b].height) }
    }
  }

  best
}

// Makes cluster `kept` stand for `removed` as well.
fn merge_links(edit links: List<List<Link>>, kept: Size, removed: Size) {
  require kept < removed < links.size

  claim links.size == (old links).size - 1

  for other in 0..links.size {
    link = Link(links[kept][other].average.plus(links[removed][other].average))
    links[kept][other] = link
    links[other][kept] = link
  }

  _ = links.remove(removed)
  for edit row in links { _ = row.remove(removed) }
}

pub fn cluster(distances: Distances) -> Tree {
  require distances.size() > 0

  // Each column appears exactly once, and nothing else appears.
  claim every column: Size {
    result.columns().count_of(column) == if column < distances.size() { 1 } else { 0 }
  }

  size = distances.size()
  var clusters = List.filled_by(size, column => Tree.leaf(column))
  var links = List.filled_by(size, a => {
    List.filled_by(size, b => Link(Average.of(distances.between(a, b))))
  })

  while clusters.size > 1 {
    invariant every column: Size {
      clusters.sum(each => each.columns().count_of(column)) == if column < size { 1 } else { 0 }
    }

    (a, b) = closest_pair(links)

    // A merged link is a mean of two that were no lower than this one, so heights never fall.
    second = clusters.remove(b)
    first = clusters.remove(a)
    clusters.insert(a, tree.join(first, second, links[a][b].height))
    merge_links(edit links, a, b)
  }

  clusters.remove(0)
}
