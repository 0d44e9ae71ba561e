// Why the groups' places in the order are those of the clusters' columns.
part of analysis

proof fn run_is_in_place(runs: [Run], at: Int) {
  require 0 <= at < runs.size

  spec order = runs.flat_map(run => run)
  spec start = runs[..at].flat_map(run => run).size
  claim start + runs[at].size <= order.size and order[start..start + runs[at].size] == runs[at]

  prove runs == runs[..at] + [runs[at]] + runs[at + 1..]
  flat_map_join(runs[..at] + [runs[at]], runs[at + 1..], run => run)
  flat_map_join(runs[..at], [runs[at]], run => run)
}

// No column is in the order twice, so a group has a column just if it covers that column's place.
proof fn member_is_covered(group: Group, order: [Size], place: Int) {
  require 0 <= place < order.size, order.count_of(order[place]) <= 1, group.members(order).size > 0

  claim group.members(order).has(order[place]) == group.covers(place)

  prove every i in 0..order.size {
    if order[i] == order[place] { i == place }
  }

  if group.covers(place) {
    prove group.members(order)[place - group.start] == order[place]
  }
}

proof fn groups_are_clusters(groups: [Group], runs: [Run], order: [Size], p: Int, q: Int) {
  require 0 <= p < order.size, 0 <= q < order.size, p != q
  require order.count_of(order[p]) <= 1, order.count_of(order[q]) <= 1
  require groups.map(group => group.members(order)) == runs.filter(run => run.size > 1)

  spec a = order[p]
  spec b = order[q]
  claim groups.any(group => group.covers(p) and group.covers(q))
    == runs.any(run => run.has(a) and run.has(b))

  spec large = runs.filter(run => run.size > 1)
  filter_is(runs, run => run.size > 1)
  prove a != b
  prove every run in runs {
    if run.has(a) and run.has(b) { run.size > 1 }
  }

  prove large.any(run => run.has(a) and run.has(b)) == runs.any(run => run.has(a) and run.has(b))
  prove every at, group in groups { group.members(order) == large[at] }
  prove every at, group in groups {
    (group.covers(p) and group.covers(q)) == (large[at].has(a) and large[at].has(b))
  } by {
    member_is_covered(group, order, p)
    member_is_covered(group, order, q)
  }
}
