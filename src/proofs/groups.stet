// Why the groups' places in the order are those of the clusters' columns.
part of analysis

// No column is in the order twice, so a group has a column just if it covers that column's place.
proof fn member_is_covered(group: Group, order: [Size], place: Int) {
  require 0 <= place < order.size, order.count_of(order[place]) <= 1, group.members(order).size > 0

  claim group.members(order).has(order[place]) == group.covers(place)
}

proof fn groups_are_clusters(groups: [Group], runs: [Run], order: [Size], p: Int, q: Int) {
  require 0 <= p < order.size, 0 <= q < order.size, p != q
  require order.count_of(order[p]) <= 1, order.count_of(order[q]) <= 1
  require groups.map(group => group.members(order)) == runs.filter(run => run.size > 1)

  spec a = order[p]
  spec b = order[q]
  claim groups.any(group => group.covers(p) and group.covers(q))
    == runs.any(run => run.has(a) and run.has(b))

  spec large = runs.filter(run => run.size > 1)

  prove every at, group in groups {
    (group.covers(p) and group.covers(q)) == (large[at].has(a) and large[at].has(b))
  } by {
    member_is_covered(group, order, p)  // The group has `a` just if it covers its place.
    member_is_covered(group, order, q)  // The same holds of the other place.
  }
}
