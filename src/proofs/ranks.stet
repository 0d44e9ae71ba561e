// Why ranking a column's sorted rows, a run of ties at a time, gives each its textbook rank.
part of correlation

spec fn has_rank(ranks: [Number?], column: [Number?], rows: [Int], row: Int) -> Bool {
  0 <= row < ranks.size
    and ranks[row] is some(rank)
    and identical(rank, rank_among(column, rows, row))
}

// Leaving out the other column's gaps gives the shared rows, and they're still sorted.
proof fn narrowing_keeps_order(rising: [Int], column: [Number?], other: [Number?]) {
  require are_rising(rising, column), column.size == other.size

  spec kept = rising.filter(row => is_shared(other, other, row))
  claim is_permutation(kept, rows_in_both(column, other))
  claim is_in_order(kept, column)

  // It's the same whether the rows are filtered before they're sorted or after.
  permutation_filter(rising, rows_in_both(column, column), row => is_shared(other, other, row))
}

// In a sorted list, a run of ties has `start` values below it, and `end` that are no higher.
proof fn rank_of_ties(
  column: [Number?],
  sorted: [Int],
  rows: [Int],
  start: Int,
  end: Int,
  row: Int,
) {
  require is_permutation(sorted, rows), is_in_order(sorted, column), 0 <= start < end <= sorted.size
  require every i in start..end { value_at(column, sorted[i]) == value_at(column, row) }
  require start == 0 or value_at(column, sorted[start - 1]) < value_at(column, row)
  require end == sorted.size or value_at(column, row) < value_at(column, sorted[end])

  claim rows.count(each => value_at(column, each) < value_at(column, row)) == start
  claim rows.count(each => value_at(column, each) <= value_at(column, row)) == end

  count_of_prefix(sorted, start, each => value_at(column, each) < value_at(column, row))
  count_of_prefix(sorted, end, each => value_at(column, each) <= value_at(column, row))
}

proof fn count_of_prefix(rows: [Int], size: Int, passes: fn(Int) -> Bool) {
  require 0 <= size <= rows.size, every i, row in rows { passes(row) == (i < size) }

  claim rows.count(passes) == size
}
