# Notes

## Open questions
None.

## Rules that must always hold
1. Each of my columns appears exactly once in the picture and in the list.
2. Rows and columns have the same order, and a cell shows the score of the two that meet there.
3. A score comes from just the rows that its pair has in common. A pair with too few of them, or
   with no variation in them, is marked unknown, and no other pair is.
4. Every cluster is one unbroken run. Flipping a branch never changes who is in a cluster.
5. The tree's branches never cross.
6. A value that can't be read is never dropped in silence.
7. Without `--force`, `-o` never changes a file that it finds to hold anything but one of this
   program's pictures, however my table arrives.
8. Even with `--force`, `-o` never overwrites a file that it finds to be the one that I named or
   redirected as my table, or to have that table's first or last line.
9. With `--no-header`, I get just the result that I'd get by putting the names "column 1", "column 2"
   and so on above my table, split at the same separator. But the thinned table gets no names.
10. No column is dropped without a stand-in that's kept, is its twin, and has at least nine tenths
    as many values.
11. No two kept columns are twins.
12. The thinned table loses no row and changes no value, and lacks just the columns that the list
    and the picture show as dropped.
13. `--thin` and `--keep` change no score, order or group.
14. A column that I name with `--keep` is never dropped.
15. No column is dropped on fewer than 20 shared rows without a warning.
16. The number in the cut's label, given as `--cut` with the same table and scoring, gives the groups
    in the picture.

## Other rules
README.md gives the main ones. These are the rest.

### Reading the table
- A quote inside an unquoted cell is refused, and so is a line that ends in a lone CR.
- An infinity is text, and not a number. With `--decimal-comma`, so is a cell that has a point.
- A number that `--missing` names matches by value. With `--decimal-comma` it may have either mark,
  but a point before just three digits may separate thousands, so that matches only as it's spelled.
- A first row of numbers still gives the names, since years can name columns. It gets one warning if
  its cells above the unskipped columns that have numbers are all numbers or gaps, and at least one
  is a number. They're read as the other rows are, so `--missing` and `--decimal-comma` apply.
- With `--no-header`, the first row sets the width, and messages give the file's own line numbers.
- A blank name becomes "column 3", and a repeated one "x (column 3)". If the header has that name
  too, " (column 3)" is added until it's unique. `--skip` takes those names. Names count as repeated
  if they differ only in the kind or amount of space, in unseen characters or in an accent's encoding.

### The separator
- Tabs are taken for padding if every tab in the first 1,000 lines follows a comma, even in a damaged
  table. That isn't done with `--decimal-comma`.
- For a separator to leave numbers in two columns, each needs one below any header, with the decimal
  mark that was asked for. `--skip` and `--missing` have no say in that.
- In counting which separator leaves the most numbers, either decimal mark will do. But without
  `--decimal-comma`, `1,` and `,1` don't count, and with both it and `--no-header`, a cell that has a
  tab doesn't. If there are no numbers, it's the first that fits of comma, semicolon, tab and bar.

### The tree, the cut and the picture
- An unknown pair has no say in a mean, so it may lie inside a group. Clusters with no known pair
  between them are joined last, above every cut.
- Correlations are rounded to millionths for clustering, and a tie goes to the earliest columns. Tied
  forks, one inside the other, look like one fork with three or more arms.
- `--groups N` takes the highest cut with N or more groups, even if a lower one has just N. That's
  more than N only if forks are tied, or if groups have no known pair between them. A column that's
  alone doesn't count. If there's no such cut, it fails and says how many there can be.
- In the automatic cut, a column that's alone has a silhouette of 0. One with no other cluster to be
  compared with has a quarter of its mean correlation with its own, so a tight group can stay whole.
- `--cut R` keeps a fork at exactly R. Any other cut is drawn halfway between the forks around it.
- The cut's label is its line's correlation, rounded, even if `--cut` gave that. It never needs more
  than six decimals. A half is rounded up if rounding it down would give other groups.
- Cells show their scores if there are at most 30 columns. Scores are rounded to two decimals.
- A column that can't be scored even against itself, as with too few numbers, has an unknown diagonal
  cell and gets a warning. Warnings about columns go to standard error, in the table's order.

### Saving
- The refusal of a file that has the table's first or last line covers a copy, an earlier thinned
  table and another table with the same header. It comes before the one that `--force` lifts.
- An empty file is replaced even if it can't be read. If a disk error stops the search for the
  table's lines, `--force` saves nothing, and the exit code is 3.
- `-o /dev/stdout` is a link like any other, so after `>> FILE` it's FILE that's judged.

### Thinning
- An unknown pair is never twins. `--thin`'s R is rounded to millionths, as the scores are, and the
  heading gives it so. The heading's "kept, of how many" doesn't count skipped columns.
- A stand-in is the column that dropped it, even if another kept column is a closer twin. So no other
  is sought for a twin that's too full for a `--keep`, though a column that's named earlier takes it.
- Only one `--keep` is blamed for a refusal: the first whose column is unknown or skipped, or else
  the first that clashes with rule 10 or 11. Of its twins that are too full, the earliest is named.
- In the list, a stand-in is named as on its own line, and shared rows have no thousands separator.
- The thinned table has no byte-order mark, and a line feed after each row. A cell is quoted just if
  it has the separator, a quote, a CR or an LF, or is empty and alone in its row.
- The thinned table's cells are trimmed as they are for scoring: of any kind of space or line break
  at either end, even inside quotes. So a line with only spaces is blank, even if they're quoted.
- `--table` gets the warnings and refusals that a list would, even for a `--groups` that's out of
  reach.
