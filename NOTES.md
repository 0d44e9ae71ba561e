# Notes

## Open questions
None.

## Rules that must always hold
1. Each of my columns appears exactly once in the picture and in the list.
2. Rows and columns have the same order, and a cell shows the score of the two that meet there.
3. A score comes from just the rows that its pair has in common. A pair with too few of them, or
   with no variation in them, is marked unknown, and no other pair is.
4. Every cluster is one unbroken run. Flipping a branch never changes who is in a cluster.
5. The tree's branches never cross.
6. A value that can't be read is never dropped in silence.
7. Without `--force`, `-o` never changes a file that it finds to hold anything but one of this
   program's pictures, however my table arrives.
8. Even with `--force`, `-o` never overwrites a file that it finds to be the one that I named or
   redirected as my table, or to have that table's first or last line.
9. With `--no-header`, I get just the result that I'd get by putting the names "column 1", "column 2"
   and so on above my table, split at the same separator. But the thinned table gets no names.
10. No column is dropped without a stand-in that's kept, is its twin, and has at least nine tenths
    as many values.
11. No two kept columns are twins.
12. The thinned table loses no row and changes no value, and lacks just the columns that the list
    and the picture show as dropped.
13. `--thin` and `--keep` change no score, order or group.
14. A column that I name with `--keep` is never dropped.
15. No column is dropped on fewer than 20 shared rows without a warning.
16. The number in the cut's label, given as `--cut` with the same table and scoring, gives the groups
    in the picture.

## Other rules
- Opposites go together: columns are clustered by the strength of their correlation, whatever its
  sign, unless `--signed` is given.
- A pair has too few shared rows if it has under 5, or under `--min-rows`.
- An empty column stays, and costs as much time as any other.
- A column of text, such as an id, stays, and all of its pairs are unknown. Only `--skip` leaves it
  out.
- A gap is an empty cell, or NA, N/A, #N/A, NaN, null, None, ?, - or a point, in either case.
  `--missing` adds to these, and a number that it names matches by value.
- Spaces around a cell, and blank lines, are ignored. A row of the wrong width is refused, and so is
  a quote inside an unquoted cell, or a line that ends in a lone CR.
- There's no option to name the separator.
- If several separators fit the first 20 rows, the one that leaves the most numbers is taken. Either
  decimal mark counts for that, but without `--decimal-comma`, `1,` and `,1` don't. With both
  `--no-header` and `--decimal-comma`, a cell that has a tab doesn't. If those rows have no numbers,
  it's the first that fits of comma, semicolon, tab and bar.
- For a separator to leave numbers in two columns, each needs one below any header, with the decimal
  mark that was asked for. `--skip` and `--missing` have no say in that.
- Without `--decimal-comma`, if every tab in the first 1,000 lines follows a comma, the separator is
  chosen as if those tabs were spaces, even for a damaged table.
- A column that mixes numbers with other text, infinities included, is refused, with the line.
- With `--decimal-comma`, a cell that has a point isn't a number. `--missing` takes either mark, but
  a point before just three digits may separate thousands, so that matches only as it's spelled.
- A first row of numbers still gives the names, since years can name columns. It gets one warning if
  its cells above the unskipped columns that have numbers are all numbers or gaps, and at least one
  is a number. They're read as the other rows are, so `--missing` and `--decimal-comma` apply.
- With `--no-header`, the first row sets the width, and messages give the file's own line numbers.
- A blank name becomes "column 3", and a repeated one "x (column 3)". If the header has that name
  too, " (column 3)" is added until it's unique. `--skip` takes those names. Names count as repeated
  if they differ only in the kind or amount of space, in unseen characters or in an accent's encoding.
- A column that can't be scored even against itself has an unknown diagonal cell, and gets a
  warning on standard error.
- An unknown pair has no say in a mean, so it may lie inside a group. Clusters with no known pair
  between them are joined last, by dotted branches that are above every cut.
- Correlations are rounded to millionths for clustering, and a tie goes to the earliest columns.
- Tied forks, one inside the other, share a bar, and look like one fork with three or more arms.
- A group has two or more columns. A column that's alone has no outline or number, doesn't count
  toward `--groups`, and is listed with "-".
- `--groups N` is a least. It takes the highest cut with N or more groups, even if a lower one has
  just N. That's more than N only if forks are tied, or if groups have no known pair between them.
  If there's no such cut, it fails and says how many there can be.
- `--cut R` keeps a fork at exactly R. Any other cut is drawn halfway between the forks around it.
- In the automatic cut, a column that's alone has a silhouette of 0. One with no other cluster to be
  compared with has a quarter of its mean correlation with its own, so a tight group can stay whole.
  But if all columns are closely related and two are copies, it may group just those two.
- Cells show their scores if there are at most 30 columns. Scores are rounded to two decimals.
- The cut's label is its line's correlation, rounded, even if `--cut` gave that. It never needs more
  than six decimals. A half is rounded up if rounding it down would give other groups.
- `-o` refuses any file that has the table's first or last line, even a copy or another table with
  the same header. That refusal comes before the one that `--force` lifts.
- `-o` is checked once, before the scores are worked out. With `--force`, it can overwrite a table
  that's piped in with its first and last lines changed.
- An empty file is replaced even if it can't be read. If a disk error stops the search for the
  table's lines, `--force` saves nothing, and the exit code is 3.
- `-o /dev/stdout` is a link like any other, so after `>> FILE` it's FILE that's judged.
- Two columns are twins if their score is known and its strength is at least `--thin`'s R (the score
  itself, with `--signed`), and they share at least half as many rows as the emptier one has values.
  R is rounded to millionths, as the scores are, and the heading gives it so.
- The columns that `--keep` names are decided first, in the order of their first naming. Each is
  kept, and its undecided twins are dropped. It takes the names that `--skip` does. Both match a name
  as it's spelled, not as it looks.
- `--keep` is refused, with exit 1, for two named twins, and for a named column with under nine tenths
  as many values as an undecided twin. No other stand-in is sought for that twin, but one that's named
  earlier does take it.
- `--thin` then looks at the undecided columns with at least nine tenths as many values as the
  fullest undecided one. It keeps the one with the most undecided twins, then the most values, then
  the earliest, and drops those twins. It repeats that until none is undecided.
- Only one `--keep` is blamed for a refusal: the first whose column is unknown or skipped, or else
  the first that clashes with rule 10 or 11. Of its twins that are too full, the earliest is named.
- Warnings about columns come in the table's order.
- A stand-in is the column that dropped it, even if another kept column is a closer twin.
- In the list, a stand-in is named as on its own line, and shared rows have no thousands separator.
- The heading's "kept, of how many" doesn't count skipped columns.
- The thinned table has my rows, order and separator, with skipped columns, no blank lines, and a
  line feed after each row. A cell is quoted just if it has the separator, a quote, a CR or an LF,
  or is empty and alone in its row.
- The thinned table's cells are trimmed as they are for scoring: of any kind of space or line break
  at either end, even inside quotes. So a line with only spaces is blank, even if they're quoted.
- A byte-order mark at the start of my table isn't copied to the thinned one.
- `--table` gets the warnings and refusals that a list would, even for a `--groups` that's out of
  reach. An earlier thinned table takes `--force`, and is refused if it has my first or last line.
