# Notes

## Open questions
SPEC.md doesn't settle these. Each has the answer that the program gives today.
- **Do opposites tell the same story?** Yes: columns are clustered by the strength of their
  correlation, whatever its sign. `--signed` keeps opposites apart.
- **How many shared rows are too few?** Fewer than 5, or than `--min-rows`. Chance alone gives
  strong scores on so few rows, so a sparse table deserves a higher number.
- **Does a column of text, such as an id, count as a column?** Yes, since "each column appears
  exactly once". All of its pairs are unknown, and only `--skip` leaves it out.

## Rules that must always hold
1. Each of my columns appears exactly once.
2. Rows and columns have the same order, and a cell shows the score of the two that meet there.
3. A score comes from just the rows that its pair has in common. A pair with too few of them, or
   with no variation in them, is marked unknown, and no other pair is.
4. Every cluster is one unbroken run. Flipping a branch never changes who is in a cluster.
5. The tree's branches never cross.
6. My table is never overwritten, and a value that can't be read is never dropped in silence.
