# corrmap

Draws how every pair of a table's columns moves together, as an SVG heat map. Related columns are
put side by side in outlined blocks, beside a tree of their similarity. Unknown pairs are hatched,
and hovering over a cell in a browser shows its score and how many rows that came from.

## Running it

    stet build -o tmp/corrmap
    tmp/corrmap examples/fields.csv --title "Sixty wheat fields" -o tmp/fields.svg
    tmp/corrmap examples/fields.csv --skip plot_ha --method spearman --cut 0.5 --list

The table is UTF-8, with a header row, separated by commas, tabs, semicolons or bars. With no file
it's read from standard input, and with no `-o` the result is printed. `--help` lists every option.
The exit code is 1 for a table that can't be used, 2 for a wrong option or an unreadable file, and 3
if the result can't be written. (The example's numbers are made up.)

## How it works
1. **Score.** Each pair gets Pearson's r, or Spearman's, from the rows in which both have a value.
2. **Cluster.** Average linkage joins the columns by |r|, or by r with `--signed`.
3. **Flip.** Of all the ways to flip the branches, it takes one that makes neighbors most alike.
4. **Cut.** It picks the cut with the best mean silhouette, among those that join nothing at a mean
   correlation below 0.3. To choose for yourself, give `--groups N` or `--cut R`.

On four cores, 80 columns of 200,000 rows take 3 s, or 15 s by Spearman's method. Time grows with the
cube of the columns: 1,000 take 3 s and make a 130 MB picture, and 2,500 take 50 s and 2 GB of memory.

## What's proved, and what's tested
Proved, for every table that gets a result:
- Each column is in the tree's order exactly once.
- Flipping only swaps the halves of forks, so it never changes a cluster or its height.
- Each cluster is one unbroken run of that order. Two columns share a run just when they're joined
  at or below the cut.
- A pair is unknown just when it has too few shared rows, or one of the two doesn't vary in them.
- In the tree's layout, no branch passes through another. This relies on no fork being lower than
  one inside it, which is checked on every join.

Only tested:
- The scores and their lookup, which clusters are joined and the best flips, against plain versions.
- Turning all of that into SVG. The tests read the picture back, and check that rows and columns
  have one order, each cell has its pair's shade, the outlines fit the groups and no strokes cross.
- Reading the table, the choice of the cut, the listing, and that `-o` can't overwrite the table.
