# corrmap

corrmap shows which columns of a table tell the same story. It scores how closely every pair of
columns moves together, and draws those correlations as an SVG heat map. Related columns are put side
by side in outlined groups, beside a tree of their similarity. It can also list the groups, and thin
the table by dropping the columns that repeat another.

## Running it
Build the program, and give it a table. The example has made-up measurements of sixty wheat fields.

    stet build -o tmp/corrmap
    tmp/corrmap examples/fields.csv --title "Sixty wheat fields" -o tmp/fields.svg

That saves the picture as tmp/fields.svg, which you can open in a browser. It also prints a warning,
because all the plots are the same size:

    corrmap: column "plot_ha" never varies, so its pairs are unknown

To get the groups as text in place of the picture, give `--list`. This leaves out that column too:

    tmp/corrmap examples/fields.csv --skip plot_ha --list

It prints:

    1	aphids
    1	leaf_damage
    2	organic_matter
    2	nitrogen
    2	phosphorus
    3	humidity
    3	soil_moisture
    3	rain_mm
    3	irrigation_mm
    4	plant_height
    4	yield_t_ha
    4	leaf_area
    -	road_km
    -	plot_slope
    5	sun_hours
    5	frost_days
    5	mean_temp

Each line has two fields, with a tab between them. The first is the number of the column's group, or
`-` if it's in none. The second is the column's name. The lines are in the picture's order.

With no file, the table is read from standard input, and with no `-o`, the result is printed. Without
`--force`, `-o` replaces no file but an empty one or an earlier picture. `--help` lists every option.

The exit code is 1 for a table that can't be used, or a refused `--keep` or `--groups`. It's 2 for a
wrong option, an unreadable file or a refused `-o`, and 3 if the result can't be written.

## Reading the picture
- **Each cell** shows the correlation, r, of the two columns that meet there. Red means that they
  rise together, blue that one falls as the other rises, and white that they do neither. Hovering
  over a cell in a browser shows its score, and how many rows that came from.
- **A hatched cell** is an unknown pair. The two columns have values together in fewer than 5 rows
  (or `--min-rows`), or one of them doesn't vary in those rows.
- **An outlined block** is a group of two or more related columns, and has a numbered band. Opposites
  count as related, so a block can have blue cells. `--signed` keeps them apart.
- **The tree** joins the most alike columns nearest to the cells. Its axis gives the mean correlation
  between the two branches of each fork. A dotted branch joins columns that have no known pair.
- **The dashed line** is the cut. Columns that the tree joins between it and the cells are in one
  group. The program picks the cut, unless you give `--groups N` or `--cut R`.

## Your table
The table is UTF-8 text, separated by commas, tabs, semicolons or bars. The program guesses which.
Spaces around a cell and blank lines are ignored, and a row of the wrong width is refused. Give
`--decimal-comma` if one and a half is written `1,5`.

The first row gives the names, with a warning if they could be data. With `--no-header` that row is
data, and the columns are "column 1", "column 2" and so on, for `--skip` and `--keep` too.

A *gap* is a missing value. It's an empty cell, or one of `NA`, `N/A`, `#N/A`, `NaN`, `null`, `None`,
`?`, `-` and `.`, in upper or lower case. `--missing` names another, as in `--missing -999`. Each pair
of columns is scored from just the rows in which neither has a gap.

A column that mixes numbers with other text is refused, and the message gives the line. A column
that's all text, such as an id, stays in the picture, and so does an empty or constant one. Each gets
a warning, and all of its pairs are unknown. `--skip NAME` leaves a column out.

## Thinning a table
`--thin R`, with R from 0 to 1, says which columns to keep. It changes no score, order or group.

    tmp/corrmap examples/fields.csv --thin 0.8 --keep rain_mm --list
    tmp/corrmap examples/fields.csv --skip yield_t_ha --thin 0.8 --table -o tmp/thin.csv

Two columns are *twins*, whatever their groups, if their |r| is at least R (their r, with `--signed`)
and they share at least half as many rows as the emptier one has values. Of the undecided columns
that are at least nine tenths as full as the fullest of them, the one with the most undecided twins
is kept. Those twins are dropped, and it's their *stand-in*. That's repeated until all are decided.
A tie goes to the fuller column, and then to the earlier. A column with no twin is kept.

- **The picture** has the kept names in bold. In a dropped column's row, a yellow frame marks the
  cell where it meets its stand-in.
- **`--list`** has four more fields after the group and the name. For a kept column they're `keep`,
  `-`, `-` and `-`. For a dropped one they're `drop`, the stand-in, their score and their shared rows.
- **`--table`** gives your table without the dropped columns, in place of the picture. It needs
  `--thin`, and can't go with `--list`. The rows, the columns' order, the separator and each cell's
  text are yours, less blank lines, needless quotes and the spaces around a cell. Skipped columns
  stay, so `--skip` an id, or the outcome that you're going to model.

On a few rows, unrelated columns can match by chance. So with any of the three, each dropped column
that shares fewer than 20 rows with its stand-in gets one warning on standard error, which names both
and gives those rows. It's still dropped, and the exit code is still 0. To keep such columns, give
`--min-rows 20`.

### Naming the columns to keep
`--keep NAME` needs `--thin`, takes the names that `--skip` does, and can be repeated. The columns
that you name are decided first, in that order. Each is kept, as the stand-in for its undecided
twins, and the rest are then thinned as above. Naming a column again changes nothing. A named column
looks like any other kept one, and no score, order or group changes.

A `--keep` is refused, with exit code 1 and no result, if:
- no column has that name, or it's skipped.
- two named columns are twins. Name just one, or raise R.
- the column has under nine tenths as many values as a twin that it would drop. To have both in the
  thinned table, `--skip` that twin.

## How it works
1. **Score.** Each pair gets Pearson's r, or Spearman's with `--method spearman`, from the rows in
   which both have a value.
2. **Cluster.** Average linkage joins the columns by |r|, or by r with `--signed`.
3. **Flip.** Of all the ways to flip the branches, it takes one that makes neighbors most alike.
4. **Cut.** It picks the cut with the best mean silhouette, among those that join nothing at a mean
   correlation below 0.3. To choose for yourself, give `--groups N` or `--cut R`.

The cut's label has two decimals, or the fewest more with which `--cut` gives the groups that are
shown, for the same table and scoring. `--cut` takes the picture's minus sign, so you can copy it.

## What's proved, and what's tested
The proofs cover what's worked out from your numbers, and the checks before a save. Reading the table
and the options is only tested, and so is turning the answers into the picture, the list and the
thinned table. The proofs don't rule out a crash.

These rules are proved:
- Each column is in the tree's order exactly once.
- A pair of columns has the same score either way round. It's unknown just when they have too few
  shared rows, or one of them doesn't vary in those rows.
- A score is made from just the shared rows, matched row by row: from their values, or for
  Spearman's method from their ranks among those rows.
- The clustering starts from those scores. Flipping a branch never changes a cluster or its height.
- Each cluster is one unbroken run of the order. Two columns are in one group just when the tree
  joins them at or below the cut. Groups don't overlap, and are numbered down the order.
- `--cut R` cuts the tree at R, and `--groups N` gives at least N groups or fails.
- With `--thin`, no column is dropped without a stand-in that's kept, is its twin, and has at least
  nine tenths as many values. No two kept columns are twins. Both hold with `--keep` too.
- There's a warning for each column that's dropped on fewer than 20 shared rows, and for each that
  can't be scored, and for no other column. What it says, and that it's printed, are only tested.
- Thinning never drops a column that `--keep` names. If it refuses one because of a twin, the reason
  is true: both are named, or the named one has under nine tenths as many values. That every other
  `--keep` of an unskipped column is accepted is only tested.
- The tree's branches never cross or run along each other, except that tied forks share a bar. Each
  fork is at its own height, and leads to its own columns.
- No two columns get the same name, even ignoring differences that a reader can't see. The judging of
  what a reader can see is only tested.
- The result is the only file that's written. Without `--force`, it replaces an ordinary file only if
  that was found to be empty, or to pass the check for an earlier picture. That the check follows
  the rule under "What `-o` replaces", and passes all of this program's pictures, is only tested.
- Even with `--force`, nothing is saved if `-o` is found to be the file that you named as the table,
  or if a search finds the table's first or last line in it. The search itself is only tested, and
  passes over a file that you can't read.

Those rules have two gaps:
- The arithmetic is only tested. That's the formula for r, and the step that makes it |r| (or leaves
  it, with `--signed`) and rounds it to millionths. Clusters, `--cut` and twins all rely on both.
- They cover what `-o` found at its one check, and not a file that's put there later.

These are checked on every run, with a crash if one is false:
- No fork is lower than one inside it. The proofs about the cut and the layout rely on this.
- Every column has a value or a gap for each row.
- The number in the cut's label, read as `--cut` would read it, gives the groups in the picture.

The following are only tested:
- The choice of the separator, which is a guess.
- That `--no-header` gives what a header of "column 1", "column 2" and so on would, and when a first
  row gets its warning.
- Reading the table, and refusing a value that can't be read.
- Which clusters are joined and how high, the best flips, the automatic cut, and that `--groups`
  takes the highest cut and fails only if there's none.
- Which of several twins is kept, and that named columns take their twins first and in turn.
- That the list shows the groups, and the kept and dropped columns, that were worked out.
- That `--thin` and `--keep` change no score, order or group.
- That the thinned table loses no row and changes no value, and lacks just the columns that the list
  and the picture show as dropped.
- All of the SVG. The tests read it back as a viewer would. They check the names' order and places,
  each cell's shade and number, the hatching, the key, the outlines and bands, the bold names and
  the stand-ins' frames, the forks and the cut against the axis, and that nothing is cut off or
  covered. Text is measured as Helvetica, with a square for each character beyond ASCII, so a long
  name in a wider font might not fit.
- That each option reaches the step that it's for, the messages and the exit codes.
- That `-o` does save wherever it may.
- That even `--force` can't overwrite a table that's given as `< FILE`, or that's piped in with its
  first or last line unchanged.

## Limits
Numbers are read to about 16 digits, so values that differ only after that count as equal. Times in
nanoseconds that span under a few microseconds thus score too low, or "never vary". Subtract the
first time from each before you give them.

`--skip` and `--keep` match a name as it's spelled, not as it looks, so a plain space doesn't match a
no-break one.

If all columns are closely related and two are copies, the automatic cut may group just those two.
`--cut` is the way out.

If `--table` leaves just one column, it has no separator to show, so a program that reads it, this
one included, may split `1,5` at its comma.

On four cores, 80 columns of 200,000 rows take 3 s, or 15 s by Spearman's method. Time grows with the
cube of the columns: 1,000 take 3 s and make a 130 MB picture, and 2,500 take 50 s and 2 GB of memory.
`--table` adds about a second to those 200,000 rows. Empty columns cost as much time as others, so
remove any that a spreadsheet has padded your table with.

### What `-o` replaces
`-o` follows links, and replaces an ordinary file only if it's empty or is an earlier picture. **A
file is an earlier picture if, up to its first `</defs>`, it's byte for byte what this program
writes, apart from the size and the title.** That covers the `<svg` tag, the title and the hatching.
The rest isn't looked at, so a picture that you've edited further down is still replaced.

Any other file, such as a logo, a list, a table or one that can't be read, takes `--force`. Even that
won't replace the file that you give as the table, or one with the table's first or last line. But if
a pipe changes both of those lines, as `cut` does, `--force` can overwrite your table. Nothing guards
a file that the shell itself writes to, as with `> FILE` or `>> FILE`.

`-o` is checked once, before the scores are worked out. A file that's put there after that is
overwritten.

### How the separator is guessed
It's judged on the first 20 rows, and there's no option to name it. One that splits those rows evenly,
and leaves numbers in two or more columns, beats any that doesn't split them evenly. Of those that
are left, and that fit or nearly fit, the one that leaves the most numbers is taken. A tab after each
comma is padding, as a space would be.

The guess can be wrong:
- A damaged table is split at another separator, and may be accepted, if that one splits those rows
  evenly and leaves numbers in two columns, as a list like `1|2|3|4` in every row does. With no
  header, so can the decimal commas in `1,5;2,5`.
- A sound table with uneven lists like `1,2,3` may be refused for a row's width, if those rows have
  numbers in fewer than two columns.
- If two separators both fit, the wrong one may leave more numbers. It can change values with no
  warning: with `--decimal-comma`, one column of `1,5` and `2,5` named `len, cm` is read as two.
- With `--decimal-comma`, `1,` is a number, so a table with a tab after each comma may be split at
  its tabs.

If a sound table is misread, put quotes around the names and cells that hold another separator.
