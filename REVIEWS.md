# Reviews

## 2027-01-07, a second look, where the first review didn't go
**Two bugs found.** Both are in tables that are split at the wrong separator. The worst is first.

### Bugs
1. **A table with a tab after each comma can lose its scores, with exit 0.**

       printf 'a,\tb\n1,\t2\n2,\t4\n3,\t6\n4,\t8\n5,\t9\n6,\tNA\n' | corrmap --list

   - **Right answer:** `a` and `b` in group 1, as it gives without the last row, or with spaces for
     the tabs. NOTES.md takes the separator that leaves the most numbers. The comma leaves 11, and
     the tab leaves 5, since by the program's own warning `1,` isn't one. A test also says that "a
     tab after each comma is only padding".
   - **What it did:** it lists `a,` and `b` with no group, and warns that `a,` has no numbers.
     `--thin 0.8 --table` drops nothing, and `--thin 0.8 --keep a` says that there's no such column.
   - A last column of text does it too. A survey of 80 whole-number answers and then a site's name,
     in 200 rows, has 8 groups and thins to 9 columns at 0.7 if it's padded with spaces. Padded with
     tabs, it has no group, every pair is unknown, and all 81 columns are kept.
2. **A sound table is refused, though only one separator fits it.**

       printf 'x\ty\tdoses (mon, tue, wed, thu, fri)\n1\t2\t1,2,3,4,5\n2\t4\t1,2,3,4\n' > d.tsv
       printf '3\t6\t2,3,4,5\n4\t8\t1,3,4,5\n5\t9\t1,2,3,4,5\n' >> d.tsv
       corrmap d.tsv --list

   - **Right answer:** `x` and `y` in group 1, beside a column of text, as it gives if that column is
     just named `doses`. Every line has three cells between tabs, and commas split the lines unevenly.
     README.md calls the separator a guess only "if several fit".
   - **What it did:** exit 1, with "line 3 has 4 cells, but the header has 5". Skipping that column
     doesn't help: it then says that there's no such column.
   - The same happens with lists like `1|2|3` in a comma-separated table whose header has bars, and
     with `--no-header` for lists like `1, 2, 3` between tabs.

### What I tried
- 8,000 random tables of up to 10 columns against a separate model: which clusters are joined and
  how high, the best flips (by trying them all), the automatic cut, `--groups` and its refusal, and
  where the forks and the cut are drawn. They had ties, gaps, both methods and `--signed`. All agreed.
- About 10,000 sound tables with each separator, padding, quotes, and other separators in their
  names and cells. 81 were misread. Those that I looked at are these bugs, or the known gap in the
  last review's first question.
- Injected faults: an `-o` file that can't be opened or read, a read error in the table, a full disk,
  and a failed sync or rename. Each gave the documented exit code, and left no partial file. I didn't
  try `--force` on a file that can be written but not read.
- Closed standard streams, a half-read standard input, file names that aren't UTF-8, odd values of
  the options, and markup and control characters in titles and names.
- Pictures of 1 to 4 columns in Chromium, with a cut at −1 and with names in Hebrew.
- 2,500 strongly related columns (27 s for the list), and 5 million rows of 3 (3 s by Spearman's).

### For the owner to decide
These follow from rules that README.md or NOTES.md gives. The worst is first.

1. **Should `--thin` drop a column on the evidence of five or six rows?** I put a column of 6 random
   values beside 79 full, unrelated ones. `--thin 0.8` dropped it in 100 tables of 100, since by chance
   some column matches it. The list shows the 6 rows, but `--table` gives no sign. A higher
   `--min-rows` would guard it, but the default is 5.
2. **Should `-o` replace an SVG that isn't one of this program's?** A hand-made `logo.svg` was
   overwritten without `--force`, and with a `--list` at that, because it began with `<svg `.
   README.md gives that rule, but `--help` says that any file but "an earlier picture" takes `--force`.
3. **Should a copied column push a near-perfect match out of its group?** For `cm` of 10, 20, 30, 40,
   50 and `tape` of 10, 21, 30, 39, 50, r is 0.999 and they're a group. Add `mm`, ten times `cm`, and
   the automatic cut leaves `tape` alone, though `--thin 0.99` drops it as a twin of `cm`. That's the
   best silhouette, but NOTES.md also hopes that "one tight group stays whole".

## 2027-01-07, after `--keep` was added
**No bug found.**

### What I tried
- About 4,000 random tables against a separate model in exact fractions: both methods, `--signed`,
  `--cut`, `--thin`, `--keep` and `--skip`, with ties, gaps, huge and tiny values, each separator,
  quotes, padding and odd names. The list, the thinned table, and the picture's scores, bold names
  and frames agreed. They differed only in the quoting of one-column tables, which show no separator.
- By hand: empty, doubled and cut-short tables, repeated names, control characters, the edge of nine
  tenths, and piping the program into itself.
- `-o` through links, pipes and descriptors, onto binary files, and onto a table with a byte-order
  mark. I didn't try a file that can't be read.
- Pictures of 18 and 80 columns in Chromium, and long names in several scripts. Nothing was cut off.
- 80 columns of 200,000 rows, and 2,500 columns, some runs with all of them tied. None took longer
  than README.md says.

### For the owner to decide
These all follow from gaps or rules that README.md or NOTES.md gives. The worst is first.

1. **Should there be a way to name the separator?** A wrong guess can change values in silence.
   - `printf 'len, cm\n1,5\n2,5\n3,4\n4,1\n6,2\n' | corrmap --decimal-comma --thin 0.5 --table` is
     given one column. It prints `len`, `1`, `2`, `3`, `4` and `6`, with no warning and exit 0, since
     the decimals were taken for a twin and dropped. `--table` itself makes such one-column tables.
   - Rows like `Main St, 8, 2500, Oslo;1,1;2,5`, with `--no-header --decimal-comma`, are read as six
     columns in place of three. The only sign is a warning that three of them have no numbers.
2. **Should `--force` be able to destroy a table that's piped in?**
   `corrmap t --thin 0.8 --table | corrmap -o t --force`, on a copy of the wheat example, exits with 0
   and leaves a picture in `t`. So does `cut`. README.md admits this, but rule 8 in NOTES.md says
   "never". Saving a second list or thinned table takes `--force`, so it may become a habit.
3. **Should `-o` be checked again just before the save?** I began `corrmap big.csv --method spearman
   -o out` on 200,000 rows, and copied a table to `out` six seconds later. It was replaced with the
   picture, without `--force`, and the exit code was 0. A wide table leaves half a minute for that.
4. **Should empty columns cost as much as real ones?** A spreadsheet can export thousands of them.
   Ten real columns of 30 rows, padded with empty ones to 2,048, take 12 s for `--list`. Padded to
   4,096, they take 118 s and 770 MB. By the cube, Excel's 16,384 would take hours (not run).
5. **Are the two refusals of `--keep` wanted?** They're the open questions in NOTES.md, and both work
   as described. The second is easily met in a small table: for `a,b` above `1,1` to `5,5` and then
   `,6`, one gap is enough to refuse `--thin 0.8 --keep a`.
6. **Should `--keep` match a name by how it looks?** If the header has `rain mm` with a no-break
   space, `--keep "rain mm"` says that there's no such column, though the list seems to show it. An
   accent that's encoded another way does the same. Repeated names are already judged by their look.
