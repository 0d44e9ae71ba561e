# Reviews

## 2027-01-07, after `--keep` was added
**No bug found.**

### What I tried
- About 4,000 random tables against a separate model in exact fractions: both methods, `--signed`,
  `--cut`, `--thin`, `--keep` and `--skip`, with ties, gaps, huge and tiny values, each separator,
  quotes, padding and odd names. The list, the thinned table, and the picture's scores, bold names
  and frames agreed. They differed only in the quoting of one-column tables, which show no separator.
- By hand: empty, doubled and cut-short tables, repeated names, control characters, the edge of nine
  tenths, and piping the program into itself.
- `-o` through links, pipes and descriptors, onto binary files, and onto a table with a byte-order
  mark. I didn't try a file that can't be read.
- Pictures of 18 and 80 columns in Chromium, and long names in several scripts. Nothing was cut off.
- 80 columns of 200,000 rows, and 2,500 columns, some runs with all of them tied. None took longer
  than README.md says.

### For the owner to decide
These all follow from gaps or rules that README.md or NOTES.md gives. The worst is first.

1. **Should there be a way to name the separator?** A wrong guess can change values in silence.
   - `printf 'len, cm\n1,5\n2,5\n3,4\n4,1\n6,2\n' | corrmap --decimal-comma --thin 0.5 --table` is
     given one column. It prints `len`, `1`, `2`, `3`, `4` and `6`, with no warning and exit 0, since
     the decimals were taken for a twin and dropped. `--table` itself makes such one-column tables.
   - Rows like `Main St, 8, 2500, Oslo;1,1;2,5`, with `--no-header --decimal-comma`, are read as six
     columns in place of three. The only sign is a warning that three of them have no numbers.
2. **Should `--force` be able to destroy a table that's piped in?**
   `corrmap t --thin 0.8 --table | corrmap -o t --force`, on a copy of the wheat example, exits with 0
   and leaves a picture in `t`. So does `cut`. README.md admits this, but rule 8 in NOTES.md says
   "never". Saving a second list or thinned table takes `--force`, so it may become a habit.
3. **Should `-o` be checked again just before the save?** I began `corrmap big.csv --method spearman
   -o out` on 200,000 rows, and copied a table to `out` six seconds later. It was replaced with the
   picture, without `--force`, and the exit code was 0. A wide table leaves half a minute for that.
4. **Should empty columns cost as much as real ones?** A spreadsheet can export thousands of them.
   Ten real columns of 30 rows, padded with empty ones to 2,048, take 12 s for `--list`. Padded to
   4,096, they take 118 s and 770 MB. By the cube, Excel's 16,384 would take hours (not run).
5. **Are the two refusals of `--keep` wanted?** They're the open questions in NOTES.md, and both work
   as described. The second is easily met in a small table: for `a,b` above `1,1` to `5,5` and then
   `,6`, one gap is enough to refuse `--thin 0.8 --keep a`.
6. **Should `--keep` match a name by how it looks?** If the header has `rain mm` with a no-break
   space, `--keep "rain mm"` says that there's no such column, though the list seems to show it. An
   accent that's encoded another way does the same. Repeated names are already judged by their look.
