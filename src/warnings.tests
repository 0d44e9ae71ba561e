// The warnings about columns, as the real main prints them.
import server/scenarios { CommandResult, run_command }
import ./main { chance_warning, with_tool }
import ./samples { Tenths }

test "columns that can't be scored are kept, and each gets a warning" with scenarios {
  with_tool(() => {
    result = run_command(
      "--list --min-rows 3 --decimal-comma",
      input: "id;flat;few\na;1,5;1\nb;1,5;\nc;1,5;2\n",
    )
    expect result.exit_code == 0
      and result.stdout.lines().sorted() == ["-\tfew", "-\tflat", "-\tid"]
    expect result.stderr.lines() == [
      `corrmap: column "id" has no numbers, so its pairs are unknown`,
      `corrmap: column "flat" never varies, so its pairs are unknown`,
      `corrmap: column "few" has fewer than 3 numbers, so its pairs are unknown`,
    ]
  })
}

test "a column that's dropped on five rows gets a warning, and one on twenty doesn't"
    with scenarios {
  input = "cm,mm,wt,patchy\n1,10,7,6\n2,20,2,1\n3,30,9,9\n4,40,4,5\n5,50,5,4\n6,60,8,\n"
    + "7,70,1,\n8,80,6,\n9,90,3,\n10,100,9,\n11,110,2,\n12,120,7,\n13,130,4,\n"
    + "14,140,8,\n15,150,1,\n16,160,5,\n17,170,9,\n18,180,3,\n19,190,6,\n20,200,2,\n"
  stdout = "cm,wt\n1,7\n2,2\n3,9\n4,4\n5,5\n6,8\n7,1\n8,6\n9,3\n10,9\n11,2\n"
    + "12,7\n13,4\n14,8\n15,1\n16,5\n17,9\n18,3\n19,6\n20,2\n"
  with_tool(() => {
    expect run_command("--thin 0.8 --table", input: input)
      == CommandResult { stdout, stderr: chance_warning("patchy", "wt", 5) }
  })
}

test "the list and the warning use the names that were made for blank and repeated ones"
    with scenarios {
  input = ",x,x\n1,2,3\n2,4,1\n3,6,4\n4,8,1\n5,10,3\n"
  with_tool(() => {
    expect run_command("--list --thin 0.9", input: input) == CommandResult {
      stdout: "1\tcolumn 1\tkeep\t-\t-\t-\n1\tx (column 2)\tdrop\tcolumn 1\t1.00\t5\n"
        + "-\tx (column 3)\tkeep\t-\t-\t-\n",
      stderr: chance_warning("x (column 2)", "column 1", 5),
    }
  })
}

type GapCount = Int where 0 <= it <= 5
type Multiplier = Int where 1 <= it <= 6

// A column of a table of 24 rows, which has gaps in some of the first and the last.
data Stretch { gaps_above: GapCount, gaps_below: GapCount, multiplier: Multiplier }

fn Stretch.has_value(self, row: Int) -> Bool { @gaps_above <= row < 24 - @gaps_below }

test "each result has one warning for each column that's dropped on under 20 shared rows" (
  columns: [Stretch; 4],
  tenths: Tenths,
  is_first_skipped: Bool,
  is_last_named: Bool,
) with scenarios {
  names: List<Text> = ["a", "b", "c", "d"]
  rows = List.filled_by(24, row => row)
  var input = "a,b,c,d\n", options = "--thin {F64(tenths) / 10.0}"
  for row in rows {
    cells: List<Text> = columns.map(column => if column.has_value(row) {
      "{row * column.multiplier % 29}"
    } else {
      ""
    })

    input.add(cells.join(",") + "\n")
  }

  if is_first_skipped { options.add(" --skip a") }
  if is_last_named and columns[3].gaps_above + columns[3].gaps_below <= 2 {
    options.add(" --keep d")
  }

  with_tool(() => {
    listed = run_command("{options} --list", input: input).stdout.lines()
    var expected = ""
    for fields in listed.map(line => line.split('\t').list()).sorted_by(fields => fields[1]) {
      [_, name, "drop", stand_in, _, _] = fields else continue
      pair = [name, stand_in].map(each => columns[names.find(each) else panic("it's a name")])
      shared = rows.count(row => pair.all(column => column.has_value(row)))
      if shared < 20 { expected.add(chance_warning(name, stand_in, shared)) }
    }

    for output in ["", "--list", "--table", "-o out"] {
      result = run_command("{options} {output}", input: input)
      expect result.exit_code == 0 and result.stderr == expected
    }
  })
}
