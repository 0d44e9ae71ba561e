// --thin, through the real main. thinning.tests checks the choice itself.
import server/scenarios { run_command }
import ./drawings { Sheet }
import ./main { with_tool }
import ./samples { Tenths, chain }
import ./viewer { Page }

// The list that --thin gives for a table, with spaces in place of its tabs.
pub fn thinned_list(options: Str, input: Str) -> List<Text> {
  result = run_command("--list {options}", input: input)
  expect result.exit_code == 0 and result.stdout.ends_with("\n") and not result.stdout.has(' ')
  result.stdout.lines().map(line => line.replace("\t", " "))
}

test "--thin lists each column's fate, and keeps opposites with --signed" with scenarios {
  with_tool(() => {
    expect thinned_list("--thin 0.8", chain)
      == ["1 c drop b -0.89 6", "1 b keep - - -", "1 a drop b 0.83 6", "- d keep - - -"]
    expect thinned_list("--thin 0.8 --signed", chain)
      == ["1 a keep - - -", "1 b drop a 0.83 6", "- d keep - - -", "- c keep - - -"]
  })
}

test "twins needn't be in one group, and a column of text is kept" with scenarios {
  with_tool(() => {
    expect thinned_list("--thin 0.8 --cut 0.9", "id,x,y\np,1,2\nq,2,1\nr,3,4\ns,4,3\nt,5,5\n")
      == ["- id keep - - -", "- y drop x 0.80 5", "- x keep - - -"]
  })
}

pub const patchy = "patchy,p,r,q\n1,2,2,1\n2,1,6,3\n3,4,4,2\n4,3,10,5\n5,6,8,4\n6,5,12,6\n"
  + ",9,2,1\n,1,18,9\n,8,4,2\n,2,,8\n"

test "a patchy column doesn't stand in for a full one" with scenarios {
  with_tool(() => {
    expect thinned_list("--thin 0.8", patchy)
      == ["1 r drop q 1.00 9", "1 q keep - - -", "1 patchy drop q 0.89 6", "- p keep - - -"]
  })
}

test "columns that barely overlap are both kept" with scenarios {
  input = "early,late\n5,\n1,\n7,\n2,\n1,2\n2,4\n3,6\n,9\n,1\n,8\n,3\n"
  with_tool(() => {
    expect thinned_list("--thin 0.9 --min-rows 3", input)
      == ["1 early keep - - -", "1 late keep - - -"]
  })
}

test "the heading says how many columns are kept, and at what R" with scenarios {
  with_tool(() => {
    (options, said) = each(
      ("0.8", "2 of 4 columns, at |r| ≥ 0.8"),
      ("0.8 --signed", "3 of 4 columns, at r ≥ 0.8"),
      ("0.999995 --skip d", "3 of 3 columns, at |r| ≥ 0.999995"),
      ("1", "4 of 4 columns, at |r| ≥ 1"),
      ("-0", "1 of 4 columns, at |r| ≥ 0"),
    )
    expect run_command("--thin {options}", input: chain).stdout.contains(". Kept {said}.<")
  })
}

// Checks that the list, the picture and the table agree, and returns the dropped columns' names.
pub fn check_dropped(sheet: Sheet, options: Str) -> List<Text> {
  (input, names) = (sheet.csv(), sheet.names())
  listed = run_command("{options} --list", input: input).stdout
  lines = listed.lines().map(line => line.split('\t').list())
  dropped: List<Text> = lines.filter(fields => fields[2] == "drop").map(fields => fields[1])
  labels = Page(run_command(options, input: input).stdout).all("row-names", "text")
  expect labels.filter(label => label.get("font-weight") != "bold").map(label => label.text)
    == dropped

  staying = List.filled_by(names.size, at => at).filter(at => not dropped.has(names[at]))
  rows = input.lines().map(line => line.split(',').list())
  expect run_command("{options} --table", input: input).stdout
    == rows.map(row => staying.map(at => row[at]).join(",") + "\n").join("")

  dropped
}

test "the table lacks just the columns that the list and the picture show as dropped" (
  sheet: Sheet,
  tenths: Tenths,
  is_skipped: [Bool; 5],
) with scenarios {
  options = "--thin {F64(tenths) / 10.0} {sheet.options(is_skipped)}"
  with_tool(() => { _ = check_dropped(sheet, options) })
}
