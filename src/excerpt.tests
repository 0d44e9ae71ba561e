// The thinned table: first how it's written, and then --table through the real main.
import server/scenarios { CommandResult, read_file, run_command, write_file }
import ./dataset
import ./dialect { Dialect }
import ./main { chance_warning, not_a_picture, refusal, weather, with_ids, with_tool, without_ids }
import ./samples { Mark }

fn excerpt(text: Str, dropped: [Size], dialect: Dialect = Dialect {}) -> Text {
  without_columns(text, dataset.parse(text, dialect).layout, dropped)
}

test "numbers, gaps and names stay as they were written" {
  text = ",x,x,y\n007,12345678901234567890,1e3,0\n-0.50,n/a,,1\n"
  expect excerpt(text, [3]) == ",x,x\n007,12345678901234567890,1e3\n-0.50,n/a,\n"
  expect excerpt(text, []) == text
}

test "blank lines, padding, needless quotes and a byte-order mark go" {
  expect excerpt("\u{feff}\"a\", \"b\" ,c\r\n\r\n 1 ,\" 2 \",3\r\n  \n4,\"\",6", [2])
    == "a,b\n1,2\n4,\n"
}

test "a row isn't lost when all that's left of it is empty" {
  expect excerpt(",b\n1,2\n ,3\n,\n", [1]) == "\"\"\n1\n\"\"\n\"\"\n"
  expect excerpt("a\tb\tc\n\t\t\n1\t2\t3\n", [1]) == "a\tc\n\t\n1\t3\n"
}

test "a cell isn't quoted for any other reason" {
  cell = each("\\.", "\u{feff}x", "=1+1", "x;y z")
  expect excerpt("a,b\n{cell},1\n", [1]) == "a\n{cell}\n"
}

const notes: List<Text> = [
  "", "NA", "é x", "x,y", "x;y", "x\ty", "x|y", "\"", "x\"\"y", "x\n\n \ny", "x\ry", "x\r\ny",
]

const numbers: List<Text> = ["007", "1.50", "-0", "1E3", "12345678901234567890"]

type Pick = Int where 0 <= it < 12
type Role = kept | skipped | dropped
data Cell { pick: Pick, is_quoted: Bool, is_padded: Bool }
data Row { cells: [Cell; 4], ends_in_cr: Bool, has_blank_line: Bool }

fn quoted(text: Str) -> Text { "\"" + text.split('"').list().join("\"\"") + "\"" }

fn needs_quotes(text: Str, mark: Mark) -> Bool {
  [mark.text, "\"", "\n", "\r"].any(each => text.contains(each))
}

fn Cell.write(self, text: Str, mark: Mark) -> Text {
  inner: Text = if @is_quoted or needs_quotes(text, mark) { quoted(text) } else { text }
  if @is_padded { " {inner} " } else { inner }
}

test "every row keeps the text of each cell that isn't dropped" (
  first: Row,
  others: List<Row>,
  roles: [Role; 4],
  mark: Mark,
  has_header: Bool,
) {
  if not roles.has(:kept) { return }

  var text = "", expected = ""
  for number, row in [first] + others {
    // The second and fourth columns have numbers, which settle the separator.
    texts: List<Text> = List.filled_by(4, at => {
      pick = row.cells[at].pick
      if at % 2 == 1 { numbers[pick % numbers.size] } else { notes[pick] }
    })

    written = List.filled_by(4, at => row.cells[at].write(texts[at], mark))
    text.add(written.join(mark.text) + if row.ends_in_cr { "\r\n" } else { "\n" })
    if row.has_blank_line {
      text.add(if number % 2 == 0 { "\n" } else { "  \r\n" })
    }

    left = [0, 1, 2, 3].filter(at => roles[at] is not :dropped).map(at => texts[at])
    cells: List<Text> =
      left.map(cell => if needs_quotes(cell, mark) or left == [""] { quoted(cell) } else { cell })
    expected.add(cells.join(mark.text) + "\n")
  }

  names = dataset.parse(text, Dialect { has_header }).columns.map(column => column.name)
  skip = [0, 1, 2, 3].filter(at => roles[at] is :skipped).map(at => names[at])
  scored = roles.filter(role => role is not :skipped)
  dropped = List<Size>.filled_by(scored.size, at => at).filter(at => scored[at] is :dropped)
  expect excerpt(text, dropped, Dialect { skip, has_header }) == expected
}

test "--table keeps skipped columns, the separator and each cell's text" with scenarios {
  with_tool(() => {
    write_file(
      "t",
      "id;\"len, cm\";len_mm;wt;y\r\n007;1,50;15; 3 ;1\r\n\"Lee; J\";2,0;20;NA;2\r\n\r\n"
        + "\"say \"\"hi\"\"\";3,5;35;1;3\r\n010;4,0;40;4;4\r\n011;5,5;55;-999;5\r\n"
        + "012;6,0;60;2;6\r\n013;7,25;;5;7\r\n014;8,0;80;1;8\r\n",
    )
    stdout = "id;len, cm;wt;y\n007;1,50;3;1\n\"Lee; J\";2,0;NA;2\n\"say \"\"hi\"\"\";3,5;1;3\n"
      + "010;4,0;4;4\n011;5,5;-999;5\n012;6,0;2;6\n013;7,25;5;7\n014;8,0;1;8\n"
    expect run_command("t --thin 0.9 --table --skip id --skip y --decimal-comma --missing -999")
      == CommandResult { stdout, stderr: chance_warning("len_mm", "len, cm", 7) }
  })
}

test "--table adds no names with --no-header, and loses no empty row" with scenarios {
  input = "1,1\n2,4\n,\n3,9\n4,16\n5,1000\n"
  with_tool(() => {
    expect run_command("--thin 1 --table --no-header --method spearman", input: input)
      == CommandResult {
        stdout: "1\n2\n\"\"\n3\n4\n5\n",
        stderr: chance_warning("column 2", "column 1", 5),
      }
  })
}

test "--table needs --thin, and can't go with --list" with scenarios {
  with_tool(() => {
    expect run_command("--table", input: without_ids)
      == refusal(2, "--table needs --thin (see --help)")
    expect run_command("in --table --list --thin 0.5")
      == refusal(2, "--table and --list can't be used together (see --help)")
  })
}

test "--table has a list's warnings, refusals and rules for -o" with scenarios {
  with_tool(() => {
    write_file("t", with_ids)
    (options, input, exit_code) = each(
      ("", "1,2,x\n2,4,y\n", 0),
      ("", "a,b\n1,2\nx,4\n", 1),
      ("in --groups 3", "", 1),
      ("in -o in --force", "", 2),
      ("-o in --force", weather, 2),
      ("in -o t", "", 2),
      ("in -o x/out", "", 3),
    )
    thinned = run_command("{options} --thin 0.5 --table", input: input)
    listed = run_command("{options} --thin 0.5 --list", input: input)
    expect thinned.exit_code == listed.exit_code == exit_code
    expect thinned.stderr == listed.stderr and thinned.stderr != ""
    expect exit_code == 0 or thinned.stdout == ""
    expect read_file("in") == weather and read_file("t") == with_ids
  })
}

test "a thinned table is saved, and replacing it takes --force" with scenarios {
  with_tool(() => {
    expect run_command("in --thin 0.9 --table -o out") == CommandResult {
      stderr: chance_warning("depth", "height", 6) + chance_warning("wet", "rain", 6),
    }

    expect read_file("out") == "height,rain\n1,5\n2,1\n3,9\n4,2\n5,8\n6,3\n"
    expect run_command("in --thin 0 --table -o out") == not_a_picture("out")
    stderr = ["rain", "depth", "wet"].map(name => chance_warning(name, "height", 6)).join("")
    expect run_command("in --thin 0 --table -o out --force") == CommandResult { stderr }
    expect read_file("out") == "height\n1\n2\n3\n4\n5\n6\n"
  })
}
