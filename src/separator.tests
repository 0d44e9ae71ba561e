// Which separator a table is split at, going by what's then read from it.
import server/scenarios { CommandResult, run_command, write_file }
import ./dataset { Column, Entry, first_values, names, outcome, parse, refusal }
import ./dialect { Number }
import ./main { chance_warning, with_tool }
import ./samples { Mark }

test "the separator is found" {
  separator = each(",", ";", "\t", "|")
  expect names("\u{feff}a{separator}b\r\n1{separator}2\r\n") == ["a", "b"]
}

test "the separator is judged on the first 20 rows, and no more" {
  // Commas fit every row, so only the row that has a number can show that semicolons are meant.
  telling_row = each(2..=21)
  text = "name, town;len\n" + "Lee, York;NA\n".repeat(telling_row - 2) + "Kim, Hull;1\n"
  expect names(text) == if telling_row <= 20 { ["name, town", "len"] } else { ["name", "town;len"] }
}

test "a comma before each name's unit isn't taken for the separator" {
  dialect = Dialect { decimal_comma: true }
  text = "height, cm;weight, kg\n1,5;2,25\n{each("3,5;4,75", "3,5;4")}\n"
  expect names(text, dialect) == ["height, cm", "weight, kg"]
  expect first_values(text, dialect) == [1.5, 3.5]
}

test "nor is a comma in the names and in a column of text" {
  expect names("who;a, y;b, y\nLee, J;0;0\n") == ["who", "a, y", "b, y"]
}

test "with no header, a decimal comma beside gaps isn't taken for the separator" {
  row = each("1,5;", ";1,5", ";1,5;", "ann;1,5;;;").replace(";", each(";", "\t", "|"))
  columns = parse("{row}\n{row}\n", Dialect { decimal_comma: true, has_header: false }).columns
  expect columns.filter(column => column.has_numbers()).map(column => column.values) == [[1.5, 1.5]]
}

test "a table is read though its first two rows also split at a comma" with scenarios {
  input = "name, town;len;wt\nLee, York;NA;NA\nKim;1;2\nAda;2;4\nBo;3;6\nCy;4;8\nDi;5;9\n"
  with_tool(() => {
    expect run_command("--list --skip 'name, town'", input: input)
      == CommandResult { stdout: "1\tlen\n1\twt\n" }
  })
}

type Marks = List<Mark> where it.size <= 2
type Place = Int where 0 <= it <= 2

// A phrase such as "x, y; y".
fn phrase(start: Str, marks: Marks) -> Text { start + marks.map(mark => "{mark.text} y").join("") }

// Quotes only what it has to, as a spreadsheet does.
fn export_row(cells: [Text], separator: Mark) -> Text {
  quoted: List<Text> =
    cells.map(cell => if cell.contains(separator.text) { "\"{cell}\"" } else { cell })
  quoted.join(separator.text)
}

test "a table is read as it was written, whatever other separators its cells hold" (
  in_names: [Marks; 3],
  in_notes: Marks,
  notes_at: Place,
  quarters: [[i8; 2]; 3],
  decimal_comma: Bool,
  has_cr: Bool,
) {
  header = List.filled_by(3, at => phrase("c{at}", in_names[at]))
  var expected: List<List<Number?>> = [[], []]
  var rows: List<List<Text>> = [header]
  for row in quarters {
    var cells = List<Text>()
    for at, count in row {
      value = F64(count) / 4.0
      expected[at].push(value)
      cells.push("{value}".replace(".", if decimal_comma { "," } else { "." }))
    }

    cells.insert(notes_at, phrase("note", in_notes))
    rows.push(cells)
  }

  expected.insert(notes_at, [none, none, none])
  ending = if has_cr { "\r\n" } else { "\n" }
  for separator in Mark.all {
    text = rows.map(row => export_row(row, separator) + ending).join("")
    expect parse(text, Dialect { decimal_comma }).columns
      == List.filled_by(3, at => Column { name: header[at], values: expected[at] })

    bare = rows[1..].map(row => export_row(row, separator) + ending).join("")
    expect parse(bare, Dialect { decimal_comma, has_header: false }).columns
      == List.filled_by(3, at => Column { name: "column {at + 1}", values: expected[at] })
  }
}

test "a sound table is read though commas would split its lists into more numbers" with scenarios {
  doses = "doses (mon, tue, wed, thu, fri)"
  with_tool(() => {
    write_file(
      "d.tsv",
      "x\ty\t{doses}\n1\t2\t1,2,3,4,5\n2\t4\t1,2,3,4\n3\t6\t2,3,4,5\n4\t8\t1,3,4,5\n"
        + "5\t9\t1,2,3,4,5\n",
    )
    expect run_command("d.tsv --list") == CommandResult {
      stdout: "1\tx\n1\ty\n-\t{doses}\n",
      stderr: "corrmap: column \"{doses}\" has no numbers, so its pairs are unknown\n",
    }
  })
}

type ListSize = Int where 3 <= it <= 7
data Visit { x: i8, y: i8?, list_size: ListSize }
type Visits = List<Visit> where it.size <= 17

test "a table with two columns of numbers is read, whatever uneven lists a third has" (
  name_size: ListSize,
  others: Visits,
  lists_at: Place,
  has_space: Bool,
  has_header: Bool,
  decimal_comma: Bool,
) {
  // These two make sure that the lists are uneven, and that y has a number.
  first: List<Visit> = [Visit { x: 1, y: 2, list_size: 6 }, Visit { x: 2, y: 4, list_size: 5 }]
  visits = first + others
  var expected: List<List<Number?>> = [
    visits.map(visit => F64(visit.x)),
    visits.map(visit => visit.y.map(y => F64(y))),
  ]

  expected.insert(lists_at, List.filled(visits.size, none))
  for separator in Mark.all {
    for inner in Mark.all.filter(mark => mark != separator) {
      between = if has_space { "{inner.text} " } else { "{inner.text}" }
      var rows = List<List<Text>>()
      if has_header {
        rows.push(["x", "y", List.filled(name_size, "day").join(between)])
      }

      for visit in visits {
        list = List.filled_by(visit.list_size, at => "{at}").join(between)
        rows.push(["{visit.x}", visit.y.map(y => "{y}") else "NA", list])
      }

      for edit row in rows { row.insert(lists_at, row.remove(2)) }
      text = rows.map(row => row.join(separator.text)).join("\n")
      columns = parse(text, Dialect { has_header, decimal_comma }).columns
      expect columns.map(column => column.values) == expected
    }
  }
}

test "a damaged table isn't read by another separator that happens to fit" {
  expect refusal("a,b,x|y\n1,2,p|q\n3,p|q\n") == "line 3 has 2 cells, but the header has 3"
}

test "a separator that fits has to leave numbers in two columns to beat one that doesn't" {
  // Bars fit each of these, but a name is no number, and nor is the other decimal mark.
  (last_name, cell, decimal_comma) = each(
    ("x|y|z", "p|q|1", false),
    ("x|1|2", "p|q|r", false),
    ("x|y|z", "p|1,5|1", false),
    ("x|y|z", "p|1.5|1", true),
  )
  text = "a;b;c;d;{last_name}\n1;2;3;4;{cell}\n5;6;7;{cell}\n"
  expect refusal(text, Dialect { decimal_comma }) == "line 3 has 4 cells, but the header has 5"
}

test "a table that's damaged below its first 20 rows is refused at that line, despite its lists" {
  text = "x\ty\ta, b, c, d, e, f\n" + "1\t2\t1,2,3,4,5\n".repeat(19) + "1\t1,2,3,4,5\n"
  expect refusal(text) == "line 21 has 2 cells, but the header has 3"
}

test "a tab after each comma is only padding" {
  expect names("a,\tb\n1,\t2\n", Dialect { decimal_comma: each(false, true) }) == ["a", "b"]
  expect first_values("1.5,\t2\n", Dialect { has_header: false }) == [1.5]
}

test "a tab after each comma loses no score, though the last column has a gap" with scenarios {
  with_tool(() => {
    expect run_command("--list", input: "a,\tb\n1,\t2\n2,\t4\n3,\t6\n4,\t8\n5,\t9\n6,\tNA\n")
      == CommandResult { stdout: "1\ta\n1\tb\n" }
  })
}

test "a tab after each comma loses no score, though the last column is text" with scenarios {
  input = "a,\tb,\tsite\n1,\t2,\tnorth\n2,\t4,\tsouth\n3,\t6,\teast\n4,\t8,\twest\n5,\t9,\tnorth\n"
  with_tool(() => {
    expect run_command("--thin 0.8 --table --keep b", input: input) == CommandResult {
      stdout: "b,site\n2,north\n4,south\n6,east\n8,west\n9,north\n",
      stderr: chance_warning("a", "b", 5)
        + "corrmap: column \"site\" has no numbers, so its pairs are unknown\n",
    }
  })
}

test "a tab after each comma doesn't hide a row that has an extra comma" with scenarios {
  with_tool(() => {
    expect run_command("--list", input: "a,\tb,\tc\n1,\t2,\t3\n2,\t1,200,\t6\n3,\t6,\t9\n")
      == main.refusal(1, "line 3 has 4 cells, but the header has 3")
  })
}

// What may stand between two cells, and after the last.
table Padding   | between: Str | ending: Str {
  after         | ",\t"        | "\n"
  doubled       | ",\t\t"      | "\r\n"
  with_space    | ", \t"       | "\n"
  before        | "\t,"        | "\n"
  around        | "\t,\t"      | "\n"
  also_trailing | ",\t"        | "\t\n"
}

fn check_tabs_pad(lines: [Text], ending: Str, has_header: Bool) {
  text = lines[if has_header { 0 } else { 1 }..].join(ending) + ending
  dialect = Dialect { has_header }
  expect outcome(text, dialect, 0) == outcome(text.replace("\t", " "), dialect, 0)
}

type Rows = List<[Entry; 3]> where it.size > 0

fn padded_lines(rows: Rows, between: Str) -> List<Text> {
  header: List<Text> = ["a{between}b{between}c"]
  header + rows.map(row => row.map(entry => entry.text()).join(between))
}

test "tabs beside the commas give what spaces would" (rows: Rows, has_header: Bool) {
  for padding in Padding.all {
    check_tabs_pad(padded_lines(rows, padding.between), padding.ending, has_header)
  }
}

test "a damaged table with a tab after each comma is refused as it is with spaces" (
  rows: Rows,
  has_header: Bool,
) {
  for damaged in ["1,\t2", "1,\t2,\t3,\t4", "1,\t1,200,\t3", "1,\t2,\tLee, J", "1,\t\"2,\t3"] {
    check_tabs_pad(padded_lines(rows, ",\t") + [damaged], "\n", has_header)
  }
}
