import ./dataset { Dialect }
import ./samples { Mark }

fn excerpt(text: Str, dropped: [Size], dialect: Dialect = Dialect {}) -> Text {
  without_columns(text, dataset.parse(text, dialect).layout, dropped)
}

test "numbers, gaps and names stay as they were written" {
  text = ",x,x,y\n007,12345678901234567890,1e3,0\n-0.50,n/a,,1\n"
  expect excerpt(text, [3]) == ",x,x\n007,12345678901234567890,1e3\n-0.50,n/a,\n"
  expect excerpt(text, []) == text
}

test "blank lines, padding, needless quotes and a byte-order mark go" {
  expect excerpt("\u{feff}\"a\", \"b\" ,c\r\n\r\n 1 ,\" 2 \",3\r\n  \n4,\"\",6", [2])
    == "a,b\n1,2\n4,\n"
}

test "a row isn't lost when all that's left of it is empty" {
  expect excerpt(",b\n1,2\n ,3\n,\n", [1]) == "\"\"\n1\n\"\"\n\"\"\n"
  expect excerpt("a\tb\tc\n\t\t\n1\t2\t3\n", [1]) == "a\tc\n\t\n1\t3\n"
}

test "a cell isn't quoted for any other reason" {
  cell = each("\\.", "\u{feff}x", "=1+1", "x;y z")
  expect excerpt("a,b\n{cell},1\n", [1]) == "a\n{cell}\n"
}

const notes: List<Text> = [
  "", "NA", "é x", "x,y", "x;y", "x\ty", "x|y", "\"", "x\"\"y", "x\n\n \ny", "x\ry", "x\r\ny",
]

const numbers: List<Text> = ["007", "1.50", "-0", "1E3", "12345678901234567890"]

type Pick = Int where 0 <= it < 12
type Role = kept | skipped | dropped
data Cell { pick: Pick, is_quoted: Bool, is_padded: Bool }
data Row { cells: [Cell; 4], ends_in_cr: Bool, has_blank_line: Bool }

fn quoted(text: Str) -> Text { "\"" + text.split('"').list().join("\"\"") + "\"" }

fn needs_quotes(text: Str, mark: Mark) -> Bool {
  [mark.text, "\"", "\n", "\r"].any(each => text.contains(each))
}

fn Cell.write(self, text: Str, mark: Mark) -> Text {
  inner: Text = if @is_quoted or needs_quotes(text, mark) { quoted(text) } else { text }
  if @is_padded { " {inner} " } else { inner }
}

test "every row keeps the text of each cell that isn't dropped" (
  first: Row,
  others: List<Row>,
  roles: [Role; 4],
  mark: Mark,
  has_header: Bool,
) {
  if not roles.has(:kept) { return }

  var text = "", expected = ""
  for number, row in [first] + others {
    // The second and fourth columns have numbers, which settle the separator.
    texts: List<Text> = List.filled_by(4, at => {
      pick = row.cells[at].pick
      if at % 2 == 1 { numbers[pick % numbers.size] } else { notes[pick] }
    })

    written = List.filled_by(4, at => row.cells[at].write(texts[at], mark))
    text.add(written.join(mark.text) + if row.ends_in_cr { "\r\n" } else { "\n" })
    if row.has_blank_line {
      text.add(if number % 2 == 0 { "\n" } else { "  \r\n" })
    }

    left = [0, 1, 2, 3].filter(at => roles[at] is not :dropped).map(at => texts[at])
    cells: List<Text> =
      left.map(cell => if needs_quotes(cell, mark) or left == [""] { quoted(cell) } else { cell })
    expected.add(cells.join(mark.text) + "\n")
  }

  names = dataset.parse(text, Dialect { has_header }).columns.map(column => column.name)
  skip = [0, 1, 2, 3].filter(at => roles[at] is :skipped).map(at => names[at])
  scored = roles.filter(role => role is not :skipped)
  dropped = List<Size>.filled_by(scored.size, at => at).filter(at => scored[at] is :dropped)
  expect excerpt(text, dropped, Dialect { skip, has_header }) == expected
}
