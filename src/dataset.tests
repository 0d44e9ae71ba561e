import tasks
import ./samples { Mark }

pub fn names(text: Str, dialect: Dialect = Dialect {}) -> List<Text> {
  parse(text, dialect).columns.map(column => column.name)
}

pub fn first_values(text: Str, dialect: Dialect = Dialect {}) -> List<Number?> {
  parse(text, dialect).columns[0].values
}

pub fn refusal(text: Str, dialect: Dialect = Dialect {}) -> Text {
  _ = parse(text, dialect) catch problem { return problem.message() }
  "accepted"
}

// What's read from a table, or why it's refused, with `lines_added` taken off the line's number.
pub fn outcome(text: Str, dialect: Dialect, lines_added: Int) -> (Dataset?, Text) {
  found = parse(text, dialect) catch problem {
    :not_a_number(line, column, cell) = problem else return (none, problem.message())
    return (none, Problem.not_a_number(line - lines_added, column, cell).message())
  }

  (found, "")
}

test "numbers and gaps are read row by row" {
  expect first_values("a,b\n1,0\n,0\n -2.5e1 ,0\nna,0\n") == [1.0, none, -25.0, none]
  expect parse("a,b\n1,2\n\n3,4").row_count == 2
}

test "a line of spaces is blank" {
  text = "  \na,b\n \n1,2\n \r\n3,4\n  ".replace(",", each(",", ";", "\t", "|"))
  expect first_values(text) == [1.0, 3.0]
}

test "a space before a quoted name is ignored" {
  expect names("\"a\", \"b\"\n1, 2\n") == ["a", "b"]
}

test "blank and repeated names are told apart" {
  expect names(",x,\"y, z\", x\n") == ["column 1", "x (column 2)", "y, z", "x (column 4)"]
}

test "a made-up name never repeats one that the header has" {
  expect names("x,x,x (column 2)\n") == ["x (column 1)", "x (column 2) (column 2)", "x (column 2)"]
  expect names(",column 1\n") == ["column 1 (column 1)", "column 1"]
  expect names(",column 1\n", Dialect { skip: ["column 1"] }) == ["column 1 (column 1)"]
}

test "names that only look blank or repeated are told apart too, and others are left alone" {
  expect names("a b,a  b,\u{200b},c  d,C d\n")
    == ["a b (column 1)", "a  b (column 2)", "column 3", "c  d", "C d"]
}

test "a column of text is kept, with no values" {
  expect first_values("id,a\nann,1\nbob,2\n") == [none, none]
}

test "text among numbers is refused, unless it's skipped or named as a gap" {
  text = "a,b\n<0.5,1\n2,2\n"
  expect refusal(text) == `line 2: "<0.5" in column "a" isn't a number (see --missing and --skip)`
  expect names(text, Dialect { skip: ["a"] }) == ["b"]
  expect first_values(text, Dialect { missing: ["<0.5"] }) == [none, 2.0]
}

test "a number can stand for a gap, however it's written" {
  marker = each("-999", "-999.00")
  expect first_values("a,b\n{marker},1\n2,2\n", Dialect { missing: ["-999"] }) == [none, 2.0]
}

test "a gap's number can be named with a point, though the table has decimal commas" {
  dialect = Dialect { missing: ["-99.9"], decimal_comma: true }
  expect first_values("a;b\n-99,9;1\n2,5;2\n", dialect) == [none, 2.5]
}

test "a gap whose point may separate thousands matches only its own spelling" {
  dialect = Dialect { missing: ["1.000"], decimal_comma: true }
  expect first_values("a;b\n1.000;1\n1;2\n", dialect) == [none, 1.0]
}

// Some ways to write a number of tenths.
fn spellings(tenths: Int, mark: Str) -> List<Text> {
  plain = (F64(tenths) / 10.0).to_fixed(1).replace(".", mark)
  [plain, "{plain}0", " {plain} ", "{tenths}e-1"]
}

test "a number is a gap just if it has the value that was named, however either is written" (
  marker: i8,
  other: i8,
  decimal_comma: Bool,
) {
  mark = if decimal_comma { "," } else { "." }
  for named in spellings(marker, ".") + spellings(marker, mark) {
    for tenths in [marker, other] {
      for cell in spellings(tenths, mark) {
        values = first_values("a;b\n{cell};\n", Dialect { missing: [named], decimal_comma })
        expect (values[0] is none) == (tenths == marker)
      }
    }
  }
}

test "only finite numbers are numbers" {
  expect parse("a,b\n1,1\n{each("inf", "-Infinity", "1e999")},2\n") fails :not_a_number(3, _, _)
}

test "decimal commas are read on request, and then points aren't" {
  dialect = Dialect { decimal_comma: true }
  expect first_values("a;b\n1,5;2\n3;4\n", dialect) == [1.5, 3.0]
  expect parse("a;b\n1,5;2\n1.500;4\n", dialect) fails :not_a_number(3, _, _)
}

test "a damaged table is refused" {
  expect refusal("") == "the table has no columns to compare"
  expect refusal("a\n1\n", Dialect { skip: ["a"] }) == "the table has no columns to compare"
  expect refusal("a\n1\n", Dialect { skip: ["b"] }) == `there's no column "b" to skip`
  expect refusal("a,b\n1,2\n3\n") == "line 3 has 1 cell, but the header has 2"
  expect refusal("a,b\n1,2\n3,4,5\n") == "line 3 has 3 cells, but the header has 2"
  expect refusal("a,b\n1,\"2\n") == "line 2: a quote isn't closed"
}

pub type Entry = whole(i8) | padded(i8) | gap(Spelling) | word
pub type Spelling = Int where 0 <= it < 10

pub fn Entry.text(self) -> Text {
  match self {
    :whole(n) => "{n}"
    :padded(n) => "\" {n}.0 \""
    :gap(at) => ["", "na", "N/A", "#n/a", "NAN", "NULL", "none", "?", "-", "."][at]
    :word => "<5"
  }
}

fn Entry.value(self) -> Number? {
  if self is :whole(n) | :padded(n) { F64(n) } else { none }
}

test "each value stays in its row and column, and one that can't be read is refused" (
  rows: List<[Entry; 3]>,
  is_skipped: [Bool; 3],
) {
  header: List<Text> = ["a", "b", "c"]
  lines = rows.map(row => row.map(entry => entry.text()).join(","))
  text = "a,b,c\n" + lines.join("\n")
  dialect = Dialect { skip: [0, 1, 2].filter(at => is_skipped[at]).map(at => header[at]) }
  kept = [0, 1, 2].filter(at => not is_skipped[at])
  for at in kept {
    if rows.find_where(row => row[at] is :word) is some(first)
        and rows.any(row => row[at].value() is not none) {
      expect refusal(text, dialect)
        .starts_with("line {first + 2}: \"<5\" in column \"{header[at]}\"")
      return
    }
  }

  if kept.is_empty() {
    expect parse(text, dialect) fails :no_columns
    return
  }

  expect parse(text, dialect).columns
    == kept.map(at => Column { name: header[at], values: rows.map(row => row[at].value()) })
}

data Dress { is_quoted: Bool, space_before: Bool, space_after: Bool }

fn Dress.on(self, cell: Str) -> Text {
  quote = if @is_quoted { "\"" } else { "" }
  (before, after) = (if @space_before { " " } else { "" }, if @space_after { " " } else { "" })
  "{before}{quote}{cell}{quote}{after}"
}

test "quotes and spaces around the cells change nothing" (dress: [[Dress; 3]; 3], separator: Mark) {
  plain = "a,b,c\n1,,2\n,3,\n"
  var text = ""
  for row, line in plain.lines() {
    cells = line.split(',').list()
    text.add(List.filled_by(3, at => dress[row][at].on(cells[at])).join(separator.text) + "\n")
  }

  expect parse(text).columns == parse(plain).columns
}

test "no text makes the reader panic or hang" (text: Text) {
  _ = tasks.isolated(limits: tasks.Limits { cpu: :total(5s) }, () => refusal("a,b\n{text}"))
}
