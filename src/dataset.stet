// Reads a table of measurements from delimited text.
import csv
import unicode
import ./dialect { Dialect, Number }
import ./separator

// One column, with a value or a gap for each row.
pub data Column { name: Text, values: List<Number?> }

// Where a dataset was found in its text.
pub type Layout {
  pub readonly separator: csv.Separator,
  pub readonly width: Size,            // The cells in each row, including those that were skipped.
  pub readonly positions: List<Size>,  // Which of those cells each column came from.
  has_padded_quotes: Bool,             // So the text has to be trimmed before it's read.
}

pub type Dataset {
  pub readonly columns: List<Column>,
  pub readonly row_count: Size,
  pub readonly names_could_be_data: Bool,  // The table may have had no header.
  pub readonly layout: Layout,
} where columns.size > 0, every column in columns { column.values.size == row_count }

pub type Problem =
  | malformed(csv.ParseError)
  | no_columns
  | no_such_column(name: Text)
  | wrong_width(line: Int, found: Int, expected: Int, has_header: Bool)
  | not_a_number(line: Int, column: Text, cell: Text)

pub fn Problem.message(self) -> Text {
  match self {
    :malformed(error) => "line {error.line}: {error.kind.message()}"
    :no_columns => "the table has no columns to compare"
    :no_such_column(name) => "there's no column \"{name}\" to skip"
    :wrong_width(line, found, expected, has_header) => {
      first = if has_header { "the header" } else { "the first row" }
      "line {line} has {found.with_noun("cell", "cells")}, but {first} has {expected}"
    }
    :not_a_number(line, column, cell) =>
      "line {line}: \"{cell}\" in column \"{column}\" isn't a number (see --missing and --skip)"
  }
}

// What a reader can make out of a name. A viewer runs spaces together, and a control character is
// shown as a space or as U+FFFD.
fn look(name: Str) -> Text {
  var seen = ""
  for c in name.chars {
    if unicode.is_default_ignorable(c) { continue }
    seen.push_char(if c.is_unsafe_to_print() or c is '\u{fffd}'..='\u{ffff}' { ' ' } else { c })
  }

  unicode.nfc(unicode.words(seen).join(" "))
}

// Returns a name for each column. Blank and repeated names are told apart by their positions.
fn column_names(header: [Text]) -> List<Text> {
  // No two columns can be mistaken for each other, or be skipped by one name.
  claim result.size == header.size
  claim every at, name in result {
    every earlier in result[..at] { look(earlier) != look(name) }
  }

  given = header.map(cell => unicode.trim(cell))
  given_looks = given.map(name => look(name))
  var names = List<Text>(), looks = List<Text>()
  for at, wanted in given {
    invariant names.size == at and looks == names.map(name => look(name))
    invariant every i, each in looks { each == given_looks[i] or not given_looks.has(each) }

    is_blank = given_looks[at].is_empty()
    var name: Text = if is_blank { "column {at + 1}" } else { wanted }
    if is_blank or given_looks.count(other => other == given_looks[at]) > 1 {
      // The header may itself have the name that's made up here.
      while given_looks.has(look(name)) or looks.has(look(name)) { name.add(" (column {at + 1})") }
    }

    looks.push(look(name))
    names.push(name)
  }

  names
}

// A column that's being read from the cell at `position` in each row.
type Draft { position: Size, column: Column, first_problem: Problem? = none }

fn Draft.add(edit self, row: [Text], line: Int, dialect: Dialect) {
  cell = unicode.trim(row[@position])
  parsed = dialect.parse_cell(cell)
  @column.values.push(if parsed is :number(number) { number } else { none })
  if parsed is :other and @first_problem is none {
    @first_problem = :not_a_number(line, @column.name, cell)
  }
}

// A column that's all text is kept, with no values. Text among numbers is refused, because leaving
// out cells such as "<0.5" or "1,200" would bias the column's scores.
fn Draft.finish(take self) -> Column {
  if @first_problem is some(problem) and @column.has_numbers() { fail problem }
  @column
}

pub fn Column.has_numbers(self) -> Bool { @values.any(value => value is not none) }

// Whether the header has numbers, and nothing else but gaps, above the columns that have numbers.
fn could_be_data(header: [Text], drafts: [Draft], dialect: Dialect) -> Bool {
  cells = drafts.filter_map(draft => {
    if draft.column.has_numbers() {
      dialect.parse_cell(unicode.trim(header[draft.position]))
    } else {
      none
    }
  })

  cells.any(cell => cell is :number(_)) and not cells.any(cell => cell is :other)
}

// The first row names the columns, unless the dialect has no header.
pub fn parse(text: Str, dialect: Dialect = Dialect {}) -> Dataset {
  mark = separator.guess(text, dialect)

  // Trimming copies the whole table, and few tables need it.
  parse_strictly(text, mark, dialect, has_padded_quotes: false) catch :malformed(_) {
    parse_strictly(separator.trim_around_quotes(text, mark), mark, dialect, has_padded_quotes: true)
  }
}

fn parse_strictly(
  text: Str,
  mark: csv.Separator,
  dialect: Dialect,
  has_padded_quotes: Bool,
) -> Dataset {
  var reader = csv.reader(text, mark)
  if not next_row(edit reader) { fail Problem.no_columns }

  // Blank names become "column 1", "column 2" and so on.
  header: List<Text> = if dialect.has_header { reader.row } else { reader.row.map(_ => "") }
  names = column_names(header)
  for name in dialect.skip {
    if not names.has(name) { fail Problem.no_such_column(name) }
  }

  var drafts = List<Draft>(), row_count = 0
  for position, name in names {
    if dialect.skip.has(name) { continue }
    drafts.push(Draft { position, column: Column { name, values: [] } })
  }

  if drafts.is_empty() { fail Problem.no_columns }
  var has_row = not dialect.has_header or next_row(edit reader)
  while has_row {
    if reader.row.size != names.size {
      fail Problem.wrong_width(reader.line, reader.row.size, names.size, dialect.has_header)
    }

    for edit draft in drafts { draft.add(reader.row, reader.line, dialect) }
    row_count += 1
    has_row = next_row(edit reader)
  }

  names_could_be_data = could_be_data(header, drafts, dialect)
  positions = drafts.map(draft => draft.position)
  layout = Layout { separator: mark, width: names.size, positions, has_padded_quotes }
  var columns = List<Column>()
  for draft in take drafts { columns.push(draft.finish()) }
  Dataset { columns, row_count, names_could_be_data, layout }
}

// Goes through the text that was parsed once more, with the same rows and cells, and any header.
pub fn Layout.each_row(self, text: Str, handle: fn([Text])) {
  trimmed: Text? = if @has_padded_quotes {
    separator.trim_around_quotes(text, @separator)
  } else {
    none
  }

  var reader = csv.reader(if trimmed is some(strict) { strict } else { text }, @separator)
  while next_row(edit reader) catch _ { panic("this text was read before") } { handle(reader.row) }
}

// The reader passes over empty lines, but not those that have only spaces.
fn next_row(edit reader: csv.Reader) -> Bool {
  loop {
    has_row = reader.next() catch error { fail Problem.malformed(error) }
    if not has_row { return false }
    is_spaces = reader.row is [cell] and not cell.is_empty() and unicode.trim(cell).is_empty()
    if not is_spaces { return true }
  }
}
