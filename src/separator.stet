// Works out which character separates a table's cells.
import csv { Separator }
import unicode
import ./dialect { Dialect }

const choices: List<Separator> = [',', ';', '\t', '|']
const rows_to_judge = 20
const lines_to_judge = 1000  // A quoted cell may have many lines.

// Several separators may split a table evenly, as with "height, cm;weight, kg" above "1,5;2,5", and
// a damaged table may be split evenly by a wrong one alone.
pub fn guess(text: Str, dialect: Dialect) -> Separator {
  // Tabs that only pad the commas may still split a damaged table evenly, so they count as spaces.
  lines = first_lines(text)
  sample = if do_tabs_pad_commas(lines, dialect) { lines.replace("\t", " ") } else { lines }

  // The right separator splits a sound table evenly.
  splits = choices.map(choice => Split { separator: choice, rows: first_rows(sample, choice) })
  var candidates = splits.filter(split => split.is_even())

  // If none of those leaves a pair to score, the table may be damaged. The library's guess allows
  // for uneven rows, so that such a table is refused at the right line.
  if not candidates.any(split => split.has_pair_to_score(dialect)) {
    despite_damage = csv.guess_separator(sample)
    candidates += splits.filter(split => split.separator == despite_damage)
  }

  // A wrong separator runs numerals together or cuts them short, so the one that leaves the most is
  // taken, and then the longest. A tie goes to the earlier candidate.
  best = candidates.max_by(split => {
    numerals = split.rows.flat_map(row => row.filter(cell => is_numeral(cell, dialect)))
    (numerals.size, numerals.sum(numeral => numeral.size))
  })

  best?.separator else panic("there's always a candidate")
}

// A blank line has no separator, so it would spoil the guess.
fn first_lines(text: Str) -> Text {
  var lines = List<Str>()
  for line in text.trim_prefix("\u{feff}").split('\n') {
    if lines.size == lines_to_judge { break }
    if not unicode.trim(line).is_empty() { lines.push(line) }
  }

  lines.join("\n") + "\n"
}

// Whether every tab follows a comma. With decimal commas, `1,` may be a number that a tab ends.
fn do_tabs_pad_commas(lines: Str, dialect: Dialect) -> Bool {
  not dialect.decimal_comma and lines.count("\t") == lines.count(",\t")
}

// The reader would refuse a space between a separator and a quote, as in `"a", "b"`.
pub fn trim_around_quotes(text: Str, separator: Separator) -> Text {
  csv.repair(text, separator, csv.Leniency { trim_around_quotes: true })
}

// The first rows as this separator would split them, or no rows if they'd be malformed.
fn first_rows(sample: Str, separator: Separator) -> List<List<Text>> {
  trimmed = trim_around_quotes(sample, separator)
  var reader = csv.reader(trimmed, separator), rows = List<List<Text>>()
  while rows.size < rows_to_judge {
    has_row = reader.next() catch _ { return [] }
    if not has_row { break }
    rows.push(reader.row)
  }

  rows
}

// What one separator makes of the first rows.
type Split { separator: Separator, rows: List<List<Text>> }

fn Split.is_even(self) -> Bool {
  @rows is [header, ..] and header.size > 1 and @rows.all(row => row.size == header.size)
}

// Whether two columns of an even split have a number, below any header, as the dialect reads them.
fn Split.has_pair_to_score(self, dialect: Dialect) -> Bool {
  body = if dialect.has_header { @rows[1..] } else { @rows }
  with_numbers = List.filled_by(@rows[0].size, at => at).count(at => {
    body.any(row => dialect.parse_number(unicode.trim(row[at])) is not none)
  })

  with_numbers >= 2
}

// A numeral is a cell that looks like a number with either decimal mark, whether or not the dialect
// reads it as one. So a table isn't cut up for want of --decimal-comma.
fn is_numeral(cell: Str, dialect: Dialect) -> Bool {
  not has_separator_left_on(cell, dialect)
    and not may_be_decimals_and_gap(cell, dialect)
    and unicode.trim(cell).replace(",", ".").to_float() is not none
}

// Without decimal commas, the comma of `1,` or `,1` is a separator.
fn has_separator_left_on(cell: Str, dialect: Dialect) -> Bool {
  trimmed = unicode.trim(cell)
  not dialect.decimal_comma and (trimmed.starts_with(",") or trimmed.ends_with(","))
}

// With no header to tell them apart, "1,5" beside a tab and a gap would pass for 1 and a padded 5.
fn may_be_decimals_and_gap(cell: Str, dialect: Dialect) -> Bool {
  dialect.decimal_comma and not dialect.has_header and cell.has('\t')
}
