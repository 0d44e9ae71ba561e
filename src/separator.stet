// Works out which character separates a table's cells.
import csv { Separator }
import unicode
import ./dialect { Dialect }

const choices: List<Separator> = [',', ';', '\t', '|']
const rows_to_judge = 20
const lines_to_judge = 1000  // A quoted cell may have many lines.

// A blank line has no separator, so it would spoil the guess.
fn first_lines(text: Str) -> Text {
  var lines = List<Str>()
  for line in text.trim_prefix("\u{feff}").split('\n') {
    if lines.size == lines_to_judge { break }
    if not unicode.trim(line).is_empty() { lines.push(line) }
  }

  lines.join("\n") + "\n"
}

// The reader would refuse a space between a separator and a quote, as in `"a", "b"`.
pub fn trim_around_quotes(text: Str, separator: Separator) -> Text {
  csv.repair(text, separator, csv.Leniency { trim_around_quotes: true })
}

// The first rows as this separator would split them, or no rows if they'd be malformed.
fn first_rows(sample: Str, separator: Separator) -> List<List<Text>> {
  trimmed = trim_around_quotes(sample, separator)
  var reader = csv.reader(trimmed, separator), rows = List<List<Text>>()
  while rows.size < rows_to_judge {
    has_row = reader.next() catch _ { return [] }
    if not has_row { break }
    rows.push(reader.row)
  }

  rows
}

fn are_split_evenly(rows: [List<Text>]) -> Bool {
  rows is [header, ..] and header.size > 1 and rows.all(row => row.size == header.size)
}

// This takes either decimal mark, so that a table isn't cut up for want of --decimal-comma.
fn looks_like_number(cell: Str, dialect: Dialect) -> Bool {
  trimmed = unicode.trim(cell)
  is_doubtful = if dialect.decimal_comma {
    // With no header to tell them apart, "1,5" beside a tab and a gap would pass for 1 and a
    // padded 5.
    not dialect.has_header and cell.has('\t')
  } else {
    // A comma at either end is a separator that was left on.
    trimmed.starts_with(",") or trimmed.ends_with(",")
  }

  not is_doubtful and trimmed.replace(",", ".").to_float() is not none
}

// How many columns have a number that the reader would take, in rows that are split evenly.
fn columns_with_numbers(rows: [List<Text>], dialect: Dialect) -> Int {
  body = if dialect.has_header { rows[1..] } else { rows }
  List.filled_by(rows[0].size, at => at).count(at => {
    body.any(row => dialect.parse_number(unicode.trim(row[at])) is not none)
  })
}

// Several separators may split a table evenly, as with "height, cm;weight, kg" above "1,5;2,5". A
// wrong one runs numbers together or cuts them short, so this takes the one that leaves the most
// numbers, and then the longest.
pub fn guess(text: Str, dialect: Dialect) -> Separator {
  var sample = first_lines(text)

  // Tabs that only pad the commas may still split a damaged table evenly.
  if not dialect.decimal_comma and sample.count("\t") == sample.count(",\t") {
    sample = sample.replace("\t", " ")
  }

  var candidates = choices.filter(choice => are_split_evenly(first_rows(sample, choice)))

  // If none of those leaves a pair to score, the table may be damaged. The library allows for
  // uneven rows, so that it's refused at the right line.
  if candidates.all(candidate => columns_with_numbers(first_rows(sample, candidate), dialect) < 2) {
    candidates.push(csv.guess_separator(sample))
  }

  best = candidates.min_by(candidate => {
    rows = first_rows(sample, candidate)
    numbers = rows.flat_map(row => row.filter(cell => looks_like_number(cell, dialect)))
    (-numbers.size, -numbers.sum(number => number.size))
  })

  best else panic("there's always a candidate")
}
