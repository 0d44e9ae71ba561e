// How the user says that a table is written, and what that makes of one cell.
import unicode

pub type Number = F64 where it.is_finite()

pub data Dialect {
  skip: List<Text> = [],     // The names of the columns to leave out.
  missing: List<Text> = [],  // More spellings of a gap, such as -999.
  decimal_comma: Bool = false,
  has_header: Bool = true,
}

const usual_gaps: List<Text> = ["", "NA", "N/A", "#N/A", "NaN", "null", "None", "?", "-", "."]

pub type Cell = number(Number) | gap | other

pub fn Dialect.parse_cell(self, cell: Str) -> Cell {
  if @missing.any(spelling => unicode.trim(spelling) == cell) { return :gap }
  if @parse_number(cell) is some(number) {
    // A marker such as -999 is often exported as -999.0.
    is_marker = @missing.any(spelling => @parse_marker(unicode.trim(spelling)) == number)
    return if is_marker { :gap } else { :number(number) }
  }

  if usual_gaps.any(spelling => spelling.equals_no_case_ascii(cell)) { :gap } else { :other }
}

pub fn Dialect.parse_number(self, cell: Str) -> F64? {
  if not @decimal_comma { return cell.to_float() }

  // Beside decimal commas, a point separates thousands, so 1.500 mustn't be read as 1.5.
  if cell.has('.') { none } else { cell.replace(",", ".").to_float() }
}

// A marker may be written as in the table, or with a point, as other numbers in a command are. But
// beside decimal commas, 1.000 may be a thousand, and mustn't make a gap of every 1.
fn Dialect.parse_marker(self, spelling: Str) -> F64? {
  could_be_thousands = spelling.cut('.').1 is some(digits) and digits.size == 3
  @parse_number(spelling) else if could_be_thousands { none } else { spelling.to_float() }
}
