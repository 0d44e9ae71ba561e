// Writes a table out again without some of its columns. It copies the cells' text and not the
// numbers that were read, which have lost their spelling and any digits past the sixteenth.
import csv { Separator }
import unicode
import ./dataset { Layout }

const always_quoted = ascii_set("\"\r\n")

// csv's own writer would also quote `\.` and a cell that begins with a byte-order mark.
fn add_row(edit out: Text, cells: [Str], separator: Separator) {
  for at, cell in cells {
    if at > 0 { out.push(separator) }
    would_be_blank = cell.is_empty() and cells.size == 1
    if would_be_blank or cell.has(separator) or cell.bytes.find_in(always_quoted) is not none {
      out.add("\"{cell.replace("\"", "\"\"")}\"")
    } else {
      out.add(cell)
    }
  }

  out.add("\n")
}

// `layout` has to come from parsing this text. `dropped` has indexes into that dataset's columns,
// so it can't name one that was skipped.
pub fn without_columns(text: Str, layout: Layout, dropped: [Size]) -> Text {
  left_out = Set.of(dropped.map(column => layout.positions[column]))
  staying = List.filled_by(layout.width, at => at).filter(at => not left_out.has(at))
  var out = ""
  layout.each_row(text, row => {
    add_row(edit out, staying.map(at => unicode.trim(row[at])), layout.separator)
  })

  out
}
