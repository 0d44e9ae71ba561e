// Where the picture's parts go, in pixels. The matrix's top left corner is the origin.
import unicode

pub const margin = 24

pub data Frame {
  cell: Int,  // The side of one cell.
  side: Int,  // The side of the whole matrix.
  font: Int,  // The size of the columns' names.
  name_width: Int,
}

const largest_cell = 40
const smallest_cell = 13  // Any smaller, and the names couldn't be read.
const preferred_side = 900

pub fn Frame.new(names: [Text], may_be_bold: Bool) -> Frame {
  cell = (preferred_side / names.size).clamp(smallest_cell, largest_cell)
  font = min(cell - 2, 13)
  widths =
    names.map(name => if may_be_bold { bold_width(name, font) } else { text_width(name, font) })
  name_width = widths.max() else panic("a table has columns")
  Frame { cell, side: cell * names.size, font, name_width }
}

pub fn Frame.has_room_for_numbers(self) -> Bool { @cell >= 30 }

// The middle of the row or column at this place in the order.
pub fn Frame.middle(self, place: Int) -> F64 { F64(@cell) * (F64(place) + 0.5) }

// A generous guess, since the viewer chooses the font.
pub fn text_width(text: Str, font: Int) -> Int {
  var hundredths = 0
  for c in text.chars {
    hundredths += match c {
      'm' | 'w' | 'M' | 'W' | '@' | '%' => 102
      'i' | 'j' | 'l' | 'f' | 'r' | 't' | ' ' | '.' | ',' | '(' | ')' => 40
      'a'..='z' | '0'..='9' | '_' | '-' => 60
      '!'..='~' => 82
      else => if unicode.char_width(c) > 1 { 125 } else { 102 }
    }
  }

  (hundredths * font).ceil_div(100)
}

pub fn bold_width(text: Str, font: Int) -> Int { text_width(text, font) * 11 / 10 }
