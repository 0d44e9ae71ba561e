// Writes and reads a score. The picture has a true minus sign, and the list has a hyphen, which
// other programs can read.
import ./correlation { Correlation }

const minus = "−"

pub fn for_picture(r: Correlation, places: Int = 2) -> Text { write(r, places, minus) }
pub fn for_list(r: Correlation) -> Text { write(r, 2, "-") }

// A score that rounds to zero has no sign.
fn write(r: Correlation, places: Int, sign: Str) -> Text {
  digits = r.abs().to_fixed(places)
  if r < 0.0 and digits.bytes.any(digit => digit is '1'..='9') { "{sign}{digits}" } else { digits }
}

// Reads a number with either sign.
pub fn read(text: Str) -> F64? { text.replace(minus, "-").to_float() }

test "a negative score is written with either sign, and read back from both" {
  expect for_picture(-0.5) == "−0.50" and for_list(-0.5) == "-0.50"
  expect read(each("−0.50", "-0.50")) == -0.5
}

test "a score that rounds to zero has no sign" {
  expect for_picture(-0.004) == "0.00" and for_list(-0.004) == "0.00"
}
