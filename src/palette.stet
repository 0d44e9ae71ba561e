// The picture's colors.
import colors { Color }
import ./correlation { Correlation }

// From -1 to 1 in even steps: blue, through near white, to red. These are ColorBrewer's RdBu, which
// people with the common kinds of color blindness can read.
const ramp = [
  0x053061, 0x2166ac, 0x4393c3, 0x92c5de, 0xd1e5f0, 0xf7f7f7,
  0xfddbc7, 0xf4a582, 0xd6604d, 0xb2182b, 0x67001f,
]

// These are dark enough for text on white, and unlike the ramp's red and blue.
const group_hues = [0x1b7f5c, 0xb86200, 0x6f4fb3, 0x5f7a00, 0xb5338a, 0x007c91, 0x85592b]

fn from_hex(rgb: Int) -> Color { colors.rgb(u8(rgb >> 16), u8.wrap(rgb >> 8), u8.wrap(rgb)) }

// The color of the group with this number, or gray for what's in no group.
pub fn of_group(number: Int?) -> Color {
  from_hex(if number is some(n) { group_hues[(n - 1) % group_hues.size] } else { 0x555555 })
}

fn blend(from: Color, to: Color, share: F64) -> Color {
  colors.rgb(
    blend_channel(from.red(), to.red(), share),
    blend_channel(from.green(), to.green(), share),
    blend_channel(from.blue(), to.blue(), share),
  )
}

fn blend_channel(from: Int, to: Int, share: F64) -> u8 {
  u8((F64(from) + F64(to - from) * share).round().to_int_clamped(0, 255))
}

pub fn shade(r: Correlation) -> Color {
  place = (r + 1.0) / 2.0 * F64(ramp.size - 1)
  step = place.to_int_clamped(0, ramp.size - 2)
  blend(from_hex(ramp[step]), from_hex(ramp[step + 1]), place - F64(step))
}

// A color for text on `shade(r)`.
pub fn ink_on(r: Correlation) -> Color {
  if r.abs() > 0.6 { from_hex(0xffffff) } else { from_hex(0x222222) }
}

test "the scale runs from blue through near white to red" {
  expect [-1.0, 0.0, 0.1, 1.0].map(r => "{shade(r)}")
    == ["#053061", "#f7f7f7", "#fae9df", "#67001f"]
}

test "a stronger score is darker" {
  sign = each(-1.0, 1.0)
  for tenths in 0..10 {
    weaker = shade(sign * F64(tenths) / 10.0)
    stronger = shade(sign * F64(tenths + 1) / 10.0)
    expect stronger.to_oklab().0 < weaker.to_oklab().0
  }
}

test "neighboring groups differ in color, from each other and from what's in no group" {
  number = each(1..=20)
  expect of_group(number) != of_group(number + 1) and of_group(number) != of_group(none)
}
