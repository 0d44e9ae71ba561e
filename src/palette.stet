// The picture's colors.
import colors { Color }
import ./correlation { Correlation }

// From -1 to 1 in even steps: blue, through near white, to red. These are ColorBrewer's RdBu, which
// people with the common kinds of color blindness can read.
const ramp = [
  0x053061, 0x2166ac, 0x4393c3, 0x92c5de, 0xd1e5f0, 0xf7f7f7,
  0xfddbc7, 0xf4a582, 0xd6604d, 0xb2182b, 0x67001f,
]

fn blend(from: Int, to: Int, share: F64) -> Color {
  colors.rgb(
    blend_channel(from >> 16, to >> 16, share),
    blend_channel((from >> 8) & 0xff, (to >> 8) & 0xff, share),
    blend_channel(from & 0xff, to & 0xff, share),
  )
}

fn blend_channel(from: Int, to: Int, share: F64) -> u8 {
  u8((F64(from) + F64(to - from) * share).round().to_int_clamped(0, 255))
}

pub fn shade(r: Correlation) -> Color {
  place = (r + 1.0) / 2.0 * F64(ramp.size - 1)
  step = place.to_int_clamped(0, ramp.size - 2)
  blend(ramp[step], ramp[step + 1], place - F64(step))
}

// A color for text on `shade(r)`.
pub fn ink_on(r: Correlation) -> Color {
  if r.abs() > 0.6 { colors.rgb(255, 255, 255) } else { colors.rgb(34, 34, 34) }
}

test "the scale runs from blue through near white to red" {
  expect [-1.0, 0.0, 0.1, 1.0].map(r => "{shade(r)}")
    == ["#053061", "#f7f7f7", "#fae9df", "#67001f"]
}

test "a stronger score is darker" {
  sign = each(-1.0, 1.0)
  for tenths in 0..10 {
    weaker = shade(sign * F64(tenths) / 10.0)
    stronger = shade(sign * F64(tenths + 1) / 10.0)
    expect stronger.to_oklab().0 < weaker.to_oklab().0
  }
}
