// Arithmetic on colors. Every result is rounded to the eight bits a channel that a screen shows and
// a file holds, so what's measured is exactly what's drawn and exported.
import colors { Color }

// Tenths of a percent, so 1000 is the whole.
pub type Share = Int where 0 <= it <= 1000

// A change of lightness, in tenths of a percent of the way from black to white.
pub type Shift = Int where -1000 <= it <= 1000

// A WCAG 2 contrast ratio in hundredths, so 450 is 4.5 to 1.
pub type Ratio = Int where 100 <= it <= 2100

type Weight = Int where 0 <= it <= 1_000_000

pub const transparent: Color = colors.rgb(0, 0, 0).with_alpha(0)

pub fn is_opaque(color: Color) -> Bool { color.alpha() == 255 }

// The weighted average of two channels, to the nearest whole number.
fn average(a: u8, a_weight: Weight, b: u8, b_weight: Weight) -> u8 {
  require a_weight + b_weight > 0

  spec whole = a_weight + b_weight
  claim (2 * (result * whole - (a * a_weight + b * b_weight))).abs() <= whole

  total = a_weight + b_weight
  u8((Int(a) * a_weight + Int(b) * b_weight + total / 2) / total)
}

fn combine(a: Color, a_weight: Weight, b: Color, b_weight: Weight, alpha: u8) -> Color {
  if a_weight + b_weight == 0 { return transparent }
  red = average(a.red(), a_weight, b.red(), b_weight)
  green = average(a.green(), a_weight, b.green(), b_weight)
  blue = average(a.blue(), a_weight, b.blue(), b_weight)
  colors.rgb(red, green, blue).with_alpha(alpha)
}

// Whether `blend` is the nearest whole number to `top` laid over `under` with this opacity.
spec fn is_blend(blend: u8, top: u8, alpha: u8, under: u8) -> Bool {
  -127 <= Int(blend) * 255 - (Int(top) * alpha + Int(under) * (255 - alpha)) <= 127
}

// What shows when `top` is laid over `under`. Like a browser, this blends sRGB's own numbers.
pub fn over(top: Color, under: Color) -> Color {
  claim if is_opaque(under) {
    is_opaque(result)
      and is_blend(result.red(), top.red(), top.alpha(), under.red())
      and is_blend(result.green(), top.green(), top.alpha(), under.green())
      and is_blend(result.blue(), top.blue(), top.alpha(), under.blue())
  }

  claim result.alpha() == top.alpha() + (under.alpha() * (255 - top.alpha()) + 127) / 255

  cover = Int(top.alpha())
  if is_opaque(under) { return combine(top, cover, under, 255 - cover, 255) }
  let_through = Int(under.alpha()) * (255 - cover)
  combine(top, cover * 255, under, let_through, u8(cover + (let_through + 127) / 255))
}

// Goes `share` of the way from one color to another. As in CSS's color-mix, a translucent color
// counts for less, so mixing with a transparent one fades a color without graying it.
pub fn mix(from: Color, to: Color, share: Share) -> Color {
  claim result.alpha() == (from.alpha() * (1000 - share) + to.alpha() * share + 500) / 1000

  alpha = average(from.alpha(), 1000 - share, to.alpha(), share)
  combine(from, Int(from.alpha()) * (1000 - share), to, Int(to.alpha()) * share, alpha)
}

// Keeps `share` of the color's opacity.
pub fn fade(color: Color, share: Share) -> Color {
  claim result.alpha() == (color.alpha() * share + 500) / 1000
  claim result.with_alpha(255) == color.with_alpha(255)

  color.with_alpha(average(color.alpha(), share, 0, 1000 - share))
}

// Changes the lightness in Oklab, where equal steps look equal, and keeps the hue and the opacity.
// If a screen can't show the result, it gives up as little colorfulness as it has to.
pub fn lighten(color: Color, shift: Shift) -> Color {
  claim result.alpha() == color.alpha()

  if shift == 0 { return color }
  (before, a, b) = color.to_oklab()
  lightness = (before + F64(shift) / 1000.0).clamp(0.0, 1.0)
  kept = chroma_that_fits(lightness, a, b)
  colors.oklab(lightness, a * kept, b * kept).with_alpha(color.alpha())
}

// The largest part of a color's chroma, from 0 to 1, that sRGB has room for at this lightness.
fn chroma_that_fits(lightness: F64, a: F64, b: F64) -> F64 {
  if lightness == 0.0 { return 0.0 }
  if fits_srgb(lightness, a, b) { return 1.0 }

  var fits = 0.0, too_much = 1.0
  for _ in 0..12 {
    middle = (fits + too_much) / 2.0
    if fits_srgb(lightness, a * middle, b * middle) { fits = middle } else { too_much = middle }
  }

  fits
}

// The matrices are those of Oklab's definition.
fn fits_srgb(lightness: F64, a: F64, b: F64) -> Bool {
  long = cube(lightness + 0.3963377774 * a + 0.2158037573 * b)
  medium = cube(lightness - 0.1055613458 * a - 0.0638541728 * b)
  short = cube(lightness - 0.0894841775 * a - 1.2914855480 * b)
  red = 4.0767416621 * long - 3.3077115913 * medium + 0.2309699292 * short
  green = -1.2684380046 * long + 2.6097574011 * medium - 0.3413193965 * short
  blue = -0.0041960863 * long - 0.7034186147 * medium + 1.7076147010 * short

  // On the way from gray to a pure blue, red dips just below zero and comes back. If that dip were
  // the edge, the least change of lightness would cost such a blue a seventh of its chroma.
  is_in_dip = b * blue_slope <= a and -0.001 * blue <= red < 0.0
  (is_channel(red) or is_in_dip) and is_channel(green) and is_channel(blue)
}

// This is a / b for pure blue, rounded up. The hues beyond it, toward cyan, never come back.
const blue_slope = 0.1043

fn cube(x: F64) -> F64 { x * x * x }

// The margin is less than half of a channel's smallest step.
fn is_channel(light: F64) -> Bool { -0.0001 <= light <= 1.0001 }

// The contrast of two opaque colors. It's rounded down, so a near miss never reads as a pass.
// The library's `palette.contrast` isn't used, since its rounding can add a hundredth.
pub fn contrast(a: Color, b: Color) -> Ratio {
  (first, second) = (luminance(a) + 0.05, luminance(b) + 0.05)
  (max(first, second) / min(first, second) * 100.0).floor().to_int_clamped(100, 2100)
}

const light_of: List<F64> = List.filled_by(256, level => colors.srgb_to_linear(F64(level) / 255.0))

fn luminance(color: Color) -> F64 {
  0.2126 * light_of[color.red()]
    + 0.7152 * light_of[color.green()]
    + 0.0722 * light_of[color.blue()]
}

// How far apart two colors are in lightness alone, in the units of a Shift.
pub fn lightness_gap(first: Color, second: Color) -> Share {
  ((first.to_oklab().0 - second.to_oklab().0).abs() * 1000.0).round().to_int_clamped(0, 1000)
}

// How colorful a color is, as its chroma in Oklab. A gray has 0, and the most vivid about 0.32.
pub fn chroma(color: Color) -> F64 {
  (_, a, b) = color.to_oklab()
  a.hypot(b)
}

// How different two colors look, where black is 1000 from white, and 20 is just noticeable.
pub fn difference(first: Color, second: Color) -> Int {
  (l1, a1, b1) = first.to_oklab()
  (l2, a2, b2) = second.to_oklab()
  opacity = F64(Int(first.alpha()) - second.alpha()) / 255.0

  // The fainter they both are, the less their colors can do to tell them apart.
  seen = F64(max(first.alpha(), second.alpha())) / 255.0
  distance = ((l1 - l2).hypot((a1 - a2).hypot(b1 - b2)) * seen).hypot(opacity)
  (distance * 1000.0).round().to_int_clamped(0, 2000)
}
