// Writes a color as the swatches and the exported files both spell it.
import colors { Color }

// Whether the text is this color in CSS's notation: #rrggbb if it's opaque, or else #rrggbbaa.
pub spec fn spells(text: [u8], color: Color) -> Bool {
  text.size == (if color.alpha() == 255 { 7 } else { 9 })
    and text[0] == '#'
    and number(text[1], text[2]) == color.red()
    and number(text[3], text[4]) == color.green()
    and number(text[5], text[6]) == color.blue()
    and (text.size == 7 or number(text[7], text[8]) == color.alpha())
}

spec fn number(high: u8, low: u8) -> Int { digit_value(high) * 16 + digit_value(low) }

// Anything but a digit has a value that no channel can match.
spec fn digit_value(digit: u8) -> Int {
  match digit {
    '0'..='9' => digit - '0'
    'a'..='f' => digit - 'a' + 10
    else => 256
  }
}

pub fn hex(color: Color) -> Text {
  claim spells(result, color)

  var text = "#"
  add_channel(edit text, color.red())
  add_channel(edit text, color.green())
  add_channel(edit text, color.blue())
  if color.alpha() != 255 { add_channel(edit text, color.alpha()) }
  text
}

fn add_channel(edit text: Text, channel: u8) {
  text.push(digit(channel / 16))
  text.push(digit(channel % 16))
}

fn digit(value: u8) -> Ascii {
  require value < 16

  if value < 10 { '0' + value } else { 'a' + (value - 10) }
}

expect hex(colors.rgb(0x0a, 0xf9, 0x00)) == "#0af900"
expect hex(colors.rgb(255, 255, 255).with_alpha(0x1f)) == "#ffffff1f"

test "a CSS parser reads back the same color" (red: u8, green: u8, blue: u8, alpha: u8) {
  color = colors.rgb(red, green, blue).with_alpha(alpha)
  expect colors.parse(hex(color)) == color
}
