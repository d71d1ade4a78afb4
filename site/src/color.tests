import ./hex { hex }

fn css(text: Str) -> Color { colors.parse(text) else panic("not a color") }

test "a translucent color is blended with what's under it" {
  expect hex(over(css("#ffffff80"), css("black"))) == "#808080"
  expect hex(over(css("#ff000033"), css("#0000ff"))) == "#3300cc"
  expect hex(over(css("#123456"), css("#ffffff10"))) == "#123456"
  expect hex(over(css("#ff000080"), css("#0000ff80"))) == "#aa0055c0"
  expect over(transparent, transparent) == transparent
}

test "mixing goes part of the way, and a transparent color adds no gray" {
  expect hex(mix(css("black"), css("white"), 250)) == "#404040"
  expect hex(mix(css("#ff0000"), transparent, 500)) == "#ff000080"
}

test "fading keeps a share of the opacity that's left" {
  expect hex(fade(css("white"), 400)) == "#ffffff66"
  expect hex(fade(css("#ffffff66"), 500)) == "#ffffff33"
}

test "lightening runs from black to white" {
  expect hex(lighten(css("black"), 500)) == "#636363"  // This is oklab(0.5 0 0).
  expect hex(lighten(css("#3366cc80"), 1000)) == "#ffffff80"
  expect hex(lighten(css("#3366cc"), -1000)) == "#000000"
}

test "lightening moves the lightness by that much, and keeps the hue" (
  red: u8,
  green: u8,
  blue: u8,
) {
  color = colors.rgb(red, green, blue)
  shift = each(-150, -20, 20, 150)
  (l1, a1, b1) = color.to_oklab()
  (l2, a2, b2) = lighten(color, shift).to_oklab()
  wanted = min(l1 + F64(shift) / 1000.0, 1.0)

  // Near black, one step of a channel is too coarse to measure against.
  if wanted < 0.25 { return }
  expect l2.is_near(wanted, 0.004)
  if a1.hypot(b1) > 0.05 { expect (a1 * b2 - a2 * b1).abs() / a1.hypot(b1) < 0.006 }
}

test "a small step of lightness doesn't take the color out of a pure blue" {
  // Darkening a color that has one channel only has to lower that channel.
  expect hex(lighten(css("blue"), -1)) == "#0000fe"
  expect hex(lighten(css("navy"), -10)) == "#00007a"
  expect difference(lighten(css("blue"), 1), css("blue")) <= 3
}

// Dimming a color keeps it on the screen, so there's always room for that much of its chroma.
test "darkening a vivid color gives up no more of its colorfulness than of its lightness" {
  shift = each(-1, -10, -50, -200)
  for brightest in [u8(128), 200, 255] {
    for level in 0..=brightest by 5 {
      channels = [u8(0), level, brightest]
      for (red, green) in [(0, 1), (0, 2), (1, 0), (1, 2), (2, 0), (2, 1)] {
        color = colors.rgb(channels[red], channels[green], channels[3 - red - green])
        (l1, a1, b1) = color.to_oklab()
        (l2, a2, b2) = lighten(color, shift).to_oklab()
        expect a2.hypot(b2) >= a1.hypot(b1) * l2 / l1 - 0.003
      }
    }
  }
}

test "lightening keeps the colorfulness, unless it has run out of room" (
  red: u8,
  green: u8,
  blue: u8,
) {
  color = colors.rgb(red, green, blue)
  moved = lighten(color, each(-150, -20, 20, 150))
  (_, a1, b1) = color.to_oklab()
  (lightness, a2, b2) = moved.to_oklab()

  // Near black, one step of a channel is too coarse to measure against.
  if lightness < 0.25 { return }
  is_at_edge = [moved.red(), moved.green(), moved.blue()].any(channel => channel is 0 | 255)
  expect a2.hypot(b2) <= a1.hypot(b1) + 0.005
  expect a2.hypot(b2) >= a1.hypot(b1) - 0.005 or is_at_edge
}

test "contrast has WCAG's published values, and is never rounded up" {
  expect contrast(css("black"), css("white")) == 2100
  expect contrast(css("#767676"), css("white")) == 454
  expect contrast(css("white"), css("#777777")) == 447  // It's 4.478.
  expect contrast(css("blue"), css("white")) == 859
  expect contrast(css("teal"), css("teal")) == 100
}

test "chroma has Oklab's values, whatever the opacity" {
  expect ["#ffff00", "#fdffdd", "#ff0000", "#ff938380", "#ffe0e0", "#fffcfc", "#757575"].map(
    text => chroma(css(text)).to_fixed(3)
  ) == ["0.211", "0.044", "0.258", "0.133", "0.034", "0.003", "0.000"]
}

test "a difference counts lightness, hue and opacity" {
  expect difference(css("black"), css("white")) == 1000
  expect difference(css("#808080"), css("#828282")) == 7
  expect difference(css("#cc4444"), css("#448844")) > 200
  expect difference(css("#ffffff"), css("#ffffff80")) == 498
}

test "colors that can hardly be seen look alike, whatever their hues" {
  expect difference(transparent, css("#ffffff00")) == 0
  expect difference(css("#00000003"), css("#ffffff03")) == 12  // That's 3 / 255 of 1000.
}

test "a color that misses 4.5 by a few millionths doesn't reach it" {
  expect contrast(css(each("#4e8349", "#a76744", "#ce36a1", "#bd2ce6")), css("white")) == 449
}
