import ./notation { Scope }

const written = "over(mix(fade(#000000, 10%), darken(a.rest, 20%), 30%), #ffffff)"

fn after_turning(position: Int, dial: Dial) -> Text {
  notation.write(turned(notation.parse(written, Scope {}), position, dial), Scope {})
}

test "each dial turns its own part of the formula, and nothing else" {
  red = colors.rgb(255, 0, 0)
  expect dials(notation.parse(written, Scope {}))[1..4] == [:fade(100), :lighten(-200), :mix(300)]
  expect after_turning(0, :typed(red)) == written.replace("#000000", "#ff0000")
  expect after_turning(1, :fade(15)) == written.replace("10%", "1.5%")
  expect after_turning(2, :lighten(200)) == written.replace("darken", "lighten")
  expect after_turning(3, :mix(990)) == written.replace("30%", "99%")
  expect after_turning(4, :typed(red)) == written.replace("#ffffff", "#ff0000")
  expect after_turning(each(0, 1, 5), :mix(1)) == written
}
