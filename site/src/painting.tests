import ./helpers { at, names, paint, shown }
import ./theme { Surface }

const glass = """
  desktop | surface |         | black
  window  | surface | desktop | #ffffff33
  button  | surface | window  | #ffffff33 | #ffffff99
  label   | text    | button  | #ffffffcc | | | | fade(rest, 25%)
  """

test "contrast is measured through every translucent layer" {
  painting = paint(glass)

  // Each layer goes a fifth of the way to white: 0, 51, 92. The label then goes four fifths.
  pair = painting.pair(at("label")) else panic("no pair")
  expect (shown(pair.ink), shown(pair.background)) == ("#dedede", "#5c5c5c")
  expect pair.ratio == 497 and pair.passes()
  expect names(painting.stack(at("label"))) == "label button window desktop"
}

test "a blank cell keeps its resting color, and is checked on its surface's new one" {
  painting = paint(glass)
  expect shown(painting.own.get(at("label.hover"))) == "#ffffffcc"
  expect shown(painting.pair(at("label.hover"))?.background) == "#adadad"
  expect painting.is_failing(at("label.hover"))
  expect names(painting.theme.used_cells())
    == "desktop window button button.hover label label.hover label.disabled"
}

test "a cell can sit on a surface of its own, in a state of its own" {
  var theme = paint(glass).theme
  theme.parts["label"].pressed.surface = Surface { part: "button", state: :hover }

  theme.parts["label"].hover.surface = Surface { part: "desktop" }
  painting = Painting(theme)
  expect shown(painting.pair(at("label.pressed"))?.background) == "#adadad"
  expect shown(painting.pair(at("label.hover"))?.background) == "#000000"
  expect painting.theme.is_used(at("label.pressed"))
}

test "nothing is measured over layers that never become opaque" {
  painting = paint(glass.replace("| black", "| #00000080"))
  expect painting.pair(at("label")) is none
  expect not painting.passes(at("label")) and not painting.is_failing(at("label"))
}

test "a surface may take its color from the text on it" {
  painting = paint("""
    page  | surface |      | white
    chip  | surface | page | fade(label, 20%)
    label | text    | chip | black
    """)
  expect shown(painting.pair(at("label"))?.background) == "#cccccc"
}

test "surfaces that sit on each other have no blended color" {
  painting = paint("a | surface | b | white\nb | surface | a | black")
  expect painting.blended.is_empty() and names(painting.stack(at("a"))) == "a b"
  expect names(painting.theme.used_cells()) == "a b"
}

test "each role has its own target, and a disabled cell's is never the higher" {
  var theme = paint(
    "a | text | | red\nb | large_text | | red\nc | graphic | | red\nd | surface | | red"
  ).theme
  theme.targets.large_text = 350
  expect ["a", "b", "c", "d", "a.disabled"].map(cell => theme.target(at(cell)) else 0)
    == [450, 350, 300, 0, 200]
  theme.targets.disabled = 400
  expect theme.target(at("c.disabled")) == 300
}

test "a pair that just reaches its target passes" {
  var theme = paint("page | surface | | white\nink | text | page | #767676").theme
  theme.targets.text = 454
  expect Painting(theme).passes(at("ink"))
  theme.targets.text = 455
  expect Painting(theme).is_failing(at("ink"))
}

test "a blank cell is in use however far down the change is, and in whatever order the parts come" {
  deep = """
    d | text    | c | black
    c | surface | b | #ffffff33
    b | surface | a | #ffffff33
    a | surface |   | white | gray
    """
  expect names(paint(deep).theme.used_cells()) == "d d.hover c c.hover b b.hover a a.hover"
}

test "a lock puts a blank cell in use, and a surface that's held in one state doesn't" {
  var theme = paint("page | surface | | white | gray\nink | text | page | black").theme
  theme.parts["ink"].rest.surface = Surface { part: "page", state: :hover }
  theme.parts["ink"].selected.is_locked = true
  expect names(theme.used_cells()) == "page page.hover ink ink.selected"
}
