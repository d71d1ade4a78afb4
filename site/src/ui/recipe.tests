import test_tabs { css, role }
import ./driving { enter, in_cell, open_page, swatch }

with test_tabs

const field = "Color or formula"

test "a formula shows as it's typed, and the whole of it is one step to undo" {
  tab = open_page()
  tab.click(in_cell("button"))
  tab.type(field, "#123")
  expect swatch(tab, "button") == "#112233" and tab.value(field) == "#123"
  tab.type(field, "#12345")
  expect swatch(tab, "button") == "#343246"
  tab.type(field, "RED")
  tab.press("enter")
  expect tab.value(field) == "#ff0000"
  tab.click("Undo")
  expect tab.value(field) == "fade(ink, 10%)" and tab.is_disabled("Undo")
}

test "an unfinished formula doesn't follow the cursor to another cell" {
  tab = open_page()
  tab.click(in_cell("button"))
  tab.type(field, "mix(")
  tab.click(in_cell("delete"))
  expect tab.value(field) == "danger" and tab.is_disabled("Undo")
}

test "Escape puts back the formula that was there" {
  tab = open_page()
  tab.click(in_cell("button"))
  tab.type(field, "red")
  tab.press("escape")
  expect tab.value(field) == "fade(ink, 10%)" and tab.is_disabled("Undo")
}

test "a drag of a slider is one step, and the next drag is another" {
  tab = open_page()
  tab.click(in_cell("button"))
  slider = css("input[type=range]")
  width = tab.bounding_box(slider).width
  tab.point_at(slider, width * 0.3, 8.0)
  tab.pointer_down()
  tab.point_at(slider, width * 0.7, 8.0)
  tab.point_at(slider, width * 0.5, 8.0)
  tab.pointer_up()
  tab.type(slider, "1000")
  expect swatch(tab, "button") == "#eeecfb"
  tab.click("Undo")
  expect tab.value(field) == "fade(ink, 50%)" and tab.texts(css(".dial output")) == ["50%"]
  tab.click("Undo")
  expect tab.value(field) == "fade(ink, 10%)"
}

test "the picker keeps a color's opacity" {
  tab = open_page()
  enter(tab, "button", "#ffffff40")
  tab.click(in_cell("button"))
  tab.type(css("input[type=color]"), "#336699")
  expect tab.value(field) == "#33669940"
}

test "the buttons derive a blank cell from Rest" {
  tab = open_page()
  tab.click(in_cell("primary.selected"))
  for button in ["Darken", "Darken", "Darken", "Lighten"] { tab.click(button) }
  expect swatch(tab, "primary.selected") == swatch(tab, "primary.pressed")
  tab.click("Mix with…")
  tab.click(role(:menuitem, "ink"))
  tab.click("Fade")
  expect tab.value(field) == "fade(mix(darken(rest, 6%), ink, 25%), 50%)"
  expect tab.texts(css(".dial output")) == ["−6%", "25%", "50%"]
}

test "a formula can't be wrapped until it's too deep to save" {
  tab = open_page()
  tab.click(in_cell("primary"))
  for _ in 0..12 { tab.click("Fade") }
  expect tab.is_disabled("Fade") and tab.is_disabled("Lighten")
  tab.reload()
  expect tab.texts(in_cell("primary", ".formula"))[0].starts_with("fade(".repeat(12))
}
