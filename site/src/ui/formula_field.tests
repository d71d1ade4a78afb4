import test_tabs { css, role }
import ./driving { enter, in_cell, open_page, swatch }

with test_tabs

const field = "Formula in the grid"

test "a name is finished from the list, and a second Enter keeps the formula" {
  tab = open_page()
  tab.double_click(in_cell("button"))
  tab.type(field, "suc")
  expect tab.texts(css(".completions [role=option]")) == ["success"]
  tab.press("enter")
  expect tab.value(field) == "success"
  tab.press("enter")
  expect swatch(tab, "button") == "#1f9d74"
}

test "a mistake is explained and stays to be mended, and Escape gives it up" {
  tab = open_page()
  enter(tab, "button", "fade(ink, 140%)")
  expect tab.value(field) == "fade(ink, 140%)"
  expect tab.has_text(css(".completions"), "An amount has to be from 0% to 100%.")
  tab.press("escape")
  tab.press("escape")
  expect swatch(tab, "button") == "#343246" and tab.is_disabled("Undo")
}

test "clicking away keeps a good formula, and reports a bad one" {
  tab = open_page()
  tab.double_click(in_cell("button"))
  tab.type(field, "teal")
  tab.click(in_cell("delete"))
  expect swatch(tab, "button") == "#008080"

  tab.double_click(in_cell("button"))
  tab.type(field, "gone.hover")
  tab.click(in_cell("delete.disabled"))
  expect tab.is_visible("Nothing was changed, because of button. There's no part named “gone”.")
  expect swatch(tab, "button") == "#008080"
}

test "typing on a cell starts a formula, and Escape leaves the cell as it was" {
  tab = open_page()
  tab.click(in_cell("button"))
  for key in ["r", "e", "d"] { tab.press(key) }
  expect tab.value(field) == "red"
  tab.press("escape")
  expect tab.count(css(".cells input")) == 0
  expect swatch(tab, "button") == "#343246"
}

test "an unfinished formula is still there after a look at the help" {
  tab = open_page()
  tab.double_click(in_cell("button"))
  tab.type(field, "mix(accent, ")
  tab.click("Help")
  tab.click("Close")
  expect tab.count(css(".cells input")) == 1 and tab.value(field) == "mix(accent, "
}
