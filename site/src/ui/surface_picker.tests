import test_tabs { css }
import ./driving { in_cell, open_page, swatch }

with test_tabs

test "a row can move to another surface, and one state can have its own" {
  tab = open_page()
  tab.click(in_cell("button-text"))
  tab.type("Sits on", "primary")
  expect swatch(tab, "button-text") == "#eeecfb 4.09 fails"
  expect swatch(tab, "button-text.pressed") == "#eeecfb 5.31"

  tab.click(in_cell("button-text.pressed"))
  tab.type("Sits on", "button")
  tab.type("In the state", "Hovered")
  expect swatch(tab, "button-text.pressed") == "#eeecfb 8.88"
  tab.type("Sits on", "Same as Rest (primary)")
  expect swatch(tab, "button-text.pressed") == "#eeecfb 5.31"
}

test "surfaces that sit on each other are named" {
  tab = open_page()
  tab.click(in_cell("window"))
  tab.type("Sits on", "button")
  expect tab.texts(css(".finding")) == ["Circular surfaces: button → window → button"]
}

test "text that sits on nothing asks for a surface" {
  tab = open_page()
  tab.click(in_cell("caption"))
  tab.type("Sits on", "Nothing")
  expect tab.texts(css(".finding")) == ["Say what it sits on, and its contrast can be checked."]
}
