import test_tabs { css, open_tab, role }
import ./driving { enter, in_cell, open_page, swatch }

with test_tabs

test "changes can be undone and redone, and are there after a reload" {
  tab = open_page()
  enter(tab, "button", "#111111")
  enter(tab, "button", "#222222")
  tab.press("ctrl+z")
  expect swatch(tab, "button") == "#111111"
  tab.press("ctrl+shift+z")
  expect swatch(tab, "button") == "#222222" and tab.is_disabled("Redo")
  tab.reload()
  expect swatch(tab, "button") == "#222222" and swatch(tab, "button.hover") == "#403e52"
}

test "two tabs see each other's changes, and neither can undo the other's" {
  (first, second) = (open_page(), open_page())
  enter(first, "button", "#111111")
  enter(second, "primary", "#222222")
  expect swatch(first, "primary") == "#222222" and swatch(second, "button") == "#111111"
  expect first.is_disabled("Undo") and second.is_enabled("Undo")
}

test "work goes on when the browser can't save it" {
  tab = open_page()
  tab.set_storage_full(true)
  enter(tab, "button", "#111111")
  expect swatch(tab, "button") == "#111111"
  expect tab.screen().contains("save")
}

test "a saved theme that's damaged is reported" {
  tab = open_page()
  expect tab.count(css(".alert.warning")) == 0
  tab.store(:unsent, "theme", "\{")
  tab.reload()
  expect tab.has_text(css(".alert.warning"), "couldn't be read")
}

test "Undo in the middle of typing takes back all of it, and typing drops what could be redone" {
  tab = open_page()
  tab.click(in_cell("button"))
  tab.type("Color or formula", "#111111")
  tab.click("Undo")
  expect swatch(tab, "button") == "#343246" and tab.is_enabled("Redo")
  tab.type("Color or formula", "#222222")
  expect tab.is_disabled("Redo")
}
