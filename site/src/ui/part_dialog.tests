import test_tabs { css }
import ./driving {
  enter, in_cell, open_dark_and_light, open_page, open_problems, show_variant, summary, swatch,
}

with test_tabs

test "a new part goes beside the one under the cursor, and is checked on the same surface" {
  tab = open_page()
  tab.click(in_cell("button"))
  tab.click("Add part")
  tab.type("Name", "row")
  tab.click("Add")
  expect tab.is_visible("There's a part named “row” already.")

  tab.type("Name", "Key Hint")
  tab.type("Kind", "Text")
  tab.click("Add")
  expect tab.texts(css(".part b"))[5..8] == ["delete-text", "key-hint", "row"]
  expect swatch(tab, "key-hint") == "#808080 4.15 fails"
  expect tab.texts(css("aside h2")) == ["key-hint Rest"]
}

test "a form that's given up leaves nothing behind" {
  tab = open_page()
  tab.click("Add part")
  tab.type("Name", "half")
  tab.press("escape")
  tab.click("Add part")
  expect tab.value("Name") == "" and tab.is_disabled("Undo")
}

test "a rename follows the part into formulas and surfaces" {
  tab = open_page()
  tab.double_click(css(".part b", text: "primary"))
  tab.type("Name", "cta")
  tab.click("Save")
  expect tab.texts(css(".part small"))[3] == "on cta"
  expect swatch(tab, "primary-text.hover") == "#ffffff 4.03 fails"
  expect tab.texts(css("aside h2")) == ["cta Rest"]
}

test "removing a part that's needed asks first, and what needed it is then listed" {
  tab = open_page()
  tab.click(in_cell("delete.hover"))
  tab.click("Edit part")
  tab.click("Remove part")
  expect tab.is_visible(
    "These parts derive from it or sit on it, and will lose colors: delete-text."
  )
  tab.click("Remove")
  expect swatch(tab, "delete-text") == "No color"
  open_problems(tab)
  expect tab.texts(css(".gap > *")) == ["delete-text", "needs delete"]
  tab.click("Undo")
  expect summary(tab) == "66 of 71 pairs pass, 1 look-alike"
}

test "a rename, and the warning before a removal, reach a variant that isn't shown" {
  set_time_limit(120s)
  tab = open_dark_and_light()
  show_variant(tab, "light")
  enter(tab, "accent", "primary")
  show_variant(tab, "dark")
  tab.double_click(css(".part b", text: "primary"))
  tab.type("Name", "main")
  tab.click("Save")
  tab.click("Edit part")
  tab.click("Remove part")
  expect tab.is_visible(
    "These parts derive from it or sit on it, and will lose colors: primary-text, accent."
  )
  for _ in 0..2 { tab.press("escape") }
  show_variant(tab, "light")
  expect tab.texts(in_cell("accent", ".formula")) == ["main"]
}

test "editing a part doesn't share the shown variant's own formulas or locks" {
  tab = open_dark_and_light()
  show_variant(tab, "light")
  tab.double_click(css(".part b", text: "danger"))
  tab.type("Name", "alarm")
  tab.click("Save")
  expect tab.texts(in_cell("alarm", ":is(.hex, .own)")) == ["#c2402f", "own"]
  expect tab.count(in_cell("alarm", "[aria-label=Locked]")) == 0
  show_variant(tab, "dark")
  expect tab.texts(in_cell("alarm", ":is(.hex, .own)")) == ["#dc4560"]
  expect tab.count(in_cell("alarm", "[aria-label=Locked]")) == 1
}
