import test_tabs { css, open_tab }
import ./ui/driving {
  enter, in_cell, is_under_a_message, open_page, open_sketch, start_over, summary,
}

with test_tabs

test "the page opens at the first pair that fails" {
  tab = open_page()
  expect tab.texts(css("aside h2")) == ["primary-text Hovered"]
  expect tab.texts(css(".contrast p > *")) == ["4.03 : 1", "Misses its target of 4.50"]
  expect tab.attribute(css(".cell.current"), "id") == "cell-primary-text_hover"
}

// This is the example in README.md.
test "that pair is repaired at its source, and the export has the new colors" {
  tab = open_page()
  tab.click("Find a repair")
  expect tab.texts(css(".choice:first-child :is(b, small)"))
    == ["Darken accent by 2.6%", "At the source · affects 33 cells · mends 1"]
  tab.click("Apply repair")
  expect tab.texts(css(".contrast strong")) == ["4.52 : 1"]
  expect summary(tab).starts_with("67 of 71 pairs pass")
  tab.click("Export")
  tab.click("Download")
  file = tab.downloads()[0]
  expect file.name == "dusk.css" and file.text().contains("  --accent: #6353e7;\n")
  expect file.text().contains("  --primary--hover: #6d60f5;\n")
}

test "the page stays dark while a loop leaves it nothing to go by" {
  tab = open_page()
  enter(tab, "desktop", "rest")
  expect summary(tab) == "0 of 71 pairs pass, 1 loop" and tab.count(css(".app.dark")) == 1
}

test "every formula in the help can be typed into a cell" {
  set_time_limit(120s)
  tab = open_page()
  tab.click("Help")
  examples = tab.texts(css("dialog code"))
  tab.click("Close")
  expect examples.size == 9
  for example in examples {
    enter(tab, "delete.pressed", example)
    expect tab.texts(in_cell("delete.pressed", ".formula")) == [example]
  }
}

test "the page fits a phone, and a repair can be made there" {
  tab = open_tab("/")
  tab.resize(390, 800)
  expect not tab.overflows_horizontally(css("html"))
  tab.click("Find a repair")
  expect not tab.overflows_horizontally(css("dialog"))
  tab.click("Apply repair")
  expect tab.texts(css(".contrast strong")) == ["4.52 : 1"]
}

test "the news that a sample was opened doesn't cover a repair's buttons" {
  tab = open_tab("/")
  tab.resize(1440, 900)
  start_over(tab, "Linen")
  expect tab.is_visible("Opened Linen. Undo brings back the theme that you had.")
  tab.click("Repair all")
  expect not is_under_a_message(tab, "Cancel") and not is_under_a_message(tab, "Apply repair")
}

// The buttons that open each dialog. The last is a question, in a second dialog on top of the
// first.
const ways_to_dialogs = [
  "Repair all",
  "Find a repair",
  "Export",
  "Help",
  "Add part",
  "Add variant",
  "Edit variant",
  "Edit part, Remove part",
]

test "no message covers any dialog's buttons, on a desktop or a phone, and each shows afterward" {
  set_time_limit(180s)
  tab = open_sketch(
    "hint | text | page | #888888\npage | surface | | white\ntint | palette | | hint"
  )
  tab.set_storage_full(true)
  tab.click(in_cell("hint"))
  tab.click("Darken")

  // Errors pile up, so these reach well up the window.
  for _ in 0..4 { tab.paste(css(".cells [role=grid]"), "nonsense") }
  (width, height) = each((1440, 900), (390, 800), (800, 390))
  tab.resize(width, height)
  for way in ways_to_dialogs {
    for button in way.split_text(", ") {
      tab.press_in(button, "enter")
      expect not is_under_a_message(tab, css("dialog button:not(.toast *, #notices *)"))
    }

    for _ in way.split_text(", ") { tab.press("escape") }
    expect tab.texts(css(".toast")).size == 4 and tab.has_text(css("#notices"), "couldn't be saved")
  }
}

test "nothing panics under random clicks and typing" {
  set_time_limit(180s)
  open_page().run_random_steps(80)
}
