import json
import test_tabs { BrowserTab, css, role }
import ../helpers { dark_and_light, file_with }
import ./driving {
  add_from_file, add_variant, enter, in_cell, marked_parts, open_page, open_text, start_over,
  summary, swatch, switch,
}

with test_tabs

test "a sample replaces the theme until that's undone, and the page follows its brightness" {
  tab = open_page()
  enter(tab, "button", "teal")
  start_over(tab, "Linen")
  tab.click("Replace")
  expect swatch(tab, "primary") == "#17766f" and tab.count(css(".app.light")) == 1
  tab.click("Undo")
  expect swatch(tab, "button") == "#008080" and tab.count(css(".app.dark")) == 1
}

test "a look at a sample doesn't cost the artist her own theme without a warning" {
  tab = open_page()
  enter(tab, "button", "teal")
  start_over(tab, "Linen")
  tab.reload()
  expect swatch(tab, "button") == "#008080"
}

test "no sample or file replaces any work of hers unless she agrees" {
  set_time_limit(120s)
  tab = open_page()
  (work, opened) =
    each(("Lock", "Dusk"), ("Fade", "Linen"), ("Darken", "Scratch"), ("Lock", "other.json"))
  tab.click(work)
  hers = tab.stored(:unsent, "theme")
  for answer in ["Cancel", "Replace"] {
    expect tab.stored(:unsent, "theme") == hers
    tab.click("Theme")
    if opened.has('.') {
      open_text(tab, opened, `{"name":"Other","parts":{}}`)
    } else {
      tab.click(role(:button, opened))
    }

    expect tab.stored(:unsent, "theme") == hers
    tab.click(answer)
  }

  expect tab.stored(:unsent, "theme") != hers
}

test "a saved file brings back the formulas, the locks and the name" {
  tab = open_page()
  enter(tab, "button", "darken(success, 2.5%)")
  tab.click(in_cell("button"))
  tab.click("Lock")
  tab.click("Theme")
  tab.type("Theme's name", "Night Owl")
  tab.click("Save file")
  file = tab.downloads()[0]
  expect file.name == "night-owl.theme.json"

  tab.click("Scratch")
  tab.click("Replace")
  expect summary(tab) == "1 of 1 pair passes"
  tab.click("Theme")
  open_text(tab, file.name, file.text())
  expect tab.texts(css(".theme-button")) == ["Night Owl"]
  expect tab.texts(in_cell("button", ".formula")) == ["darken(success, 2.5%)"]
  expect tab.count(in_cell("button", "[aria-label=Locked]")) == 1
}

test "a file that isn't a theme is refused" {
  bad_formula =
    `{"name":"x","parts":{"a":{"group":"other","role":"text","rest":{"formula":"mix("}}}}`
  bad_name = `{"name":"x","parts":{"a: red; }":{"group":"other","role":"text"}}}`
  tab = open_page()
  tab.click("Theme")
  open_text(tab, "other.json", each(`{"button":"#343246"}`, bad_formula, bad_name))
  expect tab.has_text(css(".toasts"), "That isn't a theme file from this page")
  expect tab.is_disabled("Undo")
}

test "a theme with no parts can be opened and added to" {
  tab = open_page()
  tab.click("Theme")
  open_text(tab, "empty.json", `{"name":"","parts":{}}`)
  expect tab.is_visible("This theme has no parts yet.") and summary(tab) == "0 of 0 pairs pass"
  tab.click("Add part")
  tab.type("Name", "page")
  tab.click("Add")
  expect swatch(tab, "page") == "#808080"
}

test "Open file and Add variant refuse a misspelled key by its name, and change nothing" {
  set_time_limit(120s)
  tab = open_page()
  tab.click("Theme")
  tab.click("Save file")
  dusk = tab.downloads()[0].text()
  (before, after) = dusk.cut_text(`"primary":`)
  files = [
    (dusk.replace(`"locks"`, `"lock"`), `"variants[0].lock"`),
    (
      before + `"primary":` + (after else "").replace(`"hover"`, `"hovered"`),
      `"parts.primary.hovered"`,
    ),
    (dusk.replace(`"text":`, `"txt":`), `"variants[0].targets.txt"`),
    (json.encode(dark_and_light()).replace(`"stet_version":2,`, ""), `"variants"`),
  ]
  for (file, key) in files {
    open_text(tab, "dusk.json", file)
    expect tab.count(css(".toast"), showing: key) == 1
  }

  tab.press("escape")
  add_from_file(tab, "copy", none)
  for (file, key) in files {
    open_text(tab, "dusk.json", file)
    tab.click("Add")
    expect tab.has_text(css("dialog .alert"), key)
  }

  tab.click("Cancel")
  expect tab.is_disabled("Undo") and tab.stored(:unsent, "theme") is none
}

test "a refusal that names a long key fits a phone" {
  file = `{"name":"T","parts":{"` + "w".repeat(40) + `":{"hovered":{}}}}`
  tab = open_page()
  tab.resize(390, 800)
  tab.click("Theme")
  open_text(tab, "long.json", file)
  expect tab.has_text(css(".toast"), "hovered") and not tab.overflows_horizontally(css(".toast"))
  tab.press("escape")
  add_from_file(tab, "copy", file)
  expect tab.has_text(css("dialog .alert"), "hovered")
  expect not tab.overflows_horizontally(css("dialog, dialog .alert"))
}

const old_file = `{"name": "T", "parts": {"a": {"group": "other", "role": "surface", "rest": {"formula": "#111111", "is_locked": true}}}}`

test "a file from before there were variants opens with its lock, even after a byte order mark" {
  tab = open_page()
  tab.click("Theme")
  open_text(tab, "old.json", each("", "\u{feff}") + old_file)
  expect swatch(tab, "a") == "#111111" and tab.count(in_cell("a", "[aria-label=Locked]")) == 1
}

test "the theme that's kept in the browser is read even with a key that the page doesn't know" {
  tab = open_page()
  tab.store(:unsent, "theme", old_file.replace(`"role"`, `"note": "", "role"`))
  tab.reload()
  expect swatch(tab, "a") == "#111111"
}

test "a file may have null for a list, and 700.0 for 700" {
  tab = open_page()
  tab.click("Theme")
  open_text(tab, "t.json", file_with(`{"name":"x","locks":null,"targets":{"text":700.0}}`))
  tab.click("Targets")
  expect tab.value("Text") == "7.00"
}

test "a sample is replaced without a question, until it has been changed" {
  set_time_limit(120s)
  tab = open_page()
  start_over(tab, "Scratch")
  expect tab.count(css("dialog")) == 0
  expect tab.is_visible("Opened Untitled. Undo brings back the theme that you had.")
  tab.click("Add variant")
  expect tab.texts(css("[aria-label='Copy from'] option"))
    == ["The shown variant", "Dusk", "Linen", "Scratch", "A theme file"]
  tab.click("Cancel")

  add_variant(tab, "copy", source: "Scratch")
  expect switch(tab) == "default 0 failing, copy 0 failing" and marked_parts(tab) == "accent"
  start_over(tab, "Linen")
  expect tab.is_visible("Replace your theme?")
}
