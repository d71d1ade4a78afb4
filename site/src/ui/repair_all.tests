// Repair all, which is in repair_dialog.stet, whole and with changes left out.
import test_tabs { BrowserTab, css, role }
import ../helpers { gold, leaning }
import ./driving {
  add_variant, alerts, colors_of, enter, in_cell, is_in_dialogs_view, marked_parts,
  open_dark_and_light, open_page, open_problems, open_sketch, painted, remove_variant,
  rename_variant, show_variant, start_over, summary, swatch, switch, toggle,
}

with test_tabs

fn open_repair_all(
  sample: Str,
  is_aaa: Bool = false,
  size: (Int, Int) = (1440, 4000),
) -> BrowserTab {
  tab = open_page()
  if sample != "Dusk" { start_over(tab, sample) }
  if is_aaa {
    tab.click("Targets")
    tab.click("WCAG AAA")
  }

  tab.resize(size.0, size.1)
  tab.click("Repair all")
  tab
}

fn ticked(tab: BrowserTab) -> Text { tab.texts(css(".step:has(:checked) b")).join(" ") }

fn affected(tab: BrowserTab) -> Text { tab.texts(css(".preview h3")).join(" ") }

fn outlook(tab: BrowserTab) -> Text { tab.texts(css("dialog footer p")).join(" ") }

fn hexes(tab: BrowserTab, cells: [Str]) -> Text {
  cells.map(cell => tab.texts(in_cell(cell, ".hex"))[0]).join(" ")
}

const mends_nothing = "Nothing that's ticked mends a pair, so there's no repair to apply."

test "Repair all mends every failure as one step, and keeps the locked colors" {
  tab = open_page()
  tab.click("Repair all")
  expect tab.texts(css(".step :is(b, small)"))
    == ["accent", "was #6a5cf0", "delete", "was danger", "muted", "was #8f8cad"]
  expect tab.count(css(".effect.success")) == 5
  tab.click("Apply repair")
  expect summary(tab) == "71 of 71 pairs pass, 1 look-alike"
  expect not tab.is_visible("Repair all")
  enter(tab, "row.pressed", "fade(black, 30%)")
  open_problems(tab)
  expect tab.is_visible("No pair misses its target, and no two states look alike.")

  tab.type("Find a part or a formula", "palette")
  expect ["on-accent", "wallpaper", "danger"].map(cell => swatch(tab, cell))
    == ["#ffffff", "#4b3a80", "#dc4560"]
  for _ in 0..2 { tab.click("Undo") }
  expect summary(tab) == "66 of 71 pairs pass, 1 look-alike"
}

test "Repair all says how many pairs are beyond it" {
  tab = open_page()
  enter(tab, "button-text.hover", "#403e52")
  tab.click("Repair all")
  expect tab.is_visible("No safe repair was found for 1 pair.")
}

test "Repair all says how much darker each of its cells ends up" {
  tab = open_page()
  start_over(tab, "Linen")
  tab.click("Repair all")
  expect tab.texts(css(".step b")) == ["accent", "success", "warning", "ink"]
  expect tab.texts(css(".step code")) == ["→ #066e68", "→ #54a65b", "→ #905c00", "→ #0b0804"]
  expect tab.texts(css(".step .moved"))
    == ["Darker by 2.7%", "Darker by 0.6%", "Darker by 10.8%", "Darker by 13.4%"]
}

test "Repair all gives a cell's whole move, with what it gets from the cell that it derives from" {
  tab = open_sketch(gold)
  tab.click("Repair all")

  // The note's own amount goes up by 10.7%, and nearly all of that makes up for the darker gold.
  expect tab.texts(css(".step code")) == ["→ #837800", "→ lighten(gold, 42.7%)"]
  expect tab.texts(css(".step .moved")) == ["Darker by 9.6%", "Lighter by 1.2%"]
}

test "on a phone, Repair all opens at its title and its first change" {
  tab = open_page()
  tab.resize(390, 800)
  tab.click("Repair all")
  expect is_in_dialogs_view(tab, css("dialog h2"))
  expect is_in_dialogs_view(tab, css(".step:first-child"))
}

test "a repair's cells become the shown variant's own, and no other variant changes" {
  set_time_limit(180s)
  tab = open_dark_and_light()
  tab.resize(1440, 4000)
  show_variant(tab, "light")
  light = tab.texts(css(".cells .swatch"))
  show_variant(tab, "dark")
  tab.click("Repair all")
  expect tab.texts(css(".ownership")) == [
    "Each cell that this changes becomes dark's own: accent, delete, muted. No other variant changes.",
  ]
  tab.click("Apply repair")
  expect ["accent", "muted", "delete"].map(cell => tab.texts(in_cell(cell, ".formula"))[0])
    == ["#5c49dd", "#928fb0", "darken(danger, 2%)"]
  expect marked_parts(tab) == "delete accent muted" and tab.count(css(".own")) == 3
  expect switch(tab) == "dark 0 failing, light 5 failing"

  show_variant(tab, "light")
  expect tab.texts(in_cell("delete", ":is(.hex, .formula)")) == ["#c2402f", "danger"]
  expect light.size == 126 and tab.texts(css(".cells .swatch")) == light

  remove_variant(tab)
  expect summary(tab).starts_with("71 of 71 pairs pass") and tab.count(css(".own")) == 0
  tab.click("Undo")
  expect switch(tab) == "dark 0 failing, light 5 failing"
  expect marked_parts(tab) == "delete accent muted"
}

test "Linen is repaired without its ink, just as the preview showed, in one step of Undo" {
  set_time_limit(180s)
  tab = open_repair_all("Linen")
  expect ticked(tab) == "accent success warning ink" and affected(tab) == "94 cells are affected"
  expect alerts(tab).is_empty()

  toggle(tab, "ink")
  expect tab.texts(css(".step .moved"))
    == ["Darker by 2.7%", "Darker by 0.6%", "Darker by 10.8%", "Left out"]
  expect affected(tab) == "43 cells are affected" and alerts(tab) == ["1 pair would still fail."]
  expect tab.texts(css(".affected li:has(.effect.warning) :is(.name, .score)"))
    == ["badge-text.selected", "3.07 fails", "3.64 fails"]
  cells = tab.texts(css(".affected .name"))
  promised = tab.texts(css(".affected .swatch:last-child .hex")).join(" ")

  tab.click("Apply repair")
  expect tab.is_visible("Mended 4 pairs.") and summary(tab).starts_with("70 of 71 pairs pass")
  expect hexes(tab, cells.map(cell => cell[..])) == promised
  palette = ["accent", "success", "warning", "ink"]
  expect hexes(tab, palette) == "#066e68 #54a65b #905c00 #2a2620"
  tab.click("Undo")
  expect hexes(tab, palette) == "#17766f #56a85c #b97909 #2a2620"
}

test "a change can be ticked again, and all are once the dialog is opened again" {
  set_time_limit(180s)
  tab = open_repair_all("Dusk")
  toggle(tab, "accent")
  expect affected(tab) == "27 cells are affected" and alerts(tab) == ["2 pairs would still fail."]
  toggle(tab, "accent")
  expect affected(tab) == "59 cells are affected" and alerts(tab).is_empty()

  for cell in ["accent", "delete", "muted"] { toggle(tab, cell) }
  expect tab.is_disabled("Apply repair") and outlook(tab) == mends_nothing
  expect tab.texts(css(".step .moved")) == ["Left out", "Left out", "Left out"]
  expect affected(tab) == "0 cells are affected" and alerts(tab) == ["5 pairs would still fail."]

  tab.click("Cancel")
  expect tab.is_disabled("Undo") and summary(tab).starts_with("66 of 71 pairs pass")
  tab.click("Repair all")
  expect ticked(tab) == "accent delete muted" and tab.is_enabled("Apply repair")
}

test "ticked changes that would break a pair can't be applied, and the dialog names it" {
  tab = open_sketch(leaning)
  tab.click("Repair all")
  promise = "Every pair that passes now still will, and no locked color changes."
  expect ticked(tab) == "ink card" and outlook(tab) == promise

  toggle(tab, "ink")
  expect tab.is_disabled("Apply repair")
  expect outlook(tab)
    == "The ticked changes aren't safe without the others. That would make mark fail."
  expect tab.texts(css(".affected li:first-child :is(.name, .effect)")) == ["mark", "Would fail"]
  expect alerts(tab) == ["2 pairs would still fail."]

  toggle(tab, "ink")
  expect tab.is_enabled("Apply repair") and outlook(tab) == promise
}

test "a ticked change keeps its formula, and a cell that's left out still follows its source" {
  set_time_limit(180s)
  tab = open_repair_all("Dusk", is_aaa: true)
  row = css(".step:nth-child(4) :is(b, code, .moved)")
  expect tab.count(css(".step")) == 8 and alerts(tab) == ["No safe repair was found for 1 pair."]
  expect tab.texts(row) == ["row.selected", "→ darken(accent, 4.3%)", "Darker by 17.2%"]
  expect colors_of(tab, "dialog [data-part=primary]")[0] == "4b2fc3"

  toggle(tab, "accent")
  expect tab.texts(row) == ["row.selected", "→ darken(accent, 4.3%)", "Darker by 4.2%"]
  expect painted(tab, css(".step:nth-child(4) .dot:last-of-type span"), "background-color")
    == "#5f4ee1"
  expect colors_of(tab, "dialog [data-part=primary]")[0] == "6a5cf0"
  expect affected(tab) == "102 cells are affected" and alerts(tab) == ["9 pairs would still fail."]

  toggle(tab, "accent")
  toggle(tab, "row.selected")
  tab.click("Apply repair")
  expect tab.texts(in_cell("row.selected", ":is(.hex, .formula)")) == ["#4b2fc3", "accent"]
  expect summary(tab).starts_with("69 of 71 pairs pass")
}

test "changes that mend no pair can't be applied, and a blank cell that's left out stays blank" {
  set_time_limit(180s)
  tab = open_repair_all("Dusk", is_aaa: true)
  for cell in tab.texts(css(".step b")) {
    if cell != "row.selected" { toggle(tab, cell) }
  }

  expect ticked(tab) == "row.selected" and affected(tab) != "0 cells are affected"
  expect tab.is_disabled("Apply repair") and outlook(tab) == mends_nothing

  toggle(tab, "delete")
  tab.click("Apply repair")
  expect tab.is_visible("Mended 3 pairs.")
  tab.click(in_cell("badge-text.hover"))
  tab.click("Cell")
  expect tab.value("Color or formula") == ""
}

test "a warning goes with the change that caused it" {
  set_time_limit(180s)
  tab = open_repair_all("Linen", is_aaa: true)
  expect alerts(tab).has("primary and primary.hover would then look alike.")
  toggle(tab, "primary.hover")
  expect alerts(tab) == ["2 pairs would still fail."]
}

test "only the ticked cells become the variant's own" {
  set_time_limit(180s)
  tab = open_page()
  tab.resize(1440, 4000)
  rename_variant(tab, "dark")
  add_variant(tab, "light", source: "Linen")
  show_variant(tab, "dark")
  tab.click("Repair all")
  for cell in ["delete", "accent", "muted"] { toggle(tab, cell) }
  expect tab.count(css(".ownership")) == 0
  for cell in ["muted", "accent"] { toggle(tab, cell) }
  expect tab.texts(css(".ownership"))
    == ["Each cell that this changes becomes dark's own: accent, muted. No other variant changes."]

  tab.click("Apply repair")
  expect marked_parts(tab) == "accent muted" and tab.count(css(".own")) == 2
  expect switch(tab) == "dark 1 failing, light 5 failing"
  tab.click("Export")
  tab.click("All variants")
  expect alerts(tab)
    == ["1 pair still misses its target in dark.", "5 pairs still miss their targets in light."]
}

test "all are ticked again whenever another tab changes the theme, even in another variant" {
  set_time_limit(180s)
  (first, second) = (open_sketch(leaning), open_page())
  first.click("Repair all")
  toggle(first, "card")
  enter(second, "card", "#828282")
  expect ticked(first) == "ink card"

  // Going back to the theme that it was unticked in doesn't untick it again.
  second.click("Undo")
  expect ticked(first) == "ink card"

  add_variant(second, "other")
  toggle(first, "card")
  expect ticked(first) == "ink"
  enter(second, "ink", "#343434")
  expect ticked(first) == "ink card"
  first.click("Apply repair")
  expect switch(second) == "default 0 failing, other 2 failing"
}

test "the checkboxes work by Tab and Space, keep the focus, and stay in view" {
  set_time_limit(180s)
  tab = open_repair_all("Dusk", is_aaa: true, size: each((1440, 900), (390, 800)))
  for cell in tab.texts(css(".step b")) {
    box = role(:checkbox, cell)
    tab.press("tab")
    place = tab.bounding_box(box)
    tab.press("space")
    expect tab.is_focused(box) and not tab.is_checked(box)
    expect tab.bounding_box(box) == place and is_in_dialogs_view(tab, box)
    expect not place.overlaps(tab.bounding_box(css(".remaining")))
    expect not tab.overflows_horizontally(css("html"))
    expect not tab.overflows_horizontally(css("dialog"))
  }

  tab.press("space")
  expect ticked(tab) == "link" and is_in_dialogs_view(tab, role(:checkbox, "link"))
}
