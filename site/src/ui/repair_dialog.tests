// The repair of one pair. Repair all has repair_all.tests.
import test_tabs { css }
import ./driving {
  alerts, enter, in_cell, open_dark_and_light, open_page, open_repairs, open_sketch, remove_variant,
  swatch,
}

with test_tabs

test "a repair is previewed, changes nothing until it's applied, and then does as it showed" {
  tab = open_page()
  open_repairs(tab, "delete-text")
  expect tab.texts(css(".choice b")) == ["Darken delete by 2%"]
  expect tab.texts(css(".refusals li")) == ["Darken danger by 2%. It's locked."]
  affected = tab.texts(css(".affected .name"))
  expect affected.sorted() == [
    "delete", "delete-text", "delete-text.disabled", "delete-text.hover", "delete-text.pressed",
    "delete.disabled", "delete.hover", "delete.pressed",
  ]
  expect tab.texts(css(".affected li:first-child :is(.effect, .score)"))
    == ["Mended", "4.14 fails", "4.50"]
  promised = tab.texts(css(".affected .swatch:last-child .hex"))

  tab.click("Cancel")
  expect swatch(tab, "delete-text") == "#ffffff 4.14 fails" and tab.is_disabled("Undo")

  tab.click("Find a repair")
  tab.click("Apply repair")
  expect affected.map(cell => tab.texts(in_cell(cell, ".hex"))[0]) == promised
  expect swatch(tab, "delete-text") == "#ffffff 4.50" and tab.is_visible("Mended 1 pair.")
  tab.click("Undo")
  expect swatch(tab, "delete-text") == "#ffffff 4.14 fails"
}

test "the repair that's chosen is the one that's applied" {
  tab = open_page()
  open_repairs(tab, "primary-text.hover")
  expect tab.texts(css(".choice b")) == ["Darken accent by 2.6%", "Darken primary.hover by 2.7%"]
  expect tab.texts(css(".choice code")) == ["→ #6353e7", "→ lighten(rest, 1.3%)"]
  tab.click(css(".choice:nth-child(2) input"))
  expect tab.texts(css(".preview h3")) == ["2 cells are affected"]
  expect tab.texts(css(".choice:nth-child(2) small"))
    == ["Derived color · affects 2 cells · mends 1"]
  tab.click("Apply repair")
  expect tab.texts(in_cell("primary.hover", ".formula")) == ["lighten(rest, 1.3%)"]
  expect swatch(tab, "primary") == "#6a5cf0"
}

test "locking a cell rules out every repair that would reach it" {
  tab = open_page()
  tab.click(in_cell("primary.hover"))
  tab.click("Lock")
  open_repairs(tab, "primary-text.hover")
  expect tab.texts(css(".refusals li"))
    == ["Darken accent by 2.6%. That would change primary.hover, which is locked."]
  expect tab.has_text(css("dialog"), "No safe change of lightness up to 20% was found.")
  expect tab.count(css("dialog .primary")) == 0
}

test "a source isn't moved if that would break another pair" {
  tab = open_page()
  open_repairs(tab, "row-detail.hover")
  expect tab.texts(css(".refusals li"))
    .has("Darken ink by 4.4%. That would make badge-text.pressed fail.")
  expect tab.texts(css(".effect")) == ["Mended", "Still fails"]
}

test "an open preview follows a change from another tab" {
  set_time_limit(120s)
  (first, second) = (open_page(), open_page())
  open_repairs(first, "primary-text.hover")
  first.click(css(".choice:nth-child(2) input"))
  enter(second, "primary.hover", "#7569fe")
  expect first.count(css(".choice input:checked")) == 1 and first.count(css(".choice")) == 1
  enter(second, "primary.hover", "navy")
  expect first.is_visible("There's nothing left to repair.")
}

test "the preview warns of a failure that gets worse, and of states that become alike" {
  tab = open_page()
  enter(tab, "primary.selected", "#6353e7")
  enter(tab, "button-text", "accent")
  open_repairs(tab, "primary-text.hover")
  expect alerts(tab) == ["primary and primary.selected would then look alike."]
  expect tab.texts(css(".affected li:has(.effect.danger) .name")).has("button-text")
  expect tab.texts(css(".effect.danger"))[0] == "Fails by more"
}

test "a state that Rest's lock holds gets no repair, and is shown and exported as before" {
  tab = open_sketch("button | surface | | !#ffffff | !#dddddd\nlabel | text | button | !#767676")
  open_repairs(tab, "label.hover")
  expect tab.count(css(".choice")) == 0
  tab.click("Close")
  tab.click("Repair all")
  expect tab.has_text(css("dialog"), "No safe change of lightness up to 20% was found.")
  tab.click("Close")
  expect tab.texts(css(".cells .hex")) == ["#ffffff", "#dddddd", "#767676", "#767676"]
  expect swatch(tab, "label.hover") == "#767676 3.34 fails"
  tab.click("Export")
  expect tab.texts(css("dialog h2")) == ["Export 4 colors"]
}

test "a change that would show through a held state is ruled out, and says whose lock that is" {
  tab = open_sketch("button | surface | | #ffffff | #999999\nlabel | text | button | !#000000a0")
  expect swatch(tab, "label.hover") == "#393939 4.05 fails"
  open_repairs(tab, "label.hover")
  expect tab.count(css(".choice")) == 0
  expect tab.texts(css(".refusals li"))
    == ["Lighten button.hover by 5.4%. That would change label.hover, which Rest's lock holds."]
}

test "a change that would wash out a color is ruled out, and names the cell" {
  tab = open_sketch("panel | surface | | #757575\nnote | text | panel | #ffff00")
  open_repairs(tab, "note")
  expect tab.texts(css(".choice b")) == ["Darken panel by 1.3%"]
  expect tab.texts(css(".refusals li")) == ["Lighten note by 2.2%. That would wash out note."]
}

test "the preview only speaks of own cells if there are several variants" {
  tab = open_dark_and_light()
  open_repairs(tab, "delete-text")
  expect tab.has_text(css(".ownership"), "becomes dark's own: delete.")
  tab.click("Cancel")
  remove_variant(tab)
  tab.click("Repair all")
  expect tab.texts(css(".step b")) == ["accent", "success", "warning", "ink"]
  expect tab.count(css(".ownership")) == 0
}

test "a change that would reach a lock and break a pair is ruled out for the lock" {
  tab = open_sketch("""
    gray  | palette |       | #888888
    page  | surface |       | !white
    hint  | text    | page  | gray
    night | surface |       | #111111
    star  | text    | night | gray
    tag   | palette |       | !gray
    """)
  expect swatch(tab, "hint") == "#888888 3.54 fails" and swatch(tab, "star") == "#888888 5.32"
  for reason in ["That would change tag, which is locked.", "That would make star fail."] {
    open_repairs(tab, "hint")
    expect tab.texts(css(".choice b")) == ["Darken hint by 6%"]
    expect tab.texts(css(".refusals li")) == ["Darken gray by 6%. {reason}"]
    tab.click("Cancel")
    tab.click("Go to tag")
    tab.click("Lock")
  }
}
