// Leaving changes out of Repair all.
import test_tabs { BrowserTab, css }
import ../helpers { leaning }
import ./driving { in_cell, open_page, open_sketch, summary, toggle }

with test_tabs

fn open_sample(name: Str, is_aaa: Bool = false) -> BrowserTab {
  tab = open_page()
  if name != "Dusk" {
    tab.click("Theme")
    tab.click(name)
  }

  if is_aaa {
    tab.click("Targets")
    tab.click("WCAG AAA")
  }

  tab.resize(1440, 4000)
  tab.click("Repair all")
  tab
}

fn ticked(tab: BrowserTab) -> Text { tab.texts(css(".step:has(:checked) b")).join(" ") }

fn affected(tab: BrowserTab) -> Text { tab.texts(css(".preview h3")).join(" ") }

fn alerts(tab: BrowserTab) -> List<Text> { tab.texts(css("dialog .alert")) }

fn outlook(tab: BrowserTab) -> Text { tab.texts(css("dialog footer p")).join(" ") }

fn hexes(tab: BrowserTab, cells: [Str]) -> Text {
  cells.map(cell => tab.texts(in_cell(cell, ".hex"))[0]).join(" ")
}

const mends_nothing = "Nothing that's ticked mends a pair, so there's no repair to apply."

test "Linen is repaired without its ink, just as the preview showed, in one step of Undo" {
  set_time_limit(180s)
  tab = open_sample("Linen")
  expect ticked(tab) == "accent success warning ink" and affected(tab) == "94 cells are affected"
  expect alerts(tab).is_empty()

  toggle(tab, "ink")
  expect tab.texts(css(".step .moved"))
    == ["Darker by 2.7%", "Darker by 0.6%", "Darker by 10.8%", "Left out"]
  expect affected(tab) == "43 cells are affected" and alerts(tab) == ["1 pair would still fail."]
  expect tab.texts(css(".affected li:has(.effect.warning) :is(.name, .score)"))
    == ["badge-text.selected", "3.07 fails", "3.64 fails"]
  cells = tab.texts(css(".affected .name"))
  promised = tab.texts(css(".affected .swatch:last-child .hex")).join(" ")

  tab.click("Apply repair")
  expect tab.is_visible("Mended 4 pairs.") and summary(tab).starts_with("70 of 71 pairs pass")
  expect hexes(tab, cells.map(cell => cell[..])) == promised
  palette = ["accent", "success", "warning", "ink"]
  expect hexes(tab, palette) == "#066e68 #54a65b #905c00 #2a2620"
  tab.click("Undo")
  expect hexes(tab, palette) == "#17766f #56a85c #b97909 #2a2620"
}

test "a change can be ticked again, and all are once the dialog is opened again" {
  set_time_limit(180s)
  tab = open_sample("Dusk")
  toggle(tab, "accent")
  expect affected(tab) == "27 cells are affected" and alerts(tab) == ["2 pairs would still fail."]
  toggle(tab, "accent")
  expect affected(tab) == "59 cells are affected" and alerts(tab).is_empty()

  for cell in ["accent", "delete", "muted"] { toggle(tab, cell) }
  expect tab.is_disabled("Apply repair") and outlook(tab) == mends_nothing
  expect tab.texts(css(".step .moved")) == ["Left out", "Left out", "Left out"]
  expect affected(tab) == "0 cells are affected" and alerts(tab) == ["5 pairs would still fail."]

  tab.click("Cancel")
  expect tab.is_disabled("Undo") and summary(tab).starts_with("66 of 71 pairs pass")
  tab.click("Repair all")
  expect ticked(tab) == "accent delete muted" and tab.is_enabled("Apply repair")
}

test "ticked changes that would break a pair can't be applied, and the dialog names it" {
  tab = open_sketch(leaning)
  tab.click("Repair all")
  promise = "Every pair that passes now still will, and no locked color changes."
  expect ticked(tab) == "ink card" and outlook(tab) == promise

  toggle(tab, "ink")
  expect tab.is_disabled("Apply repair")
  expect outlook(tab)
    == "The ticked changes aren't safe without the others. That would make mark fail."
  expect tab.texts(css(".affected li:first-child :is(.name, .effect)")) == ["mark", "Would fail"]
  expect alerts(tab) == ["2 pairs would still fail."]

  toggle(tab, "ink")
  expect tab.is_enabled("Apply repair") and outlook(tab) == promise
}
