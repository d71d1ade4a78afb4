import json
import test_tabs { BrowserTab, css, open_tab }
import ../address { Name }
import ../family { Family }
import ../generated { families_with_glass }
import ../helpers { at }
import ../plain
import ../samples
import ./driving {
  add_variant, enter, in_cell, is_in_dialogs_view, open_dark_and_light, open_page, open_problems,
  open_sketch, open_text, show_variant, shown_variant, summary, swatch, switch,
}

with test_tabs

fn expect_three_variants(tab: BrowserTab) {
  expect switch(tab) == "dark 5 failing, light 19 failing, bold 19 failing"
  tab.click("Targets")
  for (name, ink, targets) in [
    ("dark", "#eeecfb", "4.50 3.00"), ("light", "#2a2620", "7.00 4.50"),
    ("bold", "#000000", "7.00 4.50"),
  ] {
    show_variant(tab, name)
    expect swatch(tab, "ink") == ink and tab.is_visible("These are for {name} alone.")
    expect "{tab.value("Text")} {tab.value("Large text")}" == targets
    expect tab.count(in_cell("danger", "[aria-label=Locked]")) == if name == "dark" { 1 } else { 0 }
  }
}

test "each variant keeps its own targets and palette, after a reload and in a saved file" {
  set_time_limit(180s)
  tab = open_dark_and_light()
  show_variant(tab, "light")
  tab.click("Targets")
  for (field, ratio) in [("Text", "7"), ("Large text", "4.5")] {
    tab.type(field, ratio)
    tab.press("enter")
  }

  expect switch(tab) == "dark 5 failing, light 19 failing"
  add_variant(tab, "bold")
  expect switch(tab) == "dark 5 failing, light 19 failing, bold 19 failing"
  enter(tab, "ink", "#000000")
  saved = tab.stored(:unsent, "theme")
  tab.reload()
  expect_three_variants(tab)

  tab.click("Theme")
  tab.click("Save file")
  fresh = open_tab("/", browser: "fresh")
  fresh.resize(1440, 1140)
  fresh.click("Theme")
  open_text(fresh, "dusk.theme.json", tab.downloads()[0].text())
  expect_three_variants(fresh)
  expect fresh.stored(:unsent, "theme") == saved
}

test "a loop is marked on the switch and named, just in the variant that has it" {
  tab = open_dark_and_light()
  show_variant(tab, "light")
  enter(tab, "accent", "primary")
  open_problems(tab)
  expect tab.texts(css(".loop .cell-link")) == ["primary", "accent", "primary"]
  show_variant(tab, "dark")
  expect tab.count(css(".loop")) == 0 and summary(tab) == "66 of 71 pairs pass, 1 look-alike"
  expect tab.texts(css(".variant")).map(text => text.ends_with("↻ loop")) == [false, true]
}

test "an unfinished formula doesn't follow the switch to another variant" {
  tab = open_sketch("page | surface | | white")
  add_variant(tab, "night")
  if each(true, false) {
    tab.double_click(in_cell("page"))
    tab.type("Formula in the grid", "mix(")
  } else {
    tab.click(in_cell("page"))
    tab.type("Color or formula", "mix(")
  }

  show_variant(tab, "default")
  expect tab.count(css(".cells input")) == 0 and tab.value("Color or formula") == "#ffffff"
}

test "a finished formula goes to the variant that it was typed in, when the switch is next" {
  tab = open_sketch("ink | palette | | white")
  add_variant(tab, "night")
  tab.double_click(in_cell("ink"))
  tab.type("Formula in the grid", "#123456")
  show_variant(tab, "default")
  expect swatch(tab, "ink") == "#ffffff"
  show_variant(tab, "night")
  expect swatch(tab, "ink") == "#123456"
}

test "four variants fit a phone, whatever their names, and Repair all opens at its top" {
  set_time_limit(180s)
  tab = open_dark_and_light()
  tab.resize(390, 800)
  others = each(["bold", "dim"], ["w".repeat(40), "m".repeat(40)])
  for name in others { add_variant(tab, name) }
  enter(tab, "accent", "primary")
  for name in others[..] + ["light", "dark"] {
    show_variant(tab, name)
    expect shown_variant(tab) == name and not tab.overflows_horizontally(css("html"))
  }

  expect tab.bounding_boxes(css(".variant-bar :is(button, b, small)"))
    .all(box => 0.0 <= box.x and box.x + box.width <= 390.0 and box.width > 10.0)
  tab.click("Repair all")
  expect tab.texts(css(".step:first-child b")) == ["accent"]
  expect is_in_dialogs_view(tab, css("dialog h2"))
  expect is_in_dialogs_view(tab, css(".step:first-child"))
}

test "a variant on a clear wallpaper doesn't read as the better one" {
  set_time_limit(120s)
  tab = open_page()
  add_variant(tab, "glass")
  tab.click("Go to wallpaper")
  tab.type("Color or formula", "transparent")
  expect switch(tab) == "default 5 failing, glass 3 failing, 58 unchecked"
}

test "a pair in a loop is unchecked, and not failing" {
  tab = open_page()
  tab.resize(1440, 4000)
  enter(tab, "caption", "caption")
  expect switch(tab) == "default 5 failing, 1 unchecked ↻ loop"
}

test "the switch accounts for every pair that doesn't pass, in each variant" {
  set_time_limit(180s)
  tab = open_sketch("")
  for family in families_with_glass() {
    tab.store(:unsent, "theme", json.encode(family))
    choices = tab.texts(css(".variant"))
    for position, name in family.names() {
      (failing, unchecked) = plain.not_passing(family.theme(position))
      more = if unchecked > 0 { ", {unchecked} unchecked" } else { "" }
      expect choices[position].replace(" ↻ loop", "") == "{name} {failing} failing{more}"
    }
  }
}

test "each choice holds its name and all its counts, at any width" {
  set_time_limit(120s)
  var family = Family(samples.dusk)
  family.set_formula(0, at("wallpaper"), none)
  family.set_formula(0, at("caption"), :cell(at("caption")))
  for name in ["glass", "high-contrast", "w".repeat(40)] {
    family.add_variant(Name(name), family.theme(0))
  }

  tab = open_page()
  tab.store(:unsent, "theme", json.encode(family))
  expect switch(tab).starts_with("default 3 failing, 58 unchecked ↻ loop, glass")
  for width in [320, 390, 840, 1100, 1440] {
    tab.resize(width, 800)
    expect not tab.overflows_horizontally(css("html, .variant, .variant small"))
    expect tab.bounding_boxes(css(".variant b")).all(box => box.width > 30.0)
  }
}
