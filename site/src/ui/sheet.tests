import test_tabs { BrowserTab, css, role }
import ./driving { enter, in_cell, open_page, open_sketch, swatch }

with test_tabs

test "a typed color flows into every cell that derives from it, or sits on it" {
  tab = open_page()
  enter(tab, "primary", "navy")
  expect swatch(tab, "primary") == "#000080"
  expect swatch(tab, "primary-text") == "#ffffff 16.00"
  expect swatch(tab, "primary.disabled") == "#0e0d5d"
}

test "a blank cell comes into use with a formula, and Delete clears it again" {
  tab = open_page()
  enter(tab, "primary.selected", "mix(rest, black, 50%)")
  expect swatch(tab, "primary.selected") == "#352e78"
  expect swatch(tab, "primary-text.selected") == "#ffffff 11.58"
  tab.click(in_cell("primary.selected"))
  tab.press("delete")
  expect tab.texts(in_cell("primary-text.selected")) == ["Same as Rest"]
}

test "pasted formulas apply to their new row, and a bad one stops the whole paste" {
  tab = open_page()
  tab.click(in_cell("delete.hover"))
  tab.paste(css(".cells [role=grid]"), "black\tnonsense")
  expect tab.is_visible(
    "Nothing was changed, because of delete.pressed. There's no part named “nonsense”."
  )
  expect tab.is_disabled("Undo")

  tab.paste(css(".cells [role=grid]"), "black\tmix(rest, hover)")
  expect swatch(tab, "delete.pressed") == "#6e2330"
  tab.click("Undo")
  expect swatch(tab, "delete.hover") == "#ce3755" and tab.is_disabled("Undo")
}

test "the grid doesn't say that it has changed cells when a paste was refused" {
  tab = open_page()
  tab.click(in_cell("delete.hover"))
  tab.paste(css(".cells [role=grid]"), "black")
  expect tab.is_visible("Changed 1 cell")
  tab.paste(css(".cells [role=grid]"), "nonsense")
  expect not tab.is_visible("Changed 1 cell")
}

test "a loop is marked, and takes the color from what depends on it" {
  tab = open_page()
  enter(tab, "primary", "darken(hover, 5%)")
  expect tab.texts(in_cell("primary", ".mark")) == ["↻ loop"]
  expect tab.texts(in_cell("primary.hover", ".mark")) == ["↻ loop"]
  expect tab.count(in_cell("primary.pressed", ".mark")) == 0
  expect swatch(tab, "primary.pressed") == "No color" and swatch(tab, "primary-text") == "No color"
}

test "a color can be typed in full into a cell that was found by its old formula" {
  tab = open_page()
  tab.type("Find a part or a formula", "accent")
  tab.click(in_cell("primary"))
  tab.type("Color or formula", "#ff")
  for key in ["0", "0", "8", "0"] { tab.press(key) }
  expect tab.texts(css("aside h2")) == ["primary Rest"]
  expect swatch(tab, "primary") == "#ff0080"
}

type Way = typing | slider | button | grid | delete | repair | undo | other_tab

fn change_formula(tab: BrowserTab, way: Way) {
  match way {
    :typing => tab.type("Color or formula", "teal")
    :slider => tab.type(css("input[type=range]"), "0")
    :button => tab.click("Darken")
    :grid => tab.paste(css(".cells [role=grid]"), "teal")
    :delete => tab.press("delete")
    :repair => {
      tab.click("Repair all")
      tab.click("Apply repair")
    }
    :undo => tab.click("Undo")
    :other_tab => enter(open_page(), "primary.hover", "teal")
  }
}

test "however a formula changes, the rows and the cursor stay until the search does" {
  set_time_limit(120s)
  tab = open_sketch("primary | surface | | navy\nlabel | text | primary | !white")
  enter(tab, "primary.hover", "lighten(#6a5cf1, 4.5%)")
  tab.type("Find a part or a formula", "#6a5cf1, 4.5%")
  tab.click(in_cell("primary.hover"))
  change_formula(tab, each(Way.all))
  expect tab.texts(css(".part b")) == ["primary"]
  expect tab.texts(css("aside h2")) == ["primary Hovered"]
  expect tab.value("Color or formula") != "lighten(#6a5cf1, 4.5%)"

  tab.type("Find a part or a formula", "#6a5cf1, 4.5")
  expect tab.count(css(".part")) == 0
}
