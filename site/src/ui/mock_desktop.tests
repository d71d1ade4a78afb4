import test_tabs { css }
import ./driving { colors_of, enter, in_cell, open_page, open_repairs, start_over }

with test_tabs

test "a control has its part's blended colors, unless it's held in one state" {
  tab = open_page()
  expect colors_of(tab, "[data-part=primary]") == ["6a5cf0", "7569fe", "5b48db"]
  expect colors_of(tab, ".actions > :nth-child(3)") == ["343246", "403e52", "4c4a5e"]
  expect colors_of(tab, ".actions > :nth-child(2)") == ["27253a", "27253a", "27253a"]
  enter(tab, "primary.hover", "gold")
  expect colors_of(tab, "[data-part=primary]") == ["6a5cf0", "ffd700", "5b48db"]
}

test "the window draws every part of a sample" {
  tab = open_page()
  for part in samples.drawn_parts { expect tab.count(css("[data-part={part}]")) > 0 }
  expect tab.count(css(".undrawn")) == 0
  start_over(tab, "Scratch")
  expect tab.has_text(css(".undrawn"), "add parts named button, button-text, primary")
}

test "a click on a piece, or on the palette, leads to its cell" {
  tab = open_page()
  tab.click(css("[data-part=row-detail]", text: "860 KB"))
  expect tab.texts(css("aside h2")) == ["row-detail Selected"]
  tab.click("Go to muted")
  expect tab.value("Color or formula") == "#8f8cad"
}

test "a part keeps its place in the window however often it's renamed" {
  tab = open_page()
  tab.click(in_cell("primary"))
  for name in ["cta", "main-button"] {
    tab.click("Edit part")
    tab.type("Name", name)
    tab.click("Save")
  }

  expect colors_of(tab, "[data-part=primary]")[0] == "6a5cf0"
}

test "a repair's window can be flipped between before and after" {
  tab = open_page()
  open_repairs(tab, "primary-text.hover")
  expect colors_of(tab, "dialog [data-part=primary]")[0] == "6353e7"
  expect colors_of(tab, "main [data-part=primary]")[0] == "6a5cf0"
  tab.click("Before")
  expect colors_of(tab, "dialog [data-part=primary]")[0] == "6a5cf0"
}
