import colors
import test_tabs { BrowserTab, css }
import ../export { Format }
import ../helpers { read_export }
import ../hex
import ./driving { enter, in_cell, open_page }

with test_tabs

fn download(tab: BrowserTab) -> Text {
  tab.click("Download")
  (tab.downloads().last() else panic("nothing was downloaded")).text()
}

// The color that the browser is told to paint a swatch. site/test checks what it then draws.
fn painted(tab: BrowserTab, cell: Str) -> Text {
  style = tab.attribute(in_cell(cell, ".paint"), "style") else panic("no swatch")
  hex.hex(colors.parse(style.replace("color: ", "").replace(";", "")) else panic("no color"))
}

test "every swatch is in each kind of file, in the color that it's painted and labeled" {
  set_time_limit(120s)
  tab = open_page()
  tab.resize(1440, 4000)
  enter(tab, "accent", "oklch(60% 0.2 20 / 80%)")
  tab.click("Export")
  files = Format.all.map(format => {
    tab.click(format.label)
    read_export(download(tab), format)
  })

  tab.click("Close")

  exported = Map.of_pairs(files[0])
  expect files[0].size == 126 and files.all(file => file == files[0])
  expect exported.size == 126 and tab.count(css(".cells .swatch")) == 126
  for name, value in exported {
    cell = name.replace("--", ".")
    expect painted(tab, cell) == value and tab.texts(in_cell(cell, ".hex")) == [value]
  }
}

test "the file is named for the theme, and can have the layers too" {
  tab = open_page()
  tab.click("Export")
  expect tab.is_visible("5 pairs still miss their targets.")
  expect download(tab).starts_with(":root \{\n  --button: #343246;\n  --button--hover: #403e52;\n")
  tab.click("Sass")
  tab.click("Add the translucent layers too")
  expect download(tab).starts_with("$button: #343246;\n$button--layer: #eeecfb1a;\n")
  expect tab.downloads().map(file => file.name) == ["dusk.css", "dusk.scss"]
}

test "cells with no color are named, and aren't exported" {
  tab = open_page()
  enter(tab, "row-text.selected", "selected")
  tab.click("Export")
  expect tab.is_visible("These have no color, so they're missing: row-text.selected.")
  expect tab.is_visible("Export 125 colors")
  file = download(tab)
  expect file.contains("--row-text--hover") and not file.contains("--row-text--selected")
}
