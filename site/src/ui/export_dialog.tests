import json
import test_tabs { BrowserTab, css }
import ../export { Format }
import ../generated { families_with_glass }
import ../helpers { read_export }
import ../painting { Painting }
import ../plain
import ../samples
import ./driving {
  add_variant, alerts, enter, in_cell, open_dark_and_light, open_page, open_sketch, painted,
  remove_variant, rename_variant, show_variant,
}

with test_tabs

fn download(tab: BrowserTab) -> Text {
  tab.click("Download")
  (tab.downloads().last() else panic("nothing was downloaded")).text()
}

test "every swatch is in each kind of file, in the color that it's painted and labeled" {
  set_time_limit(120s)
  tab = open_page()
  tab.resize(1440, 4000)
  enter(tab, "accent", "oklch(60% 0.2 20 / 80%)")
  tab.click("Export")
  files = Format.all.map(format => {
    tab.click(format.label)
    read_export(download(tab), format)
  })

  tab.click("Close")

  exported = Map.of_pairs(files[0])
  expect files[0].size == 126 and files.all(file => file == files[0])
  expect exported.size == 126 and tab.count(css(".cells .swatch")) == 126
  for name, value in exported {
    cell = name.replace("--", ".")
    expect painted(tab, in_cell(cell, ".paint"), "color") == value
    expect tab.texts(in_cell(cell, ".hex")) == [value]
  }
}

test "the file is named for the theme, and can have the layers too" {
  tab = open_page()
  tab.click("Export")
  expect tab.is_visible("5 pairs still miss their targets.")
  expect download(tab).starts_with(":root \{\n  --button: #343246;\n  --button--hover: #403e52;\n")
  tab.click("Sass")
  tab.click("Add the translucent layers too")
  expect download(tab).starts_with("$button: #343246;\n$button--layer: #eeecfb1a;\n")
  expect tab.downloads().map(file => file.name) == ["dusk.css", "dusk.scss"]
}

test "cells with no color are named, and aren't exported" {
  tab = open_page()
  enter(tab, "row-text.selected", "selected")
  tab.click("Export")
  expect tab.is_visible("These have no color, so they're missing: row-text.selected.")
  expect tab.is_visible("Export 125 colors")
  file = download(tab)
  expect file.contains("--row-text--hover") and not file.contains("--row-text--selected")
}

test "the shown variant alone is exported just as it would be as a theme by itself" {
  set_time_limit(120s)
  tab = open_dark_and_light()
  show_variant(tab, "light")
  tab.click("Export")
  for with_layers in [false, true] {
    for format in Format.all {
      tab.click(format.label)
      expect download(tab)
        == export.write(export.tokens(Painting(samples.linen), with_layers), format)
    }

    tab.click("Add the translucent layers too")
  }

  expect tab.downloads()[0].name == "dusk-light.css"
}

test "a name that only one variant has in use is given for both" {
  set_time_limit(120s)
  tab = open_sketch("panel | surface | | #ffffff\nnote | text | panel | #000000")
  rename_variant(tab, "day")
  add_variant(tab, "night")
  for (cell, formula) in [
    ("panel", "#000000"), ("note", "#ffffff"), ("note.hover", "fade(rest, 50%)"),
  ] {
    tab.click(in_cell(cell))
    tab.click("Only in this variant")
    tab.type("Color or formula", formula)
  }

  expect tab.count(css(".cells .swatch")) == 3
  show_variant(tab, "day")
  expect tab.count(css(".cells .swatch")) == 2
  tab.click("Export")
  expect download(tab) == ":root \{\n  --panel: #ffffff;\n  --note: #000000;\n}\n"

  tab.click("All variants")
  expect tab.is_visible("Export 6 colors") and download(tab) == """
    :root, [data-theme="day"] \{
      --panel: #ffffff;
      --note: #000000;
      --note--hover: #000000;
    }

    [data-theme="night"] \{
      --panel: #000000;
      --note: #ffffff;
      --note--hover: #808080;
    }

    """
  tab.click("JSON")
  plain = json.decode<Map<Text, Map<Text, Text>>>(download(tab))
  expect plain.keys() == ["day", "night"] and plain["night"]["note--hover"] == "#808080"
  tab.click("Add the translucent layers too")
  layered = json.decode<Map<Text, Map<Text, Text>>>(download(tab))
  expect layered.map((_, values) => values["note--hover--layer"]) == ["#000000", "#ffffff80"]

  // The choice is remembered, but means nothing once there's only one.
  tab.click("Close")
  remove_variant(tab)
  tab.click("Export")
  expect read_export(download(tab), :json)[0] == ("panel", "#000000")
  expect not tab.is_visible("All variants")
  expect tab.downloads().map(file => file.name)
    == ["test-day.css", "test.css", "test.json", "test.json", "test.json"]
}

test "where a variant has no color, no other variant's shows through, and the dialog says so" {
  set_time_limit(120s)
  tab = open_dark_and_light()
  tab.click("Export")
  tab.click("All variants")
  expect alerts(tab)
    == ["5 pairs still miss their targets in dark.", "5 pairs still miss their targets in light."]
  tab.click("Close")

  show_variant(tab, "light")
  enter(tab, "accent", "primary")
  tab.click("Export")
  (dark, light) = download(tab).cut_text(`[data-theme="light"]`)
  expect dark.contains("  --primary: #6a5cf0;\n") and not dark.contains("initial")
  expect light?.contains("  --primary: initial;\n") == true
  [listed] = alerts(tab, kind: ".danger") else panic("not one list")
  expect listed.starts_with("These have no color in light, so they're missing: button.selected, ")
  expect listed.contains(" primary, ")

  tab.click("Sass")
  sass = download(tab)
  expect sass.contains("$dark--primary: #6a5cf0;") and not sass.contains("$light--primary:")
}

test "failing pairs are counted for each variant that has any, and for no other" {
  set_time_limit(120s)
  tab = open_dark_and_light()
  tab.click("Repair all")
  tab.click("Apply repair")
  tab.click("Export")
  expect tab.count(css("dialog .alert")) == 0
  tab.click("All variants")
  expect alerts(tab) == ["5 pairs still miss their targets in light."]
  tab.click("Close")

  show_variant(tab, "light")
  tab.click("Export")
  tab.click("Only light")
  expect alerts(tab) == ["5 pairs still miss their targets."]
}

test "pairs that couldn't be checked are counted too, and don't stop the download" {
  set_time_limit(120s)
  tab = open_page()
  add_variant(tab, "glass")
  tab.click("Go to wallpaper")
  tab.type("Color or formula", "transparent")
  tab.click("Export")
  expect alerts(tab, kind: ".warning")
    == ["3 pairs still miss their targets.", "58 pairs couldn't be checked."]
  tab.click("All variants")
  expect alerts(tab, kind: ".warning") == [
    "5 pairs still miss their targets in default.",
    "3 pairs still miss their targets in glass.",
    "58 pairs couldn't be checked in glass.",
  ]
  tab.click("Download")
  expect tab.downloads().size == 1
}

test "a pair in a loop is counted as unchecked, and not as failing" {
  tab = open_page()
  tab.resize(1440, 4000)
  enter(tab, "caption", "caption")
  tab.click("Export")
  expect alerts(tab, kind: ".warning")
    == ["5 pairs still miss their targets.", "1 pair couldn't be checked."]
}

// The number that begins the one phrase with these words. It's none if there's no such phrase.
fn number_in(phrases: [Text], words: Str) -> Int? {
  found = phrases.filter(phrase => phrase.contains(words))
  expect found.size <= 1
  (try found.first()).cut(' ').0.to_int()
}

test "the warnings account for every pair that doesn't pass, in each variant" {
  set_time_limit(180s)
  tab = open_sketch("")
  for family in families_with_glass() {
    tab.store(:unsent, "theme", json.encode(family))
    tab.click("Export")
    tab.click("All variants")
    for position, name in family.names() {
      (failing, unchecked) = plain.not_passing(family.theme(position))
      said = alerts(tab, kind: ".warning").filter(sentence => sentence.ends_with(" in {name}."))
      expect (number_in(said, "still miss") else 0) == failing
      expect number_in(said, "couldn't be checked")
        == if unchecked > 0 { some(unchecked) } else { none }
    }

    tab.click("Close")
  }
}

test "the two choices of variants are equally wide, and four warnings leave Download in view" {
  set_time_limit(120s)
  tab = open_sketch("page | surface | | white\nhint | text | page | #888888")
  name = each("dark", "a-very-long-name-for-a-variant")
  for added in ["second", "third", name] { add_variant(tab, added) }
  (width, height) = each((1440, 900), (390, 800))
  tab.resize(width, height)
  tab.click("Export")
  tab.click("All variants")
  expect tab.count(css("dialog .alert")) == 4
  expect tab.bounding_box("Only {name}").width == tab.bounding_box("All variants").width
  expect not tab.overflows_horizontally(css("dialog"))
  (frame, button) = (tab.bounding_box(css("dialog")), tab.bounding_box("Download"))
  expect button.y + button.height <= frame.y + frame.height
}

test "a Rest that has no color has no layer to pass on to its states" {
  tab = open_sketch("page | surface | | white\nchip | surface | page | rest | #00000080 | #ff0000")
  tab.click("Export")
  tab.click("Add the translucent layers too")
  expect tab.is_visible("Export 4 colors")
    and read_export(download(tab), :css) == [
      ("page", "#ffffff"), ("chip--hover", "#7f7f7f"), ("chip--hover--layer", "#00000080"),
      ("chip--pressed", "#ff0000"),
    ]
  expect tab.is_visible("These have no color, so they're missing: chip.")
}

fn download_each_format(tab: BrowserTab) -> List<Text> {
  Format.all.map(format => {
    tab.click(format.label)
    download(tab)
  })
}

test "a theme with no parts exports no colors" {
  tab = open_sketch("")
  tab.click("Export")
  expect tab.is_visible("Export 0 colors")
  expect download_each_format(tab) == [":root \{\n}\n", "", "\{\n\n}\n"]
}

test "a variant with no colors still has its block in CSS and its object in JSON" {
  tab = open_sketch("page | surface | | white")
  rename_variant(tab, "night")
  add_variant(tab, "day")
  show_variant(tab, "night")
  tab.click(in_cell("page"))
  tab.click("Only in this variant")
  enter(tab, "page", "rest")
  tab.click("Export")
  tab.click("All variants")
  expect tab.is_visible("Export 1 color")
    and download_each_format(tab) == [
      ":root, [data-theme=\"night\"] \{\n  --page: initial;\n}\n\n[data-theme=\"day\"] \{\n  --page: #ffffff;\n}\n",
      "$day--page: #ffffff;\n",
      "\{\n  \"night\": \{\n  },\n  \"day\": \{\n    \"page\": \"#ffffff\"\n  }\n}\n",
    ]
}
