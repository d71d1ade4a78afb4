import test_tabs { BrowserTab, css, role, wait }
import ./driving { add_variant, enter, in_cell, open_page, open_problems, open_sketch, swatch }

with test_tabs

// These figures were worked out apart from the page, from the sample's formulas.
test "a swatch shows the blended color, and text shows its contrast on that" {
  tab = open_page()
  expect swatch(tab, "window") == "#1f1d32"
  expect swatch(tab, "button.hover") == "#403e52"
  expect swatch(tab, "button-text.hover") == "#eeecfb 8.88"
  expect swatch(tab, "button-text.disabled") == "#777587 3.31"
  expect swatch(tab, "delete-text") == "#ffffff 4.14 fails"
  expect tab.attribute(in_cell("button-text.disabled", ".paint"), "style")
    == "color: rgb(119, 117, 135);"
  expect tab.attribute(in_cell("button-text.disabled", ".backdrop"), "style")
    == "background-color: rgb(39, 37, 58);"
}

test "under each swatch is its formula, and a mark if it's locked or looks like another" {
  tab = open_page()
  expect tab.texts(in_cell("primary.pressed", ".formula")) == ["darken(rest, 6%)"]
  expect tab.texts(in_cell("primary-text.hover", ".formula")) == ["as rest"]
  expect tab.texts(in_cell("primary.selected")) == ["Same as Rest"]
  expect tab.texts(css(".cell .mark")) == ["≈ pressed", "≈ hover"]
  expect tab.texts(in_cell("row.hover", ".mark")) == ["≈ pressed"]
  expect tab.count(in_cell("danger", "[aria-label=Locked]")) == 1
  expect tab.count(in_cell("accent", "[aria-label=Locked]")) == 0
}

test "the parts are listed in their groups" {
  expect open_page().texts(css(".table-group button"))[..2] == ["Buttons 6", "Lists 3"]
}

test "the search finds parts by their names, their groups and their formulas" {
  tab = open_page()
  tab.type("Find a part or a formula", "danger")
  expect tab.texts(css(".part b")) == ["delete", "close", "danger"]
  tab.type("Find a part or a formula", "list")
  expect tab.texts(css(".part b")) == ["row", "row-text", "row-detail"]
}

test "a swatch that's still translucent isn't laid over its background a second time" {
  tab = open_page()
  enter(tab, "window", "#ff000080")
  enter(tab, "desktop", "transparent")
  tab.click(css("[data-part=button-text]", text: "Later"))
  enter(tab, "button", "#0000ff80")
  expect swatch(tab, "button") == "#5500aac0"
  expect tab.attribute(in_cell("button", ".backdrop"), "style")
    == "background-color: rgba(0, 0, 0, 0);"
}

// Whether the one element that each target finds is wholly inside the other.
fn is_inside(tab: BrowserTab, inner: Str, outer: Str) -> Bool {
  (box, frame) = (tab.bounding_box(inner), tab.bounding_box(outer))
  frame.x <= box.x
    and box.x + box.width <= frame.x + frame.width
    and frame.y <= box.y
    and box.y + box.height <= frame.y + frame.height
}

fn expect_nothing_cut(tab: BrowserTab, names: [Text]) {
  expect not tab.overflows_horizontally(css("html, .cells, .cells :is(.part b, .swatch, .paint)"))
  for name in names {
    row = "tr:has(#cell-{name}_rest)"
    expect tab.texts(css("{row} b")) == [name]
    expect is_inside(tab, css("{row} b"), css("{row} > :first-child"))
    expect is_inside(tab, in_cell("{name}.disabled"), css(".cells"))
  }
}

test "long names are whole at 1440 wide, and don't widen a phone's page" {
  set_time_limit(180s)
  tab = open_page()
  names: List<Text> = [
    "button-secondary-text", "button-secondary-icon", "navigation-sidebar-selected-item-outline",
  ]
  for name in names {
    tab.click("Add part")
    tab.type("Name", name)
    tab.click("Add")
  }

  tab.resize(1440, 4000)
  expect_nothing_cut(tab, names)
  add_variant(tab, "glass")
  enter(tab, "wallpaper", "transparent")
  tab.resize(390, 800)
  expect not tab.overflows_horizontally(css("html"))
}

// The widest letters, with a hyphen at each interval, up to the most that a name may have.
const widest_names: List<Text> = [2, 7, 11, 14, 21, 41].flat_map(
  interval => ["m", "w"].map(
    letter => "{"{letter.repeat(interval - 1)}-".repeat(20)[..39]}{letter}"
  )
)

// Each kind of part has the longest hex codes and ratios that it can.
fn open_widest() -> BrowserTab {
  kinds = ["text | page", "large_text | page", "graphic | page", "surface | page", "palette |"]
  rows = List.filled_by(
    widest_names.size,
    at => "{widest_names[at]} | {kinds[at % kinds.size]} | black | #eeeeee | #00000080 | rest | black",
  )
  open_sketch("page | surface | | white\n{rows.join("\n")}")
}

test "any name is whole in a window 1440 wide or more, and so is every hex code and ratio" {
  set_time_limit(120s)
  tab = open_widest()
  for width in [1440, 1441, 2560] {
    tab.resize(width, 2000)
    expect_nothing_cut(tab, widest_names)
  }

  // The panel names cells too.
  tab.click(in_cell(widest_names[widest_names.size - 1]))
  expect not tab.overflows_horizontally(css("aside .contents"))
  open_problems(tab)
  expect not tab.overflows_horizontally(css("aside .contents"))
}

test "in a narrower window, pointing at a name gives it whole" {
  set_time_limit(120s)
  tab = open_widest()
  tab.resize(each(1439, 390), 2000)
  for name in [widest_names[0], widest_names[widest_names.size - 1]] {
    tab.hover(css(".part b", text: name))
    wait(1s)
    expect tab.texts(role(:tooltip)) == [name] and is_inside(tab, role(:tooltip), css("html"))
    expect not tab.overflows_horizontally(role(:tooltip))
  }
}
