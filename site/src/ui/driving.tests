// Steps and readings that the page tests share.
import colors
import json
import test_tabs { BrowserTab, css, open_tab, role }
import ../helpers { at, dark_and_light, shown }
import ../sketch { sketch }

pub fn open_page() -> BrowserTab {
  tab = open_tab("/")
  tab.resize(1440, 1140)
  tab
}

// A small theme is much quicker to draw than the sample.
pub fn open_sketch(text: Str) -> BrowserTab {
  tab = open_page()
  tab.store(:unsent, "theme", json.encode(sketch("Test", text)))
  tab
}

// Dusk as dark and Linen as light, with dark shown.
pub fn open_dark_and_light() -> BrowserTab {
  tab = open_page()
  tab.store(:unsent, "theme", json.encode(dark_and_light()))
  tab
}

// Opens a sample from the theme's menu. That may leave a question to answer.
pub fn start_over(tab: BrowserTab, sample: Str) {
  tab.click("Theme")
  tab.click(sample)
}

pub fn show_variant(tab: BrowserTab, name: Str) { tab.click(css(".variant b", text: name)) }

pub fn shown_variant(tab: BrowserTab) -> Text {
  tab.texts(css(".variant[aria-pressed=true] b")).join(" ")
}

pub fn switch(tab: BrowserTab) -> Text { tab.texts(css(".variant")).join(", ") }

// The parts that have a cell which is marked as the shown variant's own.
pub fn marked_parts(tab: BrowserTab) -> Text { tab.texts(css("tr:has(.own) .part b")).join(" ") }

pub fn add_variant(tab: BrowserTab, name: Str, source: Str = "The shown variant") {
  tab.click("Add variant")
  tab.type("Name", name)
  tab.type("Copy from", source)
  tab.click("Add")
}

// With no text, Add is pressed before any file has been chosen.
pub fn add_from_file(tab: BrowserTab, name: Str, text: Str?) {
  tab.click("Add variant")
  tab.type("Name", name)
  tab.type("Copy from", "A theme file")
  if text is some(contents) { open_text(tab, "other.json", contents) }
  tab.click("Add")
}

pub fn rename_variant(tab: BrowserTab, name: Str) {
  tab.click("Edit variant")
  tab.type("Name", name)
  tab.click("Save")
}

pub fn remove_variant(tab: BrowserTab) {
  tab.click("Edit variant")
  tab.click("Remove variant")
}

// Gives a file to the one field that takes any.
pub fn open_text(tab: BrowserTab, name: Str, text: Str) {
  tab.add_file(name, "application/json", text.bytes)
  tab.type(css("input[type=file]"), name)
}

// Finds something in a cell of the grid, such as "button.hover".
pub fn in_cell(name: Str, selector: Str = "") -> Text {
  cell = at(name)
  css("#cell-{cell.part}_{cell.state.name} {selector}")
}

// A cell's hex code, followed by its contrast if it has one.
pub fn swatch(tab: BrowserTab, name: Str) -> Text {
  tab.texts(in_cell(name, ":is(.hex, .score, .colorless)")).join(" ")
}

// The color that the browser is told to paint with, by a style that has just this property.
// site/test checks what it then draws.
pub fn painted(tab: BrowserTab, target: Str, property: Str) -> Text {
  style = tab.attribute(target, "style") else panic("nothing is painted")
  shown(colors.parse(style.replace("{property}: ", "").replace(";", "")))
}

// The resting, hovered and pressed colors of a piece of the mock desktop.
pub fn colors_of(tab: BrowserTab, selector: Str) -> List<Text> {
  style = tab.attribute(css(selector), "style") else panic("no such piece")
  ["idle", "hover", "pressed"].map(name => Text((style.cut_text("--{name}: #").1 else "")[..6]))
}

// Types into a cell of the grid itself.
pub fn enter(tab: BrowserTab, name: Str, formula: Str) {
  tab.double_click(in_cell(name))
  tab.type(css(".cells input"), formula)
  tab.press("enter")
}

pub fn open_repairs(tab: BrowserTab, name: Str) {
  tab.click(in_cell(name))
  tab.click("Find a repair")
}

// Ticks or unticks one of Repair all's changes.
pub fn toggle(tab: BrowserTab, name: Str) { tab.click(role(:checkbox, name)) }

pub fn open_problems(tab: BrowserTab) { tab.click(css(".summary")) }

pub fn summary(tab: BrowserTab) -> Text { tab.texts(css(".summary .status")).join(", ") }

// What the open dialog's alerts say. `kind` is a class, such as ".warning", to read only those.
pub fn alerts(tab: BrowserTab, kind: Str = "") -> List<Text> {
  tab.texts(css("dialog .alert{kind}"))
}

// Whether a toast, or one of Stet's own notices, is over any part of anything that's the target.
pub fn is_under_a_message(tab: BrowserTab, target: Str) -> Bool {
  (boxes, messages) = (tab.bounding_boxes(target), css(".toast, #notices"))
  tab.is_visible(messages)
    and tab.bounding_boxes(messages).any(message => boxes.any(box => box.overlaps(message)))
}

// Whether all of the target is in the open dialog's frame, and clear of the footer that lies over
// it.
pub fn is_in_dialogs_view(tab: BrowserTab, target: Str) -> Bool {
  box = tab.bounding_box(target)
  tab.bounding_box(css("dialog")).y <= box.y
    and box.y + box.height <= tab.bounding_box(css("dialog footer")).y
}
