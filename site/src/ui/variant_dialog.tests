import json
import test_tabs { BrowserTab, css }
import ../helpers { dark_and_light }
import ./driving {
  add_from_file, add_variant, in_cell, marked_parts, open_dark_and_light, open_page, open_sketch,
  remove_variant, rename_variant, show_variant, shown_variant, swatch, switch,
}

with test_tabs

test "Dusk's variant becomes dark, and light is added from Linen" {
  tab = open_page()
  tab.resize(1440, 4000)
  expect switch(tab) == "default 5 failing"
  rename_variant(tab, "dark")
  add_variant(tab, "light", source: "Linen")
  expect switch(tab) == "dark 5 failing, light 5 failing" and shown_variant(tab) == "light"
  expect tab.stored(:unsent, "theme") == json.encode(dark_and_light())
  expect swatch(tab, "primary.hover") == "#28827b"
  expect swatch(tab, "primary-text.hover") == "#ffffff 4.59"
  expect tab.count(in_cell("danger", "[aria-label=Locked]")) == 0
  expect tab.count(css(".app.light")) == 1 and tab.count(css(".own")) == 9
  expect marked_parts(tab) == "accent base ink muted on-accent wallpaper danger success warning"

  show_variant(tab, "dark")
  expect swatch(tab, "primary.hover") == "#7569fe"
  expect swatch(tab, "primary-text.hover") == "#ffffff 4.03 fails"
  expect tab.count(in_cell("danger", "[aria-label=Locked]")) == 1
  expect tab.count(css(".app.dark")) == 1 and tab.count(css(".own")) == 0
}

fn read_reason_and_cancel(tab: BrowserTab) -> Text {
  reason = tab.texts(css("dialog [role=alert]")).join(" ")
  tab.click("Cancel")
  reason
}

test "a variant that can't be added is refused with a reason, and nothing changes" {
  set_time_limit(120s)
  tab = open_dark_and_light()
  add_variant(tab, "plain", source: "Scratch")
  expect read_reason_and_cancel(tab) == "That theme has no part named “button”, and yours does."
  add_from_file(tab, "both", json.encode(dark_and_light()))
  expect read_reason_and_cancel(tab) == "That file has 2 variants, and needs just one."
  add_from_file(tab, "junk", "[]")
  expect read_reason_and_cancel(tab).starts_with("That isn't a theme file from this page")
  add_from_file(tab, "nothing", none)
  expect read_reason_and_cancel(tab) == "Choose a theme file first."
  add_variant(tab, "dark")
  expect read_reason_and_cancel(tab) == "There's a variant named “dark” already."
  rename_variant(tab, "Light")
  expect read_reason_and_cancel(tab) == "There's a variant named “light” already."
  add_variant(tab, "a--b")
  expect read_reason_and_cancel(tab).starts_with("Use up to 40 letters, digits and single hyphens")
  expect tab.stored(:unsent, "theme") == json.encode(dark_and_light()) and tab.is_disabled("Undo")

  for name in ["third", "fourth"] { add_variant(tab, name) }
  four = tab.stored(:unsent, "theme")
  add_variant(tab, "fifth")
  expect read_reason_and_cancel(tab) == "A theme can have up to 4 variants, so remove one first."
  expect tab.stored(:unsent, "theme") == four and tab.count(css(".variant")) == 4
}

const card = "page | surface | | white\nnote | text | page | black"

test "a file that was saved before there were variants can be added as one" {
  tab = open_sketch(card)
  add_from_file(
    tab,
    "High Contrast",
    `{"name":"Old","targets":{"text":1700},"parts":{"note":{"group":"lists","role":"text","rest":{"formula":"#ffff00","surface":{"part":"page"},"is_locked":true}},"page":{"group":"other","role":"surface","rest":{"formula":"#000080"}}}}`,
  )
  expect switch(tab) == "default 0 failing, high-contrast 1 failing"
  expect tab.texts(css(".part b")) == ["page", "note"]
  expect swatch(tab, "note") == "#ffff00 14.90 fails"
  expect tab.count(in_cell("note", "[aria-label=Locked]")) == 1
}

test "the last variant can't be removed, and Undo takes back each change to the variants" {
  tab = open_sketch(card)
  add_variant(tab, "night")
  show_variant(tab, "default")
  rename_variant(tab, "day")
  expect shown_variant(tab) == "day"
  remove_variant(tab)
  expect switch(tab) == "night 0 failing"
  tab.click("Edit variant")
  expect tab.is_disabled("Remove variant")
  tab.click("Cancel")

  for (names, shown) in [
    ("day night", "night"), ("default night", "night"), ("default", "default"),
  ] {
    tab.click("Undo")
    expect tab.texts(css(".variant b")).join(" ") == names and shown_variant(tab) == shown
  }
}

test "each tab shows its own choice of variant, and follows the other's changes" {
  set_time_limit(120s)
  first = open_sketch(card)
  for name in ["dim", "night"] { add_variant(first, name) }
  second = open_page()
  first.click("Edit variant")
  remove_variant(second)
  expect shown_variant(first) == "night" and first.value("Name") == "night"

  show_variant(second, "night")
  remove_variant(second)
  expect shown_variant(first) == "dim" and first.count(css("dialog")) == 0
  second.click("Undo")
  expect shown_variant(first) == "dim" and first.count(css("dialog")) == 0
}
