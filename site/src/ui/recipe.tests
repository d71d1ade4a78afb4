import test_tabs { BrowserTab, css, role }
import ./driving {
  add_variant, enter, in_cell, open_dark_and_light, open_page, open_sketch, remove_variant,
  show_variant, swatch, switch,
}

with test_tabs

const field = "Color or formula"

test "a formula shows as it's typed, and the whole of it is one step to undo" {
  tab = open_page()
  tab.click(in_cell("button"))
  tab.type(field, "#123")
  expect swatch(tab, "button") == "#112233" and tab.value(field) == "#123"
  tab.type(field, "#12345")
  expect swatch(tab, "button") == "#343246"
  tab.type(field, "RED")
  tab.press("enter")
  expect tab.value(field) == "#ff0000"
  tab.click("Undo")
  expect tab.value(field) == "fade(ink, 10%)" and tab.is_disabled("Undo")
}

test "an unfinished formula doesn't follow the cursor to another cell" {
  tab = open_page()
  tab.click(in_cell("button"))
  tab.type(field, "mix(")
  tab.click(in_cell("delete"))
  expect tab.value(field) == "danger" and tab.is_disabled("Undo")
}

test "Escape puts back the formula that was there" {
  tab = open_page()
  tab.click(in_cell("button"))
  tab.type(field, "red")
  tab.press("escape")
  expect tab.value(field) == "fade(ink, 10%)" and tab.is_disabled("Undo")
}

test "a drag of a slider is one step, and the next drag is another" {
  tab = open_page()
  tab.click(in_cell("button"))
  slider = css("input[type=range]")
  width = tab.bounding_box(slider).width
  tab.point_at(slider, width * 0.3, 8.0)
  tab.pointer_down()
  tab.point_at(slider, width * 0.7, 8.0)
  tab.point_at(slider, width * 0.5, 8.0)
  tab.pointer_up()
  tab.type(slider, "1000")
  expect swatch(tab, "button") == "#eeecfb"
  tab.click("Undo")
  expect tab.value(field) == "fade(ink, 50%)" and tab.texts(css(".dial output")) == ["50%"]
  tab.click("Undo")
  expect tab.value(field) == "fade(ink, 10%)"
}

test "the picker keeps a color's opacity" {
  tab = open_page()
  enter(tab, "button", "#ffffff40")
  tab.click(in_cell("button"))
  tab.type(css("input[type=color]"), "#336699")
  expect tab.value(field) == "#33669940"
}

test "the buttons derive a blank cell from Rest" {
  tab = open_page()
  tab.click(in_cell("primary.selected"))
  for button in ["Darken", "Darken", "Darken", "Lighten"] { tab.click(button) }
  expect swatch(tab, "primary.selected") == swatch(tab, "primary.pressed")
  tab.click("Mix with…")
  tab.click(role(:menuitem, "ink"))
  tab.click("Fade")
  expect tab.value(field) == "fade(mix(darken(rest, 6%), ink, 25%), 50%)"
  expect tab.texts(css(".dial output")) == ["−6%", "25%", "50%"]
}

test "a formula can't be wrapped until it's too deep to save" {
  tab = open_page()
  tab.click(in_cell("primary"))
  for _ in 0..12 { tab.click("Fade") }
  expect tab.is_disabled("Fade") and tab.is_disabled("Lighten")
  tab.reload()
  expect tab.texts(in_cell("primary", ".formula"))[0].starts_with("fade(".repeat(12))
}

const only_here = "Only in this variant"

fn in_every_variant(tab: BrowserTab) -> Text {
  tab.texts(css(".in-variants :is(small, .hex, .score, .colorless)")).join(" ")
}

test "a formula is shared until it's only in this variant, and again once that's turned off" {
  tab = open_dark_and_light()
  tab.click(in_cell("caption"))
  tab.type(field, "fade(ink, 55%)")
  shared = "dark #918fa0 5.18 light #88837c 3.46 fails"
  expect in_every_variant(tab) == shared and switch(tab) == "dark 5 failing, light 6 failing"

  show_variant(tab, "light")
  tab.click(only_here)
  expect tab.value(field) == "fade(ink, 55%)" and tab.texts(in_cell("caption", ".own")) == ["own"]
  tab.type(field, "muted")
  expect in_every_variant(tab) == "dark #918fa0 5.18 light #6e6659 5.22"
  show_variant(tab, "dark")
  expect not tab.is_checked(only_here) and tab.count(in_cell("caption", ".own")) == 0

  show_variant(tab, "light")
  tab.click(only_here)
  expect in_every_variant(tab) == shared and tab.count(in_cell("caption", ".own")) == 0
  tab.click("Undo")
  expect tab.is_checked(only_here) and tab.value(field) == "muted"
}

test "every way of editing changes the variant's own formula if it has one, or else the shared one" {
  set_time_limit(180s)
  tab = open_sketch("page | surface | | white | fade(black, 40%)")
  add_variant(tab, "night")
  tab.click(in_cell("page.hover"))
  is_own = each(true, false)
  if is_own { tab.click(only_here) }
  ways = [
    ("typing", "#008080"), ("grid", "#000080"), ("paste", "#ff000080"), ("slider", "#ff0000"),
    ("button", "#ff000080"), ("clear", "#ffffff"),
  ]
  for (way, night) in ways {
    tab.click(in_cell("page.hover"))
    match way {
      "typing" => tab.type(field, "teal")
      "grid" => enter(tab, "page.hover", "navy")
      "paste" => tab.paste(css(".cells [role=grid]"), "fade(red, 50%)")
      "slider" => tab.type(css("input[type=range]"), "1000")
      "button" => tab.click("Fade")
      else => tab.press("delete")
    }

    expect in_every_variant(tab)
      == "default {if is_own { "#00000066" } else { night }} night {night}"
  }

  // A blank of its own is marked too, though the cell has no swatch.
  expect tab.count(in_cell("page.hover", ".swatch")) == 0
  expect tab.count(in_cell("page.hover", ".own")) == if is_own { 1 } else { 0 }
}

test "a lone variant has no formulas of its own, and nothing to compare" {
  tab = open_sketch("ink | palette | | white")
  add_variant(tab, "night")
  enter(tab, "ink", "navy")
  expect tab.is_checked(only_here) and in_every_variant(tab) == "default #ffffff night #000080"
  show_variant(tab, "default")
  remove_variant(tab)
  expect swatch(tab, "ink") == "#000080" and tab.count(css(".own")) == 0
  expect not tab.is_visible(only_here) and in_every_variant(tab) == ""
}
