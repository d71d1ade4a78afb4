import test_tabs { BrowserTab, css, role }
import ./driving { enter, in_cell, open_page, open_sketch, swatch }

with test_tabs

const field = "Formula in the grid"

test "a name is finished from the list, and a second Enter keeps the formula" {
  tab = open_page()
  tab.double_click(in_cell("button"))
  tab.type(field, "suc")
  expect tab.texts(css(".completions [role=option]")) == ["success"]
  tab.press("enter")
  expect tab.value(field) == "success"
  tab.press("enter")
  expect swatch(tab, "button") == "#1f9d74"
}

test "a mistake is explained and stays to be mended, and Escape gives it up" {
  tab = open_page()
  enter(tab, "button", "fade(ink, 140%)")
  expect tab.value(field) == "fade(ink, 140%)"
  expect tab.has_text(css(".completions"), "An amount has to be from 0% to 100%.")
  tab.press("escape")
  tab.press("escape")
  expect swatch(tab, "button") == "#343246" and tab.is_disabled("Undo")
}

test "clicking away keeps a good formula, and reports a bad one" {
  tab = open_page()
  tab.double_click(in_cell("button"))
  tab.type(field, "teal")
  tab.click(in_cell("delete"))
  expect swatch(tab, "button") == "#008080"

  tab.double_click(in_cell("button"))
  tab.type(field, "gone.hover")
  tab.click(in_cell("delete.disabled"))
  expect tab.is_visible("Nothing was changed, because of button. There's no part named “gone”.")
  expect swatch(tab, "button") == "#008080"
}

test "typing on a cell starts a formula, and Escape leaves the cell as it was" {
  tab = open_page()
  tab.click(in_cell("button"))
  for key in ["r", "e", "d"] { tab.press(key) }
  expect tab.value(field) == "red"
  tab.press("escape")
  expect tab.count(css(".cells input")) == 0
  expect swatch(tab, "button") == "#343246"
}

test "an unfinished formula is still there after a look at the help" {
  tab = open_page()
  tab.double_click(in_cell("button"))
  tab.type(field, "mix(accent, ")
  tab.click("Help")
  tab.click("Close")
  expect tab.count(css(".cells input")) == 1 and tab.value(field) == "mix(accent, "
}

const small_theme = "accent | palette | | #0000ff\nbutton | surface | | white"

// Returns the label of the field.
fn begin_formula(tab: BrowserTab, is_in_grid: Bool, text: Str) -> Str {
  label = if is_in_grid { field } else { "Color or formula" }
  if is_in_grid { tab.double_click(in_cell("button")) } else { tab.click(in_cell("button")) }
  tab.type(label, text)
  label
}

test "either field keeps an unfinished formula while the focus is away, and it can be finished" {
  set_time_limit(120s)
  tab = open_sketch(small_theme)
  label = begin_formula(tab, each(true, false), "mix(acc")
  away = each("Export", "Add part", "Theme")
  tab.click(away)
  tab.press("escape")
  expect tab.value(label) == "mix(acc" and tab.attribute(label, "aria-invalid") == "true"
  expect tab.is_disabled("Undo")

  tab.type(label, "mix(accent, black)")
  tab.press("enter")
  expect swatch(tab, "button") == "#000080"
}

test "a formula that was left unfinished doesn't hide or undo a later change to its cell" {
  set_time_limit(120s)
  tab = open_sketch(small_theme)
  label = begin_formula(tab, false, "mix(")
  if each(true, false) {
    enter(open_page(), "button", "fade(white, 50%)")
  } else {
    tab.click("Fade")
  }

  expect tab.value(label) == "fade(#ffffff, 50%)"
  tab.type(label, "over(")
  tab.press("escape")
  tab.press("escape")
  expect swatch(tab, "button") == "#ffffff80"
}

test "an amount with two readings is refused, typed or pasted, and the cell is as it was" {
  set_time_limit(120s)
  tab = open_page()
  way = each("grid", "panel", "paste")
  if way == "paste" {
    tab.click(in_cell("button"))
    tab.paste(css(".cells [role=grid]"), "fade(ink, 0.5)")
  } else {
    _ = begin_formula(tab, way == "grid", "fade(ink, 0.5)")
    tab.press("enter")
  }

  expect tab.has_text(css(if way == "paste" { ".toast" } else { ".completions" }), "50% or 0.5%")
  for _ in 0..2 { tab.press("escape") }
  expect swatch(tab, "button") == "#343246" and tab.is_disabled("Undo")
}

test "a theme that was saved with such an amount still opens" {
  tab = open_page()
  tab.store(
    :unsent,
    "theme",
    `{"name":"Old","parts":{"a":{"group":"other","role":"text","rest":{"formula":"fade(#ffffff, 0.5%)"},"hover":{"formula":"darken(a.rest, 1%)"}}}}`,
  )
  tab.reload()
  expect tab.texts(css(".cells .formula")) == ["fade(#ffffff, 0.5%)", "darken(rest, 1%)"]
}

fn press_all(tab: BrowserTab, keys: Str) {
  for key in keys.words() { tab.press(key) }
}

fn formula_of(tab: BrowserTab, cell: Str) -> Text { tab.texts(in_cell(cell, ".formula")).join("") }

const grays = """
  gray-50  | palette | | #fafafa
  gray-100 | palette | | #eeeeee
  gray-500 | palette | | #808080
  button   | surface | | white
  """

test "a name that's edited in the middle is taken as it reads, unless another is moved to" {
  set_time_limit(120s)
  tab = open_sketch(grays)
  label = begin_formula(tab, each(true, false), "gray-100")
  press_all(tab, "left backspace backspace 5")
  expect tab.texts(css(".completions [role=option]")) == ["gray-50", "gray-500"]
  if each(false, true) {
    press_all(tab, "up enter")
    expect tab.value(label) == "gray-500"
  } else {
    tab.press("enter")
    expect formula_of(tab, "button") == "gray-50" and tab.count(css(".cells input")) == 0
  }
}

test "lighten can be changed to darken, whole or by its first letters" {
  set_time_limit(180s)
  tab = open_page()
  tab.click(in_cell("primary.hover"))
  tab.press_in("Color or formula", "home")
  press_all(tab, "delete ".repeat(7))
  press_all(tab, each("d a r k e n enter", "d a r k e n tab", "d a r enter"))
  expect tab.value("Color or formula") == "darken(rest, 4%)"
  expect swatch(tab, "primary.hover") == "#604fe2"
}

// Leaves the field holding the text, with the caret after `before` and that just typed.
fn type_up_to_caret(tab: BrowserTab, is_in_grid: Bool, before: Str, after: Str) -> Str {
  label = begin_formula(tab, is_in_grid, "")
  tab.paste(label, after)
  tab.press("home")
  tab.paste(label, before)
  expect tab.value(label) == "{before}{after}"
  label
}

// The longer name is offered first, even for the whole of the shorter one.
const inks = """
  ink-500 | palette | | #808080
  ink-50  | palette | | #fafafa | #eeeeee
  button  | surface | | white
  """

test "wherever the caret is, Enter and Tab take a valid formula as it reads" {
  set_time_limit(240s)
  tab = open_sketch(inks)
  (is_in_grid, key) = (each(true, false), each("enter", "tab"))
  for formula in ["darken(ink-50, 4%)", "ink-50.hover"] {
    for caret in 1..formula.size {
      label = type_up_to_caret(tab, is_in_grid, formula[..caret], formula[caret..])
      tab.press(key)
      expect formula_of(tab, "button") == formula and not tab.is_visible(css(".completions"))
      expect if is_in_grid {
        tab.count(css(".cells input")) == 0
      } else {
        tab.value(label) == formula
      }
    }
  }
}

test "wherever the caret is in a word, the name that's picked takes the place of just that word" {
  set_time_limit(240s)
  tab = open_sketch(inks)
  (before, word, after, picked) = each(
    ("", "ink-50", "", "ink-500"),
    ("mix(", "ink-5x", ",red)", "ink-500"),
    ("", "darker", "(ink-50, 4%)", "darken"),
  )
  for way in ["enter", "tab", "click"] {
    for caret in [2, 5] {
      label = type_up_to_caret(tab, false, "{before}{word[..caret]}", "{word[caret..]}{after}")
      if way == "click" {
        tab.click(css(".completions [role=option]", showing: picked))
      } else {
        while tab.count(css(".completions [aria-selected=true]"), showing: picked) == 0 {
          tab.press("down")
        }

        press_all(tab, "down up {way}")
      }

      expect tab.value(label) == "{before}{picked}{after}" and tab.is_focused(label)
    }
  }
}

test "Tab moves on from a formula that Enter has just tidied" {
  tab = open_sketch(small_theme)
  label = begin_formula(tab, false, "mix(white, accent)")
  tab.press("enter")
  expect not tab.is_visible(css(".completions"))
  tab.press("tab")
  expect tab.value(label) == "mix(#ffffff, accent, 50%)" and not tab.is_focused(label)
}

test "a name that was moved to is forgotten once the list is closed, or more is typed" {
  set_time_limit(120s)
  tab = open_sketch(inks)
  for keys in ["escape", "escape down", "left", "left down", "backspace 5"] {
    label = type_up_to_caret(tab, false, "ink-5", "0")
    expect tab.attribute(label, "aria-activedescendant") is none
    press_all(tab, "down {keys} enter")
    expect tab.value(label) == "ink-50"
  }
}

test "Escape closes the list over a valid formula, and a second Escape closes the field" {
  tab = open_page()
  _ = begin_formula(tab, true, "primary-text")
  press_all(tab, "home right delete r")
  expect tab.texts(css(".completions [role=option]")) == ["pressed", "primary", "primary-text"]
  press_all(tab, "down escape")
  expect not tab.is_visible(css(".completions")) and tab.value(field) == "primary-text"
  tab.press("escape")
  expect tab.count(css(".cells input")) == 0
  expect formula_of(tab, "button") == "fade(ink, 10%)" and tab.is_disabled("Undo")
}

test "moving the caret in an unfinished formula closes a list of names, but not a mistake" {
  tab = open_sketch(inks)
  for key in ["left", "home"] {
    for (text, stays) in [("mix(in", false), ("mix(zz", true)] {
      _ = begin_formula(tab, false, text)
      expect tab.is_visible(css(".completions"))
      tab.press(key)
      expect tab.is_visible(css(".completions")) == stays
    }
  }
}
