import test_tabs { css }
import ./driving { enter, in_cell, open_page, open_sketch }

with test_tabs

test "the inspector gives a cell's contrast, and each layer that it was measured through" {
  tab = open_page()
  tab.click(in_cell("button-text.disabled"))
  expect tab.texts(css("aside h2")) == ["button-text Disabled"]
  expect tab.texts(css(".contrast p > *")) == ["3.31 : 1", "Meets its target of 2.00"]
  expect tab.texts(css(".layers .cell-link"))
    == ["button-text.disabled", "button.disabled", "window", "desktop"]
  expect tab.texts(css(".layers .opacity")) == ["40%", "4%", "92%", "100%"]
  expect tab.texts(css(".layers .blend")) == ["→ #777587", "→ #27253a", "→ #1f1d32", "→ #4b3a80"]
}

test "a link leads to its cell, even one that a search has hidden" {
  tab = open_page()
  tab.type("Find a part or a formula", "delete")
  tab.click(in_cell("delete"))
  expect tab.texts(css("[aria-label='Used by'] button"))
    == ["delete.hover", "delete.pressed", "delete.disabled"]
  tab.click(css("[aria-label='Derives from'] button"))
  expect tab.texts(css("aside h2")) == ["danger Rest"]
  expect tab.value("Find a part or a formula") == ""
}

test "a circular reference is named, and what depends on it says why it has no color" {
  tab = open_page()
  enter(tab, "primary", "mix(delete, hover)")
  tab.click(in_cell("primary.hover"))
  expect tab.texts(css(".finding")) == ["Circular reference: primary → primary.hover → primary"]
  tab.click(in_cell("primary.pressed"))
  expect tab.texts(css(".finding")) == ["It derives from primary, which has no color."]
  tab.click(in_cell("primary-text"))
  expect tab.texts(css(".finding")) == ["It sits on primary, which has no color."]
}

test "contrast isn't guessed when nothing opaque is underneath" {
  tab = open_page()
  enter(tab, "desktop", "transparent")
  tab.click(in_cell("caption"))
  expect tab.texts(css(".finding"))
    == ["Every layer under it is translucent, so its real background isn't known."]
}

test "a link opens the folded group that its cell is in" {
  tab = open_page()
  tab.click(css(".table-group button", text: "Buttons 6"))
  expect tab.count(in_cell("primary")) == 0
  tab.click(css("[data-part=primary-text]"))
  expect tab.attribute(css(".cell.current"), "id") == "cell-primary-text_rest"
}

test "Lock can be turned on and off again" {
  tab = open_page()
  tab.click(in_cell("button"))
  tab.click("Lock")
  expect tab.attribute("Lock", "aria-pressed") == "true"
  tab.click("Lock")
  expect tab.attribute("Lock", "aria-pressed") == "false"
  expect tab.count(in_cell("button", "[aria-label=Locked]")) == 0
}

test "the panel says that Rest's lock holds a state, for as long as it does" {
  tab = open_sketch("button | surface | | #ffffff | #dddddd\nlabel | text | button | !#767676")
  note = "Rest's lock holds this state, since it has no formula."
  for cell in ["label", "button.pressed", "label.pressed", "label.hover"] {
    tab.click(in_cell(cell))
    expect tab.is_visible(note) == cell.starts_with("label.")
  }

  expect tab.attribute("Lock", "aria-pressed") == "false"
  tab.click("Darken")
  expect not tab.is_visible(note)
}
