import test_tabs { css }
import ./driving { open_page, summary, swatch }

with test_tabs

test "a new target is used at once, and one that isn't a ratio is refused" {
  tab = open_page()
  tab.click("Targets")
  tab.type("Text", "4.1")
  tab.press("enter")
  expect swatch(tab, "delete-text") == "#ffffff 4.14"
  expect summary(tab) == "69 of 71 pairs pass, 1 look-alike"

  tab.type("Text", "45")
  tab.press("enter")
  expect tab.is_visible("Give a ratio from 1 to 21. It's still 4.10.")
  tab.click("WCAG AAA")
  expect ["Text", "Large text", "Icons and edges"].map(field => tab.value(field))
    == ["7.00", "4.50", "3.00"]
  expect swatch(tab, "primary-text.pressed") == "#ffffff 6.18 fails"
}

test "each field sets its own target" {
  tab = open_page()
  tab.click("Targets")
  for (field, ratio) in [
    ("Large text", "3.5"), ("Icons and edges", "5.1"), ("Anything disabled", "3.32"),
  ] {
    tab.type(field, ratio)
    tab.press("enter")
  }

  expect ["Text", "Large text"].map(field => tab.value(field)) == ["4.50", "3.50"]
  expect swatch(tab, "field-edge") == "#8f8cad 5.09 fails"
  expect swatch(tab, "button-text.disabled") == "#777587 3.31 fails"
}

test "the slider sets how close two states may be" {
  tab = open_page()
  tab.click("Targets")
  tab.type(css("input[type=range]"), "4")
  expect summary(tab) == "66 of 71 pairs pass"
  expect tab.has_text(css("aside"), "States look alike within 0.4")
}
