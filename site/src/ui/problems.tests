import test_tabs { css }
import ./driving { enter, open_page, open_problems, summary }

with test_tabs

test "the list has each failing pair and look-alike, and leads to their cells" {
  tab = open_page()
  expect summary(tab) == "66 of 71 pairs pass, 1 look-alike"
  open_problems(tab)
  expect tab.texts(css("[role=tab] .badge")) == ["6"]
  expect tab.texts(css(".failure .cell-link")) == [
    "primary-text.hover", "delete-text", "row-detail.hover", "row-detail.pressed",
    "row-detail.selected",
  ]
  expect tab.texts(css(".failure small")) == List.filled(5, Text("needs 4.50"))
  expect tab.texts(css(".twins .cell-link")) == ["row.hover", "row.pressed"]
  tab.click(css(".cell-link", text: "row.pressed"))
  expect tab.texts(css("aside h2")) == ["row Pressed"]
  expect tab.texts(css(".finding")) == ["Looks like Hovered."]
}

test "a loop is spelled out, and the pairs that it blocks don't count as passing" {
  tab = open_page()
  enter(tab, "button", "pressed")
  enter(tab, "button.pressed", "hover")
  enter(tab, "button.hover", "rest")
  open_problems(tab)
  expect tab.texts(css(".loop > *")).join(" ")
    == "button derives from button.pressed derives from button.hover derives from button"
  expect tab.texts(css(".unmeasured .cell-link"))
    == ["button-text", "button-text.hover", "button-text.pressed", "button-text.disabled"]
  expect summary(tab) == "62 of 71 pairs pass, 1 look-alike, 1 loop"
}
