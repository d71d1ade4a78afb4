import test_tabs { css }
import ./driving { enter, open_page, open_problems, summary, swatch }

with test_tabs

test "the list has each failing pair and look-alike, and leads to their cells" {
  tab = open_page()
  expect summary(tab) == "66 of 71 pairs pass, 1 look-alike"
  open_problems(tab)
  expect tab.texts(css("[role=tab] .badge")) == ["6"]
  expect tab.texts(css(".failure .cell-link")) == [
    "primary-text.hover", "delete-text", "row-detail.hover", "row-detail.pressed",
    "row-detail.selected",
  ]
  expect tab.texts(css(".failure small")) == List.filled(5, Text("needs 4.50"))
  expect tab.texts(css(".twins .cell-link")) == ["row.hover", "row.pressed"]
  tab.click(css(".cell-link", text: "row.pressed"))
  expect tab.texts(css("aside h2")) == ["row Pressed"]
  expect tab.texts(css(".finding")) == ["Looks like Hovered."]
}

test "a loop is spelled out, and the pairs that it blocks don't count as passing" {
  tab = open_page()
  enter(tab, "button", "pressed")
  enter(tab, "button.pressed", "hover")
  enter(tab, "button.hover", "rest")
  open_problems(tab)
  expect tab.texts(css(".loop > *")).join(" ")
    == "button derives from button.pressed derives from button.hover derives from button"
  expect tab.texts(css(".unmeasured .cell-link"))
    == ["button-text", "button-text.hover", "button-text.pressed", "button-text.disabled"]
  expect summary(tab) == "62 of 71 pairs pass, 1 look-alike, 1 loop"
}

test "Repair all mends every failure as one step, and keeps the locked colors" {
  tab = open_page()
  tab.click("Repair all")
  expect tab.texts(css(".step :is(b, small)"))
    == ["accent", "was #6a5cf0", "delete", "was danger", "muted", "was #8f8cad"]
  expect tab.count(css(".effect.success")) == 5
  tab.click("Apply repair")
  expect summary(tab) == "71 of 71 pairs pass, 1 look-alike"
  expect not tab.is_visible("Repair all")
  enter(tab, "row.pressed", "fade(black, 30%)")
  open_problems(tab)
  expect tab.is_visible("No pair misses its target, and no two states look alike.")

  tab.type("Find a part or a formula", "palette")
  expect ["on-accent", "wallpaper", "danger"].map(cell => swatch(tab, cell))
    == ["#ffffff", "#4b3a80", "#dc4560"]
  for _ in 0..2 { tab.click("Undo") }
  expect summary(tab) == "66 of 71 pairs pass, 1 look-alike"
}

test "Repair all says how many pairs are beyond it" {
  tab = open_page()
  enter(tab, "button-text.hover", "#403e52")
  tab.click("Repair all")
  expect tab.is_visible("No safe repair was found for 1 pair.")
}
