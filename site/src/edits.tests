import json
import ./generated { any_theme, part_count }
import ./painting { Painting }
import ./plain
import ./samples

fn name_or_reason(text: Str) -> Text {
  read_name(samples.dusk, text, "link") catch mistake { return mistake.message }
}

test "a name is tidied, and refused if it's taken or can't be used in a formula" {
  expect name_or_reason("  Tool  Tip ") == "tool-tip" and name_or_reason("link") == "link"
  expect name_or_reason("Row") == "There's a part named “row” already."
  expect name_or_reason("hover") == "“hover” is the name of a state."
  expect name_or_reason(each("", "2nd", "a.b", "a--b")).starts_with("Use up to 40 letters")
}

test "renaming any part changes no color and no order" {
  before = Painting(samples.dusk)
  position = each(0..samples.dusk.parts.size)
  var theme = copy samples.dusk
  rename_part(edit theme, theme.parts.keys()[position], "tomato")
  after = Painting(theme)
  expect theme.parts.keys()[position] == "tomato"
  expect theme.addresses().map(cell => after.blended[cell])
    == before.theme.addresses().map(cell => before.blended[cell])
}

test "renaming a part keeps every color, background and lock of a generated theme" (seed: u64) {
  before = any_theme(seed)
  var after = copy before
  rename_part(edit after, before.parts.keys()[each(0..part_count)], "renamed")
  for at, cell in plain.cells(before) {
    moved = plain.cells(after)[at]
    expect plain.own(after, moved) == plain.own(before, cell)
    expect plain.background(after, moved) == plain.background(before, cell)
    expect plain.is_locked(after, moved) == plain.is_locked(before, cell)
  }
}

test "a part's dependents are the model's, whichever of their states needs it" (seed: u64) {
  before = any_theme(seed)
  name = before.parts.keys()[each(0..part_count)]
  needing = plain.cells(before).filter(
    cell => (plain.needs(before, cell, false) + plain.needs(before, cell, true)).any(
      other => other.part == name
    )
  )
  expect dependents(before, name) == before.parts.keys()
    .filter(other => other != name and needing.any(cell => cell.part == other))
}

test "a part's dependents are those that read it or sit on it" {
  expect dependents(samples.dusk, "danger") == ["delete", "close"]
  expect dependents(samples.dusk, "row") == ["row-text", "row-detail"]
  expect dependents(samples.dusk, "link").is_empty()
}

test "a generated theme reads back from its file" (seed: u64) {
  expect json.decode<Theme>(json.encode(any_theme(seed))) == any_theme(seed)
}

test "a theme reads back from its file" {
  theme = each(samples.dusk, samples.linen)
  back = json.decode<Theme>(json.encode(theme))
  expect back == theme and back.parts.keys() == theme.parts.keys()
}
