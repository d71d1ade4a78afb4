import json
import ./painting { Painting }
import ./samples

fn name_or_reason(text: Str) -> Text {
  read_name(samples.dusk, text, "link") catch mistake { return mistake.message }
}

test "a name is tidied, and refused if it's taken or can't be used in a formula" {
  expect name_or_reason("  Tool  Tip ") == "tool-tip" and name_or_reason("link") == "link"
  expect name_or_reason("Row") == "There's a part named “row” already."
  expect name_or_reason("hover") == "“hover” is the name of a state."
  expect name_or_reason(each("", "2nd", "a.b", "a--b")).starts_with("Use up to 40 letters")
}

test "renaming any part changes no color and no order" {
  before = Painting(samples.dusk)
  position = each(0..samples.dusk.parts.size)
  var theme = copy samples.dusk
  rename_part(edit theme, theme.parts.keys()[position], "tomato")
  after = Painting(theme)
  expect theme.parts.keys()[position] == "tomato"
  expect theme.addresses().map(cell => after.blended[cell])
    == before.theme.addresses().map(cell => before.blended[cell])
}

test "a part's dependents are those that read it or sit on it" {
  expect dependents(samples.dusk, "danger") == ["delete", "close"]
  expect dependents(samples.dusk, "row") == ["row-text", "row-detail"]
  expect dependents(samples.dusk, "link").is_empty()
}

test "a theme reads back from its file" {
  theme = each(samples.dusk, samples.linen)
  back = json.decode<Theme>(json.encode(theme))
  expect back == theme and back.parts.keys() == theme.parts.keys()
}
