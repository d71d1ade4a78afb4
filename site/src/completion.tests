import ./helpers { at }
import ./samples

fn offered(before_caret: Str) -> List<Text> {
  completions(samples.dusk, at("link.hover"), before_caret).map(completion => completion.word)
}

test "functions, parts and states are offered by their first letters" {
  expect offered("Li") == ["lighten(", "link"]
  expect offered("mix(rest,pr") == ["pressed", "primary", "primary-text"]
  expect offered("fade( row.h") == ["row.hover"]
}

test "nothing is offered for no word, a whole word, or the cell itself" {
  expect offered(each("", "mix(", "row", "red", "#abc", "hov", "é")).is_empty()
}
