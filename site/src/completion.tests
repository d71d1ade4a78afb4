import ./helpers { at }
import ./samples

fn offered(before: Str, after: Str = "") -> List<Text> {
  completions(samples.dusk, at("link.hover"), Typing { before, after })
    .map(completion => completion.word)
}

test "functions, parts and states are offered by their first letters" {
  expect offered("Li") == ["lighten(", "link"]
  expect offered("mix(rest,pr") == ["pressed", "primary", "primary-text"]
  expect offered("fade( row.h") == ["row.hover"]
}

test "nothing is offered for no word, a whole word, or the cell itself" {
  expect offered(each("", "mix(", "row", "red", "#abc", "hov", "é")).is_empty()
}

test "a part is offered in the state that follows the caret, so that picking it keeps that" {
  expect offered("del", after: each(".hover", "ary.Hover, 4%)"))
    == ["delete.hover", "delete-text.hover"]
  expect offered("del", after: each(".rest", ".hov", ", row.hover)")) == ["delete", "delete-text"]
}

// A bar stands for the caret.
fn picking(word: Str, marked: Str) -> Text {
  done = Typing(marked.replace("|", ""), marked.cut('|').0.size).completed(Completion { word })
  "{done.before}|{done.after}"
}

test "a pick replaces the whole word, and a function has just one bracket" {
  expect picking("success", "mix(é, s|ux.hover)") == "mix(é, success|)"
  expect picking("darken(", each("dar|(rest)", "d|ken(rest)", "dar| (rest)")) == "darken(|rest)"
  expect picking("darken(", "mix(dar|, fade(rest") == "mix(darken(|, fade(rest"
  expect picking("darken(", "dar| rest") == "darken(| rest"
}
