import json
import ./generated { any_theme }
import ./helpers { at }
import ./samples

test "a theme that was saved before there were variants opens as one, named default" (seed: u64) {
  theme = each(any_theme(seed), samples.dusk)
  family = json.decode<Family>(json.encode(theme))
  expect family.variants.map(variant => variant.name) == ["default"]
  expect family.theme(0) == theme and family.parts.keys() == theme.parts.keys()
  expect json.decode<Family>(json.encode(family)) == family
}

fn file_with(variants: Str, rest: Str = "\{}") -> Text {
  parts = `{"a":{"group":"other","role":"text","rest":` + rest + "}}"
  `{"stet_version":2,"name":"x","parts":` + parts + `,"variants":[` + variants + "]}"
}

test "a variant's own formula may be blank, which isn't the same as having none" {
  variants = `{"name":"day"},{"name":"night","own":{"a":null,"a.hover":"#000000"},"locks":["a"]}`
  family = json.decode<Family>(file_with(variants, rest: `{"formula":"#ffffff"}`))
  rows = family.themes()
    .map(theme => [at("a"), at("a.hover")].map(cell => edits.formula_text(theme, cell)))
  expect rows == [["#ffffff", ""], ["", "#000000"]]
  expect family.themes().map(theme => theme.is_locked(at("a"))) == [false, true]
  expect json.decode<Family>(json.encode(family)) == family
}

test "a file that was edited by hand is refused if it breaks a rule of variants" {
  file = each(
    file_with(""),
    file_with(`{"name":"a"},{"name":"b"},{"name":"c"},{"name":"d"},{"name":"e"}`),
    file_with(`{"name":"day"},{"name":"day"}`),
    file_with(`{"name":"a\"] {"}`),
    file_with(`{"name":"day","own":{"a":"#000000"}}`),
    file_with(`{"name":"day"},{"name":"night","own":{"b":null}}`),
    file_with(`{"name":"day","locks":["b.hover"]}`),
    file_with(`{"name":"day"}`, rest: `{"is_locked":true}`),
  )
  expect json.decode<Family>(file) fails json.Error { .. }
}
