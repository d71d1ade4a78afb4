import json
import ./generated { any_theme }
import ./helpers { at, dark_and_light, file_with, names }
import ./painting { Painting }
import ./samples
import ./search
import ./sketch { sketch }

test "a theme that was saved before there were variants opens as one, named default" (seed: u64) {
  theme = each(any_theme(seed), samples.dusk)
  family = json.decode<Family>(json.encode(theme))
  expect family.names() == ["default"]
  expect family.theme(0) == theme and family.parts.keys() == theme.parts.keys()
  expect json.decode<Family>(json.encode(family)) == family
}

test "a variant's own formula may be blank, which isn't the same as having none" {
  variants = `{"name":"day"},{"name":"night","own":{"a":null,"a.hover":"#000000"},"locks":["a"]}`
  family = json.decode<Family>(file_with(variants, rest: `{"formula":"#ffffff"}`))
  rows = family.themes()
    .map(theme => [at("a"), at("a.hover")].map(cell => edits.formula_text(theme, cell)))
  expect rows == [["#ffffff", ""], ["", "#000000"]]
  expect family.themes().map(theme => theme.is_locked(at("a"))) == [false, true]
  expect json.decode<Family>(json.encode(family)) == family
}

test "a file that was edited by hand is refused if it breaks a rule of variants" {
  file = each(
    file_with(""),
    file_with(`{"name":"a"},{"name":"b"},{"name":"c"},{"name":"d"},{"name":"e"}`),
    file_with(`{"name":"day"},{"name":"day"}`),
    file_with(`{"name":"a\"] {"}`),
    file_with(`{"name":"day","own":{"a":"#000000"}}`),
    file_with(`{"name":"day"},{"name":"night","own":{"b":null}}`),
    file_with(`{"name":"day","locks":["b.hover"]}`),
    file_with(`{"name":"day"}`, rest: `{"is_locked":true}`),
  )
  expect json.decode<Family>(file) fails json.Error { .. }
}

fn owned(family: Family, position: Size) -> Text {
  names(family.theme(position).addresses().filter(cell => family.is_own(position, cell)))
}

test "a new variant is its source over again, and owns its palette" {
  family = dark_and_light()
  expect family.themes() == [samples.dusk, Theme { ..samples.linen, name: "Dusk" }]
  expect owned(family, 0) == ""
  expect owned(family, 1) == "accent base ink muted on-accent wallpaper danger success warning"
}

const card = """
  ink  | palette |      | black
  page | surface |      | white | gray
  note | text    | page | ink
  """

test "a source's parts may be in any order and group, and its blank can replace a shared formula" {
  var family = Family(sketch("Card", card))
  family.add_variant(
    "other",
    sketch("", "Lists\nnote | text | page | ink | red\npage | surface | | white\nink | palette |"),
  )
  expect owned(family, 1) == "ink page.hover note.hover"
  expect names(family.theme(1).used_cells()) == "ink page note note.hover"
  expect family.theme(1).parts["note"].group == :other
}

test "a source with other parts, roles or surfaces is refused, and the part is named" {
  var family = Family(sketch("Card", card)), source = sketch("Card", card)
  wanted = match each(0..5) {
    0 => {
      source.parts.swap_remove("ink")
      "That theme has no part named “ink”, and yours does."
    }
    1 => {
      source.parts["extra"] = Part { group: :other, role: :text }
      "That theme has a part named “extra”, and yours doesn't."
    }
    2 => {
      source.parts["note"].role = :large_text
      "In that theme, “note” is another kind of part."
    }
    3 => {
      source.parts["note"].rest.surface = Surface { part: "page", state: :hover }
      "In that theme, “note” doesn't sit on the same surfaces."
    }
    else => {
      source.parts["page"].disabled.surface = Surface { part: "ink" }
      "In that theme, “page” doesn't sit on the same surfaces."
    }
  }

  expect family.add_variant("other", source) fails Mistake { message: wanted }
  expect family == Family(sketch("Card", card))
}

test "a name can't be used twice, and there's no fifth variant" {
  var family = dark_and_light()
  taken = Mistake { message: "There's a variant named “dark” already." }
  expect family.add_variant("dark", samples.dusk) fails Mistake { message: taken.message }
  expect family.rename_variant(1, "dark") fails Mistake { message: taken.message }
  family.rename_variant(0, "dark")
  expect family == dark_and_light()

  for name in [Name("third"), Name("fourth")] { family.add_variant(name, samples.dusk) }
  expect family.add_variant("fifth", samples.dusk) fails Mistake { .. }
  expect family.names() == ["dark", "light", "third", "fourth"]
}

test "a repair's cells become its variant's own, and are shared again once that's alone" {
  var family = dark_and_light()
  repair = search.repair_all(Painting(samples.dusk)) else panic("no repair")
  expect not family.apply(1, repair) and family == dark_and_light()
  expect family.apply(0, repair) and owned(family, 0) == "delete accent muted"
  expect family.themes() == [repair.draft.after.theme, dark_and_light().theme(1)]

  family.remove_variant(1)
  expect family.themes() == [repair.draft.after.theme] and owned(family, 0) == ""
}

test "a shared formula that no variant is using still counts as needing its parts" {
  var family = dark_and_light()
  for position in 0..2 {
    family.set_own(position, at("delete"), true)
    family.set_formula(position, at("delete"), none)
  }

  expect family.dependents("danger") == ["delete", "close"]
  family.rename_part("danger", "alarm")
  family.set_own(1, at("delete"), false)
  expect edits.formula_text(family.theme(1), at("delete")) == "alarm"
}
