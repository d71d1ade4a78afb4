// The file that a theme is saved as and opened from, formulas and all.
import json
import ./family { Family }
import ./mistake { Mistake }
import ./theme { Theme }

pub fn write(family: Family) -> Text { json.pretty(json.encode(family)) }

// A key that the page doesn't know is refused, or what it holds would be lost. Unlike
// `decode_strict`, this still takes a null for a key that may be left out, and 450.0 for 450.
pub fn read(text: Str) -> Family {
  json.decode_known<Family>(
    text,
    :known,
    accepts_quoted_numbers: false,
    accepts_null_as_empty: true,
  ) catch stop {
    problem = if stray_cell(text) is some(key) {
      "\"{key}\" isn't a cell of any part"
    } else {
      stop.error.public_message()
    }

    fail Mistake { message: "That isn't a theme file from this page: {problem}" }
  }
}

// A file that a new variant is to be copied from.
pub fn read_lone_variant(text: Str) -> Theme {
  family = read(text)
  if family.variants.size > 1 {
    fail Mistake { message: "That file has {family.variants.size} variants, and needs just one." }
  }

  family.theme(0)
}

// The key of an own formula whose part is missing. The reader would only say that a rule is broken.
fn stray_cell(text: Str) -> Text? {
  file = json.parse(text) catch _ { return none }
  _ = try file.at("parts").as_object()
  for variant in try file.at("variants").as_list() {
    for own in variant.at("own").as_object() else json.no_members {
      if file.at("parts").get(own.name.cut('.').0) is none { return own.name }
    }
  }

  none
}
