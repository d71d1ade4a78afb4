import colors { Color }
import json
import ./address { Address, Name, State }
import ./export { Format }
import ./family { Family }
import ./hex { hex }
import ./painting { Painting }
import ./samples
import ./sketch { sketch }

// Reads an address such as "button" or "button.hover".
pub fn at(text: Str) -> Address {
  (part, state) = text.cut('.')
  Address {
    part: Name(part),
    state: State.from_name(state else "rest") else panic("no such state"),
  }
}

pub fn paint(text: Str) -> Painting { Painting(sketch("Test", text)) }

// Repair all darkens the ink for the icon, and then the card for the label. The mark passes, and
// still does on the darker card, but only with the darker ink.
pub const leaning: Str = """
  ink   | palette |       | #333333
  panel | surface |       | !#666666
  card  | surface |       | #808080
  icon  | graphic | panel | ink
  label | text    | card  | !white
  mark  | graphic | card  | ink
  """

// Repair all darkens the gold for the hint. That makes the pale note vivid, and the next step
// lightens it again.
pub const gold: Str = """
  gold  | palette |       | #a39500
  page  | surface |       | !white
  panel | surface |       | !#757575
  hint  | text    | page  | gold
  note  | text    | panel | lighten(gold, 32%)
  """

pub fn dark_and_light() -> Family {
  var family = Family(samples.dusk)
  family.rename_variant(0, "dark")
  family.add_variant("light", samples.linen)
  family
}

// A theme file with these variants and one part, `a`, whose Rest is as given.
pub fn file_with(variants: Str, rest: Str = "\{}") -> Text {
  parts = `{"a":{"group":"other","role":"surface","rest":` + rest + "}}"
  `{"stet_version":2,"name":"T","parts":` + parts + `,"variants":[` + variants + "]}"
}

pub fn shown(color: Color?) -> Text { color.map(found => hex(found)) else "none" }

pub fn names(cells: [Address]) -> Text { cells.map(cell => "{cell}").join(" ") }

// The names and values in an exported file, in order. It panics if the file has anything else.
pub fn read_export(file: Str, format: Format) -> List<(Text, Text)> {
  match format {
    :css => inside(file, ":root \{\n", "}\n").lines().map(line => entry(inside(line, "  --", ";")))
    :scss => file.lines().map(line => entry(inside(line, "$", ";")))
    :json => (json.decode<Map<Text, Text>>(file) catch _ { panic("not JSON") }).into_list()
  }
}

// The same, for one variant in a file of them all.
pub fn read_joint_export(file: Str, format: Format, variant: Str) -> List<(Text, Text)> {
  match format {
    :css => {
      rest = file.cut_text("[data-theme=\"{variant}\"]").1 else panic("no such block")
      read_export(":root{rest.cut('}').0}}\n", :css)
    }
    :scss => read_export(file, :scss)
      .filter_map(((name, value)) => (Text(try name.strip_prefix("{variant}--")), value))
    :json => {
      all = json.decode<Map<Text, Map<Text, Text>>>(file) catch _ { panic("not JSON") }
      all[variant].map((name, value) => (name, value))
    }
  }
}

fn inside(text: Str, start: Str, end: Str) -> Text {
  text.strip_prefix(start)?.strip_suffix(end) else panic("not a line of the format")
}

fn entry(line: Str) -> (Text, Text) {
  (name, value) = line.cut_text(": ")
  (name, value else panic("no value"))
}
