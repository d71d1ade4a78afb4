// Writes the colors of all a theme's variants in one file. Each variant is given every name, since
// in CSS a name that one left out would have another's color.
import ./address { Address, Name }
import ./export { Format, token_name }
import ./family { Family }
import ./hex { hex }
import ./painting { Painting }

// What a name in the file stands for: a cell's swatch, or its layer.
pub data Label { cell: Address, is_layer: Bool }

// It has no value if the cell has no color in that variant.
pub data Entry { label: Label, value: Text? }

// `left_out` has the cells with no color here, that are in use here or that another variant
// exports.
pub data Section { variant: Name, entries: List<Entry>, left_out: List<Address> }

pub fn sections(family: Family, with_layers: Bool) -> List<Section> {
  paintings = family.themes().map(theme => Painting(theme))
  labels = labels_of(paintings, with_layers)
  List.filled_by(
    paintings.size,
    position => section(family.variants[position].name, paintings[position], labels),
  )
}

// All that any variant exports by itself, in the same order.
fn labels_of(paintings: [Painting], with_layers: Bool) -> List<Label> {
  require paintings.size > 0

  tokens = paintings.flat_map(painting => export.tokens(painting, with_layers))
  exported = Set.of(tokens.map(token => Label { cell: token.cell, is_layer: token.is_layer }))
  paintings[0].theme.addresses()
    .flat_map(cell => [Label { cell, is_layer: false }, Label { cell, is_layer: true }])
    .filter(label => exported.has(label))
}

fn section(variant: Name, painting: Painting, labels: [Label]) -> Section {
  colorless = painting.theme.addresses().filter(cell => not painting.blended.has(cell))
  Section {
    variant,
    entries: labels.map(label => Entry { label, value: value_of(label, painting) }),
    left_out: colorless.filter(
      cell => painting.theme.is_used(cell) or labels.has(Label { cell, is_layer: false })
    ),
  }
}

// A cell whose swatch has no color has no layer either.
fn value_of(label: Label, painting: Painting) -> Text? {
  blended = try painting.blended.get(label.cell)
  hex(if label.is_layer { painting.own[label.cell] } else { blended })
}

fn Entry.name(self) -> Text { token_name(@label.cell, @label.is_layer) }

// The names that have a color here, each with its value.
pub fn Section.colors(self) -> List<(Text, Text)> {
  @entries.filter_map(entry => (entry.name(), try entry.value))
}

// A variant's name is like a part's, so it needs no escaping and has no two hyphens in a row.
pub fn write(all: [Section], format: Format) -> Text {
  match format {
    :css => ":root, {all.map(found => css_block(found)).join("\n")}"
    :scss => all.map(found => sass_lines(found)).join("")
    :json => "\{\n{all.map(found => json_member(found)).join(",\n")}\n}\n"
  }
}

fn css_block(found: Section) -> Text {
  lines = found.entries.map(entry => "  --{entry.name()}: {entry.value else "initial"};\n")
  "[data-theme=\"{found.variant}\"] \{\n{lines.join("")}}\n"
}

fn sass_lines(found: Section) -> Text {
  found.colors().map(((name, value)) => "${found.variant}--{name}: {value};\n").join("")
}

fn json_member(found: Section) -> Text {
  lines = found.colors().map(((name, value)) => "\n    \"{name}\": \"{value}\"")
  "  \"{found.variant}\": \{{lines.join(",")}\n  }"
}
