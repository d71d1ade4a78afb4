// Writes the colors of all a theme's variants in one file. Each variant is given every name, since
// in CSS a name that one left out would have another's color.
import ./address { Address, Name }
import ./export { Format, Token, token_name }
import ./hex { hex, spells }
import ./painting { Painting }
import ./theme { Theme }

// What a name in the file stands for: a cell's swatch, or its layer.
pub data Label { cell: Address, is_layer: Bool }

// It has no value if the cell has no color in that variant.
pub data Entry { label: Label, value: Text? }

// `left_out` has the cells with no color here, that are in use here or that another variant
// exports.
pub data Section { variant: Name, entries: List<Entry>, left_out: List<Address> }

// The paintings are those of the variants with these names, so they all have the same parts.
pub fn sections(names: [Name], paintings: [Painting], with_layers: Bool) -> List<Section> {
  require names.size == paintings.size, paintings.size > 0

  claim result.size == paintings.size
  claim every position, found in result {
    found.variant == names[position] and is_faithful(found, paintings[position])
  }

  // Whatever one variant exports by itself is given for every variant, so none can show through.
  claim every painting in paintings {
    every token in export.tokens(painting, with_layers) {
      if paintings[0].theme.parts.has(token.cell.part) {
        every found in result { found.gives(label_of(token)) }
      }
    }
  }

  // A state that had no layer would be taken to have its Rest's, whichever variant that came from.
  claim every found in result {
    every entry in found.entries {
      cell = entry.label.cell
      if found.gives(Label { cell: Address { ..cell, state: :rest }, is_layer: true }) {
        found.gives(Label { cell, is_layer: true })
      }
    }
  }

  labels = labels_of(paintings, with_layers)
  List.filled_by(paintings.size, position => section(names[position], paintings[position], labels))
}

spec fn Section.gives(self, label: Label) -> Bool {
  any entry in @entries { entry.label == label }
}

// Each value spells this variant's color. There's none just where the cell's swatch has none.
spec fn is_faithful(found: Section, painting: Painting) -> Bool {
  every entry in found.entries {
    cell = entry.label.cell
    wanted = if entry.label.is_layer { painting.own.get(cell) } else { painting.blended.get(cell) }
    (entry.value is none) == (not painting.blended.has(cell))
      and if entry.value is some(value) { wanted is some(color) and spells(value, color) }
  }
}

// All that any variant exports by itself, in the same order. One variant may export a state and
// another its Rest's layer, and the state then needs a layer too.
fn labels_of(paintings: [Painting], with_layers: Bool) -> List<Label> {
  require paintings.size > 0

  claim every painting in paintings {
    every token in export.tokens(painting, with_layers) {
      if paintings[0].theme.parts.has(token.cell.part) { result.has(label_of(token)) }
    }
  }

  claim every label in result {
    if result.has(Label { cell: Address { ..label.cell, state: :rest }, is_layer: true }) {
      result.has(Label { ..label, is_layer: true })
    }
  }

  var exported = Set<Label>()
  for at, painting in paintings {
    invariant every done in paintings[..at] {
      every token in export.tokens(done, with_layers) { exported.has(label_of(token)) }
    }

    for token in export.tokens(painting, with_layers) { exported.add(label_of(token)) }
  }

  every_label(paintings[0].theme)
    .filter(label => exported.has(label) or is_in_layered_row(label.cell, exported))
}

// Whether the cell's swatch is exported, and so is its Rest's layer.
fn is_in_layered_row(cell: Address, exported: Set<Label>) -> Bool {
  exported.has(Label { cell, is_layer: false })
    and exported.has(Label { cell: Address { ..cell, state: :rest }, is_layer: true })
}

fn every_label(theme: Theme) -> List<Label> {
  claim every label: Label { result.has(label) == theme.parts.has(label.cell.part) }

  var labels = List<Label>()
  cells = theme.addresses()
  for at, cell in cells {
    invariant every label: Label { labels.has(label) == cells[..at].has(label.cell) }

    labels.push(Label { cell, is_layer: false })
    labels.push(Label { cell, is_layer: true })
  }

  labels
}

fn label_of(token: Token) -> Label { Label { cell: token.cell, is_layer: token.is_layer } }

fn section(variant: Name, painting: Painting, labels: [Label]) -> Section {
  claim every label in labels { result.gives(label) }
  claim every entry in result.entries { labels.has(entry.label) }

  colorless = painting.theme.addresses().filter(cell => not painting.blended.has(cell))
  Section {
    variant,
    entries: labels.map(label => Entry { label, value: value_of(label, painting) }),
    left_out: colorless.filter(
      cell => painting.theme.is_used(cell) or labels.has(Label { cell, is_layer: false })
    ),
  }
}

// A cell whose swatch has no color has no layer either.
fn value_of(label: Label, painting: Painting) -> Text? {
  blended = try painting.blended.get(label.cell)
  hex(if label.is_layer { painting.own[label.cell] } else { blended })
}

fn Entry.name(self) -> Text { token_name(@label.cell, @label.is_layer) }

// The names that have a color here, each with its value.
pub fn Section.colors(self) -> List<(Text, Text)> {
  @entries.filter_map(entry => (entry.name(), try entry.value))
}

// A variant's name is like a part's, so it needs no escaping and has no two hyphens in a row.
pub fn write(all: [Section], format: Format) -> Text {
  match format {
    :css => ":root, {all.map(found => css_block(found)).join("\n")}"
    :scss => all.map(found => sass_lines(found)).join("")
    :json => "\{\n{all.map(found => json_member(found)).join(",\n")}\n}\n"
  }
}

fn css_block(found: Section) -> Text {
  lines = found.entries.map(entry => "  --{entry.name()}: {entry.value else "initial"};\n")
  "[data-theme=\"{found.variant}\"] \{\n{lines.join("")}}\n"
}

fn sass_lines(found: Section) -> Text {
  found.colors().map(((name, value)) => "${found.variant}--{name}: {value};\n").join("")
}

fn json_member(found: Section) -> Text {
  lines = found.colors().map(((name, value)) => "\n    \"{name}\": \"{value}\"")
  "  \"{found.variant}\": \{{lines.join(",")}\n  }"
}
