// Writes the colors of all a theme's variants in one file. Each variant is given every name, since
// in CSS a name that one left out would have another's color.
import ./address { Address, Name }
import ./export { Format, Token, gives, has_layers_like_rest, is_faithful, needs_layer }
import ./painting { Painting }

// `left_out` has the cells with no color here, that are in use here or that another variant
// exports.
pub data Section { variant: Name, tokens: List<Token>, left_out: List<Address> }

// The paintings are those of the variants with these names, so they all have the same parts.
pub fn sections(names: [Name], paintings: [Painting], with_layers: Bool) -> List<Section> {
  require names.size == paintings.size, paintings.size > 0

  claim result.size == paintings.size
  claim every position, found in result {
    found.variant == names[position]
      and every token in found.tokens { is_faithful(token, paintings[position]) }
  }

  // Whatever one variant exports by itself is given for every variant, so none can show through.
  claim every painting in paintings {
    every token in export.tokens(painting, with_layers) {
      if paintings[0].theme.parts.has(token.cell.part) {
        every found in result { gives(found.tokens, token.cell, token.is_layer) }
      }
    }
  }

  claim every found in result { has_layers_like_rest(found.tokens) }

  exported = Set.of(paintings.flat_map(painting => export.exported_cells(painting)))
  cells = paintings[0].theme.addresses().filter(cell => exported.has(cell))

  // One variant may export a state and another its Rest's layer, and the state then has one too.
  layered = Set.of(cells.filter(cell => with_layers and paintings.any(it => needs_layer(it, cell))))
  prove every painting in paintings {
    every token in export.tokens(painting, with_layers) {
      if paintings[0].theme.parts.has(token.cell.part) {
        cells.has(token.cell) and (not token.is_layer or layered.has(token.cell))
      }
    }
  }

  prove every cell in cells {
    if layered.has(Address { ..cell, state: :rest }) { layered.has(cell) }
  }

  List.filled_by(paintings.size, at => section(names[at], paintings[at], cells, layered))
}

fn section(variant: Name, painting: Painting, cells: [Address], layered: Set<Address>) -> Section {
  claim every cell: Address {
    gives(result.tokens, cell, false) == cells.has(cell)
      and gives(result.tokens, cell, true) == (cells.has(cell) and layered.has(cell))
  }

  claim every token in result.tokens { cells.has(token.cell) }

  colorless = painting.theme.addresses().filter(cell => not painting.blended.has(cell))
  Section {
    variant,
    tokens: export.tokens_for(painting, cells, cell => layered.has(cell)),
    left_out: colorless.filter(cell => painting.theme.is_used(cell) or cells.has(cell)),
  }
}

pub fn Section.color_count(self) -> Int { @tokens.count(token => token.value is not none) }

pub fn write(all: [Section], format: Format) -> Text {
  blocks = all.map(found => found.block(format))
  match format {
    :css => ":root, {blocks.join("\n")}"
    :scss => blocks.join("")
    :json => "\{\n{blocks.join(",\n")}\n}\n"
  }
}

// A variant's name is like a part's, so it needs no escaping and has no two hyphens in a row.
fn Section.block(self, format: Format) -> Text {
  body = export.lines(@tokens, format, prefix: if format == :scss { "{@variant}--" } else { "" })
  match format {
    :css => "[data-theme=\"{@variant}\"] \{\n{body.join("")}}\n"
    :scss => body.join("")
    :json => "  \"{@variant}\": \{{body.map(line => "\n  {line}").join(",")}\n  }"
  }
}
