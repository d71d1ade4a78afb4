// Writes a painted theme's colors for other programs to use. The names, the layers and each
// format's line are decided here, for a file of all the variants too.
import ./address { Address }
import ./hex { hex, spells }
import ./painting { Painting }
import ./usage { is_in_use }

// A token has a swatch's color, unless it's a layer, which has the cell's own color, before
// blending. It only lacks a value in a file of all the variants, since a cell may have a color in
// one and not in another.
pub data Token { cell: Address, is_layer: Bool, value: Text? }

// No part's name has two hyphens in a row, so no two tokens have the same name.
pub fn Token.name(self) -> Text {
  state = if @cell.state == :rest { "" } else { "--{@cell.state.name}" }
  "{@cell.part}{state}{if @is_layer { "--layer" } else { "" }}"
}

// The colors of a theme, or of one variant by itself.
pub fn tokens(painting: Painting, with_layers: Bool) -> List<Token> {
  claim every token in result {
    token.value is not none and is_faithful(token, painting) and (with_layers or not token.is_layer)
  }

  claim every cell: Address {
    if is_in_use(painting.theme, cell) and painting.blended.has(cell) { gives(result, cell, false) }
  }

  // Each swatch is there just once, and nothing else is.
  claim swatches_in(result)
    == painting.theme.used_cells().filter(cell => painting.blended.has(cell))

  claim has_layers_like_rest(result)

  // The proof of `joint_export.sections` needs this.
  claim every token in result {
    exported_cells(painting).has(token.cell)
      and if token.is_layer { needs_layer(painting, token.cell) }
  }

  cells = exported_cells(painting)
  tokens_for(painting, cells, cell => with_layers and needs_layer(painting, cell))
}

// Each of these cells' swatches, followed by its layer if it's to have one.
pub fn tokens_for(
  painting: Painting,
  cells: [Address],
  has_layer: fn(Address) -> Bool,
) -> List<Token> {
  claim swatches_in(result) == cells
  claim every token in result { is_faithful(token, painting) }
  claim every cell: Address {
    gives(result, cell, false) == cells.has(cell)
      and gives(result, cell, true) == (cells.has(cell) and has_layer(cell))
  }

  var found = List<Token>()
  for at, cell in cells {
    invariant swatches_in(found) == cells[..at]
    invariant every token in found { is_faithful(token, painting) }
    invariant every other: Address {
      gives(found, other, false) == cells[..at].has(other)
        and gives(found, other, true) == (cells[..at].has(other) and has_layer(other))
    }

    blended = painting.blended.get(cell)
    found.push(Token { cell, is_layer: false, value: blended.map(color => hex(color)) })
    if has_layer(cell) {
      // A cell whose swatch has no color has no layer either.
      found.push(Token { cell, is_layer: true, value: blended.map(_ => hex(painting.own[cell])) })
    }
  }

  found
}

pub fn exported_cells(painting: Painting) -> List<Address> {
  painting.theme.used_cells().filter(cell => painting.blended.has(cell))
}

pub fn needs_layer(painting: Painting, cell: Address) -> Bool {
  is_changed_by_blending(painting, cell)
    or is_changed_by_blending(painting, Address { ..cell, state: :rest })
}

fn is_changed_by_blending(painting: Painting, cell: Address) -> Bool {
  painting.blended.get(cell) is some(blended) and painting.own.get(cell) != blended
}

spec fn swatches_in(tokens: [Token]) -> [Address] {
  tokens.filter(token => not token.is_layer).map(token => token.cell)
}

pub spec fn gives(tokens: [Token], cell: Address, is_layer: Bool) -> Bool {
  any token in tokens { token.cell == cell and token.is_layer == is_layer }
}

// A state that had no layer would be taken to have its Rest's.
pub spec fn has_layers_like_rest(tokens: [Token]) -> Bool {
  every token in tokens {
    if gives(tokens, Address { ..token.cell, state: :rest }, true) {
      gives(tokens, token.cell, true)
    }
  }
}

// The value spells the painting's color. There's none just where the cell's swatch has none.
pub spec fn is_faithful(token: Token, painting: Painting) -> Bool {
  cell = token.cell
  wanted = if token.is_layer { painting.own.get(cell) } else { painting.blended.get(cell) }
  (token.value is none) == (not painting.blended.has(cell))
    and if token.value is some(value) { wanted is some(color) and spells(value, color) }
}

// The cells in use that can't be exported, because they have no color.
pub fn left_out(painting: Painting) -> List<Address> {
  claim every cell: Address {
    result.has(cell) == (is_in_use(painting.theme, cell) and not painting.blended.has(cell))
  }

  painting.theme.used_cells().filter(cell => not painting.blended.has(cell))
}

pub table Format | label: Str {
  css            | "CSS"
  scss           | "Sass"
  json           | "JSON"
}

// A line for each token, with `prefix` before its name. One that has no value is left out, except
// in CSS, where another variant's color would then show through. Neither a name nor a value has
// anything in it that needs escaping.
pub fn lines(tokens: [Token], format: Format, prefix: Str = "") -> List<Text> {
  tokens.filter_map(token => match format {
    :css => "  --{prefix}{token.name()}: {token.value else "initial"};\n"
    :scss => "${prefix}{token.name()}: {try token.value};\n"
    :json => "  \"{prefix}{token.name()}\": \"{try token.value}\""
  })
}

pub fn write(tokens: [Token], format: Format) -> Text {
  body = lines(tokens, format)
  match format {
    :css => ":root \{\n{body.join("")}}\n"
    :scss => body.join("")
    :json => "\{\n{body.join(",\n")}\n}\n"
  }
}

// The theme's name, with only what's safe in a file's name on any system.
pub fn file_stem(name: Str) -> Text {
  var spaced = ""
  for letter in name.lower_ascii().bytes {
    spaced.push(if letter is 'a'..='z' | '0'..='9' { letter } else { ' ' })
  }

  stem = spaced.words().list().join("-").first_bytes(60)
  if stem.is_empty() { "theme" } else { stem }
}
