// Writes a painted theme's colors for other programs to use.
import ./address { Address }
import ./hex { hex, spells }
import ./painting { Painting }
import ./usage { is_in_use }

// A token has a swatch's color, unless it's a layer, which has the cell's own color, before
// blending.
pub data Token { cell: Address, value: Text, is_layer: Bool = false }

pub fn Token.name(self) -> Text { token_name(@cell, @is_layer) }

// No part's name has two hyphens in a row, so no two tokens have the same name.
pub fn token_name(cell: Address, is_layer: Bool) -> Text {
  state = if cell.state == :rest { "" } else { "--{cell.state.name}" }
  "{cell.part}{state}{if is_layer { "--layer" } else { "" }}"
}

pub fn tokens(painting: Painting, with_layers: Bool) -> List<Token> {
  claim every token in result {
    is_faithful(token, painting) and (with_layers or not token.is_layer)
  }

  claim every cell: Address {
    if is_in_use(painting.theme, cell) and painting.blended.has(cell) {
      any token in result { token.cell == cell and not token.is_layer }
    }
  }

  // Each swatch is there just once, and nothing else is.
  claim swatches_in(result)
    == painting.theme.used_cells().filter(cell => painting.blended.has(cell))

  // A state that had no layer would be taken to have its Rest's.
  claim every token in result {
    if has_layer(result, Address { ..token.cell, state: :rest }) { has_layer(result, token.cell) }
  }

  var found = List<Token>()
  cells = painting.theme.used_cells()
  for at, cell in cells {
    invariant swatches_in(found) == cells[..at].filter(other => painting.blended.has(other))
    invariant every token in found {
      has_layer(found, token.cell) == (with_layers and needs_layer(painting, token.cell))
    }

    invariant every token in found {
      if token.is_layer { needs_layer(painting, token.cell) }
    }

    blended = painting.blended.get(cell) else continue
    found.push(Token { cell, value: hex(blended) })
    if with_layers and needs_layer(painting, cell) {
      found.push(Token { cell, value: hex(painting.own[cell]), is_layer: true })
    }
  }

  found
}

fn needs_layer(painting: Painting, cell: Address) -> Bool {
  is_changed_by_blending(painting, cell)
    or is_changed_by_blending(painting, Address { ..cell, state: :rest })
}

fn is_changed_by_blending(painting: Painting, cell: Address) -> Bool {
  painting.blended.get(cell) is some(blended) and painting.own.get(cell) != blended
}

spec fn swatches_in(tokens: [Token]) -> [Address] {
  tokens.filter(token => not token.is_layer).map(token => token.cell)
}

spec fn has_layer(tokens: [Token], cell: Address) -> Bool {
  any token in tokens { token.is_layer and token.cell == cell }
}

spec fn is_faithful(token: Token, painting: Painting) -> Bool {
  wanted = if token.is_layer {
    painting.own.get(token.cell)
  } else {
    painting.blended.get(token.cell)
  }

  wanted is some(color) and spells(token.value, color)
}

// The cells in use that can't be exported, because they have no color.
pub fn left_out(painting: Painting) -> List<Address> {
  claim every cell: Address {
    result.has(cell) == (is_in_use(painting.theme, cell) and not painting.blended.has(cell))
  }

  painting.theme.used_cells().filter(cell => not painting.blended.has(cell))
}

pub table Format | label: Str {
  css            | "CSS"
  scss           | "Sass"
  json           | "JSON"
}

// Neither a name nor a value has anything in it that needs escaping.
pub fn write(tokens: [Token], format: Format) -> Text {
  match format {
    :css => ":root \{\n{tokens.map(token => "  --{token.name()}: {token.value};\n").join("")}}\n"
    :scss => tokens.map(token => "${token.name()}: {token.value};\n").join("")
    :json => "\{\n{tokens.map(token => "  \"{token.name()}\": \"{token.value}\"").join(",\n")}\n}\n"
  }
}

// The theme's name, with only what's safe in a file's name on any system.
pub fn file_stem(name: Str) -> Text {
  var spaced = ""
  for letter in name.lower_ascii().bytes {
    spaced.push(if letter is 'a'..='z' | '0'..='9' { letter } else { ' ' })
  }

  stem = spaced.words().list().join("-").first_bytes(60)
  if stem.is_empty() { "theme" } else { stem }
}
