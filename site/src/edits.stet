// The changes that the artist makes by hand.
import ./address { Address }
import ./formula { Formula }
import ./notation { Scope }
import ./theme { Theme }

// What's written in a cell, as it would be typed there.
pub fn formula_text(theme: Theme, cell: Address) -> Text {
  written = theme.cell(cell)?.formula else return ""
  notation.write(written, Scope { home: cell.part, parts: theme.parts.keys() })
}

// Reads what's typed in a cell, where blank text leaves it with no formula. A loop is accepted,
// since it may be one step of a rearrangement, and the review names it.
pub fn read_formula(theme: Theme, cell: Address, text: Str) -> Formula? {
  if text.is_blank() { return none }
  formula = notation.parse(text, Scope { home: cell.part, parts: theme.parts.keys() })
  for input in formula.inputs() {
    if not theme.parts.has(input.part) { fail notation.no_such_part(input.part) }
  }

  formula
}
