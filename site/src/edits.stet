// The changes that the artist makes by hand.
import ./address { Address, Name, State }
import ./formula { Formula }
import ./mistake { Mistake }
import ./notation { Scope }
import ./theme { Part, Theme, row_of }

// What's written in a cell, as it would be typed there.
pub fn formula_text(theme: Theme, cell: Address) -> Text {
  written = theme.cell(cell)?.formula else return ""
  notation.write(written, Scope { home: cell.part, parts: theme.parts.keys() })
}

// Reads what's typed in a cell, where blank text leaves it with no formula. A loop is accepted,
// since it may be one step of a rearrangement, and the review names it.
pub fn read_formula(theme: Theme, cell: Address, text: Str) -> Formula? {
  if text.is_blank() { return none }
  formula = notation.parse(text, Scope { home: cell.part, parts: theme.parts.keys() })
  for input in formula.inputs() {
    if not theme.parts.has(input.part) { fail notation.no_such_part(input.part) }
  }

  formula
}

// Reads a name for a part or a variant, in which capitals and spaces are put right.
pub fn tidy_name(text: Str) -> Name {
  tidied = text.lower_ascii().words().list().join("-")
  if State.from_name(tidied) is not none {
    fail Mistake { message: "“{tidied}” is the name of a state." }
  }

  Name.of(tidied) else fail Mistake {
    message: "Use up to {address.max_name_size} letters, digits and single hyphens, beginning with a letter.",
  }
}

// Reads a part's new name. `current` is its name now.
pub fn read_name(theme: Theme, text: Str, current: Name?) -> Name {
  name = tidy_name(text)
  if name != current and theme.parts.has(name) {
    fail Mistake { message: "There's a part named “{name}” already." }
  }

  name
}

// The part keeps its place, and whatever derived from it or sat on it still does.
pub fn rename_part(edit theme: Theme, from: Name, to: Name) {
  require from == to or not theme.parts.has(to)

  claim every name: Name {
    if (old theme).parts.has(name) {
      theme.parts.has(if name == from { to } else { name })
    }
  }

  var renamed = Map<Name, Part>()
  for name, edit part in theme.parts {
    for state in State.all {
      edit cell = part.cell(state)
      if edit cell.formula is some(formula) { formula.rename(from, to) }
      if edit cell.surface is some(surface) and surface.part == from { surface.part = to }
    }

    if name == from and from != to and part.first_name is none { part.first_name = from }
    renamed[if name == from { to } else { name }] = part
  }

  theme.parts = renamed
}

// The other parts that derive from this one, or sit on it.
pub fn dependents(theme: Theme, name: Name) -> List<Name> {
  theme.parts.keys()
    .filter(other => other != name and row_of(other).any(cell => needs(theme, cell, name)))
}

fn needs(theme: Theme, cell: Address, part: Name) -> Bool {
  theme.surface(cell)?.part == part or theme.formula(cell).inputs().any(input => input.part == part)
}
