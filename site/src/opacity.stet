// Proves that no repair makes glass solid, or a solid color glass. None of this runs.
import colors { Color }
import ./address { Address }
import ./change { outline }
import ./formula { Formula }
import ./painting { Painting }
import ./repair { Repair }

type Known = Map<Address, Color>

// Every cell keeps its opacity, even one that only derives from what was changed, and none gains or
// loses a color.
pub proof fn repair_keeps_opacity(repair: Repair, cell: Address) {
  claim opacity(repair.draft.after.own.get(cell)) == opacity(repair.draft.before.own.get(cell))

  cell_keeps_opacity(repair.draft.before, repair.draft.after, cell)
  cell_keeps_opacity(repair.draft.after, repair.draft.before, cell)
}

spec fn opacity(found: Color?) -> u8? { (try found).alpha() }

// The induction follows the order in which the first painting's colors were worked out.
proof fn cell_keeps_opacity(first: Painting, second: Painting, cell: Address) {
  require every other: Address {
    first.theme.parts.has(other.part) == second.theme.parts.has(other.part)
      and outline(first.theme.formula(other)) == outline(second.theme.formula(other))
  }

  decreases first.own.position(cell) else 0

  claim if first.own.has(cell) {
    opacity(second.own.get(cell)) == opacity(first.own.get(cell))
  }

  if first.own.has(cell) {
    formula = first.theme.formula(cell)
    prove every input: Address {
      if formula.reads(input) {
        opacity(second.own.get(input)) == opacity(first.own.get(input))
      }
    } by {
      cell_keeps_opacity(first, second, input)
    }

    outline_gives_opacity(formula, first.own, second.own)
    outline_gives_opacity(second.theme.formula(cell), second.own, second.own)
  }
}

// A formula's opacity depends only on its outline, and on the opacities of the cells that it reads.
proof fn outline_gives_opacity(formula: Formula, known: Known, other: Known) {
  require every input: Address {
    if formula.reads(input) { opacity(known.get(input)) == opacity(other.get(input)) }
  }

  claim opacity(formula.color(known)) == opacity(outline(formula).color(other))

  match formula {
    :typed(_) | :cell(_) => {}
    :lighten(base, _) | :fade(base, _) => outline_gives_opacity(base, known, other)
    :mix(first, second, _) | :over(first, second) => {
      outline_gives_opacity(first, known, other)
      outline_gives_opacity(second, known, other)
    }
  }
}
