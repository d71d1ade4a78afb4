// Applying a repair to one variant.
part of family

// Each cell that's changed becomes the variant's own, since the repair wasn't checked for any
// other. Returns false if the variant has changed since it was checked.
pub fn Family.apply(edit self, position: Size, repair: Repair) -> Bool {
  require position < @variants.size

  claim if old @variants.size > 1 { spares_others(old self, self, position) }
  claim @variants.size == old @variants.size
  claim result == ((old self).theme(position) == repair.draft.before.theme)
  claim if @theme(position) returns now {
    if result { has_same_colors(now, repair.draft.after.theme) }
  }

  claim if not result { identical(self, old self) }

  // No cell becomes the variant's own but those that the repair changes.
  claim if result and @variants.size > 1 {
    every cell: Address {
      if @parts.has(cell.part) {
        @is_own(position, cell)
          == ((old self).is_own(position, cell)
            or repair.draft.changes.any(change => change.cell == cell))
      }
    }
  }

  var theme = @theme(position)
  if not repair.apply(edit theme) { return false }
  cells = repair.draft.changes.map(change => change.cell)
  proof repair.only_sets_formulas()
  prove every cell: Address {
    (old self).cell_in(position, cell) == repair.draft.before.theme.cell(cell)
  }

  @adopt_formulas(position, cells, theme)
  prove every cell: Address {
    @cell_in(position, cell) == repair.draft.after.theme.cell(cell)
  }

  prove every name: Name {
    @parts.get(name)?.role == repair.draft.after.theme.parts.get(name)?.role
  }

  true
}

fn Family.adopt_formulas(edit self, position: Size, cells: [Address], source: Theme) {
  require position < @variants.size

  claim has_adopted(old self, self, position, cells, source)

  for at, cell in cells {
    invariant has_adopted(old self, self, position, cells[..at], source)

    @set_own(position, cell, true)
    @set_formula(position, cell, source.cell(cell)?.formula)
  }
}

// Whether the variant has taken the source's formulas for these cells, and nothing else has
// changed.
spec fn has_adopted(
  before: Family,
  after: Family,
  position: Size,
  cells: [Address],
  source: Theme,
) -> Bool {
  require position < before.variants.size

  after.variants.size == before.variants.size
    and (before.variants.size == 1 or spares_others(before, after, position))
    and after.variants[position].targets == before.variants[position].targets
    and (every name: Name { after.parts.get(name)?.role == before.parts.get(name)?.role })
    and (every cell: Address {
      if before.variants.size > 1 and before.parts.has(cell.part) {
        after.is_own(position, cell) == (before.is_own(position, cell) or cells.has(cell))
      }
    })
    and every cell: Address {
      was = before.cell_in(position, cell)
      after.cell_in(position, cell)
        == if cells.has(cell) { with_formula(was, source.cell(cell)?.formula) } else { was }
    }
}
