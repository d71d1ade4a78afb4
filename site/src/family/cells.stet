// Edits to a cell, and to a variant's targets.
part of family

// Changes the variant's own formula if it has one, and otherwise the shared one. Like the other
// changes to a cell, it does nothing if there's no such part, as when another tab has removed it.
pub fn Family.set_formula(edit self, position: Size, cell: Address, take formula: Formula?) {
  require position < @variants.size

  claim if (old self).is_own(position, cell) { spares_others(old self, self, position) }
  claim @variants.size == old @variants.size
  claim @variants[position].targets == old @variants[position].targets
  claim every name: Name { @parts.get(name)?.role == (old @parts).get(name)?.role }
  claim every other: Address {
    was = (old self).cell_in(position, other)
    @cell_in(position, other) == if other == cell { with_formula(was, old formula) } else { was }
  }

  if @variants[position].own.has(cell) {
    @variants[position].own[cell] = formula
  } else if edit @parts.get(cell.part) is some(part) {
    part.cell(cell.state).formula = formula
  }
}

pub fn Family.is_own(self, position: Size, cell: Address) -> Bool {
  require position < @variants.size

  @variants[position].own.has(cell)
}

// Gives the variant a copy of the shared formula, or drops its own. A lone variant has none.
pub fn Family.set_own(edit self, position: Size, cell: Address, is_own: Bool) {
  require position < @variants.size

  claim spares_others(old self, self, position)
  claim @variants[position].targets == old @variants[position].targets
  claim if @variants.size > 1 and @parts.has(cell.part) { @is_own(position, cell) == is_own }

  // Turning it on changes no color.
  claim every other: Address {
    if is_own or other != cell {
      @cell_in(position, other) == (old self).cell_in(position, other)
    }
  }

  if not is_own {
    @variants[position].own.swap_remove(cell)
  } else if @variants.size > 1 and not @is_own(position, cell) {
    part = @parts.get(cell.part) else return
    @variants[position].own[cell] = part.cell(cell.state).formula
  }
}

pub fn Family.set_locked(edit self, position: Size, cell: Address, is_locked: Bool) {
  require position < @variants.size

  claim spares_others(old self, self, position)

  if not is_locked {
    @variants[position].locks.swap_remove(cell)
  } else if @parts.has(cell.part) {
    @variants[position].locks.add(cell)
  }
}

pub fn Family.set_targets(edit self, position: Size, targets: Targets) {
  require position < @variants.size

  claim spares_others(old self, self, position)

  @variants[position].targets = targets
}

pub fn Family.set_surface(edit self, cell: Address, take surface: Surface?) {
  if edit @parts.get(cell.part) is some(part) { part.cell(cell.state).surface = surface }
}

spec fn with_formula(cell: Cell?, formula: Formula?) -> Cell? { Cell { ..(try cell), formula } }
