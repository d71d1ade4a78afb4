// Which cells are in use, as the claims define it. None of this runs: `Theme.is_used` is proved to
// agree with it.
import ./address { Address }
import ./theme { Theme }

// A cell is in use if it has a look of its own, or follows one that's any number of layers down.
pub spec fn is_in_use(theme: Theme, cell: Address) -> Bool {
  any layers: Layers { finds_own_look(theme, cell, layers.count) }
}

spec data Layers { count: Int }

spec fn finds_own_look(theme: Theme, cell: Address, depth: Int) -> Bool {
  decreases max(depth, 0)

  has_own_look(theme, cell)
    or (depth > 0
      and follows(theme, cell) is some(under)
      and finds_own_look(theme, under, depth - 1))
}

pub spec fn has_own_look(theme: Theme, cell: Address) -> Bool {
  theme.cell(cell) is some(written)
    and (cell.state == :rest
      or written.formula is not none
      or written.surface is not none
      or written.is_locked)
}

// The cell under a blank one, unless that's the very cell that its Rest sits on.
pub spec fn follows(theme: Theme, cell: Address) -> Address? {
  under = try theme.surface(cell)
  if has_own_look(theme, cell) or under == theme.surface(Address { ..cell, state: :rest }) {
    return none
  }

  under
}

pub proof fn use_follows(theme: Theme, cell: Address) {
  claim is_in_use(theme, cell)
    == (has_own_look(theme, cell)
      or (follows(theme, cell) is some(under) and is_in_use(theme, under)))

  if has_own_look(theme, cell) { found_in_use(theme, cell, Layers { count: 0 }) }
  if follows(theme, cell) is some(under) {
    prove every layers: Layers {
      if finds_own_look(theme, under, layers.count) { is_in_use(theme, cell) }
    } by {
      found_in_use(theme, cell, Layers { count: max(layers.count, 0) + 1 })
    }

    prove every layers: Layers {
      if finds_own_look(theme, cell, layers.count) { is_in_use(theme, under) }
    } by {
      found_in_use(theme, under, Layers { count: layers.count - 1 })
    }
  }
}

proof fn found_in_use(theme: Theme, cell: Address, layers: Layers) {
  claim if finds_own_look(theme, cell, layers.count) { is_in_use(theme, cell) }
}

// Blank cells that only follow one another aren't in use.
pub proof fn ring_is_unused(theme: Theme, ring: [Address], cell: Address) {
  require every other in ring {
    follows(theme, other) is some(next) and (ring.has(next) or next == cell)
  }

  claim if ring.has(cell) { not is_in_use(theme, cell) }

  prove every layers: Layers {
    if ring.has(cell) { not finds_own_look(theme, cell, layers.count) }
  } by {
    ring_has_no_look(theme, ring, cell, layers.count)
  }
}

proof fn ring_has_no_look(theme: Theme, ring: [Address], cell: Address, depth: Int) {
  require ring.has(cell)
  require every other in ring { follows(theme, other) is some(next) and ring.has(next) }
  decreases max(depth, 0)

  claim not finds_own_look(theme, cell, depth)

  if depth > 0 and follows(theme, cell) is some(next) {
    ring_has_no_look(theme, ring, next, depth - 1)
  }
}
