// Which cells are in use, and why the rest can be left out. None of this runs: `Theme.is_used` is
// proved to agree with it.
import ./address { Address }
import ./painting { Painting }
import ./theme { Theme }

// A cell is in use if it has a look of its own, or follows one that's any number of layers down.
pub spec fn is_in_use(theme: Theme, cell: Address) -> Bool {
  any layers: Layers { finds_own_look(theme, cell, layers.count) }
}

spec data Layers { count: Int }

spec fn finds_own_look(theme: Theme, cell: Address, depth: Int) -> Bool {
  decreases max(depth, 0)

  has_own_look(theme, cell)
    or (depth > 0
      and follows(theme, cell) is some(under)
      and finds_own_look(theme, under, depth - 1))
}

pub spec fn has_own_look(theme: Theme, cell: Address) -> Bool {
  theme.cell(cell) is some(written)
    and (cell.state == :rest
      or written.formula is not none
      or written.surface is not none
      or written.is_locked)
}

// The cell under a blank one, unless that's the very cell that its Rest sits on.
pub spec fn follows(theme: Theme, cell: Address) -> Address? {
  under = try theme.surface(cell)
  if has_own_look(theme, cell) or under == theme.surface(Address { ..cell, state: :rest }) {
    return none
  }

  under
}

// A cell that isn't shown, counted or exported is just its Rest again, and hides no failure.
pub proof fn unused_is_rest(painting: Painting, cell: Address) {
  spec rest = Address { ..cell, state: :rest }
  claim if not is_in_use(painting.theme, cell) {
    painting.own.get(cell) == painting.own.get(rest)
      and painting.blended.get(cell) == painting.blended.get(rest)
      and painting.background(cell) == painting.background(rest)
      and (painting.pair(cell) is none) == (painting.pair(rest) is none)
      and if painting.is_failing(cell) { painting.is_failing(rest) }
  }

  use_follows(painting.theme, cell)
  unused_blends_as_rest(painting, cell)
  if follows(painting.theme, cell) is some(under) { unused_blends_as_rest(painting, under) }
}

// The induction goes down whichever of the two stacks has a color, and so has a bottom.
proof fn unused_blends_as_rest(painting: Painting, cell: Address) {
  decreases painting.blended.position(cell)
    else painting.blended.size
      + (painting.blended.position(Address { ..cell, state: :rest }) else 0)

  spec rest = Address { ..cell, state: :rest }
  claim if not is_in_use(painting.theme, cell) {
    painting.blended.get(cell) == painting.blended.get(rest)
  }

  use_follows(painting.theme, cell)
  if follows(painting.theme, cell) is some(under)
      and (painting.blended.has(cell) or painting.blended.has(rest)) {
    unused_blends_as_rest(painting, under)
  }
}

pub proof fn use_follows(theme: Theme, cell: Address) {
  claim is_in_use(theme, cell)
    == (has_own_look(theme, cell)
      or (follows(theme, cell) is some(under) and is_in_use(theme, under)))

  if has_own_look(theme, cell) { found_in_use(theme, cell, Layers { count: 0 }) }
  if follows(theme, cell) is some(under) {
    prove every layers: Layers {
      if finds_own_look(theme, under, layers.count) { is_in_use(theme, cell) }
    } by {
      found_in_use(theme, cell, Layers { count: max(layers.count, 0) + 1 })
    }

    prove every layers: Layers {
      if finds_own_look(theme, cell, layers.count) { is_in_use(theme, under) }
    } by {
      found_in_use(theme, under, Layers { count: layers.count - 1 })
    }
  }
}

proof fn found_in_use(theme: Theme, cell: Address, layers: Layers) {
  claim if finds_own_look(theme, cell, layers.count) { is_in_use(theme, cell) }
}

// Writing more in a theme takes no cell out of use.
pub proof fn stays_in_use(before: Theme, after: Theme, cell: Address) {
  require has_more_written(before, after)

  claim if is_in_use(before, cell) { is_in_use(after, cell) }

  prove every layers: Layers {
    if finds_own_look(before, cell, layers.count) { is_in_use(after, cell) }
  } by {
    still_finds_look(before, after, cell, layers.count)
  }
}

pub spec fn has_more_written(before: Theme, after: Theme) -> Bool {
  every cell: Address {
    after.surface(cell) == before.surface(cell)
      and if has_own_look(before, cell) { has_own_look(after, cell) }
  }
}

proof fn still_finds_look(before: Theme, after: Theme, cell: Address, depth: Int) {
  require has_more_written(before, after)
  decreases max(depth, 0)

  claim if finds_own_look(before, cell, depth) { is_in_use(after, cell) }

  if depth > 0 and follows(before, cell) is some(under) {
    still_finds_look(before, after, under, depth - 1)
  }
}

// Blank cells that only follow one another aren't in use.
pub proof fn ring_is_unused(theme: Theme, ring: [Address], cell: Address) {
  require every other in ring {
    follows(theme, other) is some(next) and (ring.has(next) or next == cell)
  }

  claim if ring.has(cell) { not is_in_use(theme, cell) }

  prove every layers: Layers {
    if ring.has(cell) { not finds_own_look(theme, cell, layers.count) }
  } by {
    ring_has_no_look(theme, ring, cell, layers.count)
  }
}

proof fn ring_has_no_look(theme: Theme, ring: [Address], cell: Address, depth: Int) {
  require ring.has(cell)
  require every other in ring { follows(theme, other) is some(next) and ring.has(next) }
  decreases max(depth, 0)

  claim not finds_own_look(theme, cell, depth)

  if depth > 0 and follows(theme, cell) is some(next) {
    ring_has_no_look(theme, ring, next, depth - 1)
  }
}
