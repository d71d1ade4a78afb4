// Some changes and what they'd do, whether or not that's safe, with the lists that a preview shows.
// Only a draft that has become a Repair can be applied.
import ./address { Address, Name }
import ./change { Change, changed, is_made_by }
import ./painting { Painting }
import ./review { Twins }
import ./theme { Theme }
import ./usage { has_more_written, is_in_use, stays_in_use, unused_is_rest, use_follows }

pub type Draft {
  pub readonly before: Painting,
  pub readonly after: Painting,
  pub readonly changes: List<Change>,
}
  claim is_made_by(@before.theme, @changes, @after.theme)

// Makes the changes in a copy of the theme.
pub fn Draft.new(before: Painting, take changes: List<Change>) -> Draft {
  claim identical(result.before, before) and result.changes == old changes
  claim identical(result.after, Painting(changed(before.theme, old changes)))

  Draft { before: copy before, after: Painting(changed(copy before.theme, changes)), changes }
}

// The cells whose formulas it changes, each once.
pub fn Draft.changed_cells(self) -> Set<Address> {
  claim every cell: Address {
    result.has(cell) == @changes.any(change => change.cell == cell)
  }

  Set.of(@changes.map(change => change.cell))
}

pub fn Draft.recolors(self, cell: Address) -> Bool {
  @before.own.get(cell) != @after.own.get(cell)
    or @before.blended.get(cell) != @after.blended.get(cell)
}

// The cells in use whose color or contrast it changes.
pub fn Draft.affected(self) -> List<Address> {
  claim every cell: Address {
    result.has(cell) == (is_in_use(@after.theme, cell) and @alters(cell))
  }

  // Nothing changes unseen. A cell that isn't listed is the same as its Rest, before and after.
  claim every cell: Address {
    if @alters(cell) {
      result.has(cell) or result.has(Address { ..cell, state: :rest })
    }
  } by {
    unused_alters_rest(self, cell)
  }

  @after.theme.used_cells()
    .filter(cell => @recolors(cell) or @before.pair(cell) != @after.pair(cell))
}

// The pairs in use that failed, and now pass.
pub fn Draft.mended(self) -> List<Address> {
  claim every cell: Address {
    result.has(cell)
      == (is_in_use(@before.theme, cell) and @before.is_failing(cell) and @after.passes(cell))
  }

  @before.theme.used_cells().filter(cell => @before.is_failing(cell) and @after.passes(cell))
}

// The pairs in use that would fail afterward.
pub fn Draft.failing(self) -> List<Address> {
  claim every cell: Address {
    result.has(cell) == (is_in_use(@after.theme, cell) and @after.is_failing(cell))
  }

  @after.theme.used_cells().filter(cell => @after.is_failing(cell))
}

// The states that could be told apart before, and no longer can.
pub fn Draft.new_twins(self) -> List<Twins> {
  earlier = review.find_twins(@before).map(twins => (twins.first, twins.second))
  review.find_twins(@after).filter(twins => not earlier.has((twins.first, twins.second)))
}

spec fn Draft.alters(self, cell: Address) -> Bool {
  @before.own.get(cell) != @after.own.get(cell)
    or @before.blended.get(cell) != @after.blended.get(cell)
    or @before.pair(cell) != @after.pair(cell)
}

proof fn unused_alters_rest(draft: Draft, cell: Address) {
  spec rest = Address { ..cell, state: :rest }
  claim if draft.alters(cell) and not is_in_use(draft.after.theme, cell) {
    draft.alters(rest) and is_in_use(draft.after.theme, rest)
  }

  only_formulas_change(draft.before.theme, draft.changes, draft.after.theme)
  only_adds_formulas(draft.before.theme, draft.changes, draft.after.theme)
  stays_in_use(draft.before.theme, draft.after.theme, cell)
  unused_is_rest(draft.before, cell)
  unused_is_rest(draft.after, cell)
  use_follows(draft.after.theme, rest)
}

proof fn only_adds_formulas(before: Theme, changes: [Change], after: Theme) {
  require is_made_by(before, changes, after), has_same_rules(before, after)

  claim has_more_written(before, after)
}

pub spec fn has_same_rules(a: Theme, b: Theme) -> Bool {
  every cell: Address {
    a.target(cell) == b.target(cell)
      and a.surface(cell) == b.surface(cell)
      and a.is_locked(cell) == b.is_locked(cell)
  }
}

pub proof fn only_formulas_change(before: Theme, changes: [Change], after: Theme) {
  require is_made_by(before, changes, after)

  claim has_same_rules(before, after)
  claim every cell: Address {
    if not changes.any(change => change.cell == cell) { after.cell(cell) == before.cell(cell) }
  }

  prove every name: Name { after.parts.has(name) == before.parts.has(name) }
  prove every cell: Address {
    after.cell(cell)?.surface == before.cell(cell)?.surface
      and after.is_locked(cell) == before.is_locked(cell)
  }

  prove every cell: Address { after.target(cell) == before.target(cell) }
  prove every cell: Address { after.surface(cell) == before.surface(cell) }
}
