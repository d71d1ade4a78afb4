// The check that stands between the search for repairs and the artist. The search may propose
// anything, but only a proposal that does no harm can become a Repair.
import ./address { Address, Name }
import ./change { Change, changed, is_made_by, max_shift }
import ./color
import ./painting { Painting }
import ./review { Twins }
import ./theme { Theme }
import ./usage { has_more_written, is_in_use, stays_in_use, unused_is_rest, use_follows }

pub type Obstacle =
  | locked(Address)
  | held_by_rest(Address)
  | breaks(Address)
  | too_far(Address)
  | washes_out(Address)
  | still_fails(Address)

pub type Repair {
  pub readonly before: Painting,
  pub readonly after: Painting,
  pub readonly changes: List<Change>,
  pub readonly goal: Address,
}
  claim @after.passes(@goal)
  // The changes that it lists are all that it does.
  claim is_made_by(@before.theme, @changes, @after.theme)
  claim every cell: Address {
    if not @changes.any(change => change.cell == cell) {
      @after.theme.cell(cell) == @before.theme.cell(cell)
    }
  }
  // A pair that passed still does, and not because its target or its surface was changed.
  claim every cell: Address {
    if @before.passes(cell) { @after.passes(cell) }
  }
  claim has_same_rules(@before.theme, @after.theme)
  // A locked cell keeps its formula and its color, both by itself and once it's blended.
  claim every cell: Address {
    if @before.theme.is_locked(cell) {
      @after.theme.formula(cell) == @before.theme.formula(cell)
        and @after.own.get(cell) == @before.own.get(cell)
        and @after.blended.get(cell) == @before.blended.get(cell)
    }
  }
  // Where Rest is locked, each blank state stays blank and keeps its color in the same two ways.
  claim every cell: Address {
    if @before.theme.is_locked(Address { ..cell, state: :rest })
        and @before.theme.cell(cell)?.formula is none {
      @after.theme.cell(cell)?.formula is none
        and @after.own.get(cell) == @before.own.get(cell)
        and @after.blended.get(cell) == @before.blended.get(cell)
    }
  }
  // It's small for every color, however many of its changes reach that one.
  claim every cell: Address {
    if @before.own.get(cell) is some(was) and @after.own.get(cell) is some(now) {
      color.lightness_gap(was, now) <= max_shift
    }
  }
  // No color loses both more than half of its colorfulness and more than 0.05 of it.
  claim every cell: Address {
    if @before.own.get(cell) is some(was) and @after.own.get(cell) is some(now) {
      not (color.chroma(was) - color.chroma(now) > color.chroma(was) / 2.0
        and color.chroma(was) - color.chroma(now) > 0.05)
    }
  }

spec fn has_same_rules(a: Theme, b: Theme) -> Bool {
  every cell: Address {
    a.target(cell) == b.target(cell)
      and a.surface(cell) == b.surface(cell)
      and a.is_locked(cell) == b.is_locked(cell)
  }
}

proof fn only_formulas_change(before: Theme, changes: [Change], after: Theme) {
  require is_made_by(before, changes, after)

  claim has_same_rules(before, after)
  claim every cell: Address {
    if not changes.any(change => change.cell == cell) { after.cell(cell) == before.cell(cell) }
  }

  prove every name: Name { after.parts.has(name) == before.parts.has(name) }
  prove every cell: Address {
    after.cell(cell)?.surface == before.cell(cell)?.surface
      and after.is_locked(cell) == before.is_locked(cell)
  }

  prove every cell: Address { after.target(cell) == before.target(cell) }
  prove every cell: Address { after.surface(cell) == before.surface(cell) }
}

// Makes the changes in a copy of the theme, and fails with the first harm that they'd do.
pub fn Repair.new(before: Painting, take changes: List<Change>, goal: Address) -> Repair {
  claim if succeeds {
    identical(result.before, before) and result.changes == old changes and result.goal == goal
  }

  // It isn't refused without cause.
  claim succeeds == is_harmless(before, Painting(changed(before.theme, old changes)), goal)

  Draft(before, changes).checked(goal)
}

// Fails with the first harm that the draft would do.
pub fn Draft.checked(take self, goal: Address) -> Repair {
  claim if succeeds {
    identical(result.before, old @before)
      and identical(result.after, old @after)
      and result.changes == old @changes
      and result.goal == goal
  }

  claim succeeds == is_harmless(old @before, old @after, goal)

  Draft { before, after, changes } = take self
  proof only_formulas_change(before.theme, changes, after.theme)
  if not after.passes(goal) { fail Obstacle.still_fails(goal) }

  cells = before.theme.addresses()
  if cells.first_where(cell => is_lock_broken(before, after, cell)) is some(cell) {
    fail if before.theme.is_locked(cell) { Obstacle.locked(cell) } else { :held_by_rest(cell) }
  }

  if cells.first_where(cell => before.passes(cell) and not after.passes(cell)) is some(cell) {
    fail Obstacle.breaks(cell)
  }

  if cells.first_where(cell => is_moved_too_far(before, after, cell)) is some(cell) {
    fail Obstacle.too_far(cell)
  }

  // This comes last, so that Repair all can tell a step that does no other harm.
  if cells.first_where(cell => is_washed_out(before, after, cell)) is some(cell) {
    fail Obstacle.washes_out(cell)
  }

  Repair { before, after, changes, goal }
}

spec fn is_harmless(before: Painting, after: Painting, goal: Address) -> Bool {
  after.passes(goal) and does_no_harm(before, after)
}

pub spec fn does_no_harm(before: Painting, after: Painting) -> Bool {
  every cell: Address {
    not is_lock_broken(before, after, cell)
      and not is_moved_too_far(before, after, cell)
      and not is_washed_out(before, after, cell)
      and if before.passes(cell) { after.passes(cell) }
  }
}

fn is_moved_too_far(before: Painting, after: Painting, cell: Address) -> Bool {
  before.own.get(cell) is some(was)
    and after.own.get(cell) is some(now)
    and color.lightness_gap(was, now) > max_shift
}

fn is_washed_out(before: Painting, after: Painting, cell: Address) -> Bool {
  (some(was), some(now)) = (before.own.get(cell), after.own.get(cell)) else return false
  had = color.chroma(was)
  lost = had - color.chroma(now)
  lost > had / 2.0 and lost > 0.05
}

fn is_lock_broken(before: Painting, after: Painting, cell: Address) -> Bool {
  (before.theme.is_locked(cell) or before.theme.is_held_by_rest(cell))
    and (before.theme.cell(cell)?.formula != after.theme.cell(cell)?.formula
      or is_recolored(before, after, cell))
}

fn is_recolored(before: Painting, after: Painting, cell: Address) -> Bool {
  before.own.get(cell) != after.own.get(cell) or before.blended.get(cell) != after.blended.get(cell)
}

pub proof fn Repair.only_sets_formulas(self) {
  claim @after.theme.targets == @before.theme.targets
  claim every name: Name {
    @after.theme.parts.get(name)?.role == @before.theme.parts.get(name)?.role
  }

  claim every cell: Address {
    @after.theme.cell(cell)?.surface == @before.theme.cell(cell)?.surface
      and @after.theme.cell(cell)?.is_locked == @before.theme.cell(cell)?.is_locked
  }
}

// Returns false if the theme has changed since the repair was checked, as it may no longer be safe.
pub fn Repair.apply(self, edit theme: Theme) -> Bool {
  claim result == (old theme == @before.theme)
  claim identical(theme, if result { @after.theme } else { old theme })

  if theme != @before.theme { return false }
  theme = @after.theme
  true
}

// Some changes and what they'd do, whether or not that's safe. It can be previewed, but only a
// Repair can be applied.
pub type Draft {
  pub readonly before: Painting,
  pub readonly after: Painting,
  pub readonly changes: List<Change>,
}
  claim is_made_by(@before.theme, @changes, @after.theme)

pub fn Draft.new(before: Painting, take changes: List<Change>) -> Draft {
  Draft { before, after: Painting(changed(before.theme, changes)), changes }
}

pub fn Repair.draft(self) -> Draft { Draft { before: @before, after: @after, changes: @changes } }

// The cells whose formulas it changes, each once.
pub fn Draft.changed_cells(self) -> Set<Address> {
  claim every cell: Address {
    result.has(cell) == @changes.any(change => change.cell == cell)
  }

  Set.of(@changes.map(change => change.cell))
}

// The cells in use whose color or contrast it changes.
pub fn Draft.affected(self) -> List<Address> {
  claim every cell: Address {
    result.has(cell) == (is_in_use(@after.theme, cell) and @alters(cell))
  }

  // Nothing changes unseen. A cell that isn't listed is the same as its Rest, before and after.
  claim every cell: Address {
    if @alters(cell) {
      result.has(cell) or result.has(Address { ..cell, state: :rest })
    }
  } by {
    unused_alters_rest(self, cell)
  }

  @after.theme.used_cells()
    .filter(cell => is_recolored(@before, @after, cell) or @before.pair(cell) != @after.pair(cell))
}

spec fn Draft.alters(self, cell: Address) -> Bool {
  @before.own.get(cell) != @after.own.get(cell)
    or @before.blended.get(cell) != @after.blended.get(cell)
    or @before.pair(cell) != @after.pair(cell)
}

proof fn unused_alters_rest(draft: Draft, cell: Address) {
  spec rest = Address { ..cell, state: :rest }
  claim if draft.alters(cell) and not is_in_use(draft.after.theme, cell) {
    draft.alters(rest) and is_in_use(draft.after.theme, rest)
  }

  only_formulas_change(draft.before.theme, draft.changes, draft.after.theme)
  only_adds_formulas(draft.before.theme, draft.changes, draft.after.theme)
  stays_in_use(draft.before.theme, draft.after.theme, cell)
  unused_is_rest(draft.before, cell)
  unused_is_rest(draft.after, cell)
  use_follows(draft.after.theme, rest)
}

proof fn only_adds_formulas(before: Theme, changes: [Change], after: Theme) {
  require is_made_by(before, changes, after), has_same_rules(before, after)

  claim has_more_written(before, after)
}

// The pairs in use that failed, and now pass.
pub fn Draft.mended(self) -> List<Address> {
  claim every cell: Address {
    result.has(cell)
      == (is_in_use(@before.theme, cell) and @before.is_failing(cell) and @after.passes(cell))
  }

  @before.theme.used_cells().filter(cell => @before.is_failing(cell) and @after.passes(cell))
}

// The pairs in use that would fail afterward.
pub fn Draft.failing(self) -> List<Address> {
  claim every cell: Address {
    result.has(cell) == (is_in_use(@after.theme, cell) and @after.is_failing(cell))
  }

  @after.theme.used_cells().filter(cell => @after.is_failing(cell))
}

// The states that could be told apart before, and no longer can.
pub fn Draft.new_twins(self) -> List<Twins> {
  earlier = review.find_twins(@before).map(twins => (twins.first, twins.second))
  review.find_twins(@after).filter(twins => not earlier.has((twins.first, twins.second)))
}
