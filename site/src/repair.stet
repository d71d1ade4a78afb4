// The check that stands between the search for repairs and the artist. The search may propose
// anything, but only a Draft that does no harm can become a Repair.
import ./address { Address, Name }
import ./change { is_made_by, max_shift }
import ./color
import ./draft { Draft, has_same_rules, only_formulas_change }
import ./theme { Theme }

// These are in the order that they're checked.
pub type Obstacle =
  | still_fails(Address)
  | locked(Address)
  | held_by_rest(Address)
  | breaks(Address)
  | too_far(Address)
  | washes_out(Address)

// A draft that mends the pair `goal`, and has passed the check.
pub type Repair { pub readonly draft: Draft, pub readonly goal: Address }
  claim @draft.after.passes(@goal)
  // The changes that it lists are all that it does, as for any Draft.
  claim is_made_by(@draft.before.theme, @draft.changes, @draft.after.theme)
  claim every cell: Address {
    if not @draft.changes.any(change => change.cell == cell) {
      @draft.after.theme.cell(cell) == @draft.before.theme.cell(cell)
    }
  }
  // A pair that passed still does, and not because its target or its surface was changed.
  claim every cell: Address {
    if @draft.before.passes(cell) { @draft.after.passes(cell) }
  }
  claim has_same_rules(@draft.before.theme, @draft.after.theme)
  // A locked cell keeps its formula and its color, both by itself and once it's blended.
  claim every cell: Address {
    if @draft.before.theme.is_locked(cell) {
      @draft.after.theme.formula(cell) == @draft.before.theme.formula(cell)
        and @draft.after.own.get(cell) == @draft.before.own.get(cell)
        and @draft.after.blended.get(cell) == @draft.before.blended.get(cell)
    }
  }
  // Where Rest is locked, each blank state stays blank and keeps its color in the same two ways.
  claim every cell: Address {
    if @draft.before.theme.is_locked(Address { ..cell, state: :rest })
        and @draft.before.theme.cell(cell)?.formula is none {
      @draft.after.theme.cell(cell)?.formula is none
        and @draft.after.own.get(cell) == @draft.before.own.get(cell)
        and @draft.after.blended.get(cell) == @draft.before.blended.get(cell)
    }
  }
  // It's small for every color, however many of its changes reach that one.
  claim every cell: Address {
    if @draft.before.own.get(cell) is some(was) and @draft.after.own.get(cell) is some(now) {
      color.lightness_gap(was, now) <= max_shift
    }
  }
  // No color loses both more than half of its colorfulness and more than 0.05 of it.
  claim every cell: Address {
    if @draft.before.own.get(cell) is some(was) and @draft.after.own.get(cell) is some(now) {
      not (color.chroma(was) - color.chroma(now) > color.chroma(was) / 2.0
        and color.chroma(was) - color.chroma(now) > 0.05)
    }
  }

// Fails with the first harm that the draft would do.
pub fn Repair.new(take draft: Draft, goal: Address) -> Repair {
  claim if succeeds { identical(result.draft, old draft) and result.goal == goal }

  // It isn't refused without cause.
  claim succeeds == ((old draft).after.passes(goal) and does_no_harm(old draft))

  // Repair all relies on this, which is why washing out is checked last.
  claim if fails :washes_out(_) {
    (old draft).after.passes(goal) and at_worst_washes_out(old draft)
  }

  proof only_formulas_change(draft.before.theme, draft.changes, draft.after.theme)
  if not draft.after.passes(goal) { fail Obstacle.still_fails(goal) }

  theme = draft.before.theme
  cells = theme.addresses()
  if cells.first_where(cell => is_lock_broken(draft, cell)) is some(cell) {
    fail if theme.is_locked(cell) { Obstacle.locked(cell) } else { :held_by_rest(cell) }
  }

  if cells.first_where(cell => draft.before.passes(cell) and not draft.after.passes(cell))
      is some(cell) {
    fail Obstacle.breaks(cell)
  }

  if cells.first_where(cell => is_moved_too_far(draft, cell)) is some(cell) {
    fail Obstacle.too_far(cell)
  }

  if cells.first_where(cell => is_washed_out(draft, cell)) is some(cell) {
    fail Obstacle.washes_out(cell)
  }

  Repair { draft, goal }
}

pub spec fn does_no_harm(draft: Draft) -> Bool {
  at_worst_washes_out(draft) and every cell: Address { not is_washed_out(draft, cell) }
}

spec fn at_worst_washes_out(draft: Draft) -> Bool {
  every cell: Address {
    not is_lock_broken(draft, cell)
      and not is_moved_too_far(draft, cell)
      and if draft.before.passes(cell) { draft.after.passes(cell) }
  }
}

fn is_lock_broken(draft: Draft, cell: Address) -> Bool {
  theme = draft.before.theme
  (theme.is_locked(cell) or theme.is_held_by_rest(cell))
    and (theme.cell(cell)?.formula != draft.after.theme.cell(cell)?.formula or draft.recolors(cell))
}

fn is_moved_too_far(draft: Draft, cell: Address) -> Bool {
  draft.before.own.get(cell) is some(was)
    and draft.after.own.get(cell) is some(now)
    and color.lightness_gap(was, now) > max_shift
}

fn is_washed_out(draft: Draft, cell: Address) -> Bool {
  (some(was), some(now)) = (draft.before.own.get(cell), draft.after.own.get(cell)) else return false
  had = color.chroma(was)
  lost = had - color.chroma(now)
  lost > had / 2.0 and lost > 0.05
}

pub proof fn Repair.only_sets_formulas(self) {
  claim @draft.after.theme.targets == @draft.before.theme.targets
  claim every name: Name {
    @draft.after.theme.parts.get(name)?.role == @draft.before.theme.parts.get(name)?.role
  }

  claim every cell: Address {
    @draft.after.theme.cell(cell)?.surface == @draft.before.theme.cell(cell)?.surface
      and @draft.after.theme.cell(cell)?.is_locked == @draft.before.theme.cell(cell)?.is_locked
  }
}

// Returns false if the theme has changed since the repair was checked, as it may no longer be safe.
pub fn Repair.apply(self, edit theme: Theme) -> Bool {
  claim result == (old theme == @draft.before.theme)
  claim identical(theme, if result { @draft.after.theme } else { old theme })

  if theme != @draft.before.theme { return false }
  theme = @draft.after.theme
  true
}
