// The only changes that a repair can be made of. Each says where and how far, and holds no color or
// formula of its own, so it has no way to ask for anything but a change of lightness.
import ./address { Address, State }
import ./color
import ./formula { Formula }
import ./theme { Part, Theme }

// Beyond this, it would be a different color and not a repair.
pub const max_shift = 200

pub type SmallShift = Int where -max_shift <= it <= max_shift

// What's moved: one of the colors that are typed in a formula, or all that it derives.
pub type Lever = source(position: Int) | derived

pub data Change { cell: Address, lever: Lever, shift: SmallShift }

pub fn Change.is_at_source(self) -> Bool { @lever is :source(_) }

fn Change.applied_to(self, formula: Formula) -> Formula {
  claim match @lever {
    :source(_) => result == formula or has_one_color_moved(formula, result, @shift)
    :derived => result == :lighten(formula, @shift)
      or (formula is :lighten(base, earlier)
        and result is :lighten(kept, total)
        and kept == base
        and total == earlier + @shift)
  }

  claim outline(result) == outline(formula)

  match @lever {
    :source(position) => with_source_moved(formula, position, @shift)
    :derived => formula.lightened(@shift)
  }
}

// How many colors are typed in the formula.
pub fn source_count(formula: Formula) -> Int {
  match formula {
    :typed(_) => 1
    :cell(_) => 0
    :lighten(base, _) | :fade(base, _) => source_count(base)
    :mix(first, second, _) | :over(first, second) => source_count(first) + source_count(second)
  }
}

fn with_source_moved(formula: Formula, position: Int, shift: SmallShift) -> Formula {
  claim result == formula or has_one_color_moved(formula, result, shift)
  claim outline(result) == outline(formula)

  match formula {
    :typed(typed) => :typed(color.lighten(typed, shift))
    :cell(_) => formula
    :lighten(base, amount) => :lighten(with_source_moved(base, position, shift), amount)
    :fade(base, share) => :fade(with_source_moved(base, position, shift), share)
    :mix(from, to, share) if position < source_count(from) =>
      :mix(with_source_moved(from, position, shift), to, share)
    :mix(from, to, share) =>
      :mix(from, with_source_moved(to, position - source_count(from), shift), share)
    :over(top, under) if position < source_count(top) =>
      :over(with_source_moved(top, position, shift), under)
    :over(top, under) => :over(top, with_source_moved(under, position - source_count(top), shift))
  }
}

// Whether two formulas are the same, except that one typed color has been lightened by `shift`.
spec fn has_one_color_moved(before: Formula, after: Formula, shift: SmallShift) -> Bool {
  match (before, after) {
    (:typed(a), :typed(b)) => b == color.lighten(a, shift)
    (:lighten(a, m), :lighten(b, n)) => m == n and has_one_color_moved(a, b, shift)
    (:fade(a, m), :fade(b, n)) => m == n and has_one_color_moved(a, b, shift)
    (:mix(a, c, m), :mix(b, d, n)) => m == n
      and ((c == d and has_one_color_moved(a, b, shift))
        or (a == b and has_one_color_moved(c, d, shift)))
    (:over(a, c), :over(b, d)) =>
      (c == d and has_one_color_moved(a, b, shift)) or (a == b and has_one_color_moved(c, d, shift))
    else => false
  }
}

// What's left of a formula without its lightening, and with only the opacity of each typed color.
pub spec fn outline(formula: Formula) -> Formula {
  match formula {
    :typed(typed) => :typed(color.transparent.with_alpha(typed.alpha()))
    :cell(_) => formula
    :lighten(base, _) => outline(base)
    :fade(base, share) => :fade(outline(base), share)
    :mix(from, to, share) => :mix(outline(from), outline(to), share)
    :over(top, under) => :over(outline(top), outline(under))
  }
}

// Makes the changes in order. One to a part that doesn't exist does nothing.
pub fn changed(take theme: Theme, changes: [Change]) -> Theme {
  claim is_made_by(old theme, changes, result)

  for at, change in changes {
    invariant is_made_by(old theme, changes[..at], theme)

    theme.set_formula(change.cell, change.applied_to(theme.formula(change.cell)))
  }

  theme
}

// Whether `after` is `before` with these changes, and with nothing else altered.
pub spec fn is_made_by(before: Theme, changes: [Change], after: Theme) -> Bool {
  opaque

  after.name == before.name
    and after.targets == before.targets
    and after.parts.keys() == before.parts.keys()
    and (every name, part in before.parts {
      after.parts.get(name) is some(other) and is_same_but_for_formulas(part, other)
    })
    and (every cell: Address {
      if before.parts.has(cell.part) {
        after.cell(cell)?.formula == written_after(before, changes, cell)
      }
    })
    and every cell: Address {
      outline(after.formula(cell)) == outline(before.formula(cell))
    }
}

spec fn is_same_but_for_formulas(a: Part, b: Part) -> Bool {
  (a.group, a.role, a.first_name) == (b.group, b.role, b.first_name) and every state: State {
    a.cell(state).surface == b.cell(state).surface
      and a.cell(state).is_locked == b.cell(state).is_locked
  }
}

// What's written in a cell once those of the changes that name it have been made.
spec fn written_after(theme: Theme, changes: [Change], cell: Address) -> Formula? {
  claim if not changes.any(change => change.cell == cell) { result == theme.cell(cell)?.formula }
  claim if theme.cell(cell)?.formula is not none { result is not none }

  last = changes.last() else return theme.cell(cell)?.formula
  earlier = written_after(theme, changes[..changes.size - 1], cell)
  if last.cell == cell { last.applied_to(earlier else theme.formula(cell)) } else { earlier }
}

// A change reads only its own cell's formula, so leaving out some cells makes no difference to
// what's written in the others.
pub proof fn kept_changes_agree(
  before: Theme,
  changes: [Change],
  left_out: Set<Address>,
  whole: Theme,
  partial: Theme,
) {
  require is_made_by(before, changes, whole)
  require is_made_by(before, changes.filter(change => not left_out.has(change.cell)), partial)

  claim every cell: Address {
    partial.cell(cell) == if left_out.has(cell) { before.cell(cell) } else { whole.cell(cell) }
  } by {
    written_if_kept(before, changes, left_out, cell)
  }
}

proof fn written_if_kept(theme: Theme, changes: [Change], left_out: Set<Address>, cell: Address) {
  claim written_after(theme, changes.filter(change => not left_out.has(change.cell)), cell)
    == if left_out.has(cell) {
      theme.cell(cell)?.formula
    } else {
      written_after(theme, changes, cell)
    }

  if changes.size > 0 {
    written_if_kept(theme, changes[..changes.size - 1], left_out, cell)
  }
}
