// Adding, renaming and removing a variant, and the reasons that one may be refused.
part of family

// Why there can't be another variant, if there can't.
pub fn Family.why_full(self) -> Text? {
  if @variants.size < max_variants { return none }
  "A theme can have up to {max_variants} variants, so remove one first."
}

// Adds a last variant, which has the source's formulas, locks and targets.
pub fn Family.add_variant(edit self, name: Name, source: Theme) {
  spec count = old @variants.size
  claim succeeds
    == (count < max_variants
      and (every variant in old @variants { variant.name != name })
      and every part: Name { is_same_part((old @parts).get(part), source.parts.get(part)) })
  claim if fails { identical(self, old self) }
  claim if succeeds {
    @variants.size == count + 1 and has_same_colors(@theme(count), source)
  }

  claim every other in 0..count { identical(@theme(other), (old self).theme(other)) }

  if @why_full() is some(message) { fail Mistake { message } }
  if @position_of(name) is not none { fail name_is_taken(name) }
  if mismatch(@parts, source.parts) is some(message) { fail Mistake { message } }

  shared = @shared()
  owned = source.addresses().filter(cell => starts_as_own(source, shared, cell))
  own = Map.of(owned, cell => (cell, source.cell(cell)?.formula))
  @variants.push(Variant { name, own, locks: locks_in(source), targets: source.targets })
}

fn name_is_taken(name: Name) -> Mistake {
  Mistake { message: "There's a variant named “{name}” already." }
}

// Names a part that keeps one theme from being a variant of the other.
fn mismatch(ours: Map<Name, Part>, theirs: Map<Name, Part>) -> Text? {
  claim (result is none) == every name: Name { is_same_part(ours.get(name), theirs.get(name)) }

  for name, part in ours {
    invariant every done, _ in ours {
      _rest.has(done) or is_same_part(ours.get(done), theirs.get(done))
    }

    other = theirs.get(name) else return "That theme has no part named “{name}”, and yours does."
    if other.role != part.role { return "In that theme, “{name}” is another kind of part." }
    if theme.row_of(name)
        .any(cell => other.cell(cell.state).surface != part.cell(cell.state).surface) {
      return "In that theme, “{name}” doesn't sit on the same surfaces."
    }
  }

  extra = try theirs.keys().first_where(name => not ours.has(name))
  "That theme has a part named “{extra}”, and yours doesn't."
}

spec fn is_same_part(a: Part?, b: Part?) -> Bool {
  a?.role == b?.role and every state: State { a?.cell(state).surface == b?.cell(state).surface }
}

// A palette is what sets variants apart, so a new one owns its colors even where they're the same.
fn starts_as_own(source: Theme, shared: Theme, cell: Address) -> Bool {
  formula = source.cell(cell)?.formula
  formula != shared.cell(cell)?.formula
    or (formula is not none and source.parts.get(cell.part)?.role == :palette)
}

pub fn Family.rename_variant(edit self, position: Size, name: Name) {
  require position < @variants.size

  if @position_of(name) is some(other) and other != position { fail name_is_taken(name) }
  @variants[position].name = name
}

// If that leaves just one, its own formulas become the shared ones.
pub fn Family.remove_variant(edit self, position: Size) {
  require position < @variants.size, @variants.size > 1

  claim @variants.size == old @variants.size - 1
  claim every left in 0..@variants.size {
    has_same_colors(@theme(left), (old self).theme(if left < position { left } else { left + 1 }))
  }

  _ = @variants.remove(position)
  if @variants.size == 1 {
    @parts = unlocked(@variants[0].parts(@parts))
    @variants[0].own.clear()
  }
}
