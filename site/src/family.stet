// A theme with all its variants, which is what's saved. The rest of the rules only ever see one
// variant, as a Theme that stands alone.
import json { Json }
import ./address { Address, Name, State }
import ./edits
import ./formula { Formula }
import ./mistake { Mistake }
import ./repair { Repair }
import ./theme { Cell, Group, Part, Role, Surface, Targets, Theme }
import ./variant { Variant }

pub const max_variants = 4

// `parts` has all that's shared. A variant is known by its position in `variants`.
pub type Family {
  pub name: Text,
  pub readonly parts: Map<Name, Part>,
  pub readonly variants: List<Variant>,
}
  claim 1 <= @variants.size <= max_variants
  // allow(slow-guard): a reader has found by now that there are four at most.
  claim every later in 0..@variants.size {
    every earlier in 0..later { @variants[earlier].name != @variants[later].name }
  }
  // A lone variant's formulas are all the shared ones.
  claim @variants.size > 1 or @variants[0].own.is_empty()
  // Nothing is left of a part that's gone, for a new one of the same name to inherit.
  claim @variants.all(variant => variant.is_within(@parts))
  claim @parts.all((_, part) => not has_lock(part))

// Before there were variants, a Theme was saved by itself.
pub Family is Json {
  is_saved = true
  version = 2
  fn upgrade(take old: Theme) -> Family { Family(old) }
}

fn has_lock(part: Part) -> Bool { State.all.any(state => part.cell(state).is_locked) }

// The parts as they are in a variant that has no locks, and no formulas of its own.
fn unlocked(parts: Map<Name, Part>) -> Map<Name, Part> { Variant { name: "default" }.parts(parts) }

fn locks_in(theme: Theme) -> Set<Address> {
  Set.of(theme.addresses().filter(cell => theme.is_locked(cell)))
}

// The theme as the only variant.
pub fn Family.new(theme: Theme) -> Family {
  claim result.variants.size == 1 and has_same_colors(result.theme(0), theme)

  Family {
    name: theme.name,
    parts: unlocked(theme.parts),
    variants: [Variant { name: "default", locks: locks_in(theme), targets: theme.targets }],
  }
}

// One variant, as a theme by itself.
pub fn Family.theme(self, position: Size) -> Theme {
  require position < @variants.size

  claim result.parts.keys() == @parts.keys() and result.targets == @variants[position].targets
  claim every name: Name { result.parts.get(name)?.role == @parts.get(name)?.role }
  claim every cell: Address { result.cell(cell) == @cell_in(position, cell) }

  variant = @variants[position]
  Theme { name: @name, parts: variant.parts(@parts), targets: variant.targets }
}

// A variant's cell has its own formula or else the shared one, the shared surface, and its own
// lock.
spec fn Family.cell_in(self, position: Size, cell: Address) -> Cell? {
  require position < @variants.size

  shared = (try @parts.get(cell.part)).cell(cell.state)
  variant = @variants[position]
  Cell {
    formula: if variant.own.has(cell) { variant.own[cell] } else { shared.formula },
    surface: shared.surface,
    is_locked: variant.locks.has(cell),
  }
}

// Whether two themes agree in all that their colors, ratios and repairs are worked out from.
spec fn has_same_colors(a: Theme, b: Theme) -> Bool {
  a.targets == b.targets
    and (every name: Name { a.parts.get(name)?.role == b.parts.get(name)?.role })
    and every cell: Address { a.cell(cell) == b.cell(cell) }
}

// Whether all that's shared, and every variant but this one, is just as it was.
spec fn spares_others(before: Family, after: Family, position: Size) -> Bool {
  identical(after.parts, before.parts)
    and after.variants.size == before.variants.size
    and every other in 0..before.variants.size {
      other == position or identical(after.variants[other], before.variants[other])
    }
}

pub fn Family.themes(self) -> List<Theme> {
  List.filled_by(@variants.size, position => @theme(position))
}

// The shared formulas, even those that every variant has its own in place of.
fn Family.shared(self) -> Theme { Theme { name: @name, parts: @parts } }

// Changes the variant's own formula if it has one, and otherwise the shared one. Like the other
// changes to a cell, it does nothing if there's no such part, as when another tab has removed it.
pub fn Family.set_formula(edit self, position: Size, cell: Address, take formula: Formula?) {
  require position < @variants.size

  claim if (old self).is_own(position, cell) { spares_others(old self, self, position) }
  claim @variants.size == old @variants.size
  claim @variants[position].targets == old @variants[position].targets
  claim every name: Name { @parts.get(name)?.role == (old @parts).get(name)?.role }
  claim every other: Address {
    was = (old self).cell_in(position, other)
    @cell_in(position, other) == if other == cell { with_formula(was, old formula) } else { was }
  }

  if @variants[position].own.has(cell) {
    @variants[position].own[cell] = formula
  } else if edit @parts.get(cell.part) is some(part) {
    part.cell(cell.state).formula = formula
  }
}

pub fn Family.is_own(self, position: Size, cell: Address) -> Bool {
  require position < @variants.size

  @variants[position].own.has(cell)
}

// Gives the variant a copy of the shared formula, or drops its own. A lone variant has none.
pub fn Family.set_own(edit self, position: Size, cell: Address, is_own: Bool) {
  require position < @variants.size

  claim spares_others(old self, self, position)
  claim @variants[position].targets == old @variants[position].targets
  claim if @variants.size > 1 and @parts.has(cell.part) { @is_own(position, cell) == is_own }

  // Turning it on changes no color.
  claim every other: Address {
    if is_own or other != cell {
      @cell_in(position, other) == (old self).cell_in(position, other)
    }
  }

  if not is_own {
    @variants[position].own.swap_remove(cell)
  } else if @variants.size > 1 and not @is_own(position, cell) {
    part = @parts.get(cell.part) else return
    @variants[position].own[cell] = part.cell(cell.state).formula
  }
}

pub fn Family.set_locked(edit self, position: Size, cell: Address, is_locked: Bool) {
  require position < @variants.size

  claim spares_others(old self, self, position)

  if not is_locked {
    @variants[position].locks.swap_remove(cell)
  } else if @parts.has(cell.part) {
    @variants[position].locks.add(cell)
  }
}

pub fn Family.set_targets(edit self, position: Size, targets: Targets) {
  require position < @variants.size

  claim spares_others(old self, self, position)

  @variants[position].targets = targets
}

// Each cell that's changed becomes the variant's own, since the repair wasn't checked for any
// other. Returns false if the variant has changed since it was checked.
pub fn Family.apply(edit self, position: Size, repair: Repair) -> Bool {
  require position < @variants.size

  claim if old @variants.size > 1 { spares_others(old self, self, position) }
  claim @variants.size == old @variants.size
  claim result == ((old self).theme(position) == repair.draft.before.theme)
  claim if @theme(position) returns now {
    if result { has_same_colors(now, repair.draft.after.theme) }
  }

  claim if not result { identical(self, old self) }

  // No cell becomes the variant's own but those that the repair changes.
  claim if result and @variants.size > 1 {
    every cell: Address {
      if @parts.has(cell.part) {
        @is_own(position, cell)
          == ((old self).is_own(position, cell)
            or repair.draft.changes.any(change => change.cell == cell))
      }
    }
  }

  var theme = @theme(position)
  if not repair.apply(edit theme) { return false }
  cells = repair.draft.changes.map(change => change.cell)
  proof repair.only_sets_formulas()
  prove every cell: Address {
    (old self).cell_in(position, cell) == repair.draft.before.theme.cell(cell)
  }

  @adopt_formulas(position, cells, theme)
  prove every cell: Address {
    @cell_in(position, cell) == repair.draft.after.theme.cell(cell)
  }

  prove every name: Name {
    @parts.get(name)?.role == repair.draft.after.theme.parts.get(name)?.role
  }

  true
}

fn Family.adopt_formulas(edit self, position: Size, cells: [Address], source: Theme) {
  require position < @variants.size

  claim has_adopted(old self, self, position, cells, source)

  for at, cell in cells {
    invariant has_adopted(old self, self, position, cells[..at], source)

    @set_own(position, cell, true)
    @set_formula(position, cell, source.cell(cell)?.formula)
  }
}

// Whether the variant has taken the source's formulas for these cells, and nothing else has
// changed.
spec fn has_adopted(
  before: Family,
  after: Family,
  position: Size,
  cells: [Address],
  source: Theme,
) -> Bool {
  require position < before.variants.size

  after.variants.size == before.variants.size
    and (before.variants.size == 1 or spares_others(before, after, position))
    and after.variants[position].targets == before.variants[position].targets
    and (every name: Name { after.parts.get(name)?.role == before.parts.get(name)?.role })
    and (every cell: Address {
      if before.variants.size > 1 and before.parts.has(cell.part) {
        after.is_own(position, cell) == (before.is_own(position, cell) or cells.has(cell))
      }
    })
    and every cell: Address {
      was = before.cell_in(position, cell)
      after.cell_in(position, cell)
        == if cells.has(cell) { with_formula(was, source.cell(cell)?.formula) } else { was }
    }
}

spec fn with_formula(cell: Cell?, formula: Formula?) -> Cell? { Cell { ..(try cell), formula } }

pub fn Family.set_surface(edit self, cell: Address, take surface: Surface?) {
  if edit @parts.get(cell.part) is some(part) { part.cell(cell.state).surface = surface }
}

pub fn Family.add_part(edit self, name: Name, part: Part) {
  require not @parts.has(name), not has_lock(part)

  @parts[name] = part
}

pub fn Family.classify_part(edit self, name: Name, role: Role, group: Group) {
  require @parts.has(name)

  @parts[name].role = role
  @parts[name].group = group
}

pub fn Family.rename_part(edit self, from: Name, to: Name) {
  require from == to or not @parts.has(to)

  var shared = @shared()
  edits.rename_part(edit shared, from, to)
  @parts = shared.parts
  @variants = @variants.map(variant => variant.with_part_renamed(from, to))
}

pub fn Family.remove_part(edit self, name: Name) {
  @parts.retain((other, _) => other != name)
  @variants = @variants.map(variant => variant.without_part(name))
  prove every other: Name {
    @parts.has(other) == (other != name and (old @parts).has(other))
  }

  prove every at in 0..@variants.size { @variants[at].is_within(@parts) }
}

// The other parts that sit on this one, or derive from it by a shared formula or any variant's own.
pub fn Family.dependents(self, name: Name) -> List<Name> {
  found = (@themes() + [@shared()]).flat_map(theme => edits.dependents(theme, name))
  @parts.keys().filter(other => found.has(other))
}

pub fn Family.names(self) -> List<Name> { @variants.map(variant => variant.name) }

pub fn Family.position_of(self, name: Str) -> Size? {
  @variants.find_where(variant => variant.name == name)
}

// Why there can't be another variant, if there can't.
pub fn Family.why_full(self) -> Text? {
  if @variants.size < max_variants { return none }
  "A theme can have up to {max_variants} variants, so remove one first."
}

// Adds a last variant, which has the source's formulas, locks and targets.
pub fn Family.add_variant(edit self, name: Name, source: Theme) {
  spec count = old @variants.size
  claim succeeds
    == (count < max_variants
      and (every variant in old @variants { variant.name != name })
      and every part: Name { is_same_part((old @parts).get(part), source.parts.get(part)) })
  claim if fails { identical(self, old self) }
  claim if succeeds {
    @variants.size == count + 1 and has_same_colors(@theme(count), source)
  }

  claim every other in 0..count { identical(@theme(other), (old self).theme(other)) }

  if @why_full() is some(message) { fail Mistake { message } }
  if @position_of(name) is not none { fail name_is_taken(name) }
  if mismatch(@parts, source.parts) is some(message) { fail Mistake { message } }

  shared = @shared()
  owned = source.addresses().filter(cell => starts_as_own(source, shared, cell))
  own = Map.of(owned, cell => (cell, source.cell(cell)?.formula))
  @variants.push(Variant { name, own, locks: locks_in(source), targets: source.targets })
}

fn name_is_taken(name: Name) -> Mistake {
  Mistake { message: "There's a variant named “{name}” already." }
}

// Names a part that keeps one theme from being a variant of the other.
fn mismatch(ours: Map<Name, Part>, theirs: Map<Name, Part>) -> Text? {
  claim (result is none) == every name: Name { is_same_part(ours.get(name), theirs.get(name)) }

  for name, part in ours {
    invariant every done, _ in ours {
      _rest.has(done) or is_same_part(ours.get(done), theirs.get(done))
    }

    other = theirs.get(name) else return "That theme has no part named “{name}”, and yours does."
    if other.role != part.role { return "In that theme, “{name}” is another kind of part." }
    if theme.row_of(name)
        .any(cell => other.cell(cell.state).surface != part.cell(cell.state).surface) {
      return "In that theme, “{name}” doesn't sit on the same surfaces."
    }
  }

  extra = try theirs.keys().first_where(name => not ours.has(name))
  "That theme has a part named “{extra}”, and yours doesn't."
}

spec fn is_same_part(a: Part?, b: Part?) -> Bool {
  a?.role == b?.role and every state: State { a?.cell(state).surface == b?.cell(state).surface }
}

// A palette is what sets variants apart, so a new one owns its colors even where they're the same.
fn starts_as_own(source: Theme, shared: Theme, cell: Address) -> Bool {
  formula = source.cell(cell)?.formula
  formula != shared.cell(cell)?.formula
    or (formula is not none and source.parts.get(cell.part)?.role == :palette)
}

pub fn Family.rename_variant(edit self, position: Size, name: Name) {
  require position < @variants.size

  if @position_of(name) is some(other) and other != position { fail name_is_taken(name) }
  @variants[position].name = name
}

// If that leaves just one, its own formulas become the shared ones.
pub fn Family.remove_variant(edit self, position: Size) {
  require position < @variants.size, @variants.size > 1

  claim @variants.size == old @variants.size - 1
  claim every left in 0..@variants.size {
    has_same_colors(@theme(left), (old self).theme(if left < position { left } else { left + 1 }))
  }

  _ = @variants.remove(position)
  if @variants.size == 1 {
    @parts = unlocked(@variants[0].parts(@parts))
    @variants[0].own.clear()
  }
}
