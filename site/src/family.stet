// A theme with all its variants, which is what's saved. The rest of the rules only ever see one
// variant, as a Theme that stands alone.
import json { Json }
import ./address { Address, Name, State }
import ./edits
import ./formula { Formula }
import ./repair { Repair }
import ./theme { Cell, Group, Part, Role, Surface, Targets, Theme }
import ./variant { Variant }

pub const max_variants = 4

// `parts` has all that's shared. A variant is known by its position in `variants`.
pub type Family {
  pub name: Text,
  pub readonly parts: Map<Name, Part>,
  pub readonly variants: List<Variant>,
}
  claim 1 <= @variants.size <= max_variants
  // allow(slow-guard): a reader has found by now that there are four at most.
  claim every later in 0..@variants.size {
    every earlier in 0..later { @variants[earlier].name != @variants[later].name }
  }
  // A lone variant's formulas are all the shared ones.
  claim @variants.size > 1 or @variants[0].own.is_empty()
  // Nothing is left of a part that's gone, for a new one of the same name to inherit.
  claim @variants.all(variant => variant.is_within(@parts))
  claim @parts.all((_, part) => not has_lock(part))

// Before there were variants, a Theme was saved by itself.
pub Family is Json {
  is_saved = true
  version = 2
  fn upgrade(take old: Theme) -> Family { Family(old) }
}

fn has_lock(part: Part) -> Bool { State.all.any(state => part.cell(state).is_locked) }

// Only a variant has locks, and this one has none.
fn unlocked(name: Name, part: Part) -> Part { Variant { name: "default" }.part(name, part) }

fn locks_in(theme: Theme) -> Set<Address> {
  Set.of(theme.addresses().filter(cell => theme.is_locked(cell)))
}

// The theme as the only variant.
pub fn Family.new(theme: Theme) -> Family {
  Family {
    name: theme.name,
    parts: Map.of(theme.parts.keys(), name => (name, unlocked(name, theme.parts[name]))),
    variants: [Variant { name: "default", locks: locks_in(theme), targets: theme.targets }],
  }
}

// One variant, as a theme by itself.
pub fn Family.theme(self, position: Size) -> Theme {
  require position < @variants.size

  variant = @variants[position]
  Theme {
    name: @name,
    parts: Map.of(@parts.keys(), name => (name, variant.part(name, @parts[name]))),
    targets: variant.targets,
  }
}

pub fn Family.themes(self) -> List<Theme> {
  List.filled_by(@variants.size, position => @theme(position))
}

// The shared formulas, even those that every variant has its own in place of.
fn Family.shared(self) -> Theme { Theme { name: @name, parts: @parts } }

// Changes the variant's own formula if it has one, and otherwise the shared one. Like the other
// changes to a cell, it does nothing if there's no such part, as when another tab has removed it.
pub fn Family.set_formula(edit self, position: Size, cell: Address, take formula: Formula?) {
  require position < @variants.size

  if @variants[position].own.has(cell) {
    @variants[position].own[cell] = formula
  } else if edit @parts.get(cell.part) is some(part) {
    part.cell(cell.state).formula = formula
  }
}

pub fn Family.set_locked(edit self, position: Size, cell: Address, is_locked: Bool) {
  require position < @variants.size

  if not is_locked {
    @variants[position].locks.swap_remove(cell)
  } else if @parts.has(cell.part) {
    @variants[position].locks.add(cell)
  }
}

pub fn Family.set_targets(edit self, position: Size, targets: Targets) {
  require position < @variants.size

  @variants[position].targets = targets
}

// Returns false if the variant has changed since the repair was checked.
pub fn Family.apply(edit self, position: Size, repair: Repair) -> Bool {
  require position < @variants.size

  var theme = @theme(position)
  if not repair.apply(edit theme) { return false }
  for change in repair.changes {
    @set_formula(position, change.cell, theme.cell(change.cell)?.formula)
  }

  true
}

pub fn Family.set_surface(edit self, cell: Address, take surface: Surface?) {
  if edit @parts.get(cell.part) is some(part) { part.cell(cell.state).surface = surface }
}

pub fn Family.add_part(edit self, name: Name, part: Part) {
  require not @parts.has(name), not has_lock(part)

  @parts[name] = part
}

pub fn Family.classify_part(edit self, name: Name, role: Role, group: Group) {
  require @parts.has(name)

  @parts[name].role = role
  @parts[name].group = group
}

pub fn Family.rename_part(edit self, from: Name, to: Name) {
  require from == to or not @parts.has(to)

  var shared = @shared()
  edits.rename_part(edit shared, from, to)
  @parts = shared.parts
  for edit variant in @variants { variant.rename_part(from, to) }
}

pub fn Family.remove_part(edit self, name: Name) {
  @parts.retain((other, _) => other != name)
  for edit variant in @variants { variant.forget_part(name) }
}

// The other parts that sit on this one, or derive from it by a shared formula or any variant's own.
pub fn Family.dependents(self, name: Name) -> List<Name> {
  found = (@themes() + [@shared()]).flat_map(theme => edits.dependents(theme, name))
  @parts.keys().filter(other => found.has(other))
}
