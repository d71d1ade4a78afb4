// A theme with all its variants, which is what's saved. The rest of the rules only ever see one
// variant, as a Theme that stands alone. The edits are in family/. Those files are parts of this
// module, since nothing outside it may write the fields that the claims below are about.
import json { Json }
import ./address { Address, Name, State }
import ./edits
import ./formula { Formula }
import ./mistake { Mistake }
import ./repair { Repair }
import ./theme { Cell, Group, Part, Role, Surface, Targets, Theme }
import ./variant { Variant }

part family/cells, family/rows, family/repairs, family/variants

pub const max_variants = 4

// `parts` has all that's shared. A variant is known by its position in `variants`.
pub type Family {
  pub name: Text,
  pub readonly parts: Map<Name, Part>,
  pub readonly variants: List<Variant>,
}
  claim 1 <= @variants.size <= max_variants
  // allow(slow-guard): a reader has found by now that there are four at most.
  claim every later in 0..@variants.size {
    every earlier in 0..later { @variants[earlier].name != @variants[later].name }
  }
  // A lone variant's formulas are all the shared ones.
  claim @variants.size > 1 or @variants[0].own.is_empty()
  // Nothing is left of a part that's gone, for a new one of the same name to inherit.
  claim @variants.all(variant => variant.is_within(@parts))
  // Locks belong to the variants, so no shared cell has one.
  claim @parts.all((_, part) => not has_lock(part))

// Before there were variants, a Theme was saved by itself.
pub Family is Json {
  is_saved = true
  version = 2
  fn upgrade(take old: Theme) -> Family { Family(old) }
}

fn has_lock(part: Part) -> Bool { State.all.any(state => part.cell(state).is_locked) }

fn unlocked(parts: Map<Name, Part>) -> Map<Name, Part> {
  claim result.keys() == parts.keys()
  claim every name: Name { result.has(name) == parts.has(name) }
  claim every name, part in parts { result.get(name) == without_locks(part) }

  Map.of(parts.keys(), name => (name, without_locks(parts[name])))
}

fn without_locks(part: Part) -> Part {
  Part {
    ..part,
    rest: Cell { ..part.rest, is_locked: false },
    hover: Cell { ..part.hover, is_locked: false },
    pressed: Cell { ..part.pressed, is_locked: false },
    selected: Cell { ..part.selected, is_locked: false },
    disabled: Cell { ..part.disabled, is_locked: false },
  }
}

fn locks_in(theme: Theme) -> Set<Address> {
  Set.of(theme.addresses().filter(cell => theme.is_locked(cell)))
}

// The theme as the only variant.
pub fn Family.new(theme: Theme) -> Family {
  claim result.variants.size == 1 and has_same_colors(result.theme(0), theme)

  Family {
    name: theme.name,
    parts: unlocked(theme.parts),
    variants: [Variant { name: "default", locks: locks_in(theme), targets: theme.targets }],
  }
}

// One variant, as a theme by itself.
pub fn Family.theme(self, position: Size) -> Theme {
  require position < @variants.size

  claim result.parts.keys() == @parts.keys() and result.targets == @variants[position].targets
  claim every name: Name { result.parts.get(name)?.role == @parts.get(name)?.role }
  claim every cell: Address { result.cell(cell) == @cell_in(position, cell) }

  variant = @variants[position]
  Theme { name: @name, parts: variant.parts(@parts), targets: variant.targets }
}

// A variant's cell has its own formula or else the shared one, the shared surface, and its own
// lock.
spec fn Family.cell_in(self, position: Size, cell: Address) -> Cell? {
  require position < @variants.size

  shared = (try @parts.get(cell.part)).cell(cell.state)
  variant = @variants[position]
  Cell {
    formula: if variant.own.has(cell) { variant.own[cell] } else { shared.formula },
    surface: shared.surface,
    is_locked: variant.locks.has(cell),
  }
}

// Whether two themes agree in all that their colors, ratios and repairs are worked out from.
spec fn has_same_colors(a: Theme, b: Theme) -> Bool {
  a.targets == b.targets
    and (every name: Name { a.parts.get(name)?.role == b.parts.get(name)?.role })
    and every cell: Address { a.cell(cell) == b.cell(cell) }
}

// Whether all that's shared, and every variant but this one, is just as it was.
spec fn spares_others(before: Family, after: Family, position: Size) -> Bool {
  identical(after.parts, before.parts)
    and after.variants.size == before.variants.size
    and every other in 0..before.variants.size {
      other == position or identical(after.variants[other], before.variants[other])
    }
}

pub fn Family.themes(self) -> List<Theme> {
  List.filled_by(@variants.size, position => @theme(position))
}

// The shared formulas, even those that every variant has its own in place of.
fn Family.shared(self) -> Theme { Theme { name: @name, parts: @parts } }

pub fn Family.names(self) -> List<Name> { @variants.map(variant => variant.name) }

pub fn Family.position_of(self, name: Str) -> Size? {
  @variants.find_where(variant => variant.name == name)
}
