// What one variant of a theme has to itself, and how that's laid over what the variants share.
import ./address { Address, Name, State }
import ./formula { Formula }
import ./theme { Cell, Part, Targets }

// A cell that's in `own` has that formula in place of the shared one, even if it's none.
pub data Variant {
  name: Name,
  own: Map<Address, Formula?> = Map(),
  locks: Set<Address> = Set(),
  targets: Targets = Targets {},
}

// The shared parts, as this variant has them.
pub fn Variant.parts(self, shared: Map<Name, Part>) -> Map<Name, Part> {
  Map.of(shared.keys(), name => (name, @part(name, shared[name])))
}

fn Variant.part(self, name: Name, shared: Part) -> Part {
  Part {
    ..shared,
    rest: @cell(Address { part: name, state: :rest }, shared.rest),
    hover: @cell(Address { part: name, state: :hover }, shared.hover),
    pressed: @cell(Address { part: name, state: :pressed }, shared.pressed),
    selected: @cell(Address { part: name, state: :selected }, shared.selected),
    disabled: @cell(Address { part: name, state: :disabled }, shared.disabled),
  }
}

fn Variant.cell(self, address: Address, shared: Cell) -> Cell {
  Cell {
    formula: if @own.get(address) is some(own) { own } else { shared.formula },
    surface: shared.surface,
    is_locked: @locks.has(address),
  }
}

// Whether it has a formula or a lock only in these parts.
pub fn Variant.is_within(self, parts: Map<Name, Part>) -> Bool {
  @own.all((cell, _) => parts.has(cell.part)) and @locks.all(cell => parts.has(cell.part))
}

pub fn Variant.rename_part(edit self, from: Name, to: Name) {
  var own = Map<Address, Formula?>(), locks = Set<Address>()
  for cell, edit written in @own {
    if edit written is some(formula) { formula.rename(from, to) }
    own[renamed(cell, from, to)] = written
  }

  for cell in @locks { locks.add(renamed(cell, from, to)) }
  @own = own
  @locks = locks
}

fn renamed(cell: Address, from: Name, to: Name) -> Address {
  if cell.part == from { Address { ..cell, part: to } } else { cell }
}

pub fn Variant.forget_part(edit self, name: Name) {
  @own.retain((cell, _) => cell.part != name)
  @locks.retain(cell => cell.part != name)
}
