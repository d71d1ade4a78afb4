// What one variant of a theme has to itself, and how that's laid over what the variants share.
import ./address { Address, Name, State }
import ./formula { Formula }
import ./theme { Cell, Part, Targets }

// A cell that's in `own` has that formula in place of the shared one, even if it's none.
pub data Variant {
  name: Name,
  own: Map<Address, Formula?> = Map(),
  locks: Set<Address> = Set(),
  targets: Targets = Targets {},
}

// The shared parts, as this variant has them.
pub fn Variant.parts(self, shared: Map<Name, Part>) -> Map<Name, Part> {
  claim result.keys() == shared.keys()
  claim every name: Name { result.has(name) == shared.has(name) }
  claim every name, part in shared { result.get(name) == @part(name, part) }

  Map.of(shared.keys(), name => (name, @part(name, shared[name])))
}

fn Variant.part(self, name: Name, shared: Part) -> Part {
  Part {
    ..shared,
    rest: @cell(Address { part: name, state: :rest }, shared.rest),
    hover: @cell(Address { part: name, state: :hover }, shared.hover),
    pressed: @cell(Address { part: name, state: :pressed }, shared.pressed),
    selected: @cell(Address { part: name, state: :selected }, shared.selected),
    disabled: @cell(Address { part: name, state: :disabled }, shared.disabled),
  }
}

fn Variant.cell(self, address: Address, shared: Cell) -> Cell {
  Cell {
    formula: if @own.get(address) is some(own) { own } else { shared.formula },
    surface: shared.surface,
    is_locked: @locks.has(address),
  }
}

// Whether it has a formula or a lock only in these parts.
pub fn Variant.is_within(self, parts: Map<Name, Part>) -> Bool {
  @own.all((cell, _) => parts.has(cell.part)) and @locks.all(cell => parts.has(cell.part))
}

pub fn Variant.with_part_renamed(self, from: Name, to: Name) -> Variant {
  claim result.name == @name and (if @own.is_empty() { result.own.is_empty() })
  claim every cell, _ in result.own {
    any was, _ in @own { cell == renamed(was, from, to) }
  }

  claim every cell in result.locks {
    any was in @locks { cell == renamed(was, from, to) }
  }

  var own = Map<Address, Formula?>(), locks = Set<Address>()
  for cell, written in @own {
    var formula = copy written
    if edit formula is some(found) { found.rename(from, to) }
    own[renamed(cell, from, to)] = formula
  }

  for cell in @locks { locks.add(renamed(cell, from, to)) }
  Variant { ..self, own, locks }
}

fn renamed(cell: Address, from: Name, to: Name) -> Address {
  if cell.part == from { Address { ..cell, part: to } } else { cell }
}

pub fn Variant.without_part(take self, name: Name) -> Variant {
  claim every cell, _ in result.own { cell.part != name and (old @own).has(cell) }
  claim every cell in result.locks { cell.part != name and (old @locks).has(cell) }

  @own.retain((cell, _) => cell.part != name)
  @locks.retain(cell => cell.part != name)
  self
}
