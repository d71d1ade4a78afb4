// A theme, or one variant of it: parts, their cells, and the targets that they're held to.
import json { Json }
import ./address { Address, Name, State }
import ./color { Ratio }
import ./formula { Formula }
import ./solve { Formulas }
import ./usage { follows, is_in_use, ring_is_unused, use_follows }

// What a part is for, which decides the contrast that it needs.
pub table Role | label: Str {
  palette      | "Palette color"
  surface      | "Surface"
  text         | "Text"
  large_text   | "Large text"
  graphic      | "Icon or edge"
}

// The grid lists the parts under these headings, in this order.
pub table Group | label: Str {
  buttons       | "Buttons"
  lists         | "Lists"
  controls      | "Controls"
  sidebar       | "Sidebar"
  menus         | "Menus"
  window        | "Window"
  other         | "Other"
  palette       | "Palette"
}

// What a cell sits on. With no state, it's that part's cell in the same column.
pub data Surface { part: Name, state: State? = none }

// A cell with no formula or no surface has its part's resting one.
//
// `is_locked` only holds the lock in a Theme. In a Family's shared parts it has to stay false,
// since each variant keeps its own in `Variant.locks`. Set one there with `Family.set_locked`.
pub data Cell { formula: Formula? = none, surface: Surface? = none, is_locked: Bool = false }

pub data Part {
  group: Group,
  role: Role,
  rest: Cell = Cell {},
  hover: Cell = Cell {},
  pressed: Cell = Cell {},
  selected: Cell = Cell {},
  disabled: Cell = Cell {},
  first_name: Name? = none,  // A part that's renamed keeps its place in the mock desktop by this.
}

pub fn Part.cell(self, state: State) -> edit Cell {
  match state {
    :rest => @rest
    :hover => @hover
    :pressed => @pressed
    :selected => @selected
    :disabled => @disabled
  }
}

// This is in the units of `color.difference`.
pub type Difference = Int where 0 <= it <= 200

// The first three are WCAG's level AA. WCAG asks nothing of a disabled part, but it should still be
// possible to make one out.
pub data Targets {
  text: Ratio = 450,
  large_text: Ratio = 300,
  graphic: Ratio = 300,
  disabled: Ratio = 200,
  difference: Difference = 20,
}

pub data Theme { name: Text, parts: Map<Name, Part>, targets: Targets = Targets {} }

pub Theme is Json

// Every cell, row by row.
pub fn Theme.addresses(self) -> List<Address> {
  claim every address: Address { result.has(address) == @parts.has(address.part) }
  claim result.all_distinct(cell => cell)

  var addresses = List<Address>()
  for part, _ in @parts {
    invariant every address: Address {
      addresses.has(address) == (@parts.has(address.part) and not _rest.has(address.part))
    }

    addresses.extend(row_of(part))
  }

  addresses
}

pub fn row_of(part: Name) -> List<Address> {
  claim every address: Address { result.has(address) == (address.part == part) }
  claim result.all_distinct(cell => cell)

  [
    Address { part, state: :rest },
    Address { part, state: :hover },
    Address { part, state: :pressed },
    Address { part, state: :selected },
    Address { part, state: :disabled },
  ]
}

pub fn Theme.cell(self, address: Address) -> read Cell? {
  (try @parts.get(address.part)).cell(address.state)
}

pub fn Theme.is_locked(self, address: Address) -> Bool { @cell(address)?.is_locked else false }

// A state with no formula keeps Rest's color, so a lock on Rest holds it too.
pub fn Theme.is_held_by_rest(self, address: Address) -> Bool {
  address.state != :rest
    and @cell(address)?.formula is none
    and @is_locked(Address { ..address, state: :rest })
}

// The formula that gives a cell its color. A blank cell follows Rest, and a blank Rest is clear.
pub fn Theme.formula(self, address: Address) -> Formula {
  if @cell(address)?.formula is some(written) { return written }
  if address.state == :rest { return :typed(color.transparent) }
  :cell(Address { part: address.part, state: :rest })
}

pub fn Theme.formulas(self) -> Formulas {
  claim every address: Address {
    result.get(address) == if @parts.has(address.part) { some(@formula(address)) } else { none }
  }

  Map.of(@addresses(), address => (address, @formula(address)))
}

// The cells in use whose formulas read this one.
pub fn Theme.readers(self, address: Address) -> List<Address> {
  @used_cells().filter(cell => @formula(cell).inputs().has(address))
}

// The cell that's directly under this one.
pub fn Theme.surface(self, address: Address) -> Address? {
  part = try @parts.get(address.part)
  surface = part.cell(address.state).surface else try part.rest.surface
  Address { part: surface.part, state: surface.state else address.state }
}

// Whether a cell has a look of its own. A blank one does if something under it changes in that
// state, as a label does when its button is pressed. Any other is just Rest again, and so isn't
// shown, counted or exported.
pub fn Theme.is_used(self, address: Address) -> Bool {
  claim result == is_in_use(self, address)

  var layer = copy address
  spec var passed: [Address] = []

  // Surfaces may go round in a loop, but a stack with no loop has each part once at most.
  for depth in 0..@parts.size {
    invariant layer.state == address.state
    invariant is_in_use(self, layer) == is_in_use(self, address)
    invariant every cell in passed {
      cell.state == address.state
        and follows(self, cell) is some(next)
        and (passed.has(next) or next == layer)
    }

    invariant passed.has(layer) or (passed.size == depth and passed.all_distinct(cell => cell.part))

    proof use_follows(self, layer)
    part = @parts.get(layer.part) else return false
    if layer.state == :rest or part.cell(layer.state) != Cell {} { return true }
    under = part.rest.surface else return false
    if under.state is not none { return false }
    spec passed = passed + [layer]
    layer.part = under.part
  }

  proof use_follows(self, layer)
  prove if @parts.has(layer.part) { passed.has(layer) } by {
    if not passed.has(layer) { pigeonhole(passed, cell => cell.part, @parts.keys()) }
  }

  proof ring_is_unused(self, passed, layer)
  false
}

// The cell to point to for this one's look, which is Rest if it has none of its own.
pub fn Theme.shown_as(self, address: Address) -> Address {
  claim result
    == if is_in_use(self, address) { address } else { Address { ..address, state: :rest } }

  if @is_used(address) { address } else { Address { ..address, state: :rest } }
}

pub fn Theme.used_cells(self) -> List<Address> {
  claim every cell: Address { result.has(cell) == is_in_use(self, cell) }
  claim result.all_distinct(cell => cell)

  @addresses().filter(address => @is_used(address))
}

// The contrast that a cell needs against what's under it, if it needs any.
pub fn Theme.target(self, address: Address) -> Ratio? {
  usual = match (try @parts.get(address.part)).role {
    :palette | :surface => return none
    :text => @targets.text
    :large_text => @targets.large_text
    :graphic => @targets.graphic
  }

  if address.state == :disabled { min(usual, @targets.disabled) } else { usual }
}

pub fn Theme.set_formula(edit self, address: Address, take formula: Formula?) {
  if edit @parts.get(address.part) is some(part) { part.cell(address.state).formula = formula }
}

pub fn Theme.palette(self) -> List<Address> {
  @addresses().filter(cell => cell.state == :rest and @parts[cell.part].role == :palette)
}

// The parts that this one could be put on. Its current one is listed even if it's no longer such.
pub fn Theme.surfaces_for(self, name: Str, current: Name?) -> List<Name> {
  var names =
    @parts.keys().filter(other => other != name and @parts[other].role is :surface | :palette)
  if current is some(part) and not names.has(part) { names.push(part) }
  names.sorted()
}

// The part that has this name, or else the one that had it before it was renamed.
pub fn Theme.part_drawn_as(self, wanted: Str) -> Name? {
  name = try Name.of(wanted)
  if @parts.has(name) { return name }
  @parts.keys().first_where(other => @parts[other].first_name == name)
}
