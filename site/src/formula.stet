// A formula is what a cell holds: a color, or a way to derive one from other cells.
import colors { Color }
import ./address { Address, Name }
import ./color { Share, Shift }
import ./notation { Scope }

pub type Formula =
  | typed(Color)
  | cell(Address)
  | lighten(Formula, Shift)  // A negative shift darkens.
  | fade(Formula, Share)
  | mix(Formula, Formula, Share)
  | over(Formula, Formula)

// In a file, a formula is its text, with every cell's name in full.
pub Formula is Shown, FromText {
  fn text(self) -> Text { notation.write(self, Scope {}) }
  fn read(text: Str) -> Formula? {
    notation.parse(text, Scope {}) catch _ { return none }
  }
}

// The formula's color, or none if it reads a cell whose color isn't known.
pub fn Formula.color(self, known: Map<Address, Color>) -> Color? {
  claim (result is not none) == every input: Address {
    if @reads(input) { known.has(input) }
  }

  match self {
    :typed(typed) => typed
    :cell(address) => try known.get(address)
    :lighten(base, shift) => color.lighten(try base.color(known), shift)
    :fade(base, share) => color.fade(try base.color(known), share)
    :mix(from, to, share) => color.mix(try from.color(known), try to.color(known), share)
    :over(top, under) => color.over(try top.color(known), try under.color(known))
  }
}

// Learning more colors never changes one that a formula already had.
pub proof fn color_stays(formula: Formula, known: Map<Address, Color>, more: Map<Address, Color>) {
  require every address, found in known { more.get(address) == found }

  claim if formula.color(known) is some(found) { formula.color(more) == found }

  match formula {
    :typed(_) | :cell(_) => {}
    :lighten(base, _) | :fade(base, _) => color_stays(base, known, more)
    :mix(first, second, _) | :over(first, second) => {
      color_stays(first, known, more)
      color_stays(second, known, more)
    }
  }
}

pub spec fn Formula.reads(self, input: Address) -> Bool {
  match self {
    :typed(_) => false
    :cell(address) => address == input
    :lighten(base, _) | :fade(base, _) => base.reads(input)
    :mix(first, second, _) | :over(first, second) => first.reads(input) or second.reads(input)
  }
}

// The cells that the formula reads, in the order that they're written.
pub fn Formula.inputs(self) -> List<Address> {
  claim every input: Address { result.has(input) == @reads(input) }

  match self {
    :typed(_) => []
    :cell(address) => [address]
    :lighten(base, _) | :fade(base, _) => base.inputs()
    :mix(first, second, _) | :over(first, second) => first.inputs() + second.inputs()
  }
}

// A formula that already lightens has its amount changed, so that such changes don't pile up in it.
pub fn Formula.lightened(take self, shift: Shift) -> Formula {
  if self is :lighten(base, earlier) and Shift.of(earlier + shift) is some(total) {
    return :lighten(base, total)
  }

  :lighten(self, shift)
}

// Whether the formula could be put inside one more function, and still be read back from a file.
pub fn Formula.has_room_to_grow(self) -> Bool { @depth() < notation.max_formula_depth }

fn Formula.depth(self) -> Int {
  match self {
    :typed(_) | :cell(_) => 0
    :lighten(base, _) | :fade(base, _) => base.depth() + 1
    :mix(first, second, _) | :over(first, second) => max(first.depth(), second.depth()) + 1
  }
}

pub fn Formula.rename(edit self, from: Name, to: Name) {
  match edit self {
    :typed(_) => {}
    :cell(address) => if address.part == from { address.part = to }
    :lighten(base, _) | :fade(base, _) => base.rename(from, to)
    :mix(first, second, _) | :over(first, second) => {
      first.rename(from, to)
      second.rename(from, to)
    }
  }
}
