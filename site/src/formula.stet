// A formula is what a cell holds: a color, or a way to derive one from other cells.
import colors { Color }
import ./address { Address, Name }
import ./color { Share, Shift }

pub type Formula =
  | typed(Color)
  | cell(Address)
  | lighten(Formula, Shift)  // A negative shift darkens.
  | fade(Formula, Share)
  | mix(Formula, Formula, Share)
  | over(Formula, Formula)

// The formula's color, or none if it reads a cell whose color isn't known.
pub fn Formula.color(self, known: Map<Address, Color>) -> Color? {
  match self {
    :typed(typed) => typed
    :cell(address) => try known.get(address)
    :lighten(base, shift) => color.lighten(try base.color(known), shift)
    :fade(base, share) => color.fade(try base.color(known), share)
    :mix(from, to, share) => color.mix(try from.color(known), try to.color(known), share)
    :over(top, under) => color.over(try top.color(known), try under.color(known))
  }
}

// The cells that the formula reads, in the order that they're written.
pub fn Formula.inputs(self) -> List<Address> {
  match self {
    :typed(_) => []
    :cell(address) => [address]
    :lighten(base, _) | :fade(base, _) => base.inputs()
    :mix(first, second, _) | :over(first, second) => first.inputs() + second.inputs()
  }
}

// How many functions deep the formula goes.
pub fn Formula.depth(self) -> Int {
  match self {
    :typed(_) | :cell(_) => 0
    :lighten(base, _) | :fade(base, _) => base.depth() + 1
    :mix(first, second, _) | :over(first, second) => max(first.depth(), second.depth()) + 1
  }
}

pub fn Formula.rename(edit self, from: Name, to: Name) {
  match edit self {
    :typed(_) => {}
    :cell(address) => if address.part == from { address.part = to }
    :lighten(base, _) | :fade(base, _) => base.rename(from, to)
    :mix(first, second, _) | :over(first, second) => {
      first.rename(from, to)
      second.rename(from, to)
    }
  }
}
