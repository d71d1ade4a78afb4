// The colors and amounts that are written in a formula, as a flat list that can be turned one at a
// time. The inspector has a control for each.
import colors { Color }
import ./color { Share, Shift }
import ./formula { Formula }

pub type Dial = typed(Color) | lighten(Shift) | fade(Share) | mix(Share)

// They're in the order that they're written.
pub fn dials(formula: Formula) -> List<Dial> {
  match formula {
    :typed(typed) => [:typed(typed)]
    :cell(_) => []
    :lighten(base, shift) => dials(base) + [Dial.lighten(shift)]
    :fade(base, share) => dials(base) + [Dial.fade(share)]
    :mix(from, to, share) => dials(from) + dials(to) + [Dial.mix(share)]
    :over(top, under) => dials(top) + dials(under)
  }
}

// Nothing changes unless the dial at that position is of the same kind.
pub fn turned(take formula: Formula, position: Int, dial: Dial) -> Formula {
  var to_skip = position
  turn(edit formula, edit to_skip, dial)
  formula
}

fn turn(edit formula: Formula, edit to_skip: Int, dial: Dial) {
  match edit formula {
    :typed(typed) => if is_next(edit to_skip) and dial is :typed(new) { typed = new }
    :cell(_) => {}
    :lighten(base, shift) => {
      turn(edit base, edit to_skip, dial)
      if is_next(edit to_skip) and dial is :lighten(new) { shift = new }
    }
    :fade(base, share) => {
      turn(edit base, edit to_skip, dial)
      if is_next(edit to_skip) and dial is :fade(new) { share = new }
    }
    :mix(from, to, share) => {
      turn(edit from, edit to_skip, dial)
      turn(edit to, edit to_skip, dial)
      if is_next(edit to_skip) and dial is :mix(new) { share = new }
    }
    :over(top, under) => {
      turn(edit top, edit to_skip, dial)
      turn(edit under, edit to_skip, dial)
    }
  }
}

fn is_next(edit to_skip: Int) -> Bool {
  to_skip -= 1
  to_skip == -1
}
