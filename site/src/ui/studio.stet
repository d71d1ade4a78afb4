// The theme that's open, its history, and all that's worked out from it.
import storage
import extra/undo
import ../address { Address, Name }
import ../family { Family }
import ../formula { Formula }
import ../painting { Painting }
import ../review { Review }
import ../samples

data Gesture { name: Text, before: Family }
data Place { name: Text = "", position: Size = 0 }

var last_shown = Place {}
var history = undo.History<Family>.new(max_steps: 200)
var under_way: Gesture? = none

// An Undo here mustn't erase what was done in another tab.
live saved =
  storage.slot("theme", Family(samples.dusk), area: :unsent, on.outside_change: forget_history())

pub live family = @saved.value
pub live paintings = @family.themes().map(each_theme => Painting(each_theme))
pub live reviews = @paintings.map(each_painting => Review(each_painting))

// The shown variant is followed by its name. If that goes, whichever is in its place is shown.
pub live position: Size =
  @family.position_of(@last_shown.name) else min(@last_shown.position, @family.variants.size - 1)

pub live variant = @family.variants[@position].name
pub live has_several = @family.variants.size > 1
pub live painting = @paintings[@position]
pub live theme = @painting.theme
pub live review = @reviews[@position]
live is_mid_change = @under_way is some(gesture) and gesture.before != @family
pub live can_undo = @is_mid_change or @history.can_undo()
pub live can_redo = not @is_mid_change and @history.can_redo()
pub live is_unreadable = @saved.is_unreadable

task remember_shown {
  restart on @variant, @position

  @last_shown = Place { name: @variant, position: @position }
}

pub fn show(name: Name) {
  end_gesture()
  @last_shown = Place { name, position: @family.position_of(name) else @position }
}

// Makes this the theme, as one step that can be undone. Changes that are part of the same gesture,
// such as the drag of a slider, share a step until `end_gesture` is called.
pub fn commit(next: Family, gesture: Str? = none) {
  if @under_way?.name != gesture { end_gesture() }
  if @under_way is none {
    @under_way = Gesture { name: gesture else "", before: @family }
  }

  if next != @family { @saved.set(next) }
  if gesture is none { end_gesture() }
}

// A gesture that ends where it began leaves nothing to undo.
pub fn end_gesture() {
  gesture = replace(edit @under_way, none) else return
  if gesture.before != @family { @history.record(gesture.before) }
}

pub fn change(make_change: fn(edit Family), gesture: Str? = none) {
  var next = copy @family
  make_change(edit next)
  commit(next, gesture: gesture)
}

pub fn is_own(cell: Address) -> Bool { @family.is_own(@position, cell) }

pub fn set_formula(cell: Address, formula: Formula?, gesture: Str? = none) {
  change(it => it.set_formula(@position, cell, formula), gesture: gesture)
}

fn forget_history() {
  @under_way = none
  @history.clear()
}

pub fn undo() {
  end_gesture()
  var earlier = copy @family
  if @history.undo(edit earlier) { @saved.set(earlier) }
}

pub fn redo() {
  end_gesture()
  var later = copy @family
  if @history.redo(edit later) { @saved.set(later) }
}
