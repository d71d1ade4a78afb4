// The theme that's open, its history, and all that's worked out from it.
import storage
import extra/undo
import ../address { Address }
import ../painting { Painting }
import ../review { Review }
import ../samples
import ../theme { Cell, Theme }

var history = undo.History<Theme>.new(max_steps: 200)

// An Undo here mustn't erase what was done in another tab.
live saved = storage.slot("theme", samples.dusk, area: :unsent, on.outside_change: @history.clear())

pub live theme = @saved.value
pub live painting = Painting(@theme)
pub live review = Review(@painting)
pub live can_undo = @history.can_undo()
pub live can_redo = @history.can_redo()
pub live is_unreadable = @saved.is_unreadable

// The page goes dark for a theme that has mostly light text, since a color looks different on a
// page that's much brighter or darker than its own.
pub live is_dark = @review.passing.count(cell => has_light_ink(cell)) * 2 > @review.passing.size

fn has_light_ink(cell: Address) -> Bool {
  @painting.pair(cell) is some(pair) and pair.ink.to_oklab().0 > pair.background.to_oklab().0
}

// Makes this the theme, as one step that can be undone.
pub fn commit(next: Theme) {
  if next == @theme { return }
  @history.record(@theme)
  @saved.set(next)
}

pub fn undo() {
  var earlier = copy @theme
  if @history.undo(edit earlier) { @saved.set(earlier) }
}

pub fn redo() {
  var later = copy @theme
  if @history.redo(edit later) { @saved.set(later) }
}
