// Searches for small changes of lightness that make a failing pair pass. Nothing here is trusted:
// each find goes through `Repair.new`.
import colors { Color }
import ./address { Address }
import ./color { Shift }
import ./dials
import ./formula { Formula }
import ./painting { Painting }
import ./repair { Change, Obstacle, Repair }
import ./theme { Theme }

// Beyond this, it would be a different color and not a repair.
pub const max_shift = 200

const coarse_step = 10

// What a repair can move: a color that's typed in a formula, or all that a cell derives.
type Lever = source(cell: Address, position: Int, color: Color) | derived(cell: Address)

pub data Suggestion { repair: Repair, is_at_source: Bool }

// A change at a source that would mend the pair, and why it can't be made.
pub data Refusal { change: Change, obstacle: Obstacle }

// Repairs at a source come first, and then the smaller ones.
pub data Advice { suggestions: List<Suggestion> = [], refusals: List<Refusal> = [] }

pub fn advise(painting: Painting, goal: Address) -> Advice {
  var advice = Advice {}
  if not painting.is_failing(goal) { return advice }

  // Most tries only have to paint the few parts that the pair depends on.
  cells = upstream(painting, goal)
  var excerpt = copy painting.theme
  excerpt.parts.retain((name, _) => cells.any(cell => cell.part == name))

  for lever in levers(painting.theme, goal, cells) {
    nearest = [1, -1].filter_map(direction => nearest_change(excerpt, goal, lever, direction))
    advice.add_first_safe(painting, goal, lever, nearest.sorted_by(change => change.shift.abs()))
  }

  advice.suggestions.sort_by(found => (not found.is_at_source, found.repair.changes[0].shift.abs()))
  advice.refusals.sort_by(refusal => refusal.change.shift.abs())
  advice
}

fn Advice.add_first_safe(
  edit self,
  painting: Painting,
  goal: Address,
  lever: Lever,
  changes: [Change],
) {
  is_at_source = lever is :source(..)
  for change in changes {
    repair = Repair(painting, [change], goal) catch obstacle {
      if is_at_source { @refusals.push(Refusal { change, obstacle }) }
      continue
    }

    return @suggestions.push(Suggestion { repair, is_at_source })
  }
}

// Takes the first suggestion for each failing pair in turn, and offers them as one repair.
pub fn repair_all(painting: Painting) -> Repair? {
  var current = copy painting, changes = List<Change>(), goal: Address? = none
  for cell in painting.theme.used_cells() {
    advice = advise(current, cell)
    best = advice.suggestions.first() else continue
    changes.extend(best.repair.changes)
    current = best.repair.after
    goal = cell
  }

  Repair(painting, changes, try goal) catch _ { panic("safe repairs added up to a harmful one") }
}

// The cell, the layers under it, and all that those derive from.
fn upstream(painting: Painting, goal: Address) -> List<Address> {
  var cells = painting.stack(goal), next = 0
  while next < cells.size {
    for input in painting.theme.formula(cells[next]).inputs() {
      if not cells.has(input) { cells.push(input) }
    }

    next += 1
  }

  cells
}

fn levers(theme: Theme, goal: Address, cells: [Address]) -> List<Lever> {
  var levers = List<Lever>()
  for cell in cells {
    written = theme.cell(cell)?.formula else continue
    for position, dial in dials.dials(written) {
      if dial is :typed(typed) { levers.push(:source(cell, position, typed)) }
    }
  }

  // If the sources are all held, the pair's own two cells may still be able to move.
  if can_wrap(theme.formula(goal)) { levers.push(:derived(goal)) }
  if theme.surface(goal) is some(under) and theme.cell(under)?.formula is some(written) {
    if can_wrap(written) { levers.push(:derived(under)) }
  }

  levers
}

fn can_wrap(formula: Formula) -> Bool { 0 < formula.inputs().size and formula.has_room_to_grow() }

// Goes out in coarse steps until the pair passes, and then finds the first fine step that does.
fn nearest_change(excerpt: Theme, goal: Address, lever: Lever, direction: Int) -> Change? {
  for far in coarse_step..=max_shift by coarse_step {
    if not mends(excerpt, goal, lever.pull(excerpt, far * direction)) { continue }
    for size in far - coarse_step + 1..=far {
      change = lever.pull(excerpt, size * direction)
      if mends(excerpt, goal, change) { return change }
    }
  }

  none
}

fn mends(theme: Theme, goal: Address, change: Change) -> Bool {
  Painting(repair.changed(theme, [change])).passes(goal)
}

fn Lever.pull(self, theme: Theme, shift: Shift) -> Change {
  match self {
    :source(cell, position, typed) => {
      formula = dials.turned(theme.formula(cell), position, :typed(color.lighten(typed, shift)))
      Change { cell, formula, shift }
    }
    :derived(cell) => Change { cell, formula: theme.formula(cell).lightened(shift), shift }
  }
}
