// Searches for small changes of lightness that make a failing pair pass. Nothing here is trusted:
// each find goes through `Repair.new`.
import ./address { Address }
import ./change { Change, Lever, changed, max_shift, source_count }
import ./draft { Draft }
import ./formula { Formula }
import ./painting { Painting }
import ./repair { Obstacle, Repair }
import ./theme { Theme }

const coarse_step = 10

// A change that would mend the pair, and why it can't be made.
pub data Refusal { change: Change, obstacle: Obstacle }

// What the check made of one change that mends the pair.
type Attempt = safe(Repair) | refused(Refusal)

fn Attempt.change(self) -> Change {
  match self {
    :safe(repair) => repair.draft.changes[0]
    :refused(refusal) => refusal.change
  }
}

// What the artist is told about one pair. The refusals are just those at a source.
pub data Advice { suggestions: List<Repair> = [], refusals: List<Refusal> = [] }

pub fn advise(painting: Painting, goal: Address) -> Advice {
  claim every repair in result.suggestions { is_offer_for(repair, painting, goal) }

  var advice = Advice {}
  for attempt in take attempts(painting, goal) {
    match take attempt {
      :safe(repair) => advice.suggestions.push(repair)
      :refused(refusal) => if refusal.change.is_at_source() { advice.refusals.push(refusal) }
    }
  }

  advice
}

// One small change, which was checked against this very painting.
spec fn is_offer_for(repair: Repair, painting: Painting, goal: Address) -> Bool {
  identical(repair.draft.before, painting)
    and repair.goal == goal
    and repair.draft.changes.size == 1
}

// Each lever is tried in the nearer direction, and in the other only if that's refused. Changes at
// a source come first, and then the smaller ones.
fn attempts(painting: Painting, goal: Address) -> List<Attempt> {
  claim every attempt in result {
    if attempt is :safe(repair) { is_offer_for(repair, painting, goal) }
  }

  var found = List<Attempt>()
  if not painting.is_failing(goal) { return found }

  // Most tries only have to paint the few parts that the pair depends on.
  cells = upstream(painting, goal)
  var excerpt = copy painting.theme
  excerpt.parts.retain((name, _) => cells.any(cell => cell.part == name))

  for (cell, lever) in levers(painting.theme, goal, cells) {
    nearest = [1, -1].filter_map(direction => nearest_change(excerpt, goal, cell, lever, direction))
    for change in nearest.sorted_by(change => change.shift.abs()) {
      repair = Repair(Draft(painting, [change]), goal) catch obstacle {
        found.push(:refused(Refusal { change, obstacle }))
        continue
      }

      found.push(:safe(repair))
      break
    }
  }

  found.sort_by(attempt => rank(attempt.change()))
  found
}

fn rank(change: Change) -> (Bool, Int) { (not change.is_at_source(), change.shift.abs()) }

// Mends each failing pair in turn, and offers it all as one repair. One change can bring an earlier
// pair within reach, so it goes round until a whole round mends nothing.
pub fn repair_all(painting: Painting) -> Repair? {
  claim if result is some(repair) { identical(repair.draft.before, painting) }

  var so_far: Repair? = none
  loop {
    var is_finished = true
    for cell in painting.theme.used_cells() {
      so_far = extended(painting, so_far, cell) else continue
      is_finished = false
    }

    if is_finished { return so_far }
  }
}

// Adds the first step for this pair with which the whole repair is still a small one.
fn extended(painting: Painting, so_far: Repair?, goal: Address) -> Repair? {
  claim if result is some(repair) { identical(repair.draft.before, painting) }

  for attempt in attempts(so_far?.draft.after else painting, goal) {
    if not attempt.may_be_a_step() { continue }
    changes = (so_far?.draft.changes else []) + [attempt.change()]
    return Repair(Draft(painting, changes), goal) catch obstacle {
      if obstacle is :too_far(_) | :washes_out(_) { continue }
      panic("safe repairs added up to a harmful one")
    }
  }

  none
}

// A step may wash out a color, since that may be colorfulness that an earlier step added. It must
// do no other harm, and `Repair.new` claims that it only names this obstacle if there's no other.
fn Attempt.may_be_a_step(self) -> Bool {
  match self {
    :safe(_) => true
    :refused(refusal) => refusal.obstacle is :washes_out(_)
  }
}

// The cell, the layers under it, and all that those derive from.
fn upstream(painting: Painting, goal: Address) -> List<Address> {
  var cells = painting.stack(goal), next = 0
  while next < cells.size {
    for input in painting.theme.formula(cells[next]).inputs() {
      if not cells.has(input) { cells.push(input) }
    }

    next += 1
  }

  cells
}

fn levers(theme: Theme, goal: Address, cells: [Address]) -> List<(Address, Lever)> {
  var levers = List<(Address, Lever)>()
  for cell in cells {
    written = theme.cell(cell)?.formula else continue
    for position in 0..source_count(written) { levers.push((cell, :source(position))) }
  }

  // If the sources are all held, the pair's own two cells may still be able to move.
  if can_wrap(theme.formula(goal)) { levers.push((goal, :derived)) }
  if theme.surface(goal) is some(under) and theme.cell(under)?.formula is some(written) {
    if can_wrap(written) { levers.push((under, :derived)) }
  }

  levers
}

fn can_wrap(formula: Formula) -> Bool { 0 < formula.inputs().size and formula.has_room_to_grow() }

// Goes out in coarse steps until the pair passes, and then finds the first fine step that does.
fn nearest_change(
  excerpt: Theme,
  goal: Address,
  cell: Address,
  lever: Lever,
  direction: Int,
) -> Change? {
  for far in coarse_step..=max_shift by coarse_step {
    if not mends(excerpt, goal, Change { cell, lever, shift: far * direction }) { continue }
    for size in far - coarse_step + 1..=far {
      change = Change { cell, lever, shift: size * direction }
      if mends(excerpt, goal, change) { return change }
    }
  }

  none
}

fn mends(theme: Theme, goal: Address, change: Change) -> Bool {
  Painting(changed(theme, [change])).passes(goal)
}
