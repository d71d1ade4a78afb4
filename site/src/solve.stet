// Works out the colors of formulas that read one another, and finds the loops among them.
import colors { Color }
import ./address { Address }
import ./formula { Formula, color_stays }

pub type Formulas = Map<Address, Formula>

// For each cell that a search has reached, the way there from its start.
type Chains = Map<Address, List<Address>>

pub spec fn reads(formulas: Formulas, reader: Address, input: Address) -> Bool {
  formulas.get(reader) is some(formula) and formula.reads(input)
}

// Each cell of a loop reads the next, and the last reads the first.
pub spec fn is_loop(formulas: Formulas, cells: [Address]) -> Bool {
  is_chain(formulas, cells) and reads(formulas, cells[cells.size - 1], cells[0])
}

spec fn is_chain(formulas: Formulas, cells: [Address]) -> Bool {
  cells.size > 0 and every i in 1..cells.size { reads(formulas, cells[i - 1], cells[i]) }
}

// Goes round the waiting cells until a whole round settles none of them. A cell that's left out of
// the result is in a loop, or needs a cell that's in one or doesn't exist.
pub fn solve(formulas: Formulas) -> Map<Address, Color> {
  // Every cell has just what its formula gives, so none is stale, and none is left out needlessly.
  claim every address, formula in formulas { result.get(address) == formula.color(result) }
  claim every address, _ in result { formulas.has(address) }

  // No color is made up, least of all for a cell that's in a loop.
  claim is_in_order(formulas, result)
  claim every cells: List<Address> {
    if is_loop(formulas, cells) {
      every cell in cells { not result.has(cell) }
    }
  }

  var known = Map<Address, Color>()
  loop {
    invariant is_sound(formulas, known)

    var is_finished = true
    for address, formula in formulas {
      invariant is_sound(formulas, known)

      if known.has(address) { continue }
      color = formula.color(known) else continue
      spec before = known
      known[address] = color
      is_finished = false
      prove every other, found in known { formulas[other].color(known) == found } by {
        color_stays(formulas[other], before, known)
      }
    }

    if is_finished { return known }
  }
}

// Whether both cells have colors, and the first one's was worked out earlier.
pub spec fn comes_before(known: Map<Address, Color>, first: Address, second: Address) -> Bool {
  known.position(first) is some(earlier)
    and known.position(second) is some(later)
    and earlier < later
}

spec fn is_in_order(formulas: Formulas, known: Map<Address, Color>) -> Bool {
  every cell, _ in known {
    every input: Address {
      if reads(formulas, cell, input) { comes_before(known, input, cell) }
    }
  }
}

pub proof fn loops_are_unknown(
  formulas: Formulas,
  known: Map<Address, Color>,
  loops: [List<Address>],
) {
  require is_in_order(formulas, known), every cells in loops { is_loop(formulas, cells) }

  claim every cells in loops {
    every at in 0..cells.size { not known.has(cells[at]) }
  } by {
    loop_is_unknown(formulas, known, cells, at)
  }
}

// If a cell of a loop had a color, the next one would have had its own earlier, and so on forever.
proof fn loop_is_unknown(
  formulas: Formulas,
  known: Map<Address, Color>,
  cells: [Address],
  at: Int,
) {
  require is_in_order(formulas, known), is_loop(formulas, cells), 0 <= at < cells.size
  decreases known.position(cells[at]) else 0

  claim not known.has(cells[at])

  if known.has(cells[at]) {
    loop_is_unknown(formulas, known, cells, if at + 1 < cells.size { at + 1 } else { 0 })
  }
}

spec fn is_sound(formulas: Formulas, known: Map<Address, Color>) -> Bool {
  every address, color in known {
    formulas.get(address) is some(formula)
      and formula.color(known) == color
      and every input: Address {
        if formula.reads(input) { comes_before(known, input, address) }
      }
  }
}

// Enough loops to name each of these cells that's in one.
pub fn loops_among(formulas: Formulas, cells: [Address]) -> List<List<Address>> {
  claim every found in result { is_loop(formulas, found) }
  claim every cell in cells { is_named_if_in_loop(formulas, cell, result) }

  known = solve(formulas)
  var loops = List<List<Address>>()
  for cell in cells {
    if known.has(cell) or loops.any(found => found.has(cell)) { continue }
    if loop_through(formulas, cell) is some(found) { loops.push(found) }
  }

  loops
}

spec fn is_named_if_in_loop(formulas: Formulas, cell: Address, loops: [List<Address>]) -> Bool {
  (any found in loops { found.has(cell) }) or is_in_no_loop(formulas, cell)
}

// A loop can be read from any of its cells, so it's enough that none begins at this one.
pub spec fn is_in_no_loop(formulas: Formulas, cell: Address) -> Bool {
  every cells: List<Address> {
    if is_loop(formulas, cells) { cells[0] != cell }
  }
}

// The shortest loop that begins at `start`, if it's in one. The search is breadth first.
fn loop_through(formulas: Formulas, start: Address) -> List<Address>? {
  claim if result is some(cells) { is_loop(formulas, cells) and cells[0] == start }
  claim if result is none {
    every cells: List<Address> {
      if is_loop(formulas, cells) { cells[0] != start }
    }
  }

  var chains: Chains = Map(), queue: List<Address> = [start], next = 0
  chains[start] = [start]
  while next < queue.size {
    invariant every end, chain in chains { leads(formulas, chain, start, end) and queue.has(end) }
    invariant chains.has(start) and every cell in queue { chains.has(cell) }
    invariant every i in 0..next { is_explored(formulas, queue[i], start, chains) }

    cell = copy queue[next]
    chain = copy chains[cell]
    inputs = formulas.get(cell)?.inputs() else []
    for at, input in inputs {
      invariant every end, way in chains { leads(formulas, way, start, end) and queue.has(end) }
      invariant chains.has(start) and every other in queue { chains.has(other) }
      invariant every i in 0..next { is_explored(formulas, queue[i], start, chains) }
      invariant next < queue.size and queue[next] == cell
      invariant every i in 0..at { inputs[i] != start and chains.has(inputs[i]) }

      if input == start { return chain }
      if chains.has(input) { continue }
      chains[input] = chain + [input]
      queue.push(input)
    }

    next += 1
  }

  prove every cells: List<Address> {
    if is_loop(formulas, cells) { cells[0] != start }
  } by {
    stays_inside(formulas, cells, start, chains, cells.size - 1)
  }

  none
}

spec fn leads(formulas: Formulas, chain: [Address], start: Address, end: Address) -> Bool {
  is_chain(formulas, chain) and chain[0] == start and chain[chain.size - 1] == end
}

// Whether all that `cell` reads has been reached, and none of it is the start.
spec fn is_explored(formulas: Formulas, cell: Address, start: Address, chains: Chains) -> Bool {
  every input: Address {
    if reads(formulas, cell, input) { input != start and chains.has(input) }
  }
}

// Once every cell that was reached has been explored, a chain from the start can't leave them.
proof fn stays_inside(
  formulas: Formulas,
  cells: [Address],
  start: Address,
  chains: Chains,
  at: Int,
) {
  require is_chain(formulas, cells), 0 <= at < cells.size, chains.has(start)
  require every cell, _ in chains { is_explored(formulas, cell, start, chains) }

  claim if cells[0] == start { chains.has(cells[at]) }

  if at > 0 { stays_inside(formulas, cells, start, chains, at - 1) }
}
