// Everything that's wrong with a painted theme.
import ./address { Address, Name }
import ./formula { Formula }
import ./painting { Painting }
import ./solve { Formulas, is_in_no_loop, is_loop }
import ./theme { Cell, Theme }
import ./usage { is_in_use, unused_is_rest, use_follows }
import ./color

// Each cell derives from the next, or sits on it, and the last comes back to the first.
pub data Loop { cells: List<Address>, is_of_surfaces: Bool }

pub Loop is Shown {
  fn text(self) -> Text { (@cells + [@cells[0]]).map(cell => "{cell}").join(" → ") }
}

// Two states of one part that are too hard to tell apart.
pub data Twins { first: Address, second: Address, difference: Int }

// A cell that derives from, or sits on, a part that isn't in the theme.
pub data Gap { cell: Address, missing: Name }

// Every cell in use that has a target is passing, failing or unmeasured.
pub data Review {
  passing: List<Address>,
  failing: List<Address>,
  unmeasured: List<Address>,
  twins: List<Twins>,
  loops: List<Loop>,
  gaps: List<Gap>,
}

pub fn Review.new(painting: Painting) -> Review {
  spec theme = painting.theme
  claim every cell: Address {
    result.passing.has(cell) == (is_in_use(theme, cell) and painting.passes(cell))
  }

  claim every cell: Address {
    result.failing.has(cell) == (is_in_use(theme, cell) and painting.is_failing(cell))
  }

  claim every cell: Address {
    result.unmeasured.has(cell)
      == (is_in_use(theme, cell) and theme.target(cell) is not none and painting.pair(cell) is none)
  }

  claim every found in result.loops { is_real(found, theme) }
  claim every cell: Address {
    if is_in_use(theme, cell) { is_named(cell, theme, result.loops) }
  }

  // A cell in a loop has no color, so it can't pass or be exported.
  claim every found in result.loops {
    every cell in found.cells { not painting.blended.has(cell) }
  }

  // No failure goes unreported, even in a cell that isn't shown.
  claim every cell: Address {
    if painting.is_failing(cell) {
      result.failing.has(cell) or result.failing.has(Address { ..cell, state: :rest })
    }
  } by {
    unused_is_rest(painting, cell)
    use_follows(theme, Address { ..cell, state: :rest })
  }

  cells = painting.theme.used_cells()
  Review {
    passing: cells.filter(cell => painting.passes(cell)),
    failing: cells.filter(cell => painting.is_failing(cell)),
    unmeasured: cells.filter(cell => is_unmeasured(painting, cell)),
    twins: find_twins(painting),
    loops: find_loops(painting, cells),
    gaps: cells.flat_map(cell => find_gaps(painting.theme, cell)),
  }
}

pub fn Review.pair_count(self) -> Int { @passing.size + @failing.size + @unmeasured.size }

pub fn Review.problem_count(self) -> Int {
  // The page never says that all is well while there's anything to report.
  claim (result == 0)
    == (@failing.is_empty()
      and @unmeasured.is_empty()
      and @twins.is_empty()
      and @loops.is_empty()
      and @gaps.is_empty())

  @failing.size + @unmeasured.size + @twins.size + @loops.size + @gaps.size
}

pub fn Review.loops_through(self, cell: Address) -> List<Loop> {
  @loops.filter(found => found.cells.has(cell))
}

// The states that look like this cell.
pub fn Review.twins_of(self, cell: Address) -> List<Address> {
  @twins.filter(twins => twins.second == cell).map(twins => twins.first)
    + @twins.filter(twins => twins.first == cell).map(twins => twins.second)
}

fn is_unmeasured(painting: Painting, cell: Address) -> Bool {
  painting.theme.target(cell) is not none and painting.pair(cell) is none
}

fn find_loops(painting: Painting, cells: [Address]) -> List<Loop> {
  claim every found in result { is_real(found, painting.theme) }
  claim every cell in cells { is_named(cell, painting.theme, result) }
  claim every found in result {
    every cell in found.cells { not painting.blended.has(cell) }
  }

  theme = painting.theme

  // A cell that sits on a fixed state can lead into a loop in which no cell is in use.
  layers = cells + cells.filter_map(cell => theme.surface(cell))
  of_formulas = solve.loops_among(theme.formulas(), cells)
  of_surfaces = solve.loops_among(stacking(theme), layers)
  proof solve.loops_are_unknown(theme.formulas(), painting.own, of_formulas)
  proof solve.loops_are_unknown(stacking(theme), painting.blended, of_surfaces)
  of_formulas.map(found => Loop { cells: found, is_of_surfaces: false })
    + of_surfaces.map(found => Loop { cells: found, is_of_surfaces: true })
}

spec fn is_real(found: Loop, theme: Theme) -> Bool {
  is_loop(if found.is_of_surfaces { stacking(theme) } else { theme.formulas() }, found.cells)
}

// Whether these loops name the cell for each kind of loop that it's in.
spec fn is_named(cell: Address, theme: Theme, loops: [Loop]) -> Bool {
  (is_listed(cell, loops, false) or is_in_no_loop(theme.formulas(), cell))
    and (is_listed(cell, loops, true) or is_in_no_loop(stacking(theme), cell))
}

spec fn is_listed(cell: Address, loops: [Loop], is_of_surfaces: Bool) -> Bool {
  any found in loops {
    found.is_of_surfaces == is_of_surfaces and found.cells.has(cell)
  }
}

// Formulas in which each cell reads just the one that it sits on.
fn stacking(theme: Theme) -> Formulas {
  claim every cell: Address {
    every under: Address {
      solve.reads(result, cell, under) == (theme.surface(cell) == under)
    }
  }

  Map.of(theme.addresses(), cell => (cell, link_to(theme.surface(cell))))
}

fn link_to(surface: Address?) -> Formula {
  claim every under: Address { result.reads(under) == (surface == under) }

  if surface is some(under) { :cell(under) } else { :typed(color.transparent) }
}

// Only the cell that names the missing part is reported, and not those that follow it.
fn find_gaps(theme: Theme, cell: Address) -> List<Gap> {
  var needed = Set.of(theme.formula(cell).inputs().map(input => input.part))
  if theme.cell(cell)?.surface is some(surface) { needed.add(surface.part) }

  var gaps = List<Gap>()
  for part in needed {
    if not theme.parts.has(part) { gaps.push(Gap { cell, missing: part }) }
  }

  gaps
}

pub fn find_twins(painting: Painting) -> List<Twins> {
  var twins = List<Twins>()
  for name, part in painting.theme.parts {
    written =
      theme.row_of(name).filter(cell => cell.state == :rest or is_set_apart(part.cell(cell.state)))
    for position, second in written {
      for first in written[..position] {
        difference = seen_difference(painting, first, second) else continue
        if difference < painting.theme.targets.difference {
          twins.push(Twins { first, second, difference })
        }
      }
    }
  }

  twins
}

// Any other cell is meant to look like Rest, so it isn't compared.
fn is_set_apart(cell: Cell) -> Bool { cell.formula is not none or cell.surface is not none }

// Two states can be told apart by their own colors, or by what's behind them.
fn seen_difference(painting: Painting, first: Address, second: Address) -> Int? {
  in_front = color.difference(try painting.blended.get(first), try painting.blended.get(second))
  if painting.background(first) is some(a) and painting.background(second) is some(b) {
    return max(in_front, color.difference(a, b))
  }

  in_front
}
