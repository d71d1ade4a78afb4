// A slow, plain model of the rules, written from README.md. It follows references by recursion, and
// has its own sums in floating point. It calls none of the page's code but `color.lighten`, whose
// answers color.tests measures.
import colors { Color }
import ./address { Address, Name, State }
import ./color
import ./formula { Formula }
import ./theme { Cell, Role, Theme }

fn written(theme: Theme, cell: Address) -> Cell? {
  part = try theme.parts.get(cell.part)
  [part.rest, part.hover, part.pressed, part.selected, part.disabled][Int(cell.state)]
}

pub fn cells(theme: Theme) -> List<Address> {
  theme.parts.keys().flat_map(part => State.all.map(state => Address { part, state }))
}

pub fn is_locked(theme: Theme, cell: Address) -> Bool { written(theme, cell)?.is_locked else false }

// Whether a repair has to leave the cell alone, for its own lock or, if it's blank, for its Rest's.
pub fn is_held(theme: Theme, cell: Address) -> Bool {
  found = written(theme, cell) else return false
  found.is_locked or (found.formula is none and theme.parts[cell.part].rest.is_locked)
}

// Whether the second theme has anything else in a held cell, or shows it in another color.
pub fn breaks_hold(before: Theme, after: Theme, cell: Address) -> Bool {
  is_held(before, cell)
    and (written(before, cell), own(before, cell), blended(before, cell))
      != (written(after, cell), own(after, cell), blended(after, cell))
}

fn formula_of(theme: Theme, cell: Address) -> Formula? {
  if (try written(theme, cell)).formula is some(formula) { return formula }
  if cell.state == :rest { return :typed(colors.rgb(0, 0, 0).with_alpha(0)) }
  :cell(Address { ..cell, state: :rest })
}

// `path` has the cells that are waiting for this one.
pub fn own(theme: Theme, cell: Address, path: [Address] = []) -> Color? {
  if path.has(cell) { return none }
  evaluate(theme, try formula_of(theme, cell), path + [cell])
}

fn evaluate(theme: Theme, formula: Formula, path: [Address]) -> Color? {
  match formula {
    :typed(typed) => typed
    :cell(input) => own(theme, input, path: path)
    :lighten(base, shift) => color.lighten(try evaluate(theme, base, path), shift)
    :fade(base, share) => {
      found = try evaluate(theme, base, path)
      found.with_alpha(nearest(F64(found.alpha()) * F64(share) / 1000.0))
    }
    :mix(from, to, share) => {
      (first, second) = (try evaluate(theme, from, path), try evaluate(theme, to, path))
      added(first, 1.0 - F64(share) / 1000.0, second, F64(share) / 1000.0)
    }
    :over(top, bottom) =>
      laid_over(try evaluate(theme, top, path), try evaluate(theme, bottom, path))
  }
}

fn laid_over(top: Color, bottom: Color) -> Color { added(top, 1.0, bottom, 1.0 - opacity(top)) }

// Adds up parts of two colors as CSS does, with each multiplied by its opacity first.
fn added(a: Color, a_part: F64, b: Color, b_part: F64) -> Color {
  (from_a, from_b) = (opacity(a) * a_part, opacity(b) * b_part)
  cover = from_a + from_b
  if cover == 0.0 { return colors.rgb(0, 0, 0).with_alpha(0) }
  sums = [(a.red(), b.red()), (a.green(), b.green()), (a.blue(), b.blue())].map(
    ((x, y)) => nearest((F64(x) * from_a + F64(y) * from_b) / cover)
  )
  colors.rgb(sums[0], sums[1], sums[2]).with_alpha(nearest(cover * 255.0))
}

fn opacity(fill: Color) -> F64 { F64(fill.alpha()) / 255.0 }

// A half goes up, even if floating point has left it a hair short.
fn nearest(level: F64) -> u8 {
  u8((level + 0.500000001).floor().to_int() else panic("not a level"))
}

fn under(theme: Theme, cell: Address) -> Address? {
  part = try theme.parts.get(cell.part)
  surface = try [written(theme, cell)?.surface, part.rest.surface].filter_map(it => it).first()
  Address { part: surface.part, state: surface.state else cell.state }
}

pub fn blended(theme: Theme, cell: Address, path: [Address] = []) -> Color? {
  if path.has(cell) { return none }
  top = try own(theme, cell)
  laid_over(top, try blended(theme, under(theme, cell) else return top, path: path + [cell]))
}

pub fn background(theme: Theme, cell: Address) -> Color? { blended(theme, try under(theme, cell)) }

fn light(fill: Color) -> List<F64> {
  [fill.red(), fill.green(), fill.blue()].map(channel => {
    share = F64(channel) / 255.0
    if share <= 0.04045 { share / 12.92 } else { ((share + 0.055) / 1.055).pow(2.4) }
  })
}

fn weighted(values: [F64], weights: [F64]) -> F64 {
  values[0] * weights[0] + values[1] * weights[1] + values[2] * weights[2]
}

pub fn target(theme: Theme, cell: Address) -> Int? {
  targets = theme.targets
  usual = try [
    (Role.text, targets.text),
    (Role.large_text, targets.large_text),
    (Role.graphic, targets.graphic),
  ].first_where(((role, _)) => role == theme.parts[cell.part].role)
  if cell.state == :disabled and targets.disabled < usual.1 { targets.disabled } else { usual.1 }
}

// In hundredths, and not rounded.
pub fn ratio(theme: Theme, cell: Address) -> F64? {
  if target(theme, cell) is none { return none }
  (ink, behind) = (try blended(theme, cell), try background(theme, cell))
  if behind.alpha() < 255 { return none }
  both = [ink, behind].map(fill => weighted(light(fill), [0.2126, 0.7152, 0.0722]) + 0.05)
  max(both[0], both[1]) / min(both[0], both[1]) * 100.0
}

pub fn passes(theme: Theme, cell: Address) -> Bool {
  ratio(theme, cell) is some(found) and target(theme, cell) is some(needed) and found >= F64(needed)
}

pub fn fails_target(theme: Theme, cell: Address) -> Bool {
  ratio(theme, cell) is not none and not passes(theme, cell)
}

// How many pairs in use fail, and how many neither pass nor fail.
pub fn not_passing(theme: Theme) -> (Int, Int) {
  pairs = cells(theme).filter(cell => is_in_use(theme, cell) and target(theme, cell) is not none)
  failing = pairs.count(cell => fails_target(theme, cell))
  (failing, pairs.count(cell => not passes(theme, cell)) - failing)
}

pub fn is_in_use(theme: Theme, cell: Address, path: [Address] = []) -> Bool {
  if path.has(cell) { return false }
  found = written(theme, cell) else return false
  if cell.state == :rest
      or found.formula is not none
      or found.surface is not none
      or found.is_locked {
    return true
  }

  theme.parts[cell.part].rest.surface is some(surface)
    and surface.state is none
    and is_in_use(theme, Address { ..cell, part: surface.part }, path: path + [cell])
}

// The cells that this one derives from, or else the one that it sits on.
pub fn needs(theme: Theme, cell: Address, is_of_surfaces: Bool) -> List<Address> {
  if is_of_surfaces { return [under(theme, cell) else return []] }
  leaves(formula_of(theme, cell) else return [])
    .filter_map(leaf => if leaf is :cell(input) { some(input) } else { none })
}

fn leaves(formula: Formula) -> List<Formula> {
  match formula {
    :typed(_) | :cell(_) => [formula]
    :lighten(base, _) | :fade(base, _) => leaves(base)
    :mix(first, second, _) | :over(first, second) => leaves(first) + leaves(second)
  }
}

// How many colors are typed in the cell.
pub fn typed_count(theme: Theme, cell: Address) -> Int {
  leaves(written(theme, cell)?.formula else return 0).count(leaf => leaf is :typed(_))
}

pub fn is_in_loop(theme: Theme, cell: Address, is_of_surfaces: Bool) -> Bool {
  var reached = needs(theme, cell, is_of_surfaces), next = 0
  while next < reached.size {
    reached.extend(
      needs(theme, reached[next], is_of_surfaces).filter(other => not reached.has(other))
    )
    next += 1
  }

  reached.has(cell)
}

// The parts that the cell itself names, and that aren't in the theme.
pub fn missing_parts(theme: Theme, cell: Address) -> List<Name> {
  var named = needs(theme, cell, false).map(input => input.part)
  if written(theme, cell)?.surface is some(surface) { named.push(surface.part) }
  named.filter(part => not theme.parts.has(part))
}

// The matrices are Björn Ottosson's.
fn oklab(fill: Color) -> List<F64> {
  cones = [
    [0.4122214708, 0.5363325363, 0.0514459929],
    [0.2119034982, 0.6806995451, 0.1073969566],
    [0.0883024619, 0.2817188376, 0.6299787005],
  ].map(row => weighted(light(fill), row).pow(1.0 / 3.0))
  [
    [0.2104542553, 0.7936177850, -0.0040720468],
    [1.9779984951, -2.4285922050, 0.4505937099],
    [0.0259040371, 0.7827717662, -0.8086757660],
  ].map(row => weighted(cones, row))
}

// How much lighter or darker a cell's own color is in the second theme, to the nearest thousandth.
pub fn lightness_moved(before: Theme, after: Theme, cell: Address) -> F64 {
  (some(was), some(now)) = (own(before, cell), own(after, cell)) else return 0.0
  ((oklab(was)[0] - oklab(now)[0]).abs() * 1000.0).round()
}

// The first theme with the second's formulas, apart from those of the cells that are left out.
pub fn with_formulas(before: Theme, offered: Theme, left_out: [Address]) -> Theme {
  var after = copy before
  for cell in cells(before).filter(cell => not left_out.has(cell)) {
    after.parts[cell.part].cell(cell.state).formula = written(offered, cell)?.formula
  }

  after
}

// Whether going from one theme to the other does anything to the cell that no repair may.
pub fn is_harmed(before: Theme, after: Theme, cell: Address) -> Bool {
  (passes(before, cell) and not passes(after, cell))
    or breaks_hold(before, after, cell)
    or lightness_moved(before, after, cell) > 200.0
    or is_washed_out(before, after, cell)
}

// Whether a cell's own color is left with under half of its chroma, having lost more than 0.05.
pub fn is_washed_out(before: Theme, after: Theme, cell: Address) -> Bool {
  (some(was), some(now)) = (own(before, cell), own(after, cell)) else return false
  chromas = [was, now].map(fill => oklab(fill)[1..].sum(axis => axis * axis).sqrt())
  2.0 * chromas[1] < chromas[0] and chromas[1] + 0.05 < chromas[0]
}

// In thousandths. Only as much of a color counts as can be seen of the more opaque of the two.
fn distance(a: Color, b: Color) -> F64 {
  seen = max(opacity(a), opacity(b))
  gaps = [0, 1, 2].map(axis => (oklab(a)[axis] - oklab(b)[axis]) * seen) + [opacity(a) - opacity(b)]
  gaps.sum(gap => gap * gap).sqrt() * 1000.0
}

// Each two states of a part that look alike, with the earlier state first.
pub fn look_alikes(theme: Theme) -> List<(Address, Address)> {
  compared = cells(theme).filter(cell => cell.state == :rest or is_set_apart(theme, cell))
  compared.flat_map(
    second => compared
      .filter(first => first.part == second.part and Int(first.state) < Int(second.state))
      .filter(first => look_alike(theme, first, second))
      .map(first => (first, second))
  )
}

// Whether the artist has done anything to the cell that bears on its look, which a lock doesn't.
fn is_set_apart(theme: Theme, cell: Address) -> Bool {
  written(theme, cell) is some(found) and Cell { ..found, is_locked: false } != Cell {}
}

fn look_alike(theme: Theme, first: Address, second: Address) -> Bool {
  (some(a), some(b)) = (blended(theme, first), blended(theme, second)) else return false
  var distances: List<F64> = [distance(a, b)]
  if background(theme, first) is some(c) and background(theme, second) is some(d) {
    distances.push(distance(c, d))
  }

  distances.all(found => found.round() < F64(theme.targets.difference))
}
