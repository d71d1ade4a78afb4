// Compares the rules with a slow, plain model, on generated themes that have loops, locks, missing
// parts and glass. The model follows references by recursion, and has its own sums for blending and
// for contrast.
import colors { Color }
import json
import random { Rng }
import ./address { Address, Name, State }
import ./color
import ./formula { Formula }
import ./painting { Painting }
import ./review { Review }
import ./search
import ./theme { Cell, Part, Role, Surface, Theme }

const part_count = 5

fn any_color(edit rng: Rng) -> Color {
  alpha = if rng.below(3) == 0 { u8(rng.below(256)) } else { 255 }
  colors.rgb(u8(rng.below(256)), u8(rng.below(256)), u8(rng.below(256))).with_alpha(alpha)
}

// Most references go to an earlier part. The rest may make a loop, or name one that's missing.
fn any_part(edit rng: Rng, row: Int) -> Name {
  Name("p{if row == 0 or rng.below(12) == 0 { rng.below(part_count + 1) } else { rng.below(row) }}")
}

fn any_formula(edit rng: Rng, row: Int) -> Formula {
  typed = Formula.typed(any_color(edit rng))
  if row == 0 { return typed }
  input = Formula.cell(Address { part: any_part(edit rng, row), state: State.all[rng.below(5)] })
  match rng.below(5) {
    0 => :lighten(input, rng.below(1000) - 500)
    1 => :fade(input, rng.below(1000))
    2 => :mix(input, typed, rng.below(1000))
    else => typed
  }
}

fn any_cell(edit rng: Rng, row: Int, state: State) -> Cell {
  var cell = Cell { is_locked: rng.below(15) == 0 }
  if state == :rest or rng.below(3) == 0 { cell.formula = any_formula(edit rng, row) }
  if row > 0 and (state == :rest or rng.below(10) == 0) {
    held = if rng.below(6) == 0 { some(State.all[rng.below(5)]) } else { none }
    cell.surface = Surface { part: any_part(edit rng, row), state: held }
  }

  cell
}

fn any_theme(seed: u64) -> Theme {
  var rng = random.new(seed), theme = Theme { name: "Generated", parts: Map() }
  for row in 0..part_count {
    var part = Part { group: :other, role: if row < 2 { :surface } else { Role.all[rng.below(5)] } }
    for state in State.all { part.cell(state) = any_cell(edit rng, row, state) }
    theme.parts[Name("p{row}")] = part
  }

  theme
}

// `path` has the cells that are waiting for this one.
fn model_own(theme: Theme, cell: Address, path: [Address]) -> Color? {
  if path.has(cell) { return none }
  part = try theme.parts.get(cell.part)
  written = part.cell(cell.state).formula else :cell(Address { ..cell, state: :rest })
  var known = Map<Address, Color>()
  for input in written.inputs() { known[input] = try model_own(theme, input, path + [cell]) }
  written.color(known)
}

fn model_under(theme: Theme, cell: Address) -> Address? {
  part = try theme.parts.get(cell.part)
  surface = try [part.cell(cell.state).surface, part.rest.surface].filter_map(it => it).first()
  Address { part: surface.part, state: surface.state else cell.state }
}

fn model_blended(theme: Theme, cell: Address, path: [Address]) -> Color? {
  if path.has(cell) { return none }
  top = try model_own(theme, cell, [])
  under = try model_blended(theme, model_under(theme, cell) else return top, path + [cell])
  if under.alpha() < 255 { return color.over(top, under) }
  cover = F64(top.alpha()) / 255.0
  channels = [
    (top.red(), under.red()), (top.green(), under.green()), (top.blue(), under.blue()),
  ].map(((a, b)) => u8((F64(a) * cover + F64(b) * (1.0 - cover)).round().to_int_clamped(0, 255)))
  colors.rgb(channels[0], channels[1], channels[2])
}

fn luminance(fill: Color) -> F64 {
  light = [fill.red(), fill.green(), fill.blue()].map(channel => {
    share = F64(channel) / 255.0
    if share <= 0.04045 { share / 12.92 } else { ((share + 0.055) / 1.055).pow(2.4) }
  })

  0.2126 * light[0] + 0.7152 * light[1] + 0.0722 * light[2]
}

fn model_ratio(theme: Theme, cell: Address) -> F64? {
  if theme.parts[cell.part].role is :palette | :surface { return none }
  under = try model_blended(theme, try model_under(theme, cell), [])
  if under.alpha() < 255 { return none }
  (a, b) = (luminance(try model_blended(theme, cell, [])) + 0.05, luminance(under) + 0.05)
  max(a, b) / min(a, b)
}

fn model_passes(theme: Theme, cell: Address) -> Bool {
  is_text = theme.parts[cell.part].role == :text
  target = if cell.state == :disabled { 2.0 } else if is_text { 4.5 } else { 3.0 }
  model_ratio(theme, cell) is some(ratio) and ratio >= target
}

test "every color and every contrast is the model's" (seed: u64) {
  theme = any_theme(seed)
  painting = Painting(theme)
  for cell in theme.addresses() {
    expect painting.own.get(cell) == model_own(theme, cell, [])
    expect painting.blended.get(cell) == model_blended(theme, cell, [])
    expect painting.pair(cell).map(pair => Int(pair.ratio))
      == model_ratio(theme, cell).map(ratio => (ratio * 100.0).floor().to_int_clamped(0, 9999))
    expect painting.passes(cell) == model_passes(theme, cell)
  }
}

test "a cell that isn't shown looks just like Rest, and hides no failure" (seed: u64) {
  painting = Painting(any_theme(seed))
  for cell in painting.theme.addresses().filter(cell => not painting.theme.is_used(cell)) {
    rest = Address { ..cell, state: :rest }
    expect painting.blended.get(cell) == painting.blended.get(rest)
    expect painting.background(cell) == painting.background(rest)
    if painting.is_failing(cell) { expect painting.is_failing(rest) }
  }
}

test "a color is missing only if the review names a loop or a missing part" (seed: u64) {
  painting = Painting(any_theme(seed))
  review = Review(painting)
  expect (painting.blended.size == part_count * 5)
    == (review.loops.is_empty() and review.gaps.is_empty())
}

test "by the model, each repair mends its pair and does no harm" (seed: u64) {
  set_time_limit(120s)
  theme = any_theme(seed)
  painting = Painting(theme)
  goal = Review(painting).failing.first() else return
  var repairs = search.advise(painting, goal).suggestions.map(suggestion => suggestion.repair)
  if search.repair_all(painting) is some(repair) { repairs.push(repair) }

  for repair in repairs {
    // This is the theme as it would be after a reload.
    after = json.decode<Theme>(json.encode(repair.after.theme))
    expect model_passes(after, repair.goal)
    for cell in theme.addresses() {
      if model_passes(theme, cell) { expect model_passes(after, cell) }
      if theme.parts[cell.part].cell(cell.state).is_locked {
        expect model_own(after, cell, []) == model_own(theme, cell, [])
        expect model_blended(after, cell, []) == model_blended(theme, cell, [])
      }
    }
  }
}

test "the generated themes have enough in them for those tests to mean something" {
  reviews = List.filled_by(100, seed => Review(Painting(any_theme(u64(seed)))))
  expect reviews.count(review => not review.loops.is_empty()) >= 10
  expect reviews.count(review => not review.gaps.is_empty()) >= 5
  expect List
      .filled_by(100, seed => search.repair_all(Painting(any_theme(u64(seed)))))
      .count(found => found is not none)
    >= 20
}
