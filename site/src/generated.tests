// Themes made from a seed, with loops, locks, missing parts, glass, look-alikes and their own
// targets.
import colors { Color }
import random { Rng }
import ./address { Address, Name, State }
import ./family { Family }
import ./formula { Formula }
import ./hex { hex }
import ./notation { max_formula_depth }
import ./plain
import ./sketch { sketch }
import ./theme { Cell, Part, Role, Surface, Targets, Theme }

pub const part_count = 5

pub fn any_theme(seed: u64) -> Theme {
  var rng = random.new(seed)
  var theme = Theme { name: "Generated", parts: Map(), targets: any_targets(edit rng) }

  // A part may be listed before those that it needs.
  var rows = List.filled_by(part_count, row => row)
  rng.shuffle(edit rows)
  for row in rows {
    var part = Part { group: :other, role: if row < 2 { :surface } else { Role.all[rng.below(5)] } }
    for state in State.all { part.cell(state) = any_cell(edit rng, row, state) }
    theme.parts[Name("p{row}")] = part
  }

  theme
}

// Dark grays on one light gray, so that a repair for one pair often bears on the others.
pub fn any_grays(seed: u64) -> Theme {
  var rng = random.new(seed)
  var rows = "page | surface | | {hex(gray(130 + rng.below(70)))}"
  for row in 1..part_count {
    lock = if rng.below(2) == 0 { "!" } else { "" }
    rows.add("\np{row} | text | page | {lock}{hex(gray(50 + rng.below(90)))}")
  }

  sketch("Grays", rows)
}

// A label that's often locked, and may be glass, on a button that darkens in some states. Each of
// the label's states may have a formula, a surface or a lock of its own.
pub fn any_button(seed: u64) -> Theme {
  var rng = random.new(seed)
  var theme = sketch(
    "Button",
    """
      card   | surface |
      button | surface |        | white
      label  | text    | button
      """,
  )
  for state in State.all {
    for name in [Name("card"), Name("button")] {
      edit cell = theme.parts[name].cell(state)
      if cell.formula is none and (state == :rest or rng.below(2) == 0) {
        cell.formula = :typed(gray(140 + rng.below(100)))
      }

      cell.is_locked = rng.below(4) == 0
    }

    edit label = theme.parts["label"].cell(state)
    if state == :rest {
      label.formula = :typed([gray(100), gray(0).with_alpha(150)][rng.below(2)])
      label.is_locked = rng.below(4) > 0
    } else {
      if rng.below(4) == 0 { label.formula = :typed(gray(70 + rng.below(60))) }
      if rng.below(4) == 0 { label.surface = Surface { part: "card" } }
      label.is_locked = rng.below(8) == 0
    }
  }

  theme
}

// A light, vivid color and two tints of it, each on a mid gray. Lightening soon washes them out,
// whether in one step or in several.
pub fn any_vivid(seed: u64) -> Theme {
  var rng = random.new(seed)
  channels = [u8(255), u8(170 + rng.below(86)), u8(rng.below(120))]
  (red, green, blue) = [(0, 1, 2), (1, 0, 2), (2, 0, 1), (2, 1, 0)][rng.below(4)]
  var rows = "vivid | palette | | {hex(colors.rgb(channels[red], channels[green], channels[blue]))}"
  for row in 0..3 {
    lock = if rng.below(4) > 0 { "!" } else { "" }
    rows.add("\npanel{row} | surface | | {lock}{hex(gray(85 + rng.below(35)))}")
    tint = if row == 0 { "vivid" } else { "lighten(vivid, {rng.below(8)}%)" }
    rows.add("\nnote{row} | text | panel{row} | {tint}")
  }

  sketch("Vivid", rows)
}

// An icon and a label that each need a darker color, and a mark of the one color on the other. It
// may go on passing only if both are darkened.
pub fn any_leaning(seed: u64) -> Theme {
  var rng = random.new(seed)
  sketch(
    "Leaning",
    """
      ink   | palette |       | {hex(gray(35 + rng.below(25)))}
      panel | surface |       | !{hex(gray(98 + rng.below(20)))}
      card  | surface |       | {hex(gray(118 + rng.below(20)))}
      icon  | graphic | panel | ink
      label | text    | card  | !white
      mark  | graphic | card  | ink
      """,
  )
}

// Generated themes, each with a second variant whose lowest surface is glass.
pub fn families_with_glass() -> List<Family> {
  List.filled_by(12, seed => {
    var family = Family(any_theme(u64(seed))), glass = any_theme(u64(seed))
    glass.set_formula(Address { part: "p0", state: :rest }, :typed(gray(0).with_alpha(128)))
    family.add_variant("glass", glass)
    family
  })
}

test "those variants have pairs that fail, pairs that can't be checked, and both" {
  kinds = families_with_glass()
    .flat_map(family => family.themes())
    .map(theme => plain.not_passing(theme))
    .map(((failing, unchecked)) => (failing > 0, unchecked > 0))
  expect kinds.has((true, true)) and kinds.has((true, false)) and kinds.has((false, true))
}

fn gray(level: Int) -> Color { colors.rgb(u8(level), u8(level), u8(level)) }

fn any_targets(edit rng: Rng) -> Targets {
  if rng.below(4) == 0 { return Targets {} }
  Targets {
    text: 100 + rng.below(500),
    large_text: 100 + rng.below(400),
    graphic: 100 + rng.below(400),
    disabled: 100 + rng.below(400),
    difference: rng.below(201),
  }
}

fn any_cell(edit rng: Rng, row: Int, state: State) -> Cell {
  var cell = Cell { is_locked: rng.below(15) == 0 }
  if state == :rest {
    if rng.below(20) > 0 { cell.formula = any_formula(edit rng, row, 3) }
  } else if rng.below(3) == 0 {
    cell.formula = if rng.below(3) == 0 {
      near_rest(edit rng, row)
    } else {
      any_formula(edit rng, row, 3)
    }
  }

  if row > 0 and (state == :rest or rng.below(10) == 0) {
    held = if rng.below(6) == 0 { some(State.all[rng.below(5)]) } else { none }
    cell.surface = Surface { part: any_part(edit rng, row), state: held }
  }

  cell
}

// Some of these are as deep as a file allows, so that a repair has no room to wrap them.
fn near_rest(edit rng: Rng, row: Int) -> Formula {
  var formula =
    Formula.lighten(:cell(Address { part: Name("p{row}"), state: :rest }), rng.below(80) - 40)
  if rng.below(4) == 0 {
    for _ in 1..max_formula_depth { formula = :fade(formula, 1000) }
  }

  formula
}

fn any_formula(edit rng: Rng, row: Int, depth: Int) -> Formula {
  if depth == 0 or rng.below(3) == 0 {
    if row == 0 or rng.below(2) == 0 { return :typed(any_color(edit rng)) }
    return :cell(Address { part: any_part(edit rng, row), state: State.all[rng.below(5)] })
  }

  base = any_formula(edit rng, row, depth - 1)
  match rng.below(7) {
    0 | 1 => :lighten(base, rng.below(1000) - 500)
    2 => :fade(base, any_share(edit rng))
    3 | 4 => :mix(base, any_formula(edit rng, row, depth - 1), any_share(edit rng))
    else => :over(base, any_formula(edit rng, row, depth - 1))
  }
}

fn any_share(edit rng: Rng) -> Int {
  if rng.below(5) == 0 { [0, 500, 1000][rng.below(3)] } else { rng.below(1001) }
}

fn any_color(edit rng: Rng) -> Color {
  alpha = match rng.below(20) {
    0 => 0
    1..=5 => rng.below(256)
    else => 255
  }

  colors.rgb(u8(rng.below(256)), u8(rng.below(256)), u8(rng.below(256))).with_alpha(u8(alpha))
}

// Most references go to an earlier part. The rest may make a loop, or name one that's missing.
fn any_part(edit rng: Rng, row: Int) -> Name {
  Name("p{if rng.below(12) == 0 { rng.below(part_count + 1) } else { rng.below(row) }}")
}
