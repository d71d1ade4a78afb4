import ./helpers { at, gold, names, paint, shown }
import ./notation { Scope }
import ./review { Review }
import ./theme { Surface }

fn described(repair: Repair) -> List<Text> {
  repair.draft.changes.map(change => {
    formula = repair.draft.after.theme.formula(change.cell)
    "{change.cell} = {notation.write(formula, Scope { home: change.cell.part })}"
  })
}

fn offers(text: Str, goal: Str) -> List<Text> {
  advise(paint(text), at(goal)).suggestions.flat_map(repair => described(repair))
}

const grays = """
  gray  | palette |      | #888888
  page  | surface |      | white
  hint  | text    | page | gray
  """

test "the repair is made where the color was typed, and goes no further than it has to" {
  // #767676 is the lightest gray that reaches 4.5 on white.
  expect offers(grays, "hint") == ["gray = #767676", "hint = darken(gray.rest, 6%)"]
}

test "a locked source is explained, and the cell itself can still move" {
  locked = grays.replace("#888888", "!#888888")
  expect offers(locked, "hint") == ["hint = darken(gray.rest, 6%)"]
  expect advise(paint(locked), at("hint")).refusals.map(refusal => refusal.obstacle)
    == [:locked(at("gray"))]
}

test "a source that another pair needs as it is gets left alone" {
  shared = "{grays}\nnight | surface | | #111111\nstar | text | night | gray"
  expect offers(shared, "hint") == ["hint = darken(gray.rest, 6%)"]
  expect advise(paint(shared), at("hint")).refusals.map(refusal => refusal.obstacle)
    == [:breaks(at("star"))]
}

test "a source can be behind glass, or inside a formula" {
  behind_glass = """
    wall  | surface |       | #f0f0f0
    glass | surface | wall  | mix(#ffffff80, #ffffff80)
    ink   | text    | glass | !#767676
    """

  // The ink needs 254 behind it, and 128 + 252 × 127 / 255 is the first to round to that.
  expect offers(behind_glass, "ink") == ["wall = #fcfcfc"]
  expect offers(grays.replace("#888888", "mix(white, #111111)"), "hint")[..2]
    == ["gray = mix(#dbdbdb, #111111, 50%)", "hint = darken(gray.rest, 6%)"]
}

test "a translucent source keeps its opacity" {
  // On white, 136 × 230 / 255 + 25 is 148, and 103 is the first that rounds to 118, or #767676.
  expect offers(grays.replace("#888888", "#888888e6"), "hint")[0] == "gray = #676767e6"
}

test "each color that's typed in a formula is offered by itself" {
  text = grays.replace("#888888", "over(fade(#808080, 50%), mix(#848484, #7c7c7c))")

  // The blend has to come down from 128 to 118, by the top going to 109 or the mix going to 108.
  expect offers(text, "hint")[..3] == [
    "gray = over(fade(#6d6d6d, 50%), mix(#848484, #7c7c7c, 50%))",
    "gray = over(fade(#808080, 50%), mix(#5c5c5c, #7c7c7c, 50%))",
    "gray = over(fade(#808080, 50%), mix(#848484, #545454, 50%))",
  ]
}

test "an amount that's there already is changed, and isn't wrapped again" {
  text = grays.replace("#888888", "!#888888").replace("| gray", "| darken(gray, 2%)")
  expect offers(text, "hint") == ["hint = darken(gray.rest, 6%)"]
}

test "there's no advice for a pair that passes, or that's too far off" {
  expect offers(grays.replace("#888888", "black"), "hint").is_empty()
  expect offers(grays.replace("#888888", "#eeeeee"), "hint").is_empty()
}

test "a color is moved by 20% at most" {
  // In Oklab, these are 19.8% and 20.4% lighter than #767676.
  expect offers(grays.replace("#888888", "#b2b2b2"), "hint")[0] == "gray = #767676"
  expect offers(grays.replace("#888888", "#b4b4b4"), "hint").is_empty()
}

test "repairing everything mends each pair that can be, and leaves the rest" {
  painting = paint("{grays}\nnote | text | page | #808080\nghost | text | page | #eeeeee")
  repair = repair_all(painting) else panic("no repair")
  expect described(repair) == ["gray = #767676", "note = #767676"]
  expect Review(repair.draft.after).failing == [at("ghost")]
  expect repair_all(repair.draft.after) is none
}

test "repairing everything doesn't add small changes up to a large one" {
  // The gray has to come down by 17% to pass on the page, and by 17% more to pass on the card.
  painting = paint("""
    gray | palette |      | #aaaaaa
    page | surface |      | !white
    card | surface |      | !#b4b4b4
    hint | text    | page | gray
    note | text    | card | gray
    """)
  repair = repair_all(painting) else panic("no repair")
  expect described(repair) == ["gray = #767676"]
  expect Review(repair.draft.after).failing == [at("note")]
}

test "repairing everything comes back to a pair that a later change has brought within reach" {
  // The hint is too far from passing until the page has been lightened for the title.
  painting = paint("""
    page  | surface |      | #a0a0a0
    hint  | text    | page | #808080
    title | text    | page | !#505050
    """)
  expect advise(painting, at("hint")).suggestions.is_empty()
  repair = repair_all(painting) else panic("no repair")
  expect names(repair.draft.mended()) == "hint title"
}

test "a small change is ruled out if it would move a cell that derives from it too far" {
  // Near black, a little more darkening rounds all the way down to it.
  shade = "shade | palette | | darken(gray, 52%)"
  advice = advise(paint("{grays.replace("#888888", "#aaaaaa")}\n{shade}"), at("hint"))
  expect advice.refusals.map(refusal => refusal.obstacle) == [:too_far(at("shade"))]
}

// With so low a target, a gray that's near its background can get away from it in either direction.
fn offers_either_way(gray: Str, more_rows: Str = "") -> List<Int> {
  var theme = paint("page | surface | | !#777777\nhint | text | page | {gray}\n{more_rows}").theme
  theme.targets.text = 150
  advise(Painting(theme), at("hint")).suggestions.map(repair => repair.draft.changes[0].shift)
}

test "the nearer direction is offered, unless it does harm" {
  expect offers_either_way("#808080").map(shift => shift > 0) == [true]
  expect offers_either_way("#6e6e6e").map(shift => shift > 0) == [false]

  // The lighter hint would be too close to this mark that's on it.
  mark = "mark | text | hint | !#a8a8a8"
  expect offers_either_way("#808080", more_rows: mark).map(shift => shift > 0) == [false]
}

const locked_label = """
  button | surface |        | !#ffffff | !#dddddd
  label  | text    | button | !#767676
  """

test "a locked label's blank state isn't given a shade of its own" {
  painting = paint(locked_label)
  expect painting.pair(at("label.hover"))?.ratio == 334
  expect offers(locked_label, "label.hover").is_empty()
  expect repair_all(painting) is none
}

test "a state with a formula of its own isn't held by Rest's lock" {
  text = "{locked_label} | darken(rest, 3%)"
  expect paint(text).pair(at("label.hover"))?.ratio == 380
  expect offers(text, "label.hover") == ["label.hover = darken(rest, 7.2%)"]
  repair = advise(paint(text), at("label.hover")).suggestions[0]
  expect repair.draft.changes[0].shift == -42
  expect shown(repair.draft.after.own.get(at("label.hover"))) == "#616161"
  expect repair.draft.after.pair(at("label.hover"))?.ratio == 455
}

test "the surface under a held state can still move, if it doesn't show through" {
  text = locked_label.replace("!#ffffff | !#dddddd", "#ffffff | #dddddd")
  expect offers(text, "label.hover") == ["button.hover = #fefefe"]
  repair = advise(paint(text), at("label.hover")).suggestions[0]
  expect repair.draft.changes[0].shift == 98
  expect repair.draft.new_twins().map(twins => names([twins.first, twins.second]))
    == ["button button.hover"]
}

test "Rest's lock holds a state that has a surface of its own" {
  var theme = paint("{locked_label}\ncard | surface | | !#dddddd").theme
  theme.parts["label"].pressed.surface = Surface { part: "card" }
  expect Painting(theme).is_failing(at("label.pressed"))
  expect repair_all(Painting(theme)) is none
}

const yellow_note = """
  panel | surface |       | #757575
  note  | text    | panel | #ffff00
  """

test "a vivid color isn't turned white" {
  expect paint(yellow_note).pair(at("note"))?.ratio == 429
  expect offers(yellow_note, "note") == ["panel = #717171"]
  locked = yellow_note.replace("#757575", "!#757575")
  expect offers(locked, "note").is_empty() and repair_all(paint(locked)) is none
}

fn note_on(panel: Str, note: Str) -> Text {
  "panel | surface | | !{panel}\nnote | text | panel | {note}"
}

test "a color may lose up to half of its colorfulness, or up to 0.05 of it" {
  expect offers(note_on("#444444", "#ff0000"), "note") == ["note = #ff9383"]
  expect offers(note_on("#757575", "#ffe0e0"), "note") == ["note = #fffcfc"]
  for (panel, note, shift) in [("#444444", "#ff0000", 146), ("#757575", "#ffe0e0", 61)] {
    expect advise(paint(note_on(panel, note)), at("note")).suggestions[0].draft.changes[0].shift
      == shift
  }
}

test "a change is ruled out if it would wash out a cell that derives from it" {
  text = "{note_on("#444444", "#ff0000")}\nglow | palette | | lighten(note, 15%)"
  advice = advise(paint(text), at("note"))
  expect advice.suggestions.is_empty()
  expect advice.refusals.map(refusal => refusal.obstacle).has(:washes_out(at("glow")))
}

test "repairing everything passes over a step that would wash a color out in all, and goes on" {
  painting = paint("""
    red   | palette |       | #ff0000
    dark  | surface |       | !#333333
    light | surface |       | !#4c4c4c
    hint  | text    | dark  | red
    note  | text    | light | red
    title | text    | light | #b0b0b0
    """)
  repair = repair_all(painting) else panic("no repair")
  expect names(repair.draft.mended()) == "hint title"

  // By itself, the step that it passed over is small enough.
  expect not advise(repair.draft.after, at("note")).suggestions.is_empty()
}

test "repairing everything may take back colorfulness that one of its own steps added" {
  painting = paint(gold)
  repair = repair_all(painting) else panic("no repair")
  expect described(repair) == ["gold = #837800", "note = lighten(gold.rest, 42.7%)"]

  halfway = Painting(changed(painting.theme, repair.draft.changes[..1]))
  expect Repair(Draft(halfway, repair.draft.changes[1..]), at("note")) fails :washes_out(_)
}
