import ./change { Change }
import ./edits
import ./helpers { at, gold, leaning, names, paint }
import ./search

fn leaving_out(text: Str, cells: [Str]) -> Plan {
  offer = search.repair_all(paint(text)) else panic("no repair")
  without(offer, Set.of(cells.map(cell => at(cell))))
}

fn written(plan: Plan, cell: Str) -> Text { edits.formula_text(plan.draft().after.theme, at(cell)) }

fn harm(plan: Plan) -> Obstacle? {
  if plan is :harmful(_, obstacle) { obstacle } else { none }
}

// Repair all darkens the gray twice, once for each pair, and gives note.hover a formula.
const grays = """
  gray | palette |      | #888888
  page | surface |      | !white
  card | surface |      | !#eeeeee
  hint | text    | page | gray
  tip  | text    | card | gray
  well | surface |      | !white | !#dddddd
  note | text    | well | #767676
  seal | palette |      | !note
  """

test "a cell that's left out loses all of its changes, and the others keep theirs" {
  whole = leaving_out(grays, [])
  expect names(whole.draft().changes.map(change => change.cell)) == "gray gray note.hover"
  expect written(whole, "note.hover") == "darken(rest, 7.2%)"

  plan = leaving_out(grays, ["gray"])
  expect plan is :ready(_) and names(plan.draft().mended()) == "note.hover"
  expect written(plan, "gray") == "#888888" and written(plan, "note.hover") == "darken(rest, 7.2%)"
}

test "a blank cell that's left out stays blank" {
  plan = leaving_out(grays, ["note.hover"])
  expect plan is :ready(_) and names(plan.draft().mended()) == "hint tip"
  expect written(plan, "note.hover") == "" and written(plan, "gray") == "#6c6c6c"
}

test "with everything left out, nothing is mended or affected" {
  plan = leaving_out(grays, ["gray", "note.hover"])
  expect plan is :mends_nothing(_) and plan.draft().affected().is_empty()
}

test "changes that would break a pair without the others aren't a repair" {
  expect leaving_out(leaning, ["card"]) is :ready(_)
  expect harm(leaving_out(leaning, ["ink"])) == :breaks(at("mark"))
}

test "changes that would reach a locked color without the others aren't a repair" {
  // The glow stays white only while the one gray makes up for the other.
  text = """
    night | surface |       | !black
    page  | surface |       | !white
    star  | text    | night | #666666
    hint  | text    | page  | #888888
    glow  | palette |       | !lighten(mix(star, hint), 44%)
    """
  expect leaving_out(text, ["hint"]) is :ready(_)
  expect harm(leaving_out(text, ["star"])) == :locked(at("glow"))
}

test "changes that would wash out a color without the others aren't a repair" {
  expect harm(leaving_out(gold, ["gold"])) == :washes_out(at("note"))
}

test "changes that would move a color too far without the others aren't a repair" {
  painting =
    paint("gray | palette | | #666666\nnight | surface | | black\nstar | text | night | gray")
  up = Change { cell: at("star"), lever: :derived, shift: 120 }
  down = Change { cell: at("gray"), lever: :source(0), shift: -100 }
  offer = Repair(Draft(painting, [down, up, up]), at("star"))
  expect harm(without(offer, Set.of([at("gray")]))) == :too_far(at("star"))
}
