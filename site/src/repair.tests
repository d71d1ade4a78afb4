import colors
import ./change { Change }
import ./color
import ./helpers { at, names, paint }
import ./painting { Painting }

// The button's label fails, and the link passes only while the brand color stays light.
const shared = """
  page   | surface |        | black
  brand  | palette |        | #888888
  button | surface | page   | brand
  label  | text    | button | white
  link   | text    | page   | brand
  """

fn set_brand(painting: Painting, gray: u8) -> Repair {
  (from, to) = (colors.rgb(0x88, 0x88, 0x88), colors.rgb(gray, gray, gray))
  shift = List.filled_by(100, size => -size).first_where(tried => color.lighten(from, tried) == to)
  change = Change { cell: at("brand"), lever: :source(0), shift: shift else panic("too far") }
  Repair(Draft(painting, [change]), at("label"))
}

test "a repair has to mend its pair, and break no other" {
  // Only #757575 and #767676 reach 4.5 against both black and white.
  expect set_brand(paint(shared), 0x77) fails :still_fails(_)
  expect set_brand(paint(shared), 0x74) fails :breaks(Address { part: "link", state: :rest })

  repair = set_brand(paint(shared), 0x76)
  expect names(repair.draft.affected()) == "brand button label link"
  expect names(repair.draft.mended()) == "label"
}

test "a lock holds on the source, and on what derives from it" {
  expect set_brand(paint(shared.replace("#888888", "!#888888")), 0x76) fails :locked(_)
  expect set_brand(paint(shared.replace("brand\nlabel", "!brand\nlabel")), 0x76) fails :locked(
    Address { part: "button", state: :rest }
  )
}

test "a lock on a translucent cell holds what shows through it" {
  expect set_brand(paint("{shared}\ngloss | surface | button | !#ffffff33"), 0x76) fails :locked(
    Address { part: "gloss", state: :rest }
  )
}

test "a repair isn't applied to a theme that has changed since" {
  repair = set_brand(paint(shared), 0x76)
  var theme = paint(shared).theme
  theme.targets.text = 455
  expect not repair.apply(edit theme)
  theme.targets.text = 450
  expect repair.apply(edit theme) and Painting(theme).passes(at("label"))
}

test "a repair tells of the states that it would make alike" {
  painting = paint(shared.replace("brand\nlabel", "brand | #737373\nlabel"))
  expect set_brand(painting, 0x76).draft.new_twins().map(twins => twins.second)
    == [at("button.hover")]
  expect set_brand(paint(shared), 0x76).draft.new_twins().is_empty()
}
