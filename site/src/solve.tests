import ./hex { hex }
import ./notation { Scope }

fn at(part: Str) -> Address { Address { part, state: :rest } }

// Each line is a part's name, a space and its formula.
fn sheet(lines: [Str]) -> Formulas {
  scope = Scope { parts: ["a", "b", "c", "d", "e", "gone"] }
  var formulas: Formulas = Map()
  for line in lines {
    (name, text) = line.cut(' ')
    formulas[at(name)] = notation.parse(text else "", scope)
  }

  formulas
}

fn named_loops(formulas: Formulas) -> List<Text> {
  loops_among(formulas, formulas.keys()).map(cells => cells.map(cell => "{cell}").join(" "))
}

test "a cell may read cells that come after it" {
  known = solve(sheet(["a fade(b, 50%)", "b mix(c, c)", "c #336699"]))
  expect hex(known[at("a")]) == "#33669980"
}

test "a loop is named in order, without the cells that only lead into it" {
  formulas = sheet(["a c", "b mix(e, d)", "c lighten(b, 5%)", "d c", "e white"])
  expect named_loops(formulas) == ["b d c"]
  expect solve(formulas).keys() == [at("e")]
}

test "a cell that reads itself is a loop, and loops that share a cell are both named" {
  expect named_loops(sheet(["a a"])) == ["a"]
  expect named_loops(sheet(["a mix(b, c)", "b a", "c a"])) == ["a b", "c a"]
}

test "a missing cell isn't a loop" {
  formulas = sheet(["a gone"])
  expect solve(formulas).is_empty() and named_loops(formulas).is_empty()
}
