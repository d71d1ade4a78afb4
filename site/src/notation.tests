import colors { Color }

const button_row = Scope { home: "button", parts: ["button", "accent", "red"] }

fn tidied(text: Str) -> Text { write(parse(text, button_row), button_row) }

fn complaint(text: Str) -> Text {
  _ = parse(text, button_row) catch mistake { return mistake.message }
  "none"
}

test "colors can be typed in any of CSS's ways" {
  expect tidied("#ABC") == "#aabbcc"
  expect tidied(" Tomato ") == "#ff6347"
  expect tidied("rgb(0 128 255 / 50%)") == "#0080ff80"
  expect tidied("fade(hsl(120, 100%, 50%), 10)") == "fade(#00ff00, 10%)"
}

test "a state's name means the same row, and a part's name means its resting state" {
  expect parse("hover", button_row) == :cell(Address { part: "button", state: :hover })
  expect parse("accent", button_row) == :cell(Address { part: "accent", state: :rest })
  expect parse("red", button_row) == :cell(Address { part: "red", state: :rest })
  expect tidied("mix(button.rest,accent.pressed)") == "mix(rest, accent.pressed, 50%)"
}

test "a formula is worked out from the inside" {
  known = Map.of([0], _ => (Address { part: "accent", state: :rest }, colors.rgb(200, 100, 0)))
  formula = parse("over(fade(mix(accent, black, 25%), 50%), white)", button_row)

  // Red is 150 after the mix, and (150 × 128 + 255 × 127) / 255 rounds to 202.
  expect formula.color(known) == colors.parse("#caa57f")
  expect parse("darken(rest, 2.5%)", button_row).color(known) is none
}

test "each mistake is explained" {
  expect complaint("#12345") == "#12345 needs 3, 4, 6 or 8 hex digits."
  expect complaint("acent") == "There's no part named “acent”."
  expect complaint("accent.focus") == "“focus” isn't rest, hover, pressed, selected or disabled."
  expect complaint("lighten(rest)") == "A “,” is missing, as in lighten(rest, 6%)."
  expect complaint("fade(rest, 5") == "A “)” is missing, as in fade(white, 40%)."
  expect complaint("fade(rest, 101%)") == "An amount has to be from 0% to 100%."
  expect complaint("darken(rest, -1)") == "An amount has to be from 0% to 100%."
  expect complaint("rest hover") == "“hover” is left over at the end."
  expect complaint("mix(rest,") == "A color or a cell is missing, such as #3366cc or accent."
  expect complaint("spin(rest)").starts_with("spin(…) isn't a CSS color")
  expect complaint("fade(".repeat(5000)).starts_with("Functions can go 12 deep.")
}

test "an amount that could be a fraction or a percentage has to say which" {
  expect complaint("fade(accent, 0.5)") == "That amount could mean two things. Write 50% or 0.5%."
  expect complaint("fade(accent, 1)").ends_with("Write 100% or 1%.")
  expect complaint("mix(accent, red, .25)").ends_with("Write 25% or 0.25%.")
  expect complaint("fade(accent, 0.5{"0".repeat(500)})").starts_with("That amount could mean")
  expect tidied("fade(accent, 0.5%)") == "fade(accent, 0.5%)"
  expect tidied("fade(accent, 0)") == "fade(accent, 0%)"
  expect tidied("lighten(accent, 1.5)") == "lighten(accent, 1.5%)"
  expect tidied("fade(accent, 40)") == "fade(accent, 40%)"
}

// In ten-thousandths, so that some would round to 0%, and some to 1%.
type Small = Int where 0 <= it <= 12_000

test "every function refuses just the amounts that have two readings, and gives both" (
  drawn: Small,
) {
  amount = each(drawn, 0, 1, 10_000, 10_001)
  number = "{amount / 10_000}.{(amount % 10_000).zero_pad(4)}"
  start = each("lighten(rest", "darken(rest", "fade(rest", "mix(rest, red")
  expect complaint("{start}, {number}%)") == "none"
  if amount == 0 or amount > 10_000 {
    expect tidied("{start}, {number})") == tidied("{start}, {number}%)")
    return
  }

  readings =
    complaint("{start}, {number})").words().list().filter_map(word => word.cut('%').0.to_float())
  expect readings == [F64(amount) / 100.0, F64(amount) / 10_000.0]
}

type Step = lighten(Shift) | fade(Share) | mix(u32, Share) | over(State) | under(State)

fn built(steps: [Step]) -> Formula {
  var formula = Formula.cell(Address { part: "red", state: :rest })
  for step in steps[..min(steps.size, max_formula_depth)] {
    formula = match step {
      :lighten(shift) => :lighten(formula, shift)
      :fade(share) => :fade(formula, share)
      :mix(rgba, share) =>
        :mix(:typed(colors.parse("#{rgba.hex(8)}") else panic("hex")), formula, share)
      :over(state) => :over(formula, :cell(Address { part: "button", state }))
      :under(state) => :over(:cell(Address { part: "tan", state }), formula)
    }
  }

  formula
}

test "what's written reads back the same, in a row or in a file" (steps: List<Step>) {
  scope = each(button_row, Scope {})
  expect parse(write(built(steps), scope), scope) == built(steps)
}

test "a formula has room to grow just when one more function would read back" (steps: List<Step>) {
  // Repeating the steps takes most formulas to the limit, or to just short of it.
  repeated = steps + steps + steps + steps
  formula = built(repeated[..min(repeated.size, each(11, 12))])
  expect formula.has_room_to_grow() == (complaint(write(:fade(formula, 500), button_row)) == "none")
}

test "any text is either read or explained" (text: Text) { expect not complaint(text).is_empty() }
