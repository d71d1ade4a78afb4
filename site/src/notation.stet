// Reads and writes formulas, such as `mix(accent, button.hover, 20%)`.
import colors
import scan { Scanner }
import ./address { Address, Name, State }
import ./color { Share, Shift }
import ./formula { Formula }
import ./hex { hex }
import ./mistake { Mistake }

pub const max_formula_depth = 12

// Where a formula is typed. In the row `home`, a state's name means that row's cell, and the name
// of one of the `parts` means that part even if CSS has a color of the same name.
pub data Scope { home: Name? = none, parts: [Name] = [] }

const word_letters = ascii_set_where(c => c is 'a'..='z' | '0'..='9' | '-' | '.' | '#')
const number_letters = ascii_set("0123456789.-+")

pub fn parse(text: Str, scope: Scope) -> Formula {
  lowered = text.lower_ascii()
  var input = scan.new(lowered)
  formula = parse_formula(edit input, scope, 0)
  if input.skip_to_token() is not none { fail mistake("“{input.rest}” is left over at the end.") }
  formula
}

fn mistake(message: Str) -> Mistake { Mistake { message } }

fn parse_formula(edit input: Scanner, scope: Scope, depth: Int) -> Formula fails Mistake {
  word = input.eat_word(word_letters)
  if word.is_empty() {
    fail mistake("A color or a cell is missing, such as #3366cc or accent.")
  }

  if not input.eat_token("(") { return parse_word(word, scope) }
  if word is not ("lighten" | "darken" | "fade" | "mix" | "over") {
    return parse_css_function(edit input, word)
  }

  if depth >= max_formula_depth {
    fail mistake("Functions can go {max_formula_depth} deep. Put some of this in another cell.")
  }

  base = parse_formula(edit input, scope, depth + 1)
  expect_mark(edit input, ",", word)
  formula: Formula = match word {
    "lighten" => :lighten(base, parse_percent(edit input))
    "darken" => :lighten(base, -parse_percent(edit input))
    "fade" => :fade(base, parse_percent(edit input))
    "over" => :over(base, parse_formula(edit input, scope, depth + 1))
    else => {
      other = parse_formula(edit input, scope, depth + 1)
      :mix(base, other, if input.eat_token(",") { parse_percent(edit input) } else { 500 })
    }
  }

  expect_mark(edit input, ")", word)
  formula
}

fn expect_mark(edit input: Scanner, mark: Str, function: Str) {
  if not input.eat_token(mark) {
    fail mistake("A “{mark}” is missing, as in {example(function)}.")
  }
}

table example(function: Str) -> Str {
  "lighten" => "lighten(rest, 6%)"
  "darken"  => "darken(rest, 6%)"
  "fade"    => "fade(white, 40%)"
  "over"    => "over(rest, white)"
  else      => "mix(rest, white, 20%)"
}

fn parse_word(word: Str, scope: Scope) -> Formula {
  if word.starts_with("#") {
    return :typed(colors.parse(word) else fail mistake("{word} needs 3, 4, 6 or 8 hex digits."))
  }

  if word.cut('.') is (part, some(state_name)) {
    state = State.from_name(state_name)
      else fail mistake("“{state_name}” isn't rest, hover, pressed, selected or disabled.")

    return :cell(Address { part: Name.of(part) else fail no_such_part(part), state })
  }

  if State.from_name(word) is some(state) and scope.home is some(part) {
    return :cell(Address { part, state })
  }

  if scope.parts.first_where(name => name == word) is some(part) {
    return :cell(Address { part, state: :rest })
  }

  :typed(colors.parse(word) else fail no_such_part(word))
}

pub fn no_such_part(name: Str) -> Mistake { mistake("There's no part named “{name}”.") }

fn parse_css_function(edit input: Scanner, name: Str) -> Formula {
  css = "{name}({input.eat_until(')')})"
  if input.eat(")") and colors.parse(css) is some(typed) { return :typed(typed) }
  fail mistake("{name}(…) isn't a CSS color, or lighten, darken, mix, fade or over.")
}

// The percent sign may be left out, unless the amount could then be a fraction, as it is in Sass.
fn parse_percent(edit input: Scanner) -> Share {
  digits = input.eat_word(number_letters)
  has_sign = input.eat_token("%")
  if digits.to_float() is some(number) and 0.0 <= number <= 100.0 {
    if not has_sign and 0.0 < number <= 1.0 { fail two_readings(number, digits) }
    return (number * 10.0).round().to_int_clamped(0, 1000)
  }

  fail mistake("An amount has to be from 0% to 100%.")
}

fn two_readings(number: F64, digits: Str) -> Mistake {
  places = min(digits.cut('.').1?.size else 0, 100)  // That's the most that `to_fixed` writes.
  as_fraction = (number * 100.0).to_fixed(max(places - 2, 0))
  mistake("That amount could mean two things. Write {as_fraction}% or {number.to_fixed(places)}%.")
}

// Writes a formula so that `parse` reads it back in the same scope, as briefly as that allows.
pub fn write(formula: Formula, scope: Scope) -> Text {
  match formula {
    :typed(typed) if typed == color.transparent and not scope.parts.has(Name("transparent")) =>
      "transparent"
    :typed(typed) => hex(typed)
    :cell(address) if scope.home == address.part => address.state.name
    :cell(address) if scope.parts.has(address.part) => "{address}"
    :cell(address) => "{address.part}.{address.state.name}"
    :lighten(base, shift) if shift < 0 => "darken({write(base, scope)}, {percent(-shift)})"
    :lighten(base, shift) => "lighten({write(base, scope)}, {percent(shift)})"
    :fade(base, share) => "fade({write(base, scope)}, {percent(share)})"
    :mix(from, to, share) => "mix({write(from, scope)}, {write(to, scope)}, {percent(share)})"
    :over(top, under) => "over({write(top, scope)}, {write(under, scope)})"
  }
}

pub fn percent(tenths: Int) -> Text {
  require tenths >= 0

  if tenths % 10 == 0 { "{tenths / 10}%" } else { "{tenths / 10}.{tenths % 10}%" }
}
