// How the page puts numbers and findings into words.
import colors { Color }
import ../address { Address }
import ../change { Change, max_shift }
import ../color { Ratio }
import ../notation
import ../painting { Painting }
import ../plan { Plan }
import ../repair { Obstacle }
import ../review { Loop }

pub fn ratio(hundredths: Ratio) -> Text { "{hundredths / 100}.{(hundredths % 100).zero_pad(2)}" }

// Takes a decimal comma as well as a point.
pub fn read_ratio(text: Str) -> Ratio? {
  number = try text.trim().replace(",", ".").to_float()
  Ratio.of(try (number * 100.0).round().to_int())
}

pub fn difference(tenths: Int) -> Text { "{tenths / 10}.{tenths % 10}" }

pub fn loop_title(found: Loop) -> Str {
  if found.is_of_surfaces { "Circular surfaces" } else { "Circular reference" }
}

pub fn change(made: Change) -> Text {
  verb = if made.shift < 0 { "Darken" } else { "Lighten" }
  "{verb} {made.cell} by {notation.percent(made.shift.abs())}"
}

// Which way a color's lightness has gone, and how far.
pub fn movement(was: Color, now: Color) -> Text {
  (from, to) = (was.to_oklab().0, now.to_oklab().0)
  if from == to { return "No lighter or darker" }
  gap = color.lightness_gap(was, now)
  amount = if gap == 0 { "less than 0.1%" } else { notation.percent(gap) }
  "{if to < from { "Darker" } else { "Lighter" }} by {amount}"
}

// Why a change to this cell was ruled out, or else changes to several.
pub fn obstacle(found: Obstacle, changed: Address?) -> Text {
  match found {
    :locked(cell) if cell == changed => "It's locked."
    :locked(cell) => "That would change {cell}, which is locked."
    :held_by_rest(cell) => "That would change {cell}, which Rest's lock holds."
    :breaks(cell) => "That would make {cell} fail."
    :too_far(cell) => "That would move {cell} by more than {notation.percent(max_shift)}."
    :washes_out(cell) => "That would wash out {cell}."
    :still_fails(cell) => "{cell} would still fail."
  }
}

// What applying it promises, or why it can't be applied.
pub fn outlook(chosen: Plan) -> Text {
  match chosen {
    :ready(_) => "Every pair that passes now still will, and no locked color changes."
    :mends_nothing(_) => "Nothing that's ticked mends a pair, so there's no repair to apply."
    :harmful(_, found) =>
      "The ticked changes aren't safe without the others. {obstacle(found, none)}"
  }
}

// Why a cell has no color, or no contrast although it has a target.
pub fn why_unmeasured(painting: Painting, cell: Address) -> Text? {
  theme = painting.theme
  if theme.formula(cell).inputs().first_where(input => not painting.own.has(input)) is some(input) {
    return "It derives from {input}, which {lack(painting, input)}."
  }

  if theme.surface(cell) is some(under) and not painting.blended.has(under) {
    return "It sits on {under}, which {lack(painting, under)}."
  }

  if theme.target(cell) is none or painting.pair(cell) is not none { return none }
  if theme.surface(cell) is none {
    return "Say what it sits on, and its contrast can be checked."
  }

  "Every layer under it is translucent, so its real background isn't known."
}

fn lack(painting: Painting, cell: Address) -> Str {
  if painting.theme.parts.has(cell.part) { "has no color" } else { "isn't in the theme" }
}

expect ratio(405) == "4.05" and ratio(2100) == "21.00"
expect read_ratio(" 4,5") == 450 and read_ratio("4.35") == 435 and read_ratio("21") == 2100
expect read_ratio(each("", "0.99", "21.01", "high", "1e400", "-5")) is none
expect movement(colors.rgb(0, 0, 0), colors.rgb(255, 255, 255)) == "Lighter by 100%"
expect movement(colors.rgb(255, 255, 1), colors.rgb(255, 255, 0)) == "Darker by less than 0.1%"
expect movement(colors.rgb(9, 9, 9), colors.rgb(9, 9, 9)) == "No lighter or darker"
