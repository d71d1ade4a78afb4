// Draws a cell's blended color on its real background.
import colors { Color }
import icons { Icon }
import ../address { Address }
import ../color
import ../hex { hex }
import ../painting { Painting, Pair }
import ./words

pub view Swatch(painting: Painting, cell: Address) {
  live role = painting.theme.parts.get(cell.part)?.role else :palette

  // A translucent background is part of the blended color already, and would show through it twice.
  live behind = if painting.background(cell) is some(under) and color.is_opaque(under) {
    under
  } else {
    color.transparent
  }

  if painting.blended.get(cell) is some(blended) {
    <span class="swatch checkered">
      <span
        class="backdrop"
        class.bare={@behind == color.transparent}
        style.background-color="{@behind}"
      >
        <span class="paint role-{@role.name}" style.color="{blended}">
          if @role is :palette | :surface {
            <span class="hex" style.color="{legible_on(blended)}">{hex(blended)}</span>
          } else {
            if @role == :graphic { <Icon name={icons.circle_dot}/> }
            <span class="hex">{hex(blended)}</span>
          }
        </span>
        if painting.pair(cell) is some(pair) { <Score pair={pair}/> }
      </span>
    </span>
  } else {
    <span class="swatch colorless">"No color"</span>
  }
}

view Score(pair: Pair) {
  if pair.passes() {
    <span class="score" style.color="{legible_on(pair.background)}">{words.ratio(pair.ratio)}</span>
  } else {
    <span class="score failing">
      {words.ratio(pair.ratio)} <span class="sr-only">" fails"</span>
    </span>
  }
}

// A small square of one color, which shows a checkerboard if it's translucent.
pub view Dot(fill: Color?) {
  <span class="dot checkered">
    <span style.background-color="{fill else color.transparent}"></span>
  </span>
}

// The checkerboard is light, so a translucent color is judged as if it lay on white.
fn legible_on(fill: Color) -> Color {
  (black, white) = (colors.rgb(0, 0, 0), colors.rgb(255, 255, 255))
  seen = color.over(fill, white)
  if color.contrast(white, seen) >= 450 { white } else { black }
}
