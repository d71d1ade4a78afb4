// The theme that's open, and all that's worked out from it.
import ../address { Address }
import ../notation { Scope }
import ../painting { Painting }
import ../review { Review }
import ../samples

pub var theme = samples.dusk
pub live painting = Painting(@theme)
pub live review = Review(@painting)
pub live part_names = @theme.parts.keys()

// The page goes dark for a theme that has mostly light text, since a color looks different on a
// page that's much brighter or darker than its own.
pub live is_dark = @review.passing.count(cell => has_light_ink(cell)) * 2 > @review.passing.size

fn has_light_ink(cell: Address) -> Bool {
  @painting.pair(cell) is some(pair) and pair.ink.to_oklab().0 > pair.background.to_oklab().0
}

// What's written in a cell, as it would be typed there.
pub fn formula_text(cell: Address) -> Text {
  written = @theme.cell(cell)?.formula else return ""
  notation.write(written, Scope { home: cell.part, parts: @part_names })
}
