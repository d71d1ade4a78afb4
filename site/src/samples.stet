// The themes that the page offers to start from. Dusk and Linen differ only in their palettes, and
// each has a few faults left in it to find.
import ./address { Name }
import ./sketch { sketch }
import ./theme { Theme }

const parts: Str = embed "samples/parts.txt"

const dusk_palette = """
  Palette
  accent    | palette | | #6a5cf0
  base      | palette | | #1b1a2b
  ink       | palette | | #eeecfb
  muted     | palette | | #8f8cad
  on-accent | palette | | !white
  wallpaper | palette | | !#4b3a80
  danger    | palette | | !#dc4560
  success   | palette | | #1f9d74
  warning   | palette | | #f5b84b
  """

const linen_palette = """
  Palette
  accent    | palette | | #17766f
  base      | palette | | #fdfaf3
  ink       | palette | | #2a2620
  muted     | palette | | #6e6659
  on-accent | palette | | !white
  wallpaper | palette | | !#e0b98d
  danger    | palette | | #c2402f
  success   | palette | | #56a85c
  warning   | palette | | #b97909
  """

const first_parts = """
  Palette
  accent      | palette |        | #2a5bd7
  Window
  window      | surface |        | white
  body-text   | text    | window | #222222
  """

pub const dusk: Theme = sketch("Dusk", "{parts}\n{dusk_palette}")
pub const linen: Theme = sketch("Linen", "{parts}\n{linen_palette}")
pub const scratch: Theme = sketch("Untitled", first_parts)

// The theme's menu and Add variant both list these, in this order.
pub table Sample | label: Str | theme: Theme {
  dusk           | "Dusk"     | dusk
  linen          | "Linen"    | linen
  scratch        | "Scratch"  | scratch
}

// The mock desktop draws each of Dusk's parts, apart from its palette.
pub const drawn_parts: List<Name> =
  dusk.parts.keys().filter(name => dusk.parts[name].role != :palette)
