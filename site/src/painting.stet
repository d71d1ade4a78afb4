// A theme with all its colors worked out. The swatches, the checks, the repairs and the exports all
// read their colors from one of these, so they can't disagree.
import colors { Color }
import ./address { Address }
import ./color { Ratio }
import ./formula { Formula }
import ./solve { Formulas, comes_before }
import ./theme { Theme }

// `own` has each cell's color by itself, which may be translucent, and `blended` has what shows
// once that's laid over everything under it. A cell is missing if a loop or a missing part is in
// its way.
pub type Painting {
  pub readonly theme: Theme,
  pub readonly own: Map<Address, Color>,
  pub readonly blended: Map<Address, Color>,
}
  claim every address: Address {
    @own.get(address)
      == if @theme.parts.has(address.part) { @theme.formula(address).color(@own) } else { none }
  }
  claim every address: Address {
    @blended.get(address) == blend(@own.get(address), @theme.surface(address), @blended)
  }
  // Each color is worked out from earlier ones, so none is made up to fit a loop.
  claim every cell, _ in @own {
    every input: Address {
      if @theme.formula(cell).reads(input) { comes_before(@own, input, cell) }
    }
  }
  claim is_stacked_in_order(@theme, @blended)

spec fn is_stacked_in_order(theme: Theme, blended: Map<Address, Color>) -> Bool {
  every cell, _ in blended {
    if theme.surface(cell) is some(under) { comes_before(blended, under, cell) }
  }
}

spec fn blend(own: Color?, surface: Address?, blended: Map<Address, Color>) -> Color? {
  top = try own
  under = surface else return top
  color.over(top, try blended.get(under))
}

pub fn Painting.new(take theme: Theme) -> Painting {
  claim identical(result.theme, theme)

  own = solve.solve(theme.formulas())
  blended = blend_all(theme, own)
  Painting { theme, own, blended }
}

// Blending is one more set of formulas. It's solved apart from the others, so that a surface may
// take its color from the text on it without making a loop.
fn blend_all(theme: Theme, own: Map<Address, Color>) -> Map<Address, Color> {
  claim every address: Address {
    result.get(address) == blend(own.get(address), theme.surface(address), result)
  }

  claim is_stacked_in_order(theme, result)

  var layers: Formulas = Map()
  for address, top in own { layers[address] = layer(top, theme.surface(address)) }
  blended = solve.solve(layers)
  prove every address, top in own { layers.get(address) == layer(top, theme.surface(address)) }
  prove every address, _ in layers { own.has(address) }
  prove every address, top in own {
    blended.get(address) == blend(top, theme.surface(address), blended)
  } by {
    layer_blends(top, theme.surface(address), blended)
  }

  blended
}

fn layer(top: Color, surface: Address?) -> Formula {
  claim if surface is some(under) { result.reads(under) }

  if surface is some(under) { :over(:typed(top), :cell(under)) } else { :typed(top) }
}

proof fn layer_blends(top: Color, surface: Address?, blended: Map<Address, Color>) {
  claim layer(top, surface).color(blended) == blend(top, surface, blended)
}

// The blend of all that's under a cell.
pub fn Painting.background(self, address: Address) -> Color? {
  try @blended.get(try @theme.surface(address))
}

// Text, an icon or an edge, and what it has to be seen against.
pub data Pair { ink: Color, background: Color, ratio: Ratio, target: Ratio }

pub fn Pair.passes(self) -> Bool { @ratio >= @target }

// There's no pair unless the layers under the cell come to an opaque color, since otherwise nobody
// can say what's really behind it.
pub fn Painting.pair(self, address: Address) -> Pair? {
  spec background = if @theme.surface(address) is some(under) { @blended.get(under) } else { none }
  claim (result is not none)
    == (@theme.target(address) is not none
      and @own.has(address)
      and background is some(behind)
      and behind.alpha() == 255)
  claim if result is some(pair) {
    pair.background == background
      and pair.ink == color.over(@own[address], pair.background)
      and pair.ink == @blended.get(address)
      and pair.ratio == color.contrast(pair.ink, pair.background)
      and pair.target == @theme.target(address)
  }

  target = try @theme.target(address)
  behind = try @background(address)
  if not color.is_opaque(behind) { return none }
  ink = try @blended.get(address)
  Pair { ink, background: behind, ratio: color.contrast(ink, behind), target }
}

pub fn Painting.passes(self, address: Address) -> Bool {
  @pair(address) is some(pair) and pair.passes()
}

pub fn Painting.is_failing(self, address: Address) -> Bool {
  @pair(address) is some(pair) and not pair.passes()
}

// The cell and all that it sits on, from the top down. If that's a loop, it's given once round.
pub fn Painting.stack(self, address: Address) -> List<Address> {
  var stack: List<Address> = [address]
  while @theme.surface(stack[stack.size - 1]) is some(under) and not stack.has(under) {
    stack.push(under)
  }

  stack
}
