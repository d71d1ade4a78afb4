// One piece of the mock desktop, in the colors of one part.
import colors { Color }
import ../address { Address, Name, State }
import ../painting { Painting }
import ./sheet
import ../color

// If the scene is linked, a click on a piece leads to its cell in the grid.
pub data Scene { painting: Frozen<Painting>, is_linked: Bool }

// A surface fills the piece, and any other part colors what's in it. The style sheet switches a
// resting piece to its hovered and pressed colors while the pointer is on its control, or the
// grid's cursor is on such a cell.
pub view Piece(scene: Scene, part: Literal, state: State = :rest, children: view(), ...div) {
  live name = scene.painting.theme.part_drawn_as(part)
  live is_fill =
    @name is some(found) and scene.painting.theme.parts[found].role is :surface | :palette

  // What a pointer would have to do for this piece to show the cell that's under the grid's cursor.
  live cursor = [State.rest, :hover, :pressed].first_where(
    pointer => scene.is_linked and cell_while(pointer) is some(cell) and sheet.selected == cell
  )

  fn cell_while(pointer: State) -> Address? {
    Address { part: try @name, state: if state == :rest { pointer } else { state } }
  }

  fn color_while(pointer: State) -> Color? {
    try scene.painting.blended.get(try cell_while(pointer))
  }

  fn pick(event: PointerEvent) {
    found = @name else return
    event.stop_propagation()
    if scene.is_linked { sheet.select(Address { part: found, state }) }
  }

  <div
    class="piece"
    class.fill={@is_fill}
    class.ink={not @is_fill}
    class.absent={color_while(:rest) is none}
    role="presentation"
    data-part={part}
    data-cursor={@cursor?.name}
    style.--idle="{color_while(:rest) else color.transparent}"
    style.--hover="{color_while(:hover) else color.transparent}"
    style.--pressed="{color_while(:pressed) else color.transparent}"
    on.click={pick(event)}
    ...
  >
    children()
  </div>
}
