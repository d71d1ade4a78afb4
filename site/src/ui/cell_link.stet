import ../address { Address }
import ./sheet
import ./studio
import ./swatch { Dot }

// A cell's name and color, which leads to it in the grid.
pub view CellLink(cell: Address) {
  <button
    class="cell-link small ghost"
    type="button"
    disabled={not studio.theme.parts.has(cell.part)}
    on.click={sheet.select(cell)}
  >
    <Dot fill={studio.painting.own.get(cell)}/>
    "{cell}"
  </button>
}
