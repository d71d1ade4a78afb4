// The bar along the top, with the commands that apply to the whole theme.
import icons { Icon }
import ./studio

pub view TopBar() {
  <header class="top-bar">
    <span class="logo" aria-hidden="true"><i></i><i></i><i></i><i></i></span>
    <h1>"Theme Color State Grid"</h1>
    <button
      class="ghost icon end"
      aria-label="Undo"
      data-tip="Undo"
      disabled={not studio.can_undo}
      on.click={studio.undo()}
    >
      <Icon name={icons.undo_2}/>
    </button>
    <button
      class="ghost icon"
      aria-label="Redo"
      data-tip="Redo"
      disabled={not studio.can_redo}
      on.click={studio.redo()}
    >
      <Icon name={icons.redo_2}/>
    </button>
  </header>
}
