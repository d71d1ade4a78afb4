// The bar along the top, with the commands that apply to the whole theme.
import icons { Icon }
import ./export_dialog { ExportDialog }
import ./help_dialog { HelpDialog }
import ./repair_dialog
import ./side_panel
import ./studio
import ./theme_menu { ThemeMenu }

pub view TopBar() {
  var is_exporting = false
  var shows_help = false

  <header class="top-bar">
    <span class="logo" aria-hidden="true"><i></i><i></i><i></i><i></i></span>
    <h1>"Theme Color State Grid"</h1>
    <ThemeMenu/>
    <div class="health"><Summary/></div>
    <button
      class="ghost icon end"
      aria-label="Undo"
      data-tip="Undo"
      disabled={not studio.can_undo}
      on.click={studio.undo()}
    >
      <Icon name={icons.undo_2}/>
    </button>
    <button
      class="ghost icon"
      aria-label="Redo"
      data-tip="Redo"
      disabled={not studio.can_redo}
      on.click={studio.redo()}
    >
      <Icon name={icons.redo_2}/>
    </button>
    <button
      class="ghost icon"
      aria-label="Help"
      data-tip="Formulas and keys"
      on.click={@shows_help = true}
    >
      <Icon name={icons.circle_question_mark}/>
    </button>
    <button class="primary" on.click={@is_exporting = true}>
      <Icon name={icons.download}/>"Export"
    </button>
  </header>
  if @shows_help { <HelpDialog on.close={@shows_help = false}/> }
  if @is_exporting { <ExportDialog on.close={@is_exporting = false}/> }
}

view Summary() {
  found = studio.review

  <button class="ghost summary" on.click={side_panel.show(:problems)}>
    <span
      class="status"
      class.success={found.passing.size == found.pair_count()}
      class.danger={found.passing.size < found.pair_count()}
    >
      "{found.passing.size} of {found.pair_count().with_noun("pair passes", "pairs pass")}"
    </span>
    if not found.twins.is_empty() {
      <span class="status warning wide-only">
        {found.twins.size.with_noun("look-alike", "look-alikes")}
      </span>
    }
    if not found.loops.is_empty() {
      <span class="status danger wide-only">{found.loops.size.with_noun("loop", "loops")}</span>
    }
  </button>
  if not found.failing.is_empty() {
    <button class="small" on.click={repair_dialog.open(:everything)}>
      <Icon name={icons.wand_sparkles}/>"Repair all"
    </button>
  }
}
