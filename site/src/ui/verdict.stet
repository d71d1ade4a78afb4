// What the checks found about one cell.
import icons { Icon }
import ../address { Address }
import ../painting { Painting, Pair }
import ./repair_dialog
import ./studio
import ./words

pub view Verdict(cell: Address) {
  live loops = studio.review.loops_through(cell)

  for found in @loops key "{found} {found.is_of_surfaces}" {
    <p class="finding danger"><b>"{words.loop_title(found)}: "</b>"{found}"</p>
  }
  if studio.painting.pair(cell) is some(pair) {
    <Contrast cell={cell} pair={pair}/>
  } else if @loops.is_empty() and words.why_unmeasured(studio.painting, cell) is some(reason) {
    <p class="finding warning">{reason}</p>
  }
}

pub view Likeness(cell: Address) {
  live twins = studio.review.twins_of(cell)

  if not @twins.is_empty() {
    <p class="finding warning">
      "Looks like {@twins.map(twin => twin.state.label).join(" and ")}."
    </p>
  }
}

view Contrast(cell: Address, pair: Pair) {
  <div class="finding contrast" class.success={pair.passes()} class.danger={not pair.passes()}>
    <p>
      <strong>"{words.ratio(pair.ratio)} : 1"</strong>
      <span>
        "{if pair.passes() { "Meets" } else { "Misses" }} its target of {words.ratio(pair.target)}"
      </span>
    </p>
    if not pair.passes() {
      <button class="primary" on.click={repair_dialog.open(:cell(studio.theme.shown_as(cell)))}>
        <Icon name={icons.wand_sparkles}/>
        "Find a repair"
      </button>
    }
  </div>
}
