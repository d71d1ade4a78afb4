// What the checks found about one cell.
import ../address { Address }
import ../painting { Painting, Pair }
import ./studio
import ./words

pub view Verdict(cell: Address) {
  live loops = studio.review.loops_through(cell)

  for found in @loops key "{found} {found.is_of_surfaces}" {
    <p class="finding danger"><b>"{words.loop_title(found)}: "</b>"{found}"</p>
  }
  if studio.painting.pair(cell) is some(pair) {
    <Contrast pair={pair}/>
  } else if @loops.is_empty() and words.why_unmeasured(studio.painting, cell) is some(reason) {
    <p class="finding warning">{reason}</p>
  }
}

pub view Likeness(cell: Address) {
  live twins = studio.review.twins_of(cell)

  if not @twins.is_empty() {
    <p class="finding warning">
      "Looks like {@twins.map(twin => twin.state.label).join(" and ")}."
    </p>
  }
}

view Contrast(pair: Pair) {
  <div class="finding contrast" class.success={pair.passes()} class.danger={not pair.passes()}>
    <p>
      <strong>"{words.ratio(pair.ratio)} : 1"</strong>
      <span>
        "{if pair.passes() { "Meets" } else { "Misses" }} its target of {words.ratio(pair.target)}"
      </span>
    </p>
  </div>
}
