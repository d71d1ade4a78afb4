// Lists all that the review found, the most serious first.
import icons { Icon }
import ../address { Address }
import ../review { Loop, Twins }
import ./cell_link { CellLink }
import ./repair_dialog
import ./studio
import ./swatch { Swatch }
import ./words

pub view Problems() {
  found = studio.review

  <div class="problems">
    if found.problem_count() == 0 {
      <p class="empty">
        <Icon name={icons.circle_check}/>"No pair misses its target, and no two states look alike."
      </p>
    }
    <Kind title="Circular references" count={found.loops.size}>
      for i, circle in found.loops key i { <LoopItem circle={circle}/> }
    </Kind>
    <Kind title="Missing parts" count={found.gaps.size}>
      for i, gap in found.gaps key i {
        <li class="gap"><CellLink cell={gap.cell}/> <small>"needs {gap.missing}"</small></li>
      }
    </Kind>
    <Kind title="Too little contrast" count={found.failing.size}>
      for cell in found.failing key "{cell}" { <FailureItem cell={cell}/> }
    </Kind>
    <Kind title="States that look alike" count={found.twins.size}>
      for i, twins in found.twins key i { <TwinsItem twins={twins}/> }
    </Kind>
    <Kind title="Couldn't be checked" count={found.unmeasured.size}>
      for cell in found.unmeasured key "{cell}" {
        <li class="unmeasured">
          <CellLink cell={cell}/>
          <small>{words.why_unmeasured(studio.painting, cell) else ""}</small>
        </li>
      }
    </Kind>
  </div>
}

view Kind(title: Str, count: Int, children: view()) {
  if count == 0 { return }
  <section>
    <h3>"{title} · {count}"</h3>
    <ul tabindex="-1">children()</ul>
  </section>
}

view LoopItem(circle: Loop) {
  <li class="loop">
    for cell in circle.cells key "{cell}" {
      <CellLink cell={cell}/>
      <small>
        if circle.is_of_surfaces { " sits on " } else { " derives from " }
      </small>
    }
    <CellLink cell={circle.cells[0]}/>
  </li>
}

view FailureItem(cell: Address) {
  <li class="failure">
    <CellLink cell={cell}/>
    <small>"needs {words.ratio(studio.theme.target(cell) else 100)}"</small>
    <Swatch painting={studio.painting} cell={cell}/>
    <button class="small" aria-label="Repair {cell}" on.click={repair_dialog.open(:cell(cell))}>
      "Repair"
    </button>
  </li>
}

view TwinsItem(twins: Twins) {
  <li class="twins">
    <CellLink cell={twins.first}/>
    <CellLink cell={twins.second}/>
    <Swatch painting={studio.painting} cell={twins.first}/>
    <Swatch painting={studio.painting} cell={twins.second}/>
  </li>
}
