// Everything that a repair would change, before and after.
import icons { Icon }
import ../address { Address }
import ../repair { Repair }

import ./mock_desktop { MockDesktop }
import ./studio
import ./swatch { Swatch }

pub view RepairPreview(repair: Repair) {
  var shows_after = true

  // The pairs that failed come first, beginning with those that it mends.
  live affected = repair.affected()
    .sorted_by(cell => (not repair.before.is_failing(cell), repair.after.is_failing(cell)))
  live changed = repair.changed_cells().map(cell => "{cell}")
  live new_twins = repair.new_twins()

  <div class="preview" tabindex="0" role="group" aria-label="Preview of the repair">
    if studio.has_several {
      <p class="alert ownership">
        "Each cell that this changes becomes {studio.variant}'s own: {@changed.join(", ")}. No other variant changes."
      </p>
    }
    for twins in @new_twins key "{twins.first} {twins.second}" {
      <p class="alert warning">"{twins.first} and {twins.second} would then look alike."</p>
    }
    <div class="scene">
      <MockDesktop painting={if @shows_after { repair.after } else { repair.before }}/>
    </div>
    <header>
      <h3>"{@affected.size.with_noun("cell is", "cells are")} affected"</h3>
      <div class="segmented small" role="group" aria-label="The window shows">
        <button aria-pressed={not @shows_after} on.click={@shows_after = false}>"Before"</button>
        <button aria-pressed={@shows_after} on.click={@shows_after = true}>"After"</button>
      </div>
    </header>
    <ul class="affected">
      for cell in @affected key "{cell}" {
        <li>
          <span class="name">"{cell}"</span>
          <Effect repair={repair} cell={cell}/>
          <Swatch painting={repair.before} cell={cell}/>
          <Icon name={icons.arrow_right}/>
          <Swatch painting={repair.after} cell={cell}/>
        </li>
      }
    </ul>
  </div>
}

view Effect(repair: Repair, cell: Address) {
  before = repair.before.pair(cell) else return
  after = repair.after.pair(cell) else return

  if before.passes() { return }
  if after.passes() {
    <span class="effect success">"Mended"</span>
  } else if after.ratio < before.ratio {
    <span class="effect danger">"Fails by more"</span>
  } else {
    <span class="effect warning">"Still fails"</span>
  }
}
