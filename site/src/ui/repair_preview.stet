// Everything that a repair would change, before and after.
import icons { Icon }
import ../address { Address }
import ../draft { Draft }
import ./mock_desktop { MockDesktop }
import ./studio
import ./swatch { Swatch }

pub view RepairPreview(draft: Draft) {
  var shows_after = true

  // Any pair that it would break comes first. Then come those that failed, beginning with those
  // that it mends.
  live affected = draft.affected().sorted_by(
    cell => (
      not is_broken(draft, cell),
      not draft.before.is_failing(cell),
      draft.after.is_failing(cell),
    )
  )
  live changed = draft.changed_cells().map(cell => "{cell}")
  live new_twins = draft.new_twins()

  <div class="preview" tabindex="0" role="group" aria-label="Preview of the repair">
    if studio.has_several and not @changed.is_empty() {
      <p class="alert ownership">
        "Each cell that this changes becomes {studio.variant}'s own: {@changed.join(", ")}. No other variant changes."
      </p>
    }
    for twins in @new_twins key "{twins.first} {twins.second}" {
      <p class="alert warning">"{twins.first} and {twins.second} would then look alike."</p>
    }
    <div class="scene">
      <MockDesktop painting={if @shows_after { draft.after } else { draft.before }}/>
    </div>
    <header>
      <h3>"{@affected.size.with_noun("cell is", "cells are")} affected"</h3>
      <div class="segmented small" role="group" aria-label="The window shows">
        <button aria-pressed={not @shows_after} on.click={@shows_after = false}>"Before"</button>
        <button aria-pressed={@shows_after} on.click={@shows_after = true}>"After"</button>
      </div>
    </header>
    <ul class="affected">
      for cell in @affected key "{cell}" {
        <li>
          <span class="name">"{cell}"</span>
          <Effect draft={draft} cell={cell}/>
          <Swatch painting={draft.before} cell={cell}/>
          <Icon name={icons.arrow_right}/>
          <Swatch painting={draft.after} cell={cell}/>
        </li>
      }
    </ul>
  </div>
}

fn is_broken(draft: Draft, cell: Address) -> Bool {
  draft.before.passes(cell) and draft.after.is_failing(cell)
}

view Effect(draft: Draft, cell: Address) {
  before = draft.before.pair(cell) else return
  after = draft.after.pair(cell) else return

  if before.passes() {
    if not after.passes() { <span class="effect danger">"Would fail"</span> }
  } else if after.passes() {
    <span class="effect success">"Mended"</span>
  } else if after.ratio < before.ratio {
    <span class="effect danger">"Fails by more"</span>
  } else {
    <span class="effect warning">"Still fails"</span>
  }
}
