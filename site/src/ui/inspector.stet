// All about the cell that's under the grid's cursor.
import icons { Icon }
import ../address { Address }
import ../hex { hex }
import ./cell_link { CellLink }
import ./part_dialog
import ./recipe { Recipe }
import ./sheet
import ./studio
import ./surface_picker { SurfacePicker }
import ./swatch { Dot, Swatch }
import ./verdict { Likeness, Verdict }

pub view Inspector() {
  if sheet.selected is some(cell) {
    <CellDetails key="{cell}" cell={cell}/>
  } else {
    <p class="empty">"Pick a cell in the grid, to see how its color comes about."</p>
  }
}

view CellDetails(cell: Address) {
  <div class="inspector">
    <header>
      <h2>"{cell.part} " <span class="muted">{cell.state.label}</span></h2>
      <button
        class="small ghost icon"
        aria-label="Edit part"
        data-tip="Rename or remove this part"
        on.click={part_dialog.open(cell.part)}
      >
        <Icon name={icons.pencil}/>
      </button>
      <Lock cell={cell}/>
    </header>
    <div class="large"><Swatch painting={studio.painting} cell={cell}/></div>
    <Verdict cell={cell}/>
    if studio.has_several { <EveryVariant cell={cell}/> }
    <section><Recipe key={studio.variant} cell={cell}/></section>
    // These come and go as the formula is edited, so they're below, where they can't move it.
    if studio.theme.is_held_by_rest(cell) {
      <p class="held">
        <Icon name={icons.lock}/>"Rest's lock holds this state, since it has no formula."
      </p>
    }
    <Likeness cell={cell}/>
    <section><SurfacePicker cell={cell}/></section>
    <Layers cell={cell}/>
    <Relatives title="Derives from" cells={studio.theme.formula(cell).inputs()}/>
    <Relatives title="Used by" cells={studio.theme.readers(cell)}/>
  </div>
}

view EveryVariant(cell: Address) {
  <ul class="in-variants" aria-label="In every variant">
    for position, variant in studio.family.variants key position {
      <li aria-current={position == studio.position}>
        <small>{variant.name}</small>
        <Swatch painting={studio.paintings[position]} cell={cell}/>
      </li>
    }
  </ul>
}

view Lock(cell: Address) {
  live is_locked = studio.theme.is_locked(cell)

  <button
    class="small"
    aria-pressed={@is_locked}
    data-tip="A repair never changes a locked color"
    on.click={studio.change(it => it.set_locked(studio.position, cell, not @is_locked))}
  >
    <Icon name={if @is_locked { icons.lock } else { icons.lock_open }}/>
    "Lock"
  </button>
}

// Each layer's own color and opacity, and what shows once it's laid on those below.
view Layers(cell: Address) {
  <section>
    <h3>"Layers, from the top"</h3>
    <ol class="layers">
      for layer in studio.painting.stack(cell) key "{layer}" {
        <li>
          <CellLink cell={studio.theme.shown_as(layer)}/>
          if studio.painting.own.get(layer) is some(own) {
            <span class="opacity">"{(Int(own.alpha()) * 100 + 127) / 255}%"</span>
          }
          if studio.painting.blended.get(layer) is some(blended) {
            <span class="blend">"→ " <Dot fill={blended}/> {hex(blended)}</span>
          }
        </li>
      }
    </ol>
  </section>
}

view Relatives(title: Str, cells: [Address]) {
  if cells.is_empty() { return }
  <section>
    <h3>{title}</h3>
    <div class="relatives" role="group" aria-label={title}>
      for cell in Set.of(cells) key "{cell}" { <CellLink cell={cell}/> }
    </div>
  </section>
}
