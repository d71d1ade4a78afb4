// The grid of parts and states.
import icons { Icon }
import extra/data_table
import extra/data_table/grid
import ../address { Address, Name, State }
import ./formula_field { FormulaField }
import ./part_dialog
import ./sheet
import ./side_panel
import ./studio
import ./swatch { Dot, Swatch }

pub view StateGrid() {
  <section class="state-grid" aria-label="Grid">
    <div class="tools">
      <data_table.Search table={sheet.table} label="Find a part or a formula"/>
      <PaletteStrip/>
      <button class="end" on.click={part_dialog.open_new()}>
        <Icon name={icons.plus}/>"Add part"
      </button>
    </div>
    <grid.Grid
      table={sheet.table}
      cursor={sheet.cursor}
      label="Parts and states"
      empty="This theme has no parts yet."
      class="cells pin-first"
    >
      view cell(row, field) {
        if State.from_name(field) is some(state) {
          <StateCell
            cell={Address { part: row.name, state }}
            formula={sheet.table.cell_text(row, field)}
          />
        } else {
          <PartName name={row.name}/>
        }
      }
      view editor(editing) {
        if State.from_name(editing.column.field) is some(state) {
          <FormulaField
            id={sheet.cursor.editor_id}
            aria-label="Formula in the grid"
            cell={Address { part: editing.record.name, state }}
            text={editing.text}
            on.input={sheet.cursor.set_text(value)}
            on.leave={_ = sheet.cursor.keep()}
          />
        }
      }
    </grid.Grid>
  </section>
}

// The palette is at the foot of the grid, so this is the quick way to it.
view PaletteStrip() {
  <div class="strip" role="group" aria-label="Palette">
    for cell in studio.theme.palette() key cell.part {
      <button
        class="plain"
        aria-label="Go to {cell}"
        data-tip="{cell}"
        aria-pressed={sheet.selected == cell}
        on.click={sheet.select(cell)}
      >
        <Dot fill={studio.painting.own.get(cell)}/>
      </button>
    }
  </div>
}

view PartName(name: Name) {
  part = studio.theme.parts.get(name) else return

  <div class="part">
    <b data-tip="{name}">{name}</b>
    <small>
      if part.rest.surface is some(under) { "on {under.part}" } else { {part.role.label} }
    </small>
  </div>
}

view StateCell(cell: Address, formula: Str) {
  live twins = studio.review.twins_of(cell)
  live is_own = studio.is_own(cell)

  <div
    class="cell"
    class.current={sheet.selected == cell}
    role="presentation"
    on.click={side_panel.show(:cell)}
    id="cell-{cell.part}_{cell.state.name}"
  >
    if studio.theme.is_used(cell) {
      <Swatch painting={studio.painting} cell={cell}/>
      <small class="caption">
        if studio.theme.is_locked(cell) {
          <span role="img" aria-label="Locked"><Icon name={icons.lock}/></span>
        }
        if @is_own { <OwnMark/> }
        if not studio.review.loops_through(cell).is_empty() {
          <span class="mark danger">"↻ loop"</span>
        }
        if not @twins.is_empty() {
          <span class="mark warning">"≈ {@twins.map(twin => twin.state.name).join(", ")}"</span>
        }
        <span class="formula">
          if formula.is_empty() {
            <i>
              if cell.state == :rest { "transparent" } else { "as rest" }
            </i>
          } else {
            {formula}
          }
        </span>
      </small>
    } else {
      <span class="unused"><span class="sr-only">"Same as Rest"</span></span>
      if @is_own { <small class="caption"><OwnMark/></small> }
    }
  </div>
}

view OwnMark() {
  <span class="mark own" data-tip="Only in {studio.variant}">"own"</span>
}
