// Chooses what a cell sits on. Rest's choice holds for the whole row, unless a state has its own.
import ../address { Address, Name, State }
import ../theme { Surface }
import ./studio

pub view SurfacePicker(cell: Address) {
  live chosen = studio.theme.cell(cell)?.surface

  fn choose(surface: Surface?) { studio.change(it => it.set_surface(cell, surface)) }

  <div class="columns" style.--column-width="8rem" style.--gap="0.5rem">
    <label>
      "Sits on"
      <select
        value={Text(@chosen?.part else "")}
        on.change={choose(Name.of(value).map(part => Surface { part, state: @chosen?.state }))}
      >
        <option value="">{unchosen_label(cell)}</option>
        for name in studio.theme.surfaces_for(cell.part, @chosen?.part) {
          <option value={name}>{name}</option>
        }
      </select>
    </label>
    if @chosen is some(surface) {
      <label>
        "In the state"
        <select
          value={Text(surface.state?.name else "")}
          on.change={choose(Surface { ..surface, state: State.from_name(value) })}
        >
          <option value="">"The same one"</option>
          for state in State.all { <option value={state.name}>{state.label}</option> }
        </select>
      </label>
    }
  </div>
}

fn unchosen_label(cell: Address) -> Text {
  if cell.state == :rest { return "Nothing" }
  resting = studio.theme.cell(Address { ..cell, state: :rest })?.surface
  "Same as Rest ({resting?.part else "nothing"})"
}
