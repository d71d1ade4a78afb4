// Adds a part, or renames, regroups or removes one.
import colors
import widgets/dialog
import ../address { Address, Name }
import ../edits
import ../theme { Cell, Group, Part, Role }
import ./sheet
import ./studio

type Subject = new | existing(Name)

var subject: Subject? = none

pub fn open_new() { @subject = :new }

pub fn open(name: Name) { @subject = :existing(name) }

fn close() { @subject = none }

pub view PartDialog() {
  match @subject {
    some(:new) => <PartForm current={none} part={new_part()}/>
    some(:existing(name)) => if studio.theme.parts.get(name) is some(part) {
      <PartForm current={name} part={part}/>
    }
    none => {}
  }
}

// A new part is gray, and starts out beside the one under the cursor, on the same surface.
fn new_part() -> Part {
  gray = Cell { formula: :typed(colors.rgb(128, 128, 128)) }
  if sheet.selected is some(cell) and studio.theme.parts.get(cell.part) is some(neighbor) {
    return Part {
      group: neighbor.group,
      role: neighbor.role,
      rest: Cell { ..gray, surface: neighbor.rest.surface },
    }
  }

  Part { group: :other, role: :surface, rest: gray }
}

view PartForm(current: Name?, part: Part) {
  var typed = Text(current else "")
  var role = part.role
  var group = part.group
  var mistake: Text? = none

  fn save() {
    name = edits.read_name(studio.theme, @typed, current) catch found {
      @mistake = found.message
      return
    }

    var family = copy studio.family
    if current is some(was) { family.rename_part(was, name) } else { family.add_part(name, part) }
    family.classify_part(name, @role, @group)
    studio.commit(family)
    close()
    sheet.select(Address { part: name, state: :rest })
  }

  <dialog.Dialog aria-labelledby="part-title" on.close={close()}>
    <form on.submit={save()}>
      <h2 id="part-title">
        if current is some(name) { "Edit {name}" } else { "New part" }
      </h2>
      <label>
        "Name"
        <input
          autofocus
          autocomplete="off"
          placeholder="tooltip-text"
          aria-label="Name"
          aria-invalid={@mistake is not none}
          value={edit @typed}
          on.input={@mistake = none}
        />
        if @mistake is some(message) { <small class="danger" role="alert">{message}</small> }
      </label>
      <label>
        "Kind"
        <select aria-label="Kind" value={edit @role}>
          for choice in Role.all { <option value={choice.name}>{choice.label}</option> }
        </select>
        <small>"Text, icons and edges are checked for contrast."</small>
      </label>
      <label>
        "Group"
        <select value={edit @group}>
          for choice in Group.all { <option value={choice.name}>{choice.label}</option> }
        </select>
      </label>
      <footer>
        if current is some(name) {
          <button type="button" class="ghost danger" on.click={remove(name)}>"Remove part"</button>
        }
        <button type="button" on.click={close()}>"Cancel"</button>
        <button class="primary">
          if current is none { "Add" } else { "Save" }
        </button>
      </footer>
    </form>
  </dialog.Dialog>
}

action remove(name: Name) {
  skip if running

  needed_by = studio.family.dependents(name)
  detail = "These parts derive from it or sit on it, and will lose colors: {needed_by.join(", ")}."
  if needed_by.is_empty()
      or await dialog.confirm(
        "Remove {name}?",
        detail: detail,
        accept: "Remove",
        is_destructive: true,
      ) {
    studio.change(it => it.remove_part(name))
    close()
  }
}
