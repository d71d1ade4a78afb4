// The grid's rows and its cursor.
import fields
import extra/data_table { FilterOption }
import extra/data_table/grid
import ../address { Address, Name, State }
import ../theme { Group }
import ./studio

// A part as the table sees it, with the text of each formula. That's what is edited, copied and
// searched.
pub data Row {
  name: Name,
  group: Group,
  rest: Text,
  hover: Text,
  pressed: Text,
  selected: Text,
  disabled: Text,
}

pub Row is fields.Fields

live rows = studio.theme.parts.map((name, part) => row_for(name, part.group))
live groups = Group.all.map(group => FilterOption { value: group.name, label: group.label })

live columns = [
  data_table.column("name", "Part", sortable: false, width: 140, also_shows: ["group"]),
]
  + State.all.map(state => data_table.column(state.name, state.label, sortable: false))
  + [data_table.column("group", "Group", options: @groups, hidden: true)]

pub live table = data_table.table(@rows, row => row.name, @columns, is_paged: false)
pub live cursor = grid.cursor(@table, can_edit: (_, _) => false, group_by: "group")

fn row_for(name: Name, group: Group) -> Row {
  Row {
    name,
    group,
    rest: studio.formula_text(Address { part: name, state: :rest }),
    hover: studio.formula_text(Address { part: name, state: :hover }),
    pressed: studio.formula_text(Address { part: name, state: :pressed }),
    selected: studio.formula_text(Address { part: name, state: :selected }),
    disabled: studio.formula_text(Address { part: name, state: :disabled }),
  }
}
