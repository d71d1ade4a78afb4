// The grid's rows and its cursor.
import fields
import extra/data_table { FilterOption, Query }
import extra/data_table/cells
import extra/data_table/grid { Edit }
import widgets/toasts
import ../address { Address, Name, State }
import ../edits
import ../theme { Group }
import ./part_dialog
import ./side_panel
import ./studio

// A part as the table sees it, with the text of each formula. That's what is edited, copied and
// searched.
pub data Row {
  name: Name,
  group: Group,
  rest: Text,
  hover: Text,
  pressed: Text,
  selected: Text,
  disabled: Text,
  found_by: Text,  // The search, if it has found this row, so that it goes on doing so.
}

pub Row is fields.Fields

var query = Query {}

// A row stays until the search changes, or it could go while its formula was half typed.
var found = Set<Name>()

live rows = studio.theme.parts.map((name, part) => row_for(name, part.group))
live groups = Group.all.map(group => FilterOption { value: group.name, label: group.label })

live columns = [
  data_table.column("name", "Part", sortable: false, width: 140, also_shows: ["group", "found_by"]),
]
  + State.all.map(state => data_table.column(state.name, state.label, sortable: false))
  + [data_table.column("group", "Group", options: @groups, hidden: true)]

pub live table =
  data_table.table(@rows, row => row.name, @columns, @query, is_paged: false, on.query: ask(value))

fn ask(next: Query) {
  @query = next
  @found = Set()
}

task remember_found {
  restart on @query, @table.positions

  @found = Set.of(@table.matching_rows().map(row => row.name))
}

pub live cursor = grid.cursor(
  @table,
  can_edit: (_, field) => State.from_name(field) is not none,
  group_by: "group",
  on.edit: write_edits(value),
  on.open: part_dialog.open(value.name),
)

// A formula that was left unfinished was meant for the variant that was shown then.
task drop_unfinished {
  restart on studio.variant

  if @cursor.editing is not none { @cursor.cancel() }
}

// The cell under the cursor. A part's name stands for its resting cell.
pub live selected = if @cursor.cell is some(cell) { address_at(cell) } else { none }

fn address_at(cell: cells.Cell) -> Address? {
  row = try @table.row_at(try (try @cursor.lines.get(cell.line)).position())
  Address { part: row.record.name, state: State.all[max(cell.column - 1, 0)] }
}

// Moves the cursor to a cell, even if a search or a folded group is hiding it.
pub action select(cell: Address) {
  restart if running

  side_panel.show(:cell)
  if line_of(cell.part) is none {
    @table.show(Query {})
    for group in copy @cursor.groups { @cursor.set_folded(group, false) }

    // The grid sends its cursor back to the top when the search changes.
    await next_draw()
  }

  if line_of(cell.part) is some(line) {
    @cursor.go_to(cells.Cell { line, column: Int(cell.state) + 1 })
  }
}

fn line_of(part: Name) -> Size? {
  @cursor.lines.find_where(line => line is :row(position) and @table.id_at(position) == part)
}

fn row_for(name: Name, group: Group) -> Row {
  Row {
    name,
    group,
    rest: edits.formula_text(studio.theme, Address { part: name, state: :rest }),
    hover: edits.formula_text(studio.theme, Address { part: name, state: :hover }),
    pressed: edits.formula_text(studio.theme, Address { part: name, state: :pressed }),
    selected: edits.formula_text(studio.theme, Address { part: name, state: :selected }),
    disabled: edits.formula_text(studio.theme, Address { part: name, state: :disabled }),
    found_by: if @found.has(name) { @query.search } else { "" },
  }
}

// A paste is one step, and goes in whole or not at all.
fn write_edits(changes: [Edit<Row>]) {
  var family = copy studio.family
  for change in changes {
    for state in change.fields.filter_map(field => State.from_name(field)) {
      cell = Address { part: change.after.name, state }
      formula = edits.read_formula(
        studio.theme,
        cell,
        @table.cell_text(change.after, state.name),
      ) catch mistake {
        @cursor.cancel()  // Otherwise the grid goes on saying that the cells were changed.
        return toasts.show(
          "Nothing was changed, because of {cell}. {mistake.message}",
          kind: :error,
        )
      }

      family.set_formula(studio.position, cell, formula)
    }
  }

  studio.commit(family)
}
