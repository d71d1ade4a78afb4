// A short way to write a theme in the source, for the samples and the tests. A line is either a
// group's heading or a part:
//
//     Buttons
//     button | surface | window | accent | lighten(rest, 4%) | | !white | fade(rest, 40%)
//
// That's its name, role and surface, and then its cells from Rest on. A "!" locks a cell.
import ./address { Name, State }
import ./notation { Scope }
import ./theme { Cell, Group, Part, Role, Surface, Theme }

pub fn sketch(name: Str, text: Str) -> Theme {
  rows = text.lines().map(line => line.split('|').map(column => column.trim()))
  names = rows.filter(row => row.size > 1).map(row => Name(row[0]))
  var parts = Map<Name, Part>(), group = Group.other
  for row in rows {
    if row.size > 1 {
      parts[Name(row[0])] = read_part(row, group, names)
    } else if not row[0].is_empty() {
      group = Group.from_name(row[0].lower_ascii()) else panic("a sketch has no such group")
    }
  }

  Theme { name, parts }
}

fn read_part(row: [Str], group: Group, names: [Name]) -> Part {
  scope = Scope { home: Name(row[0]), parts: names }
  var part = Part { group, role: Role.from_name(row[1]) else panic("a sketch has no such role") }
  for column, text in row[3..] { part.cell(State.all[column]) = read_cell(text, scope) }
  if not row[2].is_empty() { part.rest.surface = Surface { part: Name(row[2]) } }
  part
}

fn read_cell(text: Str, scope: Scope) -> Cell {
  if text.is_empty() { return Cell {} }
  formula = notation.parse(text.strip_prefix("!") else text, scope) catch _ {
    panic("a sketch has a formula that can't be read")
  }

  Cell { formula, is_locked: text.starts_with("!") }
}
