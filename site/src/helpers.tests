import colors { Color }
import ./address { Address, Name, State }
import ./hex { hex }
import ./painting { Painting }
import ./sketch { sketch }

// Reads an address such as "button" or "button.hover".
pub fn at(text: Str) -> Address {
  (part, state) = text.cut('.')
  Address {
    part: Name(part),
    state: State.from_name(state else "rest") else panic("no such state"),
  }
}

pub fn paint(text: Str) -> Painting { Painting(sketch("Test", text)) }

pub fn shown(color: Color?) -> Text { color.map(found => hex(found)) else "none" }

pub fn names(cells: [Address]) -> Text { cells.map(cell => "{cell}").join(" ") }
