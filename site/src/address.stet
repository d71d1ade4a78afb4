// How a cell of the grid is named: by its part, which is a row, and its state, which is a column.

pub table State | label: Str {
  rest          | "Rest"
  hover         | "Hovered"
  pressed       | "Pressed"
  selected      | "Selected"
  disabled      | "Disabled"
}

pub const max_name_size = 40

pub type Name = Text where is_name(it), "isn't a name such as button-text"

// A name is lowercase words joined by single hyphens, so it's safe in a formula and in every
// export. It can't be a state's, since that means another cell of the same row.
pub fn is_name(text: Str) -> Bool {
  text.size <= max_name_size
    and text.bytes.first() is some('a'..='z')
    and text.split('-').all(word => is_word(word))
    and State.from_name(text) is none
}

fn is_word(text: Str) -> Bool {
  not text.is_empty() and text.bytes.all(letter => letter is 'a'..='z' | '0'..='9')
}

pub data Address { part: Name, state: State }

// A part's name by itself stands for its resting state.
pub Address is Shown {
  fn text(self) -> Text {
    if @state == :rest { @part } else { "{@part}.{@state.name}" }
  }
}

pub Address is FromText {
  fn read(text: Str) -> Address? {
    (part, state) = text.cut('.')
    Address { part: try Name.of(part), state: try State.from_name(state else "rest") }
  }
}

expect is_name("button-text") and is_name("gray-900")
expect not is_name(each("", "Button", "9", "a--b", "a-", "a b", "a.b", "hover", "é"))
