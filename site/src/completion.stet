// Offers ways to finish the word that's being typed in a formula.
import ./address { Address, State }
import ./notation { Scope }
import ./theme { Theme }

const max_completions = 8
const functions = ["lighten(", "darken(", "mix(", "fade(", "over("]

// `cell` is the cell that the word names, if it names one.
pub data Completion { word: Text, cell: Address? = none }

// The text of a field, on each side of its caret.
pub data Typing { before: Text, after: Text }

pub fn Typing.new(text: Str, caret: Int) -> Typing {
  before = text.first_bytes(max(caret, 0))
  Typing { before, after: text[before.size..] }
}

pub fn Typing.text(self) -> Text { "{@before}{@after}" }

fn is_between_words(letter: u8) -> Bool { letter is ' ' | ',' | '(' | ')' }

// Where the word at the caret begins in `before`, and where it ends in `after`.
fn Typing.word_start(self) -> Size {
  @before.bytes.find_last_where(is_between_words).map(at => at + 1) else 0
}

fn Typing.word_end(self) -> Size { @after.bytes.find_where(is_between_words) else @after.size }

// Puts the completion in place of the whole word at the caret, and the caret after it. A function
// brings its own bracket, in place of any that's there.
pub fn Typing.completed(self, chosen: Completion) -> Typing {
  rest = @after[@word_end()..]
  Typing {
    before: "{@before[..@word_start()]}{chosen.word}",
    after: if chosen.word.ends_with("(") {
      rest.trim_start().strip_prefix("(") else rest
    } else {
      rest
    },
  }
}

// These begin like the word up to the caret. Nothing is offered if that's complete.
pub fn completions(theme: Theme, home: Address, typing: Typing) -> List<Completion> {
  word = typing.before[typing.word_start()..].lower_ascii()
  if word.is_empty() or is_complete(word, Scope { home: home.part, parts: theme.parts.keys() }) {
    return []
  }

  // The whole word is replaced, so a part is offered in the state that's written after the caret.
  ending = typing.after[..typing.word_end()].lower_ascii()
  kept_state = State.from_name(ending.cut('.').1 else "") else :rest

  var all = State.all.map(state => Completion { word: state.name, cell: Address { ..home, state } })
  for function in functions { all.push(Completion { word: function }) }
  for cell in theme.addresses() {
    if cell.state == kept_state or word.has('.') { all.push(Completion { word: "{cell}", cell }) }
  }

  all.retain(completion => completion.word.starts_with(word) and completion.cell != home)
  all.truncate(max_completions)
  all
}

fn is_complete(word: Str, scope: Scope) -> Bool {
  _ = notation.parse(word, scope) catch _ { return false }
  true
}
