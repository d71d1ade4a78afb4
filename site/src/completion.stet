// Offers ways to finish the word that's being typed in a formula.
import ./address { Address, State }
import ./notation { Scope }
import ./theme { Theme }

const max_completions = 8
const functions = ["lighten(", "darken(", "mix(", "fade(", "over("]

// `cell` is the cell that the word names, if it names one.
pub data Completion { word: Text, cell: Address? = none }

// Where the word that ends at the end of this text begins.
pub fn word_start(text: Str) -> Size {
  text.bytes.find_last_where(letter => letter is ' ' | ',' | '(' | ')').map(at => at + 1) else 0
}

// Nothing is offered for a word that's complete, so that Enter then enters the formula.
pub fn completions(theme: Theme, home: Address, before_caret: Str) -> List<Completion> {
  word = before_caret[word_start(before_caret)..].lower_ascii()
  if word.is_empty() or is_complete(word, Scope { home: home.part, parts: theme.parts.keys() }) {
    return []
  }

  var all = State.all.map(state => Completion { word: state.name, cell: Address { ..home, state } })
  for function in functions { all.push(Completion { word: function }) }
  for cell in theme.addresses() {
    if cell.state == :rest or word.has('.') { all.push(Completion { word: "{cell}", cell }) }
  }

  all.retain(completion => completion.word.starts_with(word) and completion.cell != home)
  all.truncate(max_completions)
  all
}

fn is_complete(word: Str, scope: Scope) -> Bool {
  _ = notation.parse(word, scope) catch _ { return false }
  true
}
