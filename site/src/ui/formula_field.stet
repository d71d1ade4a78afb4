// A field for a cell's formula, which offers names as they're typed and says what's wrong.
import widgets/combobox
import ../address { Address }
import ../completion { Completion }
import ../edits
import ./studio
import ./swatch { Dot }

// Enter and Tab only get past the field while its formula can be read. Losing the focus only counts
// as leaving it then too, since the artist may have gone to the help, or to fetch a color.
pub view FormulaField(id: HtmlName, cell: Address, text: Str, on.input: Text, on.leave, ...input) {
  var caret = 0

  live before_caret = text.first_bytes(max(@caret, 0))
  live offered = completion.completions(studio.theme, cell, @before_caret)
  live list = combobox.choices(@offered, mode: :in_text, on.pick: insert(value))
  live mistake = mistake_in(cell, text)

  fn insert(chosen: Completion) {
    start = "{@before_caret[..completion.word_start(@before_caret)]}{chosen.word}"
    on.input("{start}{text[@before_caret.size..]}")
    @caret = start.size
    Window.place_caret(id, start)
  }

  fn press(event: KeyEvent) {
    if @list.press(event) { return }
    if event.key is "Enter" | "Tab" and @mistake is not none {
      event.prevent_default()
      event.stop_propagation()
      @list.open()
    }
  }

  <input
    id={id}
    class="formula-field"
    value={text}
    placeholder={if cell.state == :rest { "transparent" } else { "Same as Rest" }}
    autocomplete="off"
    autocapitalize="off"
    spellcheck="false"
    aria-invalid={@mistake is not none and not @list.is_showing}
    aria-autocomplete="list"
    aria-controls={@list.id}
    aria-activedescendant={@list.active_id}
    on.input={
      on.input(value)
      @caret = event.selection?.1 else value.size
      @list.start_over()
    }
    on.keydown={press(event)}
    on.blur={
      @list.close()
      if @mistake is none { on.leave() }
    }
    ...
  />
  <combobox.Listbox list={@list} no_options={@mistake else ""} popup_class="completions">
    view row(option) {
      if option.cell is some(named) { <Dot fill={studio.painting.own.get(named)}/> }
      <code>{option.word}</code>
    }
  </combobox.Listbox>
}

fn mistake_in(cell: Address, text: Str) -> Text? {
  _ = edits.read_formula(studio.theme, cell, text) catch mistake { return mistake.message }
  none
}
