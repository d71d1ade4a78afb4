// A field for a cell's formula, which offers names as they're typed and says what's wrong.
import widgets/combobox
import ../address { Address }
import ../completion { Completion, Typing }
import ../edits
import ./studio
import ./swatch { Dot }

// Enter and Tab only get past the field while its formula can be read. Losing the focus only counts
// as leaving it then too, since the artist may have gone to the help, or to fetch a color.
pub view FormulaField(id: HtmlName, cell: Address, text: Str, on.input: Text, on.leave, ...input) {
  var caret = 0

  live typing = Typing(text, @caret)
  live offered = completion.completions(studio.theme, cell, @typing)
  live mistake = mistake_in(cell, text)

  // Enter and Tab pick the active name, so a valid formula has none until the arrows move to one.
  live mode: combobox.Mode = if @mistake is none { :suggest } else { :in_text }
  live list = combobox.choices(@offered, mode: @mode, on.pick: insert(value))

  fn insert(chosen: Completion) {
    next = @typing.completed(chosen)
    on.input(next.text())
    @caret = next.before.size
    Window.place_caret(id, next.before)
  }

  fn press(event: KeyEvent) {
    if @mistake is none { return press_while_valid(event) }
    if @list.press(event) { return }
    if event.key is "Enter" | "Tab" {
      use_up(event)
      @list.open()
    }
  }

  // As with :in_text, Tab picks too, only typing opens the list, and moving the caret closes it.
  fn press_while_valid(event: KeyEvent) {
    match event.key {
      "Enter" | "Tab" if @list.is_showing and @list.active is some(moved_to) => {
        use_up(event)
        @list.pick(moved_to)
      }
      "Enter" | "Tab" | "ArrowLeft" | "ArrowRight" | "Home" | "End" => @list.close()
      "ArrowUp" | "ArrowDown" | "Escape" if @list.is_showing => _ = @list.press(event)
      else => {}
    }
  }

  <input
    id={id}
    class="formula-field"
    value={text}
    placeholder={if cell.state == :rest { "transparent" } else { "Same as Rest" }}
    autocomplete="off"
    autocapitalize="off"
    spellcheck="false"
    aria-invalid={@mistake is not none and not @list.is_showing}
    aria-autocomplete="list"
    aria-controls={@list.id}
    aria-activedescendant={@list.active_id}
    on.input={
      on.input(value)
      @caret = event.selection?.1 else value.size
      @list.start_over()
    }
    on.keydown={press(event)}
    on.blur={
      @list.close()
      if @mistake is none { on.leave() }
    }
    ...
  />
  <combobox.Listbox list={@list} no_options={@mistake else ""} popup_class="completions">
    view row(option) {
      if option.cell is some(named) { <Dot fill={studio.painting.own.get(named)}/> }
      <code>{option.word}</code>
    }
  </combobox.Listbox>
}

fn use_up(event: KeyEvent) {
  event.prevent_default()
  event.stop_propagation()
}

fn mistake_in(cell: Address, text: Str) -> Text? {
  _ = edits.read_formula(studio.theme, cell, text) catch mistake { return mistake.message }
  none
}
