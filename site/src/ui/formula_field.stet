// A field for a cell's formula, which offers names as they're typed and says what's wrong.
import widgets/combobox
import ../address { Address }
import ../completion { Completion, Typing }
import ../edits
import ./studio
import ./swatch { Dot }

// Enter and Tab only get past the field while its formula can be read. Losing the focus only counts
// as leaving it then too, since the artist may have gone to the help, or to fetch a color.
pub view FormulaField(id: HtmlName, cell: Address, text: Str, on.input: Text, on.leave, ...input) {
  var caret = 0

  live typing = Typing(text, @caret)
  live offered = completion.completions(studio.theme, cell, @typing)
  live mistake = mistake_in(cell, text)

  // The first name starts out active in an unfinished formula, and none does in a valid one.
  live mode: combobox.Mode = if @mistake is none { :suggest } else { :in_text }
  live list = combobox.choices(@offered, mode: @mode, on.pick: insert(value))

  fn insert(chosen: Completion) {
    next = @typing.completed(chosen)
    on.input(next.text())
    @caret = next.before.size
    Window.place_caret(id, next.before)
  }

  // An unfinished formula can't be entered, so the keys go toward finishing it. A valid one has to
  // be taken as it reads, so no key picks a name for it until Up or Down has moved to one.
  fn press(event: KeyEvent) {
    is_valid = @mistake is none
    match event.key {
      // These pick the active name. With none, they go on to enter a valid formula, but stay in an
      // unfinished one, and open the list to say what's wrong.
      "Enter" | "Tab" => if not is_valid {
        if @list.press(event) { return }
        use_up(event)
        @list.open()
      } else if @list.is_showing and @list.active is some(moved_to) {
        use_up(event)
        @list.pick(moved_to)
      } else {
        @list.close()
      }

      // Up and Down move through the names that are showing, and Escape closes them. Otherwise
      // they aren't given to a valid formula's list, which the arrows would open.
      "ArrowUp" | "ArrowDown" | "Escape" if @list.is_showing => _ = @list.press(event)

      // Moving the caret closes the names, which were for the word that it's leaving.
      "ArrowLeft" | "ArrowRight" | "Home" | "End" if is_valid => @list.close()

      // An unfinished formula's list does that by itself. If it's showing a mistake, that stays
      // while the caret moves, and Escape closes it.
      else => if not is_valid { _ = @list.press(event) }
    }
  }

  <input
    id={id}
    class="formula-field"
    value={text}
    placeholder={if cell.state == :rest { "transparent" } else { "Same as Rest" }}
    autocomplete="off"
    autocapitalize="off"
    spellcheck="false"
    aria-invalid={@mistake is not none and not @list.is_showing}
    aria-autocomplete="list"
    aria-controls={@list.id}
    aria-activedescendant={@list.active_id}
    on.input={
      on.input(value)
      @caret = event.selection?.1 else value.size
      @list.start_over()
    }
    on.keydown={press(event)}
    on.blur={
      @list.close()
      if @mistake is none { on.leave() }
    }
    ...
  />
  <combobox.Listbox list={@list} no_options={@mistake else ""} popup_class="completions">
    view row(option) {
      if option.cell is some(named) { <Dot fill={studio.painting.own.get(named)}/> }
      <code>{option.word}</code>
    }
  </combobox.Listbox>
}

fn use_up(event: KeyEvent) {
  event.prevent_default()
  event.stop_propagation()
}

fn mistake_in(cell: Address, text: Str) -> Text? {
  _ = edits.read_formula(studio.theme, cell, text) catch mistake { return mistake.message }
  none
}
