// Explains the formulas, the marks and the keys.
import widgets/dialog
import widgets/shortcuts { Keys }

const formulas = [
  ("#6a5cf0", "A color, in any of CSS's forms, such as teal or oklch(60% 0.2 280 / 50%)"),
  ("accent", "Another part's resting color"),
  ("button.hover", "Another part in a state: rest, hover, pressed, selected or disabled"),
  ("rest", "A state of the same part"),
  ("lighten(rest, 6%)", "Lighter by 6% of the way from black to white, with the same hue"),
  ("darken(rest, 6%)", "Darker in the same way"),
  ("mix(accent, ink, 20%)", "A fifth of the way from the first color to the second"),
  ("fade(ink, 40%)", "40% as opaque as it was"),
  ("over(ink, base)", "The first color laid over the second"),
]

const keys: List<(Keys, Text)> = [
  ("enter", "Edit the cell, or just start typing"),
  ("delete", "Clear the cells, so that they follow Rest"),
  ("mod+c", "Copy cells. Shift and the arrows select several"),
  ("mod+v", "Paste, here or from a spreadsheet"),
  ("mod+z", "Undo"),
  ("mod+shift+z", "Redo"),
]

pub view HelpDialog(on.close) {
  <dialog.Dialog class="help" aria-labelledby="help-title" on.close={on.close()}>
    <header>
      <h2 id="help-title">"How it works"</h2>
      <button on.click={on.close()}>"Close"</button>
    </header>
    <p>
      "Each row is a part of the interface, and each column a state. A swatch shows its cell's color blended over all that it sits on, and the number is its contrast there. A blank cell keeps its resting color, and is still checked wherever the surface under it changes."
    </p>
    <p>
      "The window above the grid is live. Point at a control to try its states, and click it to find its cell. As you move through the grid, it points out each cell's piece, in that state."
    </p>
    <p>
      "A theme can have up to four variants, such as light and dark, each with its own locks and targets. A formula is shared among them, unless you turn on “Only in this variant” for its cell, which the grid then marks “own”."
    </p>
    <h3>"What a cell can hold"</h3>
    <dl>
      for (formula, meaning) in formulas key formula {
        <dt><code>{formula}</code></dt>
        <dd>{meaning}</dd>
      }
    </dl>
    <h3>"Keys in the grid"</h3>
    <dl>
      for (chord, meaning) in keys key chord {
        <dt><shortcuts.KeyCaps keys={chord}/></dt>
        <dd>{meaning}</dd>
      }
    </dl>
  </dialog.Dialog>
}
