// Edits a cell's formula, by typing, with buttons that derive from it, or with a control for each
// of its colors and amounts. Every change shows at once.
import colors { Color }
import widgets/menus
import ../address { Address }
import ../color { Share, Shift }
import ../dials { Dial }
import ../edits
import ../family { Family }
import ../formula { Formula }
import ../hex { hex }
import ../notation
import ./formula_field { FormulaField }
import ./studio
import ./swatch { Dot }

// Text that's still being typed. `before` is the formula that the cell had, and `family` is the
// whole theme as the typing left it.
data Pending { text: Text, before: Formula?, family: Family }

pub view Recipe(cell: Address) {
  // What's been typed stays as it is, untidy or unfinished, until the field is left.
  var pending: Pending? = none

  // After any other change, the pending text might hide the cell's formula, or put an old one back.
  task drop_stale_pending {
    restart on studio.family

    if @pending?.family != studio.family { @pending = none }
  }

  // While the text can't be read, the cell has the formula that it had before. Otherwise a mistyped
  // "#12345" would leave it with "#1234", which nobody chose.
  fn type_in(text: Str) {
    before = if @pending is some(pending) {
      pending.before
    } else {
      studio.theme.cell(cell)?.formula
    }

    show(edits.read_formula(studio.theme, cell, text) catch _ { before })
    @pending = Pending { text, before, family: studio.family }
  }

  fn show(formula: Formula?) {
    studio.set_formula(cell, formula, gesture: "typing in {cell}")
  }

  fn give_up() {
    if @pending is some(pending) { show(pending.before) }
    finish()
  }

  fn finish() {
    @pending = none
    studio.end_gesture()
  }

  <div class="recipe">
    <div class="field" on.keydown.enter={finish()} on.keydown.escape={give_up()}>
      <label for="formula">"Color or formula"</label>
      <FormulaField
        id="formula"
        cell={cell}
        text={@pending?.text else edits.formula_text(studio.theme, cell)}
        on.input={type_in(value)}
        on.leave={finish()}
      />
    </div>
    if studio.has_several { <Ownership cell={cell}/> }
    for position, dial in dials.dials(studio.theme.formula(cell)) key position {
      <DialControl dial={dial} on.turn={turn(cell, position, value)}/>
    }
    <DeriveButtons cell={cell}/>
  </div>
}

view Ownership(cell: Address) {
  <label>
    <input
      type="checkbox"
      role="switch"
      checked={studio.is_own(cell)}
      on.change={studio.change(it => it.set_own(studio.position, cell, checked))}
    />
    "Only in this variant"
  </label>
}

fn turn(cell: Address, position: Int, dial: Dial) {
  formula = dials.turned(studio.theme.formula(cell), position, dial)
  studio.set_formula(cell, formula, gesture: "dial {position} of {cell}")
}

view DialControl(dial: Dial, on.turn: Dial) {
  match dial {
    :typed(typed) => <ColorDial typed={typed} on.pick={on.turn(:typed(value))}/>
    :lighten(shift) => <Slider
      label="Lightness"
      amount={shift}
      least={-500}
      most={500}
      on.slide={on.turn(:lighten(Shift(value)))}
    />
    :fade(share) => <Slider label="Opacity" amount={share} on.slide={on.turn(:fade(Share(value)))}/>
    :mix(share) => <Slider label="Mix" amount={share} on.slide={on.turn(:mix(Share(value)))}/>
  }
}

// The browser's picker has no opacity, so the color keeps its own, unless that would hide the pick.
view ColorDial(typed: Color, on.pick: Color) {
  live alpha = if typed.alpha() == 0 { u8(255) } else { typed.alpha() }

  <div class="dial">
    <span>"Color"</span>
    <input
      type="color"
      aria-label="Color"
      value={hex(typed.with_alpha(255))}
      on.input={if colors.parse(value) is some(picked) { on.pick(picked.with_alpha(@alpha)) }}
      on.change={studio.end_gesture()}
    />
    <output>{hex(typed)}</output>
  </div>
}

view Slider(label: Str, amount: Int, least: Int = 0, most: Int = 1000, on.slide: Int) {
  live shown = "{if amount < 0 { "−" } else { "" }}{notation.percent(amount.abs())}"

  <div class="dial">
    <span>{label}</span>
    <input
      type="range"
      aria-label={label}
      aria-valuetext={@shown}
      min={least}
      max={most}
      step="5"
      value={amount}
      on.input={on.slide(value)}
      on.change={studio.end_gesture()}
    />
    <output>{@shown}</output>
  </div>
}

view DeriveButtons(cell: Address) {
  live formula = studio.theme.formula(cell)
  live is_full = not @formula.has_room_to_grow()
  live others = studio.theme.palette().filter(other => other != cell)

  fn derive(next: Formula) { studio.set_formula(cell, copy next) }

  <div class="derive" role="group" aria-label="Derive">
    <button class="small" disabled={@is_full} on.click={derive(@formula.lightened(30))}>
      "Lighten"
    </button>
    <button class="small" disabled={@is_full} on.click={derive(@formula.lightened(-30))}>
      "Darken"
    </button>
    <button class="small" disabled={@is_full} on.click={derive(:fade(@formula, 500))}>
      "Fade"
    </button>
    <menus.Menu class="small" disabled={@is_full or @others.is_empty()}>
      view label() { "Mix with…" }
      for other in @others key "{other}" {
        <menus.MenuItem on.click={derive(:mix(@formula, :cell(other), 250))}>
          <Dot fill={studio.painting.own.get(other)}/>
          "{other}"
        </menus.MenuItem>
      }
    </menus.Menu>
  </div>
}
