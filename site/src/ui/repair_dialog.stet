// Offers repairs, and previews each before anything is changed.
import widgets/dialog
import widgets/toasts
import ../address { Address }
import ../change { max_shift }
import ../edits
import ../repair { Repair }
import ../search { Advice, Suggestion }
import ./repair_preview { RepairPreview }
import ./studio
import ./swatch { Dot }
import ./words

pub type Goal = cell(Address) | everything

var goal: Goal? = none

pub fn open(wanted: Goal) { @goal = wanted }

fn close() { @goal = none }

pub view RepairDialog() {
  wanted = @goal else return

  <dialog.Dialog class="repairs" aria-labelledby="repair-title" on.close={close()}>
    match wanted {
      :cell(cell) => <OneRepair cell={cell}/>
      :everything => <EveryRepair/>
    }
  </dialog.Dialog>
}

view OneRepair(cell: Address) {
  var picked = 0

  // The search runs again if another tab changes the theme, and may then find fewer repairs.
  live advice = search.advise(studio.painting, cell)
  live position = min(@picked, @advice.suggestions.size - 1)
  live chosen = @advice.suggestions.get(@position)?.repair

  <h2 id="repair-title">"Repair {cell}"</h2>
  <div class="choices">
    for i, suggestion in @advice.suggestions key i {
      <Choice suggestion={suggestion} is_chosen={i == @position} on.choose={@picked = i}/>
    }
    if @advice.suggestions.is_empty() { <NoRepair is_failing={studio.painting.is_failing(cell)}/> }
    <Refusals advice={@advice}/>
  </div>
  <Outcome repair={@chosen}/>
}

view Choice(suggestion: Suggestion, is_chosen: Bool, on.choose) {
  repair = suggestion.repair
  change = repair.changes[0]
  draft = repair.draft()

  <label class="choice">
    <input type="radio" name="repair" checked={is_chosen} on.change={on.choose()}/>
    <span>
      <b>{words.change(change)}</b>
      <small>
        "{if suggestion.is_at_source { "At the source" } else { "Derived color" }} · "
        "affects {draft.affected().size.with_noun("cell", "cells")} · mends {draft.mended().size}"
      </small>
      <NewFormula repair={repair} cell={change.cell}/>
    </span>
  </label>
}

view NewFormula(repair: Repair, cell: Address) {
  <code>
    <Dot fill={repair.before.own.get(cell)}/>
    " → "
    <Dot fill={repair.after.own.get(cell)}/>
    " {edits.formula_text(repair.after.theme, cell)}"
  </code>
}

view Refusals(advice: Advice) {
  if advice.refusals.is_empty() { return }
  <h3>"Ruled out"</h3>
  <ul class="refusals">
    for i, refusal in advice.refusals key i {
      <li>
        <b>"{words.change(refusal.change)}. "</b> {words.obstacle(
          refusal.obstacle, refusal.change.cell,
        )}
      </li>
    }
  </ul>
}

view EveryRepair() {
  live found = search.repair_all(studio.painting)

  // Otherwise the focus would start at the preview, and a phone would scroll down to that.
  <h2 id="repair-title" tabindex="-1" autofocus>"Repair all"</h2>
  <div class="choices">
    if @found is some(repair) {
      for cell in repair.draft().changed_cells() key "{cell}" {
        was = edits.formula_text(repair.before.theme, cell)
        <div class="step">
          <b>"{cell}"</b>
          <small>
            if was.is_empty() { "was blank" } else { "was {was}" }
          </small>
          <NewFormula repair={repair} cell={cell}/>
          if repair.before.own.get(cell) is some(from) and repair.after.own.get(cell) is some(to) {
            <span class="moved">{words.movement(from, to)}</span>
          }
        </div>
      }
      left = studio.review.failing.size - repair.draft().mended().size
      if left > 0 {
        <p class="alert warning">
          "No safe repair was found for {left.with_noun("pair", "pairs")}."
        </p>
      }
    } else {
      <NoRepair is_failing={not studio.review.failing.is_empty()}/>
    }
  </div>
  <Outcome repair={@found}/>
}

view NoRepair(is_failing: Bool) {
  if is_failing {
    <p class="alert warning">
      "No safe change of lightness up to {max_shift / 10}% was found. Try unlocking a color, changing an opacity or lowering the target."
    </p>
  } else {
    <p class="alert success">"There's nothing left to repair."</p>
  }
}

view Outcome(repair: Repair?) {
  var was_stale = false

  fn apply(chosen: Repair) {
    var family = copy studio.family
    @was_stale = not family.apply(studio.position, chosen)
    if @was_stale { return }
    studio.commit(family)
    close()
    toasts.show("Mended {chosen.draft().mended().size.with_noun("pair", "pairs")}.", kind: :success)
  }

  if repair is some(chosen) { <RepairPreview draft={chosen.draft()}/> }
  <footer>
    if @was_stale {
      <p class="alert warning" role="alert">
        "The theme has just changed, so look at the repair again."
      </p>
    }
    if repair is some(chosen) {
      <p>"Every pair that passes now still will, and no locked color changes."</p>
      <button on.click={close()}>"Cancel"</button>
      <button class="primary" on.click={apply(chosen)}>"Apply repair"</button>
    } else {
      <button on.click={close()}>"Close"</button>
    }
  </footer>
}
