// Offers repairs, and previews each before anything is changed.
import colors { Color }
import widgets/dialog
import widgets/toasts
import ../address { Address }
import ../change { max_shift }
import ../draft { Draft }
import ../edits
import ../plan { Plan }
import ../search { Advice }
import ./repair_preview { RepairPreview }
import ./studio
import ./swatch { Dot }
import ./words

pub type Goal = cell(Address) | everything

var goal: Goal? = none

pub fn open(wanted: Goal) { @goal = wanted }

fn close() { @goal = none }

pub view RepairDialog() {
  wanted = @goal else return

  <dialog.Dialog class="repairs" aria-labelledby="repair-title" on.close={close()}>
    match wanted {
      :cell(cell) => <OneRepair cell={cell}/>
      :everything => <EveryRepair/>
    }
  </dialog.Dialog>
}

view OneRepair(cell: Address) {
  var picked = 0

  // The search runs again if another tab changes the theme, and may then find fewer repairs.
  live advice = search.advise(studio.painting, cell)
  live position = min(@picked, @advice.suggestions.size - 1)
  live chosen = @advice.suggestions.get(@position).map(repair => Plan.ready(repair))

  <h2 id="repair-title">"Repair {cell}"</h2>
  <div class="choices">
    for i, repair in @advice.suggestions key i {
      <Choice draft={repair.draft} is_chosen={i == @position} on.choose={@picked = i}/>
    }
    if @advice.suggestions.is_empty() { <NoRepair is_failing={studio.painting.is_failing(cell)}/> }
    <Refusals advice={@advice}/>
  </div>
  <Outcome chosen={@chosen}/>
}

view Choice(draft: Draft, is_chosen: Bool, on.choose) {
  change = draft.changes[0]

  <label class="choice">
    <input type="radio" name="repair" checked={is_chosen} on.change={on.choose()}/>
    <span>
      <b>{words.change(change)}</b>
      <small>
        "{if change.is_at_source() { "At the source" } else { "Derived color" }} · "
        "affects {draft.affected().size.with_noun("cell", "cells")} · mends {draft.mended().size}"
      </small>
      <NewFormula draft={draft} cell={change.cell} color={draft.after.own.get(change.cell)}/>
    </span>
  </label>
}

view NewFormula(draft: Draft, cell: Address, color: Color?) {
  <code>
    <Dot fill={draft.before.own.get(cell)}/>
    " → "
    <Dot fill={color}/>
    " {edits.formula_text(draft.after.theme, cell)}"
  </code>
}

view Refusals(advice: Advice) {
  if advice.refusals.is_empty() { return }
  <h3>"Ruled out"</h3>
  <ul class="refusals">
    for i, refusal in advice.refusals key i {
      <li>
        <b>"{words.change(refusal.change)}. "</b> {words.obstacle(
          refusal.obstacle, refusal.change.cell,
        )}
      </li>
    }
  </ul>
}

view EveryRepair() {
  var left_out = Set<Address>()

  live found = search.repair_all(studio.painting)
  live chosen = @found.map(offer => plan.without(offer, @left_out))
  live previewed = @chosen?.draft()

  // The ticks were chosen for the list as it was before another tab changed the theme.
  task tick_all {
    restart on studio.family

    @left_out.clear()
  }

  // Otherwise the focus would start at the preview, and a phone would scroll down to that.
  <h2 id="repair-title" tabindex="-1" autofocus>"Repair all"</h2>
  <div class="choices">
    if @found is some(offer) and @previewed is some(draft) {
      for cell in offer.draft.changed_cells() key "{cell}" {
        <Step
          offer={offer.draft}
          draft={draft}
          cell={cell}
          is_ticked={not @left_out.has(cell)}
          on.tick={if value { @left_out.swap_remove(cell) } else { @left_out.add(cell) }}
        />
      }
      <Remaining draft={draft} is_whole={@left_out.is_empty()}/>
    } else {
      <NoRepair is_failing={not studio.review.failing.is_empty()}/>
    }
  </div>
  <Outcome chosen={@chosen}/>
}

view Step(offer: Draft, draft: Draft, cell: Address, is_ticked: Bool, on.tick: Bool) {
  live was = edits.formula_text(offer.before.theme, cell)

  // For a change that's left out, this is the color that ticking it again would give.
  live color = offer.after.theme.formula(cell).color(draft.after.own)

  <div class="step" class.left-out={not is_ticked}>
    <label>
      <input type="checkbox" checked={is_ticked} on.change={on.tick(checked)}/><b>"{cell}"</b>
    </label>
    <small>
      if @was.is_empty() { "was blank" } else { "was {@was}" }
    </small>
    <NewFormula draft={offer} cell={cell} color={@color}/>
    if not is_ticked {
      <span class="moved">"Left out"</span>
    } else if offer.before.own.get(cell) is some(from) and @color is some(to) {
      <span class="moved">{words.movement(from, to)}</span>
    }
  </div>
}

view Remaining(draft: Draft, is_whole: Bool) {
  live count = draft.failing().size

  if not is_whole {
    <p class="alert remaining" class.warning={@count > 0} role="status">
      "{@count.with_noun("pair", "pairs")} would still fail."
    </p>
  } else if @count > 0 {
    <p class="alert warning">"No safe repair was found for {@count.with_noun("pair", "pairs")}."</p>
  }
}

view NoRepair(is_failing: Bool) {
  if is_failing {
    <p class="alert warning">
      "No safe change of lightness up to {max_shift / 10}% was found. Try unlocking a color, changing an opacity or lowering the target."
    </p>
  } else {
    <p class="alert success">"There's nothing left to repair."</p>
  }
}

view Outcome(chosen: Plan?) {
  var was_stale = false

  fn apply() {
    some(:ready(repair)) = chosen else return
    var family = copy studio.family
    @was_stale = not family.apply(studio.position, repair)
    if @was_stale { return }
    studio.commit(family)
    close()
    toasts.show("Mended {repair.draft.mended().size.with_noun("pair", "pairs")}.", kind: :success)
  }

  if chosen is some(shown) { <RepairPreview draft={shown.draft()}/> }
  <footer>
    if @was_stale {
      <p class="alert warning" role="alert">
        "The theme has just changed, so look at the repair again."
      </p>
    }
    if chosen is some(shown) {
      <p class.refused={shown is not :ready(_)} aria-live="polite">{words.outlook(shown)}</p>
      <button on.click={close()}>"Cancel"</button>
      <button class="primary" disabled={shown is not :ready(_)} on.click={apply()}>
        "Apply repair"
      </button>
    } else {
      <button on.click={close()}>"Close"</button>
    }
  </footer>
}
