// The switch that shows one variant at a time, and says how each is doing.
import icons { Icon }
import ../address { Name }
import ../review { Review }
import ./studio
import ./variant_dialog

pub view VariantBar() {
  <div class="variant-bar">
    <div class="segmented" role="group" aria-label="Variants">
      for position, variant in studio.family.variants key position {
        <Choice name={variant.name} found={studio.reviews[position]}/>
      }
    </div>
    <button
      class="ghost icon"
      aria-label="Edit variant"
      data-tip="Rename or remove this variant"
      on.click={variant_dialog.open(:existing(studio.variant))}
    >
      <Icon name={icons.pencil}/>
    </button>
    <button class="ghost add" aria-label="Add variant" on.click={variant_dialog.open(:new)}>
      <Icon name={icons.plus}/><span class="wide-only">"Add variant"</span>
    </button>
  </div>
}

view Choice(name: Name, found: Review) {
  <button class="variant" aria-pressed={name == studio.variant} on.click={studio.show(name)}>
    <b>{name}</b>
    " "
    <small>
      <span class.danger={not found.failing.is_empty()}>"{found.failing.size} failing"</span>
      if not found.unmeasured.is_empty() {
        ", " <span class="warning">"{found.unmeasured.size} unchecked"</span>
      }
    </small>
    if not found.loops.is_empty() { " " <small class="danger">"↻ loop"</small> }
  </button>
}
