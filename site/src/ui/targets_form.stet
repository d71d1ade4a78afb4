// The contrast that each kind of part needs, and how different two states have to be.
import ../color { Ratio }
import ../theme { Difference, Targets }
import ./studio
import ./words

table Level | label: Str | text: Ratio | large_text: Ratio {
  aa        | "WCAG AA"  | 450         | 300
  aaa       | "WCAG AAA" | 700         | 450
}

pub view TargetsForm() {
  now = studio.theme.targets

  <div class="stack">
    if studio.has_several { <p class="muted">"These are for {studio.variant} alone."</p> }
    <div class="segmented" role="group" aria-label="Standard">
      for level in Level.all {
        <button aria-pressed={at_level(now, level) == now} on.click={set(at_level(now, level))}>
          {level.label}
        </button>
      }
    </div>
    <RatioField label="Text" ratio={now.text} on.set={set(Targets { ..now, text: value })}/>
    <RatioField
      label="Large text"
      ratio={now.large_text}
      on.set={set(Targets { ..now, large_text: value })}
    />
    <RatioField
      label="Icons and edges"
      ratio={now.graphic}
      on.set={set(Targets { ..now, graphic: value })}
    />
    <RatioField
      label="Anything disabled"
      ratio={now.disabled}
      on.set={set(Targets { ..now, disabled: value })}
    />
    <small class="muted">
      "A disabled cell needs this or its usual target, whichever is lower."
    </small>
    <label>
      "States look alike within {words.difference(now.difference)}"
      <input
        type="range"
        min="0"
        max="200"
        value={Int(now.difference)}
        on.input={set(Targets { ..now, difference: Difference(value) }, gesture: "likeness")}
        on.change={studio.end_gesture()}
      />
      <small>
        "This is distance in Oklab, where black is 100 from white, and 2 is just noticeable."
      </small>
    </label>
  </div>
}

fn at_level(targets: Targets, level: Level) -> Targets {
  Targets { ..targets, text: level.text, large_text: level.large_text, graphic: 300 }
}

fn set(targets: Targets, gesture: Str? = none) {
  studio.change(it => it.set_targets(studio.position, targets), gesture: gesture)
}

view RatioField(label: Str, ratio: Ratio, on.set: Ratio) {
  // Text that isn't a ratio stays in the field, beside the reason, until the target next changes.
  var refused: Text? = none

  task forget_refusal {
    restart on ratio

    @refused = none
  }

  fn enter(text: Str) {
    typed = words.read_ratio(text)
    @refused = if typed is none { some(Text(text)) } else { none }
    if typed is some(valid) { on.set(valid) }
  }

  <label class="ratio">
    {label}
    <span class="input">
      <input
        inputmode="decimal"
        aria-label={label}
        aria-invalid={@refused is not none}
        value={@refused else words.ratio(ratio)}
        on.change={enter(value)}
      />
      ": 1"
    </span>
    if @refused is not none {
      <small class="danger" role="alert">
        "Give a ratio from 1 to 21. It's still {words.ratio(ratio)}."
      </small>
    }
  </label>
}
