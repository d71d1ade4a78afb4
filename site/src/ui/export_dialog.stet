// Shows the theme's colors as a file to copy or download.
import browser
import icons { Icon }
import extra/code_view
import widgets/dialog
import ../address { Address }
import ../export { Format }
import ../joint_export
import ../review { Review }
import ./studio

// These outlast the dialog, since the next export is usually like the last.
var format = Format.css
var with_layers = false
var wants_all = false

// `missing` has a sentence for each variant that has cells with no color, and `warnings` has those
// about pairs that don't pass.
data Output { stem: Text, text: Text, color_count: Int, missing: List<Text>, warnings: List<Text> }

fn shown_variant() -> Output {
  tokens = export.tokens(studio.painting, @with_layers)
  stem = export.file_stem(studio.theme.name)
  Output {
    stem: if studio.has_several { "{stem}-{studio.variant}" } else { stem },
    text: export.write(tokens, @format),
    color_count: tokens.size,
    missing: [export.left_out(studio.painting)].filter_map(cells => lack(cells, "")),
    warnings: pair_warnings(studio.review, ""),
  }
}

fn all_variants() -> Output {
  names = studio.family.names()
  sections = joint_export.sections(names, studio.paintings, @with_layers)
  warnings = List.filled_by(names.size, at => pair_warnings(studio.reviews[at], " in {names[at]}"))
  Output {
    stem: export.file_stem(studio.theme.name),
    text: joint_export.write(sections, @format),
    color_count: sections.sum(section => section.color_count()),
    missing: sections.filter_map(section => lack(section.left_out, " in {section.variant}")),
    warnings: warnings.flat_map(sentences => sentences),
  }
}

fn lack(cells: [Address], place: Str) -> Text? {
  if cells.is_empty() { return none }
  "These have no color{place}, so they're missing: {cells.map(cell => "{cell}").join(", ")}."
}

fn pair_warnings(found: Review, place: Str) -> List<Text> {
  [
    (found.failing.size, "pair still misses its target", "pairs still miss their targets"),
    (found.unmeasured.size, "pair couldn't be checked", "pairs couldn't be checked"),
  ]
    .filter(((count, _, _)) => count > 0)
    .map(((count, one, several)) => "{count.with_noun(one, several)}{place}.")
}

pub view ExportDialog(on.close) {
  live is_all = @wants_all and studio.has_several
  live output = if @is_all { all_variants() } else { shown_variant() }
  live text = @output.text
  live file_name = "{@output.stem}.{@format.name}"

  <dialog.Dialog class="export stack" aria-labelledby="export-title" on.close={on.close()}>
    <h2 id="export-title">"Export {@output.color_count.with_noun("color", "colors")}"</h2>
    if studio.has_several {
      <div class="segmented scope" role="group" aria-label="Variants to export">
        <button aria-pressed={not @is_all} on.click={@wants_all = false}>
          <span>"Only {studio.variant}"</span>
        </button>
        <button aria-pressed={@is_all} on.click={@wants_all = true}>"All variants"</button>
      </div>
    }
    <p class="muted">
      "Each is the blended color that its swatch shows. A state that's left out is the same as Rest."
      if @with_layers {
        " A name that ends in --layer has that cell's own color, before blending."
      }
    </p>
    for sentence in @output.missing { <p class="alert danger">{sentence}</p> }
    for sentence in @output.warnings { <p class="alert warning">{sentence}</p> }
    <div class="row">
      <div class="segmented" role="group" aria-label="Format">
        for choice in Format.all {
          <button aria-pressed={choice == @format} on.click={@format = choice}>
            {choice.label}
          </button>
        }
      </div>
      <label class="end">
        <input type="checkbox" checked={edit @with_layers}/>"Add the translucent layers too"
      </label>
    </div>
    <code_view.Code text={@text} language="text" title={@file_name} line_numbers={false}/>
    <footer>
      <button on.click={on.close()}>"Close"</button>
      <button class="primary" on.click={Files.download(File([@text], @file_name))}>
        <Icon name={icons.download}/>
        "Download"
      </button>
    </footer>
  </dialog.Dialog>
}
