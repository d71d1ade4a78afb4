// Shows the theme's colors as a file to copy or download.
import browser
import icons { Icon }
import extra/code_view
import widgets/dialog
import ../export { Format }
import ./studio

// These outlast the dialog, since the next export is usually like the last.
var format = Format.css
var with_layers = false

pub view ExportDialog(on.close) {
  live tokens = export.tokens(studio.painting, @with_layers)
  live text = export.write(@tokens, @format)
  live file_name = "{export.file_stem(studio.theme.name)}.{@format.name}"
  live left_out = export.left_out(studio.painting)
  live failing = studio.review.failing.size

  <dialog.Dialog class="export stack" aria-labelledby="export-title" on.close={on.close()}>
    <h2 id="export-title">"Export {@tokens.size.with_noun("color", "colors")}"</h2>
    <p class="muted">
      "Each is the blended color that its swatch shows. A state that's left out is the same as Rest."
      if @with_layers {
        " A name that ends in --layer has that cell's own color, before blending."
      }
    </p>
    if not @left_out.is_empty() {
      <p class="alert danger">
        "These have no color, so they're missing: {@left_out.map(cell => "{cell}").join(", ")}."
      </p>
    }
    if @failing > 0 {
      <p class="alert warning">
        "{@failing.with_noun("pair still misses its target", "pairs still miss their targets")}."
      </p>
    }
    <div class="row">
      <div class="segmented" role="group" aria-label="Format">
        for choice in Format.all {
          <button aria-pressed={choice == @format} on.click={@format = choice}>
            {choice.label}
          </button>
        }
      </div>
      <label class="end">
        <input type="checkbox" checked={edit @with_layers}/>"Add the translucent layers too"
      </label>
    </div>
    <code_view.Code text={@text} language="text" title={@file_name} line_numbers={false}/>
    <footer>
      <button on.click={on.close()}>"Close"</button>
      <button class="primary" on.click={Files.download(File([@text], @file_name))}>
        <Icon name={icons.download}/>
        "Download"
      </button>
    </footer>
  </dialog.Dialog>
}
