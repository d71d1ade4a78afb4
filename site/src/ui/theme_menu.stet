// Names the theme, saves it as a file, and opens another. Opening one is a step that can be undone,
// but Undo doesn't outlast a reload, so the artist is asked before her own work is replaced.
import browser
import icons { Icon }
import uploads
import widgets/dialog
import widgets/menus
import widgets/toasts
import ../export
import ../family { Family }
import ../samples { Sample }
import ../theme_file
import ./studio

pub view ThemeMenu() {
  <menus.Popover class="ghost theme-button" aria-label="Theme" popup_label="Theme">
    view label() {
      <span class="name">
        if studio.theme.name.is_blank() { "Untitled" } else { {studio.theme.name} }
      </span>
      <Icon name={icons.chevron_down}/>
    }
    <div class="stack">
      <label>
        "Theme's name"
        <input
          value={studio.theme.name}
          on.input={studio.change(it => it.name = copy value, gesture: "naming")}
          on.change={studio.end_gesture()}
        />
      </label>
      <div class="buttons">
        <button on.click={save_file()}><Icon name={icons.save}/>"Save file"</button>
        <uploads.FileButton
          accept=".json"
          multiple={false}
          on.files={for file in value { open_file(file) }}
        >
          <Icon name={icons.folder_open}/>
          "Open file"
        </uploads.FileButton>
      </div>
      <div class="buttons" role="group" aria-labelledby="start-over">
        <span id="start-over">"Start over from"</span>
        for sample in Sample.all {
          <button on.click={replace_with(Family(sample.theme))}>{sample.label}</button>
        }
      </div>
    </div>
  </menus.Popover>
}

fn save_file() {
  name = "{export.file_stem(studio.theme.name)}.theme.json"
  Files.download(File([theme_file.write(studio.family)], name))
}

action open_file(file: File) {
  queue if running

  text = await Files.read_text(file) else ""
  family = theme_file.read(text) catch mistake { return toasts.show(mistake.message, kind: :error) }
  replace_with(family)
}

action replace_with(family: Family) {
  queue if running

  menus.close_popover()
  if family == studio.family { return }
  is_her_own = not Sample.all.any(sample => Family(sample.theme) == studio.family)
  if is_her_own
      and not await dialog.confirm(
        "Replace your theme?",
        detail: "This browser keeps one theme, and Undo only lasts until the page is closed or reloaded. To keep yours, save it as a file first.",
        accept: "Replace",
        is_destructive: true,
      ) {
    return
  }

  studio.commit(family)
  studio.show(family.variants[0].name)
  toasts.show("Opened {family.name}. Undo brings back the theme that you had.")
}
