import widgets/dialog
import widgets/shortcuts { Command }
import widgets/toasts
import widgets/tooltips
import ./ui/grid_view { StateGrid }

import ./ui/part_dialog { PartDialog }
import ./ui/repair_dialog { RepairDialog }
import ./ui/side_panel { SidePanel }
import ./ui/studio
import ./ui/top_bar { TopBar }

type Shortcut = undo | redo

const commands = [
  Command { id: Shortcut.undo, label: "Undo", keys: "mod+z" },
  Command { id: Shortcut.redo, label: "Redo", keys: "mod+shift+z" },
]

view Page() {
  var listener = shortcuts.Listener()

  <div
    class="app"
    class.dark={studio.is_dark}
    class.light={not studio.is_dark}
    on.keydown={if @listener.press(event, commands) is some(shortcut) { run(shortcut) }}
  >
    <TopBar/>
    if studio.is_unreadable {
      <p class="alert warning" role="alert">
        "The theme that was saved in this browser couldn't be read, so here's a sample instead."
      </p>
    }
    <main>
      <StateGrid/>
      <SidePanel/>
    </main>
    <RepairDialog/>
    <PartDialog/>
    <dialog.ConfirmDialog/>
    <toasts.ToastList/>
    <tooltips.Tooltips/>
  </div>
}

fn run(shortcut: Shortcut) {
  match shortcut {
    :undo => studio.undo()
    :redo => studio.redo()
  }
}
