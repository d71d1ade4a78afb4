import extra/panes { Pane, Panes }
import widgets/dialog
import widgets/shortcuts { Command }
import widgets/toasts
import widgets/tooltips
import ./ui/brightness
import ./ui/grid_view { StateGrid }
import ./ui/mock_desktop { MockDesktop }
import ./ui/part_dialog { PartDialog }
import ./ui/repair_dialog { RepairDialog }
import ./ui/sheet
import ./ui/side_panel { SidePanel }
import ./ui/studio
import ./ui/top_bar { TopBar }
import ./ui/variant_bar { VariantBar }
import ./ui/variant_dialog { VariantDialog }

type Shortcut = undo | redo

const commands = [
  Command { id: Shortcut.undo, label: "Undo", keys: "mod+z" },
  Command { id: Shortcut.redo, label: "Redo", keys: "mod+shift+z" },
]

// On a phone, the mock desktop is drawn smaller and so needs less height.
var work_panes = [
  Pane {
    label: "Mock desktop",
    size: if Window.size().0 < 728 { 110 } else { 240 },
    least: 100,
    collapses: true,
  },
  Pane { label: "Grid", least: 200 },
]

// The page opens at a failing pair, if there is one, since that's where there's something to do.
task point_at_first_failure {
  await next_draw()
  if (studio.review.failing.first() else studio.theme.addresses().first()) is some(cell) {
    sheet.select(cell)
  }
}

view Page() {
  var listener = shortcuts.Listener()

  <div
    class="app"
    class.dark={brightness.is_dark}
    class.light={not brightness.is_dark}
    on.keydown={if @listener.press(event, commands) is some(shortcut) { run(shortcut) }}
  >
    <TopBar/>
    <VariantBar/>
    if studio.is_unreadable {
      <p class="alert warning" role="alert">
        "The theme that was saved in this browser couldn't be read, so here's a sample instead."
      </p>
    }
    <main>
      <Panes class="work" panes={@work_panes} is_stacked={true}>
        view pane(index) {
          if index == 0 {
            <MockDesktop painting={studio.painting} is_linked={true}/>
          } else {
            <StateGrid/>
          }
        }
      </Panes>
      <SidePanel/>
    </main>
    <RepairDialog/>
    <PartDialog/>
    <VariantDialog/>
    <dialog.ConfirmDialog/>
    <toasts.ToastList/>
    <tooltips.Tooltips/>
  </div>
}

fn run(shortcut: Shortcut) {
  match shortcut {
    :undo => studio.undo()
    :redo => studio.redo()
  }
}
