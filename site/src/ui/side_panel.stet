// The tabs beside the grid.
import widgets/tabs
import ./inspector { Inspector }
import ./problems { Problems }
import ./studio
import ./targets_form { TargetsForm }

pub table Tab | label: Str {
  cell        | "Cell"
  problems    | "Problems"
  targets     | "Targets"
}

var current = Tab.cell

pub fn show(tab: Tab) { @current = tab }

pub view SidePanel() {
  live problem_count = studio.review.problem_count()

  <aside class="side-panel">
    <tabs.Tabs
      id="side"
      aria-label="Details"
      items={Tab.all}
      selected={@current}
      on.select={show(value)}
    >
      view label(tab) {
        {tab.label}
        if tab == :problems and @problem_count > 0 {
          " " <span class="badge danger">{@problem_count}</span>
        }
      }
    </tabs.Tabs>
    <tabs.Panel id="side" class="contents">
      match @current {
        :cell => <Inspector/>
        :problems => <Problems/>
        :targets => <TargetsForm key={studio.variant}/>
      }
    </tabs.Panel>
  </aside>
}
