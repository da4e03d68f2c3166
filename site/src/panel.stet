// The panel beside the microscope, which has a tab for each part of the work.
import widgets/tabs
import ./checking { Checking }
import ./guide { Guide }
import ./history { History }
import ./map_panel { MapPanel }
import ./notebook { Notebook }

pub table Tab | title: Str {
  identify | "Identify"
  map | "Map"
  history | "History"
}

pub var tab = Tab.identify

pub view Panel() {
  <aside class="panel">
    <div class="panel-bar">
      <tabs.Tabs id="work" aria-label="Your work" items={Tab.all} selected={@tab} on.select={@tab = value}>
        view label(it) { {it.title} }
      </tabs.Tabs>
    </div>
    <tabs.Panel id="work" class="panel-body">
      match @tab {
        :identify => {
          <Notebook/>
          <Guide/>
          <Checking/>
        }
        :map => <MapPanel/>
        :history => <History/>
      }
    </tabs.Panel>
  </aside>
}
