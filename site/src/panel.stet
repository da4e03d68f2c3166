// The panel beside the microscope, which has a tab for each part of the work.
import widgets/tabs
import ./checking { Checking }
import ./guide { Guide }
import ./history { History }
import ./map_panel { MapPanel }
import ./notebook { Notebook }
import ./replay { Replay }

pub table Tab | title: Str {
  identify | "Identify"
  map | "Map"
  history | "History"
}

pub var tab = Tab.identify

// Only History has the replay's controls, so it mustn't leave the rock molten.
pub fn open(tab: Tab) {
  if tab != :history { replay.finish() }
  @tab = tab
}

pub view Panel() {
  <aside class="panel">
    <div class="panel-bar">
      <tabs.Tabs id="work" aria-label="Your work" items={Tab.all} selected={@tab} on.select={open(value)}>
        view label(it) { {it.title} }
      </tabs.Tabs>
    </div>
    <tabs.Panel id="work" class="panel-body">
      match @tab {
        :identify => {
          <Notebook/>
          <Guide/>
          <Checking/>
        }
        :map => <MapPanel/>
        :history => {
          <History/>
          <Replay/>
        }
      }
    </tabs.Panel>
  </aside>
}
