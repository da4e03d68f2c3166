// The panel beside the microscope, which has a tab for each part of the work.
import icons { Icon }
import widgets/tabs
import ./bench
import ./checking { Checking }
import ./guide { Guide }
import ./history { History }
import ./map_panel { MapPanel }
import ./measuring { Switch }
import ./notebook { Notebook }
import ./poster_dialog { PosterDialog }
import ./replay { Replay }
import ./turning
import ./viewpoint

table Tab  | title: Str {
  identify | "Identify"
  map      | "Map"
  history  | "History"
}

var tab = Tab.identify
var shows_poster = false

task begin_each_slice {
  restart on bench.slice.number

  open(:identify)
  @shows_poster = false
}

fn show_poster() {
  turning.stop()
  viewpoint.stop_gliding()
  @shows_poster = true
}

// Only History explains the melt and the dashed outline, so it mustn't leave either behind.
fn open(tab: Tab) {
  if tab != :history {
    replay.finish()
    bench.stop_comparing()
  }

  @tab = tab
}

pub view Panel() {
  <aside class="panel">
    <div class="panel-bar">
      <tabs.Tabs
        id="work"
        aria-label="Your work"
        items={Tab.all}
        selected={@tab}
        on.select={open(value)}
      >
        view label(it) { {it.title} }
      </tabs.Tabs>
      <button class="primary small" on.click={show_poster()}>
        <Icon name={icons.image}/>"Poster"
      </button>
    </div>
    <tabs.Panel id="work" class="panel-body">
      match @tab {
        :identify => {
          <Switch/>
          <Notebook/>
          <Guide/>
          <Checking/>
        }
        :map => <MapPanel/>
        :history => {
          <History/>
          <Replay/>
        }
      }
    </tabs.Panel>
  </aside>
  if @shows_poster { <PosterDialog on.close={@shows_poster = false}/> }
}
