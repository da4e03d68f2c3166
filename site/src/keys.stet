// The keyboard shortcuts, which work wherever the focus is.
import widgets/shortcuts { Command }
import ./bench
import ./checking
import ./guide
import ./lighting
import ./measuring
import ./replay
import ./rock/angle { degree }
import ./rock/minerals { Mineral }
import ./survey
import ./turning

pub type Action =
  | turn(degrees: Int)
  | quarter_turn
  | swap_filters
  | toggle_lamp
  | mark_dark
  | next_grain
  | label(Mineral)
  | let_go

var listener = shortcuts.Listener()

pub live commands = [
  Command { id: Action.turn(-1), label: "Turn a degree counterclockwise", keys: "a" },
  Command { id: Action.turn(1), label: "Turn a degree clockwise", keys: "d" },
  Command { id: Action.quarter_turn, label: "Give it a quarter turn", keys: "q" },
  Command { id: Action.swap_filters, label: "Slide the filter in or out", keys: "f" },
  Command { id: Action.toggle_lamp, label: "Dim the lamp, or bring it back", keys: "l" },
  Command { id: Action.mark_dark, label: "Mark it dark, if you're measuring", keys: "m" },
  Command { id: Action.next_grain, label: "Go to the next unlabeled grain", keys: "n" },
  Command { id: Action.let_go, label: "Let go of the grain", keys: "escape" },
] + label_commands()

fn label_commands() -> List<Command<Action>> {
  minerals = bench.slice.suite.by_name()
  List.filled_by(minerals.size, i => {
    Command {
      id: Action.label(minerals[i]),
      label: "Label it {minerals[i].title}",
      keys: "{i + 1}",
    }
  })
}

pub fn press(event: KeyEvent) {
  wanted = @listener.press(event, @commands) else return

  // Only turning goes on while a key is held. A label would flicker on and off.
  if event.repeat and wanted is not :turn(_) { return }
  match wanted {
    // The melt is the first reason to give, even if no grain is chosen or the switch is off.
    :label(_) | :mark_dark if replay.shows_melt() => survey.show_melt_notice()
    :turn(degrees) => turning.turn_by_hand(degrees * degree)
    :quarter_turn => turning.turn_a_quarter()
    :swap_filters =>
      lighting.set_filters(if lighting.filters == :plain { :crossed } else { :plain })
    :toggle_lamp => lighting.toggle_lamp()
    :mark_dark => measuring.mark_dark()
    :next_grain => checking.visit_next()
    :label(mineral) => guide.label_chosen(mineral)
    :let_go => bench.choose(none)
  }
}
