// The commands that apply to the whole page, with their buttons and their keys.
import icons { Icon }
import widgets/shortcuts
import ./chart/zooming
import ./planner

pub type Command = previous_year | next_year | undo | redo | print

pub const commands: List<shortcuts.Command<Command>> = [
  shortcuts.Command { id: Command.previous_year, label: "Previous year", keys: "[" },
  shortcuts.Command { id: Command.next_year, label: "Next year", keys: "]" },
  shortcuts.Command { id: Command.undo, label: "Undo", keys: "mod+z" },
  shortcuts.Command { id: Command.redo, label: "Redo", keys: "mod+shift+z" },
  shortcuts.Command { id: Command.print, label: "Print", keys: "mod+p" },
]

pub fn run(command: Command) {
  match command {
    :previous_year => planner.show_year(planner.year - 1)
    :next_year => planner.show_year(planner.year + 1)
    :undo => planner.undo_change()
    :redo => planner.redo_change()
    :print => zooming.print_whole_year()
  }
}

pub view Toolbar() {
  <div class="row toolbar">
    <button class="ghost" disabled={not planner.can_undo} on.click={run(:undo)}>
      <Icon name={icons.undo_2}/>"Undo"
    </button>
    <button class="ghost" disabled={not planner.can_redo} on.click={run(:redo)}>
      <Icon name={icons.redo_2}/>"Redo"
    </button>
    <button class="ghost" on.click={run(:print)}><Icon name={icons.printer}/>"Print"</button>
  </div>
}
