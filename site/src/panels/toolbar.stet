// The buttons along the top of the page, and the page's keys.
import icons { Icon }
import widgets/shortcuts { Command }
import ../marking
import ../sharing
import ../spotlight
import ../workshop

pub type Tool = undo | redo | look_away

pub const commands: List<Command<Tool>> = [
  Command { id: Tool.undo, label: "Undo", keys: "mod+z" },
  Command { id: Tool.redo, label: "Redo", keys: "mod+shift+z" },
  Command {
    id: Tool.look_away,
    label: "Stop choosing a star, or close the picked figure",
    keys: "escape",
  },
]

pub fn run(tool: Tool) {
  match tool {
    :undo => workshop.undo()
    :redo => workshop.redo()
    :look_away => if marking.wait is none { spotlight.clear() } else { marking.stop() }
  }
}

pub view Toolbar() {
  <div class="toolbar">
    <button
      class="ghost icon"
      aria-label="Undo"
      data-tip="Undo"
      data-tip-keys="Ctrl+Z"
      disabled={not workshop.can_undo}
      on.click={workshop.undo()}
    >
      <Icon name={icons.undo_2}/>
    </button>
    <button
      class="ghost icon"
      aria-label="Redo"
      data-tip="Redo"
      data-tip-keys="Ctrl+Shift+Z"
      disabled={not workshop.can_redo}
      on.click={workshop.redo()}
    >
      <Icon name={icons.redo_2}/>
    </button>
    <button aria-label="Copy link" on.click={sharing.copy_link()}>
      <Icon name={icons.link}/><span class="wide-only">"Copy link"</span>
    </button>
    <button aria-label="Print" on.click={Window.print()}>
      <Icon name={icons.printer}/><span class="wide-only">"Print"</span>
    </button>
    <button
      class="primary"
      disabled={workshop.unlocked.is_empty()}
      on.click={workshop.search_again(workshop.unlocked)}
    >
      <Icon name={icons.telescope}/>"Search again"
    </button>
  </div>
}
