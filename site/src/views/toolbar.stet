// The commands that apply to the whole project.
import icons { Icon }
import widgets/shortcuts
import ../rules/project { Project }
import ../state/form
import ../state/sharing
import ../state/store

type Command = undo | redo | reset

const commands = [
  shortcuts.Command { id: Command.undo, label: "Undo", keys: "mod+z" },
  shortcuts.Command { id: Command.redo, label: "Redo", keys: "mod+shift+z" },
]

var listener = shortcuts.Listener()

pub fn hear_key(press: KeyEvent) {
  if @listener.press(press, commands) is some(command) { run(command) }
}

fn run(command: Command) {
  form.discard()
  match command {
    :undo => store.step_back()
    :redo => store.step_forward()
    :reset => store.change(project => project = Project {})
  }
}

pub view Toolbar() {
  <div class="row" style.--gap="0.25rem">
    <button
      class="ghost icon"
      aria-label="Undo"
      data-tip="Undo"
      disabled={not store.can_undo}
      on.click={run(:undo)}
    >
      <Icon name={icons.undo_2}/>
    </button>
    <button
      class="ghost icon"
      aria-label="Redo"
      data-tip="Redo"
      disabled={not store.can_redo}
      on.click={run(:redo)}
    >
      <Icon name={icons.redo_2}/>
    </button>
    <button class="ghost" on.click={run(:reset)}>"Start over"</button>
    <button class="primary" on.click={sharing.copy_link()}>
      <Icon name={icons.link}/>"Copy link"
    </button>
  </div>
}
