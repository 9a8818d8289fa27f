// The keyboard shortcuts, and their list at the foot of the page.
import widgets/shortcuts
import ./clock
import ./session
import ./undoing

type Order = play | arrive | undo | redo

const commands = [
  shortcuts.Command { id: Order.play, label: "Play or pause", keys: "p" },
  shortcuts.Command { id: Order.arrive, label: "Arrive or call back", keys: "a" },
  shortcuts.Command { id: Order.undo, label: "Undo a change", keys: "mod+z" },
  shortcuts.Command { id: Order.redo, label: "Redo it", keys: "mod+shift+z" },
]

var listener = shortcuts.Listener()

pub fn press(key: KeyEvent) {
  match (@listener.press(key, commands) else return) {
    :play => if not key.repeat { clock.toggle_playing() }
    :arrive => if not key.repeat { clock.toggle_arrival() }
    :undo => undoing.undo()
    :redo => undoing.redo()
  }
}

pub view ShortcutList() {
  <footer class="wide-only" style.opacity={session.ink.powi(4)}>
    <p>"In the picture, the arrow keys move among pegs and heads, and Enter touches one."</p>
    <shortcuts.Sheet commands={commands}/>
  </footer>
}
