import widgets/toasts
import ./air { Air }
import ./audio
import ./controls { Controls }
import ./editing
import ./keeping
import ./links
import ./photograph { Photograph }
import ./session
import ./shortcuts
import ./speaker { Speaker, WebSpeaker }
import ./story
import ./undoing

with Speaker = WebSpeaker {}

// Nothing on the page plays a sound or makes a glow except by striking a slab.
claim never uses Speaker.play except [audio.strike]
claim never uses Air.strike except [audio.strike]

// Only the browser's taking the sound away silences the speaker, so Pause lets notes ring out.
claim never uses Speaker.silence except [audio.check]

// The tune on show only changes where the visit is told of it.
claim never uses session.change except [editing.change, undoing.restore]
claim never uses session.start_over except [links.open]

// Nothing is saved except by way of the shelf.
claim never uses Storage.set except [keeping.write_shelf]
claim never uses keeping.write_shelf except [keeping.make_move, keeping.remove]

view Page() {
  <main class="light" on.keydown={shortcuts.press(event)}>
    <story.Headline/>
    <Photograph/>
    <Controls/>
    <story.Article/>
    <shortcuts.ShortcutList/>
    <toasts.ToastList/>
  </main>
}
