import widgets/toasts
import ./air { Air }
import ./audio
import ./controls { Controls }
import ./keeping
import ./keys
import ./photograph { Photograph }
import ./speaker { Speaker, WebSpeaker }
import ./story

with Speaker = WebSpeaker {}

// Nothing on the page plays a sound or makes a glow except by striking a slab.
claim never uses Speaker.play except [audio.strike]
claim never uses Air.strike except [audio.strike]

// Only the browser's taking the sound away silences the speaker, so Pause lets notes ring out.
claim never uses Speaker.silence except [audio.check]

// Nothing is saved except by way of the shelf.
claim never uses Storage.set except [keeping.write_shelf]
claim never uses keeping.write_shelf except [keeping.make_move, keeping.remove]

view Page() {
  <main class="light" on.keydown={keys.press(event)}>
    <story.Headline/>
    <Photograph/>
    <Controls/>
    <story.Article/>
    <keys.KeyList/>
    <toasts.ToastList/>
  </main>
}
