import icons { Icon }
import ./audio
import ./caption { caption_of }
import ./clock
import ./editing
import ./links
import ./loads
import ./others { OtherTunes }
import ./save_music { Progress, SaveMusic }
import ./scale { Key, Scale }
import ./session
import ./tune { fastest_tempo, slowest_tempo }
import ./undoing

pub view Controls() {
  live words = caption_of(session.caravan)

  <p class="caption" role="status"><strong>{@words.lead}</strong>" {@words.rest}"</p>
  <div class="controls">
    <div class="transport">
      <button class="play" class.primary={not clock.is_playing} on.click={clock.toggle_playing()}>
        if clock.is_playing {
          <Icon name={icons.pause}/>"Pause"
        } else {
          <Icon name={icons.play}/>"Play"
        }
      </button>
      <button
        class="arrive"
        class.primary={clock.is_playing and not session.caravan.is_arriving()}
        on.click={clock.toggle_arrival()}
      >
        if session.caravan.is_arriving() {
          "Call the caravan back"
        } else {
          "Let the caravan arrive"
        }
      </button>
    </div>
    <Settings/>
  </div>
  <Progress/>
  if audio.is_mute {
    <p role="alert">"This browser can't make sound, so the salt is silent."</p>
  }
  <OtherTunes/>
}

// These fade with the rest of the page.
view Settings() {
  live loaded = session.caravan.tune
  live is_arriving = session.caravan.is_arriving()

  <div class="settings" style.opacity={0.14 + 0.86 * session.ink}>
    <label>
      "Scale"
      <select value={@loaded.scale} on.change={editing.set_scale(value)}>
        for choice in Scale.all { <option value={choice.name}>{choice.label}</option> }
      </select>
    </label>
    <label>
      "Key"
      <select class="key" value={@loaded.key} on.change={editing.set_key(value)}>
        for choice in Key.all { <option value={choice.name}>{choice.label}</option> }
      </select>
    </label>
    <label>
      "Tempo"
      <input
        type="range"
        aria-label="Tempo"
        min={slowest_tempo}
        max={fastest_tempo}
        value={@loaded.tempo}
        on.input={editing.set_tempo(value)}
      />
      <span class="tempo">{@loaded.tempo}</span>
    </label>
    <div class="edits">
      <button disabled={@is_arriving} on.click={editing.load_at_random()}>"New load"</button>
      <button
        disabled={@is_arriving or @loaded == loads.emptied(@loaded)}
        on.click={editing.clear()}
      >
        "Clear"
      </button>
      <button disabled={not undoing.can_undo} on.click={undoing.undo()}>"Undo"</button>
      <button disabled={not undoing.can_redo} on.click={undoing.redo()}>"Redo"</button>
      <div class="sharing">
        <button on.click={links.copy_link(@loaded)}>"Copy link"</button>
        <SaveMusic tune={@loaded}/>
      </div>
    </div>
  </div>
}
