import icons { Icon }
import ./caption { caption_of }
import ./session

pub view Controls() {
  live words = caption_of(session.caravan)

  <p class="caption" role="status"><strong>{@words.lead}</strong>" {@words.rest}"</p>
  <div class="controls">
    <button class="play" class.primary={not session.is_playing} on.click={session.toggle_playing()}>
      if session.is_playing {
        <Icon name={icons.pause}/>"Pause"
      } else {
        <Icon name={icons.play}/>"Play"
      }
    </button>
    <button
      class="arrive"
      class.primary={session.is_playing and not session.caravan.is_arriving()}
      on.click={session.toggle_arrival()}
    >
      if session.caravan.is_arriving() { "Call the caravan back" } else { "Let the caravan arrive" }
    </button>
  </div>
  if session.is_mute {
    <p role="alert">"This browser can't make sound, so the salt is silent."</p>
  }
}
