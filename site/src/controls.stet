import icons { Icon }
import ./session

pub view Controls() {
  <div class="controls">
    <button class="play" class.primary={not session.is_playing} on.click={session.toggle_playing()}>
      if session.is_playing {
        <Icon name={icons.pause}/>"Pause"
      } else {
        <Icon name={icons.play}/>"Play"
      }
    </button>
  </div>
  if session.is_mute {
    <p role="alert">"This browser can't make sound, so the salt is silent."</p>
  }
}
