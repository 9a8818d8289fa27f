// Whether the browser's audio is awake, and the notes that are sounding through it. Times are in
// seconds on the page's clock.
import ./air { Air }
import ./caravan { Note }
import ./speaker { Speaker }

type State = asleep | waking(since: F64) | awake | mute
const longest_waking_seconds = 2.0

var state = State.asleep
pub live is_waking = @state is :waking(_)
pub live is_mute = @state is :mute

pub var air = Air()

pub fn pass_time(seconds: F64) { @air.pass_time(seconds) }

// Returns true if the browser has just taken the audio away, as for a phone call. The notes then
// end, or the rest of them would be heard when it came back, with no slab being struck.
pub fn check(now: F64) -> Bool {
  claim before Speaker.silence() { last Speaker.is_running returned false }

  if Speaker.is_running() {
    @state = :awake
  } else if @state is :awake {
    @state = :asleep
    @air = Air()
    Speaker.silence()
    return true
  } else if @state is :waking(since) and now - since > longest_waking_seconds {
    @state = :mute
  }

  false
}

pub fn wake(now: F64) {
  if @state is :awake { return }
  @state = if Speaker.wake() { :waking(now) } else { :mute }
}

// This is the only way to make a sound or a glow, so there's never one without the other.
pub fn strike(note: Note, due: F64) {
  claim before Air.strike(_, struck, _) { struck == note }
  claim before Speaker.play(sound) { last Air.strike returned made and identical(made, sound) }
  claim Air.strike.calls.size == Speaker.play.calls.size
  claim Speaker.play.calls.size == 1 or Speaker.is_running returned false

  // Otherwise the slab would glow in silence, and its note would wait for the audio to start again.
  claim before Air.strike(_, _, _) { last Speaker.is_running returned true }

  if Speaker.is_running() { Speaker.play(@air.strike(note, due)) }
}
